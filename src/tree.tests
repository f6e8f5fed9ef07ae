import ./facts { Facts }
import ./invented { source }

type Few = Int where 1 <= it <= 5

// Each link is a child and their parent.
fn additions_of(links: [(Few, Few)]) -> Additions {
  var additions = Additions()
  for (child, parent) in links {
    blank = Listing { key: "key", facts: Facts {} }
    additions.get_or_insert(child, blank).kin.parents.push_unique(parent)
    additions.get_or_insert(parent, blank).kin.children.push_unique(child)
  }

  additions
}

test "a person keeps a record from each source" {
  var tree = Tree {}
  expect tree.graft(source, additions_of([(1, 2)])) == 1
  expect tree.graft(source, additions_of([(2, 3)])) == 2
  expect tree.last_id == 3 and tree.people.size() == 3
  expect tree.people.get(2) is some(person) and person.records.map(it => it.source) == [1, 2]
}

test "a graft that closes a loop with earlier ones is refused whole" {
  var tree = Tree {}
  _ = tree.graft(source, additions_of([(1, 2), (2, 3)]))
  expect tree.graft(source, additions_of([(4, 1), (3, 1)])) fails OwnAncestor { line: [1, 2, 3, 1] }
  expect tree.people.size() == 3 and tree.sources.size() == 1
}

test "cousins may have a child, who then descends from one person twice" {
  var tree = Tree {}
  expect tree.graft(source, additions_of([(1, 2), (1, 3), (2, 4), (3, 4)])) == 1
}

// The slow, plain way: follow links until there's nothing to add.
fn is_anyone_own_ancestor(links: [(Few, Few)]) -> Bool {
  var descends = Set.of(links)
  for _ in 0..5 {
    for (child, ancestor) in descends.keys() {
      for (from, parent) in links {
        if from == ancestor { descends.add((child, parent)) }
      }
    }
  }

  descends.any(((child, ancestor)) => child == ancestor)
}

test "a graft is refused just when it makes a loop" (grafts: List<List<(Few, Few)>>) {
  var tree = Tree {}, kept = List<(Few, Few)>()
  for links in grafts {
    all_links = kept + links
    _ = tree.graft(source, additions_of(links)) catch OwnAncestor(refusal) {
      expect is_anyone_own_ancestor(all_links)
      line = refusal.line
      expect line.size > 1 and line.first() == line.last()
      for i in 1..line.size {
        expect all_links.any(((child, parent)) => child == line[i - 1] and parent == line[i])
      }

      continue
    }

    expect not is_anyone_own_ancestor(all_links)
    kept = all_links
  }
}
