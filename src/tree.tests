import ./facts { Facts }
import ./invented { add_source, merge, source, tree_of }

type Few = Int where 1 <= it <= 5

// Each link is a child and their parent.
fn additions_of(links: [(Few, Few)]) -> Additions {
  var additions = Additions()
  for (child, parent) in links {
    blank = Listing { key: "key", facts: Facts {} }
    additions.get_or_insert(child, blank).kin.parents.push_unique(parent)
    additions.get_or_insert(parent, blank).kin.children.push_unique(child)
  }

  additions
}

test "a person keeps a record from each source" {
  var tree = Tree {}
  expect tree.graft(source, additions_of([(1, 2)])) == 1
  expect tree.graft(source, additions_of([(2, 3)])) == 2
  expect tree.last_id == 3 and tree.people.size() == 3
  expect tree.people.get(2) is some(person) and person.records.map(it => it.source) == [1, 2]
}

test "a graft that closes a loop with earlier ones is refused whole" {
  var tree = Tree {}
  _ = tree.graft(source, additions_of([(1, 2), (2, 3)]))
  expect tree.graft(source, additions_of([(4, 1), (3, 1)])) fails OwnAncestor { line: [1, 2, 3, 1] }
  expect tree.people.size() == 3 and tree.sources.size() == 1
}

test "cousins may have a child, who then descends from one person twice" {
  var tree = Tree {}
  expect tree.graft(source, additions_of([(1, 2), (1, 3), (2, 4), (3, 4)])) == 1
}

// The slow, plain way: follow links until there's nothing to add.
fn is_anyone_own_ancestor(links: [(Few, Few)]) -> Bool {
  var descends = Set.of(links)
  for _ in 0..5 {
    for (child, ancestor) in descends.keys() {
      for (from, parent) in links {
        if from == ancestor { descends.add((child, parent)) }
      }
    }
  }

  descends.any(((child, ancestor)) => child == ancestor)
}

test "a graft is refused just when it makes a loop" (grafts: List<List<(Few, Few)>>) {
  var tree = Tree {}, kept = List<(Few, Few)>()
  for links in grafts {
    all_links = kept + links
    _ = tree.graft(source, additions_of(links)) catch OwnAncestor(refusal) {
      expect is_anyone_own_ancestor(all_links)
      line = refusal.line
      expect line.size > 1 and line.first() == line.last()
      for i in 1..line.size {
        expect all_links.any(((child, parent)) => child == line[i - 1] and parent == line[i])
      }

      continue
    }

    expect not is_anyone_own_ancestor(all_links)
    kept = all_links
  }
}

test "a group is one person, with its lowest id and all its records, oldest first" {
  var tree = tree_of("a")
  add_source(edit tree, "b", [])
  add_source(edit tree, "c", [(0, 1)])
  add_source(edit tree, "d", [])
  merge(edit tree, [(3, 2)])
  expect tree.former_ids(2) == [3] and tree.people.all().keys() == [1, 2]

  merge(edit tree, [(1, 2)])
  expect tree.person(1).records.map(it => it.listing.key).join(" ") == "a b c d"
  expect tree.former_ids(1) == [2, 3] and tree.former_ids(2) == [] and tree.current(3) == 1
  expect tree.sources.size() == 4

  add_source(edit tree, "e", [])
  expect tree.people.all().keys() == [1, 4]
}

test "no group has two people of one source, even by way of a third" {
  var tree = tree_of("a\nb")
  add_source(edit tree, "c", [])
  expect tree.merged(Groups.of([(1, 3), (3, 2)])) fails ListedSeparately {
    one: 1,
    other: 2,
    source: 1,
  }

  merge(edit tree, [(2, 3)])
  expect tree.merged(Groups.of([(1, 2)])) fails ListedSeparately { one: 1, other: 2, source: 1 }
}

test "a loop is found through a link to a former id" {
  var tree = Tree {}
  _ = tree.graft(source, additions_of([(1, 2)]))
  _ = tree.graft(source, additions_of([(3, 4)]))
  expect tree.merged(Groups.of([(1, 4), (2, 3)])).loop_above([1, 2]) == [1, 2, 1]

  merge(edit tree, [(1, 4)])
  expect tree.loop_above([1, 2, 3]) is none
  expect tree.graft(source, additions_of([(2, 3)])) fails OwnAncestor { line: [2, 3, 1, 2] }
}
