import ./facts { Facts }
import ./family { Listing }
import ./groups { Groups }
import ./invented { add_source, family_of, merge, tree_of }
import ./look_alike_model { Drawn, lines_of, look_alike }
import ./look_alikes { ids_per_block }
import ./tree { Additions }

fn all_pairs(tree: Tree, dismissals: Dismissals = Dismissals()) -> List<IdPair> {
  page = find_pairs(tree, dismissals, (0, 0), 200)
  expect page.next is none
  page.pairs
}

// Follows `next` to the end.
fn paged(tree: Tree, dismissals: Dismissals, limit: PageSize, most_steps: Size) -> List<IdPair> {
  var pairs = List<IdPair>(), cursor: IdPair? = (0, 0)
  while cursor is some(after) {
    page = find_pairs(tree, dismissals, after, limit, most_steps)
    expect page.pairs.size <= limit
    if page.next is some(next) { expect next > after }
    pairs.extend(page.pairs)
    cursor = page.next
  }

  pairs
}

test "relatives are listed if their births could be within 730 days, to the day" {
  (born, count) = each(("1852-01-01", 1), ("1852-01-02", 0), ("1848-01-02", 1), ("1848-01-01", 0))
  var tree = tree_of("mum\na | | | | 1850-01-01 | | mum")
  add_source(edit tree, "mum\nb | | | | {born} | | mum", [(0, 1)])
  expect all_pairs(tree).size == count
}

test "one source has to give a look-alike's names and birth, but a relative's facts may be from any" {
  var tree = tree_of("mum\na | Ada | Keld | f | 1850 | | mum")
  add_source(edit tree, "a | Ada | Vell | m | 1870", [(0, 2)])
  add_source(edit tree, "b | Ada | Keld | | 1870\nc | Ada | Vell | f | 1870", [])
  add_source(edit tree, "mum\nd | | | f | 1871 | | mum", [(0, 1)])
  expect all_pairs(tree) == [(2, 4), (2, 5)]
}

test "a parent isn't paired with a partner, and a merge can make two people relatives of one" {
  var tree = tree_of("a | | | | | | b\nb")
  add_source(edit tree, "a | | | | | | | c\nc", [(0, 1)])
  add_source(edit tree, "a | | | | | | d\nd", [])
  expect all_pairs(tree) == []
  merge(edit tree, [(1, 4)])
  expect all_pairs(tree) == [(2, 5)]
}

test "a dismissed pair isn't listed under other ids, even in the other order" {
  var tree = Tree(), dismissals = Dismissals()
  for _ in 0..5 { add_source(edit tree, "a | Ada | Keld | | 1850", []) }
  dismissals.add(3, 4, Moment.epoch())
  merge(edit tree, [(1, 4), (2, 3)])
  expect all_pairs(tree, dismissals) == [(1, 5), (2, 5)]
}

type Few = Int where 1 <= it <= 12
type Steps = Int where 0 <= it <= 1_000

// The slow, plain way, by the rule for duplicates in NOTES.md.
fn is_listed(tree: Tree, one: PersonId, other: PersonId) -> Bool {
  pairs: List<(Record, Record)> =
    tree.person(one).records.flat_map(a => tree.person(other).records.map(b => (a, b)))
  if pairs.any(((a, b)) => a.source == b.source) { return false }
  if pairs.any(((a, b)) => look_alike(a.listing.facts, b.listing.facts)) { return true }

  are_relatives = pairs.any(((a, b)) => Relation.all.any(relation => {
    theirs = b.listing.kin.of(relation).map(id => tree.current(id))
    a.listing.kin.of(relation).any(id => theirs.has(tree.current(id)))
  }))

  same_sex = pairs.filter_map(((a, b)) => (try a.listing.facts.sex) == (try b.listing.facts.sex))
  near_births = pairs.filter_map(((a, b)) => {
    (mine, theirs) = ((try a.listing.facts.born).span, (try b.listing.facts.born).span)
    mine.first - 730 <= theirs.last and theirs.first <= mine.last + 730
  })

  are_relatives and [same_sex, near_births].all(checks => checks.is_empty() or checks.has(true))
}

test "the pairs are those that trying every two people finds, from any pair on" (
  sources: [[Drawn; 4]; 3],
  merged: [(Few, Few); 4],
  dismissed: [(Few, Few); 4],
  after: (Few, Few),
  limit: Few,
  most_steps: Steps,
) {
  var tree = Tree(), dismissals = Dismissals()
  for (a, b) in dismissed { dismissals.add(a, b, Moment.epoch()) }
  for drawn in sources { add_source(edit tree, lines_of(drawn, relative: "3"), []) }
  for (a, b) in merged {
    tree = tree.merged(Groups.of([(tree.current(a), tree.current(b))])) catch _ { continue }
  }

  ids = tree.people.all().keys()
  hidden = dismissed[..].map(((a, b)) => (tree.current(a), tree.current(b)))
  listed = ids.flat_map(a => ids.filter(b => a < b and is_listed(tree, a, b)).map(b => (a, b)))
  expected = listed.filter(((a, b)) => not hidden.has((a, b)) and not hidden.has((b, a)))
  expect all_pairs(tree, dismissals) == expected

  start: IdPair = (after.0, after.1)
  rest = expected.filter(it => it > start)
  expect find_pairs(tree, dismissals, start, limit) == Page {
    pairs: rest.first_items(limit),
    next: if rest.size > limit { rest[limit - 1] } else { none },
  }

  expect paged(tree, dismissals, limit, most_steps) == expected
}

// These differ in length and in their ends, by as little as a day.
const close_births: [Str] = [
  "1850-01-01",
  "1850-01-02",
  "1850-01",
  "1849",
  "1850",
  "between 1849-12-31 and 1850-01-01",
  "between 1848-08-08 and 1850-01-01",
  "about 1855",
  "before 1850",
  "after 1850-01-01",
  "0000",
  "",
]

// Ids that are this far apart come three to a block, and include a block's first and last.
fn spread_id(id: PersonId) -> PersonId { (id / 3 + 1) * ids_per_block + id % 3 - 1 }

test "short pages give each pair once, with look-alikes in several blocks of ids" (
  sources: [[(Few, Few, Bool); 4]; 4],
  limit: Few,
  most_steps: Steps,
) {
  var tree = Tree()
  for drawn in sources {
    var additions = Additions()
    for (id, born, has_parent) in drawn {
      listing = family_of("a | Ada | Keld | | {close_births[born - 1]}").people[0]
      additions[spread_id(id)] = Listing {
        ..listing,
        kin: Kin { parents: if has_parent { [1] } else { [] } },
      }
    }

    children = additions.keys().filter(id => not additions[id].kin.parents.is_empty())
    additions[1] = Listing { key: "mum", facts: Facts {}, kin: Kin { children } }
    _ = tree.graft(invented.source, additions)
  }

  ids = tree.people.all().keys()
  expected = ids.flat_map(a => ids.filter(b => a < b and is_listed(tree, a, b)).map(b => (a, b)))
  expect all_pairs(tree) == expected
  for steps in [0, most_steps] { expect paged(tree, Dismissals(), limit, steps) == expected }
}

test "a page that runs out of steps may be empty, and says where to go on from" {
  tree = tree_of("a\nb\nc")
  expect find_pairs(tree, Dismissals(), (0, 0), 50, most_steps: 0)
    == Page { pairs: [], next: (2, 2) }
  expect find_pairs(tree, Dismissals(), (3, 3), 50, most_steps: 0) == Page { pairs: [], next: none }
}
