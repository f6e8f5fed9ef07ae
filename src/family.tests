fn entry(key: Key, take parents: List<Key> = [], take partners: List<Key> = []) -> Entry {
  Entry { key, facts: format.Flat(Facts {}), parents, partners }
}

test "a link is known from both ends, once, however often it's named" {
  family = from_entries([
    entry("ada", parents: ["mum", "dad", "mum"]),
    entry("mum", partners: ["dad"]),
    entry("dad", partners: ["mum"]),
  ])

  expect family.people[0].kin == Kin { parents: [1, 2] }
  expect family.people[1].kin == Kin { partners: [2], children: [0] }
  expect family.people[2].kin == Kin { partners: [1], children: [0] }
  expect from_entries(family.entries()) == family
}

fn parent_of(children: Size) -> List<Entry> {
  [entry("dad")] + List.filled_by(children, i => entry("child {i}", parents: ["dad"]))
}

test "an upload has at most 5,000 people, and a parent at most 100 children" {
  expect from_entries(List.filled_by(5_000, i => entry("{i}"))).people.size == 5_000
  expect from_entries(List.filled_by(5_001, i => entry("{i}"))) fails error.Error {
    status: 400,
    ..,
  }

  expect from_entries(parent_of(100)).people[0].kin.children.size == 100
  expect from_entries(parent_of(101)) fails error.Error { status: 400, .. }
}
