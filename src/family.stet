// The people of one upload, and how they're related.
import error
import format
import json { Json }
import ./facts { Facts }
import ./kin { Kin, Relation }

pub const max_people = 5_000

// What the member calls a person. It means nothing outside its upload.
pub type Key = Text where 1 <= it.size <= 64

// The most relatives of each kind that an upload may give one person. More than two parents is left
// for a moderator to judge.
table most_relatives(relation: Relation) -> Int {
  :parent  => 4
  :partner => 50
  :child   => 100
}

// A person as the member sends them. Either of two partners may name the other, or both may.
pub data Entry is Json {
  key: Key,
  facts: format.Flat<Facts>,
  parents: List<Key> = [],
  partners: List<Key> = [],
}

// One person as an upload lists them. Each link is in the `kin` of both of its people.
pub data Listing { key: Key, facts: Facts, kin: Kin = Kin {} }

pub data Family { people: List<Listing> }

// Requests and replies name a person by their key, so it mustn't stand for two.
pub spec fn Family.has_distinct_keys(self) -> Bool {
  every later in 0..@people.size {
    every earlier in 0..later { @people[earlier].key != @people[later].key }
  }
}

// A family that's ready to be stored. Family itself can't have this claim, which would be tested,
// slowly, for every upload at each start.
pub type Checked { pub readonly family: Frozen<Family> }
  claim @family.has_distinct_keys()

pub fn Checked.new(entries: [Entry]) -> Checked {
  Checked { family: Frozen.of(from_entries(entries)) }
}

// Fails with a 400 that names the first field at fault.
pub fn from_entries(entries: [Entry]) -> Family {
  claim if succeeds {
    result.has_distinct_keys() and has_people_of(result, entries)
  }

  // Each link that an entry names is known from both of its ends, and there are no others.
  claim if succeeds {
    every a, one in entries {
      every b, other in entries {
        result.people[a].kin.parents.has(b) == one.parents.has(other.key)
          and result.people[a].kin.children.has(b) == other.parents.has(one.key)
          and result.people[a].kin.partners.has(b)
            == (one.partners.has(other.key) or other.partners.has(one.key))
      }
    }
  }

  if not 1 <= entries.size <= max_people {
    fail error.with_field(error.bad_request("must have 1 to {max_people} people"), "people")
  }

  var positions = Map<Text, Size>()
  for position, entry in entries {
    invariant every key, at in positions { at < position and entries[at].key == key }
    invariant every at in 0..position { positions.get(entries[at].key) == at }

    if positions.has(entry.key) { fail invalid(position, "key", "is used twice") }
    positions[entry.key] = position
  }

  people = entries.map(entry => Listing { key: entry.key, facts: entry.facts.value })
  var family = Family { people }
  for position, entry in entries {
    invariant has_people_of(family, entries) and has_links_of(family, entries, position, 0, 0)

    for at, key in entry.parents {
      invariant has_people_of(family, entries) and has_links_of(family, entries, position, at, 0)

      family.link(position, :parent, positions.get(key))
    }

    for at, key in entry.partners {
      invariant has_people_of(family, entries)
        and has_links_of(family, entries, position, entry.parents.size, at)

      family.link(position, :partner, positions.get(key))
    }
  }

  family
}

spec fn has_people_of(family: Family, entries: [Entry]) -> Bool {
  family.people.size == entries.size and every at, entry in entries {
    family.people[at].key == entry.key and family.people[at].facts == entry.facts.value
  }
}

// The family has the links of the entries before `position`, and this many of that entry's own.
spec fn has_links_of(
  family: Family,
  entries: [Entry],
  position: Int,
  parents: Int,
  partners: Int,
) -> Bool {
  family.people.size == entries.size and every a, one in entries {
    every b, other in entries {
      kin = family.people[a].kin
      kin.parents.has(b) == is_named(one.parents, other.key, position - a, parents)
        and kin.children.has(b) == is_named(other.parents, one.key, position - b, parents)
        and kin.partners.has(b)
          == (is_named(one.partners, other.key, position - a, partners)
            or is_named(other.partners, one.key, position - b, partners))
    }
  }
}

// Whether `key` has been read from the `keys` of an entry that's this far `behind` the current one.
spec fn is_named(keys: [Key], key: Key, behind: Int, done: Int) -> Bool {
  any at, named in keys { named == key and (behind > 0 or (behind == 0 and at < done)) }
}

// `found` is the relative's position, or none if the entry named a key that nobody has.
fn Family.link(edit self, person: Size, relation: Relation, found: Size?) {
  claim @people.size == (old @people).size
  claim every at, was in old @people {
    @people[at].key == was.key and @people[at].facts == was.facts
  }

  claim if succeeds { found is not none }

  // It adds this one link, at both of its ends.
  claim if succeeds and found is some(relative) {
    every at, was in old @people {
      every other: Size {
        (forward, back) = (at == person and other == relative, at == relative and other == person)
        kin = @people[at].kin
        kin.parents.has(other)
            == (was.kin.parents.has(other)
              or (forward and relation is :parent)
              or (back and relation is :child))
          and kin.children.has(other)
            == (was.kin.children.has(other)
              or (forward and relation is :child)
              or (back and relation is :parent))
          and kin.partners.has(other)
            == (was.kin.partners.has(other) or ((forward or back) and relation is :partner))
      }
    }
  }

  field = if relation is :partner { "partners" } else { "parents" }
  relative = found else fail invalid(person, field, "names someone who isn't in the upload")
  if relative == person { fail invalid(person, field, "names the person themselves") }

  for (from, kind, to) in [(person, relation, relative), (relative, relation.inverse(), person)] {
    edit relatives = @people[from].kin.of(kind)
    relatives.push_unique(to)
    most = most_relatives(kind)
    if relatives.size > most {
      fail invalid(person, field, "gives someone more than {most} {kind} links")
    }
  }
}

fn invalid(position: Int, field: Str, reason: error.Sentence) -> error.Error {
  error.with_field(error.bad_request(reason), "people[{position}].{field}")
}

pub fn Family.entries(self) -> List<Entry> {
  @people.map(person => Entry {
    key: person.key,
    facts: format.Flat(person.facts),
    parents: person.kin.parents.map(position => @people[position].key),
    partners: person.kin.partners.map(position => @people[position].key),
  })
}

// `field` is where the request gave the key.
pub fn Family.position_of(self, key: Str, field: Str) -> Size {
  claim if succeeds { @people.get(result)?.key == key }
  claim fails == every person in @people { person.key != key }

  error.check_field(field, @people.find_where(person => person.key == key), "isn't in the upload")
}
