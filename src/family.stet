// The people of one upload, and how they're related.
import error
import format
import json { Json }
import ./facts { Facts }
import ./kin { Kin, Relation }

pub const max_people = 5_000

// What the member calls a person. It means nothing outside its upload.
pub type Key = Text where 1 <= it.size <= 64

// The most relatives of each kind that an upload may give one person. More than two parents is left
// for a moderator to judge.
table most_relatives(relation: Relation) -> Int {
  :parent  => 4
  :partner => 50
  :child   => 100
}

// A person as the member sends them. Either of two partners may name the other, or both may.
pub data Entry is Json {
  key: Key,
  facts: format.Flat<Facts>,
  parents: List<Key> = [],
  partners: List<Key> = [],
}

// One person as an upload lists them. Each link is in the `kin` of both of its people.
pub data Listing { key: Key, facts: Facts, kin: Kin = Kin {} }

pub data Family { people: List<Listing> }

// Fails with a 400 that names the first field at fault.
pub fn from_entries(entries: [Entry]) -> Family {
  if not 1 <= entries.size <= max_people {
    fail error.with_field(error.bad_request("must have 1 to {max_people} people"), "people")
  }

  var positions = Map<Text, Size>()
  for position, entry in entries {
    if positions.has(entry.key) { fail invalid(position, "key", "is used twice") }
    positions[entry.key] = position
  }

  people = entries.map(entry => Listing { key: entry.key, facts: entry.facts.value })
  var family = Family { people }
  for position, entry in entries {
    for key in entry.parents { family.link(position, :parent, positions.get(key)) }
    for key in entry.partners { family.link(position, :partner, positions.get(key)) }
  }

  family
}

// `found` is the relative's position, or none if the entry named a key that nobody has.
fn Family.link(edit self, person: Size, relation: Relation, found: Size?) {
  field = if relation is :partner { "partners" } else { "parents" }
  relative = found else fail invalid(person, field, "names someone who isn't in the upload")
  if relative == person { fail invalid(person, field, "names the person themselves") }

  for (from, kind, to) in [(person, relation, relative), (relative, relation.inverse(), person)] {
    edit relatives = @people[from].kin.of(kind)
    relatives.push_unique(to)
    most = most_relatives(kind)
    if relatives.size > most {
      fail invalid(person, field, "gives someone more than {most} {kind} links")
    }
  }
}

fn invalid(position: Int, field: Str, reason: error.Sentence) -> error.Error {
  error.with_field(error.bad_request(reason), "people[{position}].{field}")
}

pub fn Family.entries(self) -> List<Entry> {
  @people.map(person => Entry {
    key: person.key,
    facts: format.Flat(person.facts),
    parents: person.kin.parents.map(position => @people[position].key),
    partners: person.kin.partners.map(position => @people[position].key),
  })
}

// `field` is where the request gave the key.
pub fn Family.position_of(self, key: Str, field: Str) -> Size {
  error.check_field(field, @people.find_where(person => person.key == key), "isn't in the upload")
}
