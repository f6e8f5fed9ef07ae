// The people of one upload.
import error
import format
import json { Json }
import ./facts { Facts }

pub const max_people = 5_000

// What the member calls a person. It means nothing outside its upload.
pub type Key = Text where 1 <= it.size <= 64

// A person as the member sends them.
pub data Entry is Json { key: Key, facts: format.Flat<Facts> }

pub data Relative { key: Key, facts: Facts }
pub data Family { people: List<Relative> }

// Fails with a 400 that names the first field at fault.
pub fn from_entries(entries: [Entry]) -> Family {
  if not 1 <= entries.size <= max_people {
    fail error.with_field(error.bad_request("must have 1 to {max_people} people"), "people")
  }

  var positions = Map<Text, Size>()
  for position, entry in entries {
    if positions.has(entry.key) { fail invalid(position, "key", "is used twice") }
    positions[entry.key] = position
  }

  Family { people: entries.map(entry => Relative { key: entry.key, facts: entry.facts.value }) }
}

pub fn Family.entries(self) -> List<Entry> {
  @people.map(person => Entry { key: person.key, facts: format.Flat(person.facts) })
}

fn invalid(position: Int, field: Str, reason: error.Sentence) -> error.Error {
  error.with_field(error.bad_request(reason), "people[{position}].{field}")
}
