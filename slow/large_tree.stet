// Lists the duplicates in a tree of 650,000 people. README.md says how to run it.
import ../test/client { Entry, list_duplicates, log_in, most_people, plant, start }

const family: [(Str, Str, Str)] = [
  ("Hugh", "male", "1820"),
  ("Mary", "female", "1822"),
  ("Ada", "female", "1850"),
  ("Bo", "male", "1853"),
  ("Cy", "male", "1856"),
]

// Each family has its own surname, and its first two people are the parents of the rest.
fn person(id: Size) -> Entry {
  (number, rank) = ((id - 1) / 5, (id - 1) % 5)
  (given, sex, born) = family[rank]
  Entry {
    key: "{id}",
    given,
    surname: "Keld{number}",
    sex,
    born,
    birth_place: none,
    citation: "Census",
    parents: if rank < 2 { [] } else { ["{id - rank}", "{id - rank + 1}"] },
  }
}

fn main() {
  server = start()
  api = log_in()
  for upload in 0..130 {
    plant(api, List.filled_by(most_people, at => person(upload * most_people + at + 1)))
  }

  plant(api, [3, 649_998].map(id => Entry { ..person(id), parents: [] }))
  for limit in [50, 1] {
    if list_duplicates(api, limit, 3) != [(3, 650_001), (649_998, 650_002)] {
      panic("the wrong duplicates")
    }
  }

  _ = take server
}
