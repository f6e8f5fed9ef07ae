import ./family { Listing }
import ./invented { date }
import ./tree { Record }

fn person_of(told: [Facts]) -> Person {
  Person {
    records: List.filled_by(told.size, i => {
      Record { source: i + 1, listing: Listing { key: "key", facts: told[i] } }
    }),
  }
}

test "each value is shown once, with every source that gives it" {
  person = person_of(["1850", "about 1852", "1850"].map(text => Facts { born: date(text) }))
  expect side_by_side(person, :born) == SideBySide {
    in_conflict: false,
    values: [Told { value: "1850", sources: [1, 3] }, Told { value: "about 1852", sources: [2] }],
  }

  expect side_by_side(person, :died) is none
}

test "facts conflict when two of them can't both be right" {
  person = person_of([
    Facts { given: "Karl", sex: :male, died: date("about 1920"), birth_place: "Lindmere" },
    Facts { given: "Carl", sex: :female, died: date("1919"), birth_place: "Aldersund" },
    Facts { given: "?", died: date("1921") },
  ])

  in_conflict = Field.all.filter(field => side_by_side(person, field)?.in_conflict == true)
  expect in_conflict == [:sex, :birth_place, :died]
}
