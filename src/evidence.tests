import ./invented { date }

test "each fact that both have is a clue" {
  uploaded = Traits.of([Facts { given: "Carl", surname: "Vell", birth_place: "Lindmere" }])
  shared = Traits.of([
    Facts { given: "Karl", surname: "Thornquist", born: date("1850") },
    Facts { given: "carl", birth_place: "Lindmere, North Fells" },
  ])

  expect uploaded.clues(shared) == [:same_given_name, :different_surname, :same_birth_place]
  expect shared.clues(uploaded) == uploaded.clues(shared)
  expect Traits.of([Facts {}]).clues(shared) == []
}

test "dates count against a match only when they can't overlap" {
  (written, birth_clue, death_clue) = each<(Str, Clue, Clue)>(
    ("about 1855", :births_agree, :deaths_agree),
    ("before 1900", :births_agree_vaguely, :deaths_agree_vaguely),
    ("about 1856", :births_conflict, :deaths_conflict),
    ("1840", :births_far_apart, :deaths_far_apart),
  )

  shared = Traits.of([Facts { born: date("1850"), died: date("1850") }])
  expect Traits.of([Facts { born: date(written) }]).clues(shared) == [birth_clue]
  expect Traits.of([Facts { died: date(written) }]).clues(shared) == [death_clue]
}
