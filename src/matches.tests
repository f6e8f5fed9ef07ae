test "a person has one match, and a match has one person" {
  var matches = Matches()
  matches.confirm(0, 7)
  matches.confirm(0, 7)
  expect matches.confirm(0, 8) fails :person_is_matched
  expect matches.confirm(1, 7) fails :match_is_taken

  matches.withdraw(0)
  matches.confirm(1, 7)
  matches.confirm(0, 8)
  expect matches.confirmed == Map.of_pairs([(0, 8), (1, 7)])
}

test "a rejection is final, and undoes only its own pair" {
  var matches = Matches()
  matches.confirm(0, 7)
  matches.reject(0, 8)
  expect matches.confirmed.get(0) == 7

  matches.reject(0, 7)
  expect matches.confirmed.is_empty()
  expect matches.confirm(0, 7) fails :was_rejected
  matches.confirm(1, 7)
}
