test "pairs that share a person make one group, under its lowest id" {
  groups = Groups.of([(9, 7), (5, 2), (4, 9), (7, 9)])
  expect groups.ids == [2, 4] and groups.into == Map.of_pairs([(5, 2), (7, 4), (9, 4)])
}

type Few = Int where 1 <= it <= 9

test "the groups are those that joining one pair at a time gives" (pairs: List<(Few, Few)>) {
  var lowest = List.filled_by(10, id => id)
  for (a, b) in pairs {
    (low, high) = (min(lowest[a], lowest[b]), max(lowest[a], lowest[b]))
    lowest = lowest.map(id => if id == high { low } else { id })
  }

  groups = Groups.of(pairs.map<(PersonId, PersonId)>(((a, b)) => (a, b)))
  for id in 0..10 { expect groups.remaining(id) == lowest[id] }
  expect groups.ids.map(id => Int(id)) == Set.of(pairs.map(((a, _)) => lowest[a])).keys().sorted()
}
