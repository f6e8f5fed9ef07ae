import ./invented { confirming, cousins_thornquists, family_of, thornquists, tree_of }

// Each is a key in the upload, an id in the shared tree and a score.
fn suggested(shared: Str, uploaded: Str, matches: Matches) -> List<Text> {
  (tree, family) = (tree_of(shared), family_of(uploaded))
  found = suggest(family, matches, tree, plan.plan_graft(family, matches, tree))
  found.map(it => "{family.people[it.position].key}={it.shared} {it.score}")
}

fn for_cousin(matches: Matches) -> List<Text> {
  suggested(thornquists, cousins_thornquists, matches)
}

test "nothing is suggested until someone is confirmed" { expect for_cousin(Matches()) == [] }

test "suggestions spread three steps from the first match" {
  expect for_cousin(confirming([(0, 6)]))
    == ["dad=3 52", "grandpa=1 42", "aunt=4 42", "granny=2 35"]

  line = "a | Ann | | | | | b\nb | Bo | | | | | c\nc | Cy | | | | | d\nd | Di | | | | | e\ne | Eve"
  expect suggested(line, line, confirming([(0, 1)])) == ["b=2 50", "c=3 30", "d=4 30"]
  expect suggested(line, line, confirming([(0, 1), (1, 2)])) == ["c=3 50", "d=4 30", "e=5 30"]
}

test "each confirmation strengthens the matches next to it" {
  expect for_cousin(confirming([(0, 6), (1, 3)])) == ["grandpa=1 62", "granny=2 55", "aunt=4 42"]
  expect for_cousin(confirming([(0, 6), (1, 3), (2, 1)])) == ["granny=2 75", "aunt=4 62"]
}

test "a rejection takes with it what was only reached through it, and weakens its neighbors" {
  var matches = confirming([(0, 6)])
  matches.reject(2, 1)
  expect for_cousin(matches) == ["dad=3 42", "aunt=4 32", "granny=2 25"]
  matches.reject(1, 3)
  expect for_cousin(matches) == []
}

test "a person has five suggestions at most, and rejecting one brings up the next" {
  shared = "dad\n" + List.filled_by(7, i => "{i} | John | | | | | dad").join("\n")
  uploaded = "dad\njohn | John | | | | | dad"
  var matches = confirming([(0, 1)])
  expect suggested(shared, uploaded, matches) == [2, 3, 4, 5, 6].map(id => "john={id} 50")
  matches.reject(1, 3)
  expect suggested(shared, uploaded, matches) == [2, 4, 5, 6, 7].map(id => "john={id} 50")
}
