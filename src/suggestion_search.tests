import ./invented { confirming, cousins_thornquists, family_of, thornquists, tree_of }

// Each is a key in the upload, an id in the shared tree and a score.
fn suggested(shared: Str, uploaded: Str, matches: Matches) -> List<Text> {
  (tree, family) = (tree_of(shared), family_of(uploaded))
  found = suggest(family, matches, tree, plan.plan_graft(family, matches, tree))
  found.suggested.map(it => "{family.people[it.position].key}={it.shared} {it.score}")
}

fn for_cousin(matches: Matches) -> List<Text> {
  suggested(thornquists, cousins_thornquists, matches)
}

test "nothing is suggested until someone is confirmed" { expect for_cousin(Matches()) == [] }

test "suggestions spread three steps from the first match" {
  expect for_cousin(confirming([(0, 6)]))
    == ["dad=3 52", "grandpa=1 42", "aunt=4 42", "granny=2 35"]

  line = "a | Ann | | | | | b\nb | Bo | | | | | c\nc | Cy | | | | | d\nd | Di | | | | | e\ne | Eve"
  expect suggested(line, line, confirming([(0, 1)])) == ["b=2 50", "c=3 30", "d=4 30"]
  expect suggested(line, line, confirming([(0, 1), (1, 2)])) == ["c=3 50", "d=4 30", "e=5 30"]
}

test "each confirmation strengthens the matches next to it" {
  expect for_cousin(confirming([(0, 6), (1, 3)])) == ["grandpa=1 62", "granny=2 55", "aunt=4 42"]
  expect for_cousin(confirming([(0, 6), (1, 3), (2, 1)])) == ["granny=2 75", "aunt=4 62"]
}

test "a rejection takes with it what was only reached through it, and weakens its neighbors" {
  var matches = confirming([(0, 6)])
  matches.reject(2, 1)
  expect for_cousin(matches) == ["dad=3 42", "aunt=4 32", "granny=2 25"]
  matches.reject(1, 3)
  expect for_cousin(matches) == []
}

test "a person has five suggestions at most, and rejecting one brings up the next" {
  shared = "dad\n" + List.filled_by(7, i => "{i} | John | | | | | dad").join("\n")
  uploaded = "dad\njohn | John | | | | | dad"
  var matches = confirming([(0, 1)])
  expect suggested(shared, uploaded, matches) == [2, 3, 4, 5, 6].map(id => "john={id} 50")
  matches.reject(1, 3)
  expect suggested(shared, uploaded, matches) == [2, 4, 5, 6, 7].map(id => "john={id} 50")
}

// Steps on two small families in which everyone is called John, so that anyone may match anyone.
type Few = Int where 0 <= it <= 5
type Step = confirm(Few, Few) | withdraw(Few) | reject(Few, Few) | reject_best | confirm_best

// Each link is a child and their parent. Loops are allowed in an upload, and not in the shared
// tree.
fn johns(links: [(Few, Few)], allows_loops: Bool) -> Text {
  List
    .filled_by(6, i => {
      parents = Set.of(links.filter_map(((child, parent)) => {
        if child == i and (parent > i or (allows_loops and parent < i)) { parent } else { none }
      }))

      "{i} | John | | | | | {parents.keys().first_items(2).map(it => "{it}").join(" ")}"
    })
    .join("\n")
}

test "whatever is decided, no rejected match returns, and no suggestion would make a new loop" (
  shared: List<(Few, Few)>,
  uploaded: List<(Few, Few)>,
  steps: List<Step>,
) {
  (tree, family) =
    (tree_of(johns([(0, 1)] + shared, false)), family_of(johns([(0, 1)] + uploaded, true)))
  var matches = confirming([(0, 1)]), rejected = List<(Int, Int)>()
  for step in steps {
    planned = plan.plan_graft(family, matches, tree)
    found = suggest(family, matches, tree, planned)
    for it in found.suggested + found.ruled_out {
      expect not rejected.has((it.position, it.shared))
    }

    for it in found.suggested {
      var tried = copy matches
      tried.confirm(it.position, it.shared)
      had_loop = tree.loop_with(planned.additions) is not none
      expect had_loop or tree.loop_with(plan.plan_graft(family, tried, tree).additions) is none
    }

    best = found.suggested.first().map(it => (it.position, it.shared))
    (position, id): (Size, Size) = match step {
      :confirm(a, b) | :reject(a, b) => (a, b + 1)
      :withdraw(a) => (a, 0)
      :confirm_best | :reject_best => best else continue
    }

    match step {
      :confirm(_, _) | :confirm_best => matches.confirm(position, id) catch _ {}
      :withdraw(_) => matches.withdraw(position)
      :reject(_, _) | :reject_best => {
        matches.reject(position, id)
        rejected.push((position, id))
      }
    }
  }
}
