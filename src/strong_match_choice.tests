import ./suggestion_search { Lead }

// Each row is a position in the upload, an id in the shared tree and a score.
fn choice_of(rows: [(Size, Size, Int)], min_score: Int) -> Choice {
  lead = Lead { position: 0, shared: 0, relation: :parent }
  suggested = rows.map(((position, shared, score)) => {
    Candidate { position, shared, score, clues: [], steps: 1, lead }
  })

  choose(suggested, min_score)
}

fn outcome(rows: [(Size, Size, Int)], min_score: Int = 50) -> Text {
  choice = choice_of(rows, min_score)
  (choice.chosen.map(it => "{it.position}={it.shared}") + choice.left.map(it => "{it}?")).join(" ")
}

test "each person's best suggestion is chosen if it's strong enough, in the upload's order" {
  expect outcome([]) == ""
  expect outcome([(2, 7, 75), (2, 8, 74), (0, 9, 50), (1, 6, 49)]) == "0=9 2=7"
}

test "someone is left if their two best suggestions tie, and are strong enough" {
  expect outcome([(1, 7, 60), (1, 8, 60), (1, 9, 55), (0, 5, 50), (0, 6, 50)]) == "0? 1?"
  expect outcome([(0, 7, 49), (0, 8, 49)]) == ""
  expect outcome([(0, 7, 60), (0, 8, 60), (0, 9, 61)]) == "0=9"
}

test "a match that's best for two people goes to the higher score, or to neither in a tie" {
  expect outcome([(1, 7, 75), (0, 7, 60), (0, 8, 55)]) == "1=7 0?"
  expect outcome([(0, 7, 60), (1, 7, 60), (2, 7, 55)]) == "0? 1? 2?"
}

test "only someone's clear best keeps a match from another person" {
  expect outcome([(0, 7, 75), (0, 8, 70), (1, 8, 55)]) == "0=7 1=8"
  expect outcome([(0, 7, 75), (0, 8, 75), (1, 8, 55)]) == "1=8 0?"
}

type Few = Int where 0 <= it <= 3

test "the choice agrees with a plain model" (drawn: [(Few, Few, Few); 6], min_score: Few) {
  rows = Set.of(drawn[..].map<(Size, Size, Int)>(it => (it.0, it.1, it.2))).keys()
  best = rows.filter(row => rows.count(it => it.0 == row.0 and it.2 >= row.2) == 1)
  var expected = Choice { chosen: [], left: [] }
  for position in 0..=3 {
    if not rows.any(it => it.0 == position and it.2 >= min_score) { continue }
    if best.first_where(it => it.0 == position) is some((_, shared, score))
        and best.count(it => it.1 == shared and it.2 >= score) == 1 {
      expected.chosen.push(Offer { position, shared, score })
    } else {
      expected.left.push(position)
    }
  }

  expect choice_of(rows, min_score) == expected
}
