import ./invented { confirming, merge, strangers }

test "a person has one match, and a match has one person" {
  var matches = Matches()
  matches.confirm(0, 7)
  matches.confirm(0, 7)
  expect matches.confirm(0, 8) fails :person_is_matched
  expect matches.confirm(1, 7) fails :match_is_taken

  matches.withdraw(0)
  matches.confirm(1, 7)
  matches.confirm(0, 8)
  expect matches.confirmed == Map.of_pairs([(0, 8), (1, 7)])
}

test "a rejection is final, and undoes only its own pair" {
  var matches = Matches()
  matches.confirm(0, 7)
  matches.reject(0, 8)
  expect matches.confirmed.get(0) == 7

  matches.reject(0, 7)
  expect matches.confirmed.is_empty()
  expect matches.confirm(0, 7) fails :was_rejected
  matches.confirm(1, 7)
}

test "two confirmations of one person lapse, each until its person is confirmed again" {
  var tree = strangers(5)
  merge(edit tree, [(4, 1), (2, 5)])
  var matches = confirming([(0, 1), (1, 4), (2, 5)]).following(tree)
  expect matches.confirmed == Map.of_pairs([(2, 2)])
  expect matches.lapsed == Map.of_pairs([(0, 1), (1, 1)])

  matches.confirm(0, 1)
  matches.withdraw(0)
  expect matches.following(tree).confirmed == Map.of_pairs([(2, 2)])
  expect matches.lapsed == Map.of_pairs([(1, 1)])
}

test "confirmations that lapsed in one merge don't clash with another in the next" {
  matches = confirming([(0, 2), (1, 3), (2, 1)])
  var at_once = strangers(3), in_turn = strangers(3)
  merge(edit at_once, [(2, 3), (1, 2)])
  expect matches.following(at_once).confirmed.is_empty()

  merge(edit in_turn, [(2, 3)])
  merge(edit in_turn, [(1, 2)])
  expect matches.following(in_turn).confirmed == Map.of_pairs([(2, 1)])
  expect matches.following(in_turn).lapsed == Map.of_pairs([(0, 1), (1, 1)])
}

type Listed = Int where 0 <= it <= 3
type Stranger = Int where 1 <= it <= 8
type Step = confirm(Listed, Stranger) | reject(Listed, Stranger) | merge([(Stranger, Stranger); 2])

// The plain way, which edits the upload at each merge.
data Eager { confirmed: Map<Size, Size>, rejected: Set<(Size, Size)>, lapsed: Map<Size, Size> }

fn Eager.of(matches: Matches) -> Eager {
  Eager { confirmed: matches.confirmed, rejected: matches.rejected, lapsed: matches.lapsed }
}

fn Eager.follow(edit self, tree: Tree) {
  @rejected = Set.of(@rejected.map(((position, id)) => (position, tree.current(id))))
  for _, edit id in @lapsed { id = tree.current(id) }
  for _, edit id in @confirmed { id = tree.current(id) }
  before = copy @confirmed
  for position, id in before {
    if before.count((_, other) => other == id) > 1 or @rejected.has((position, id)) {
      _ = @confirmed.swap_remove(position)
      @lapsed[position] = id
    }
  }
}

test "following many merges at once gives what following each in its turn does" (
  decisions: [(Listed, Stranger, Bool); 8],
  steps: List<Step>,
) {
  var tree = strangers(8), saved = Matches(), eager = Eager.of(Matches())
  opening = decisions[..].map(((at, id, is_same)) => {
    if is_same { Step.confirm(at, id) } else { Step.reject(at, id) }
  })

  for step in opening + steps {
    match step {
      :confirm(position, id) => {
        saved = saved.following(tree)
        saved.confirm(position, tree.current(id)) catch _ {}
        eager = Eager.of(saved)
      }
      :reject(position, id) => {
        saved = saved.following(tree)
        saved.reject(position, tree.current(id))
        eager = Eager.of(saved)
      }
      :merge(pairs) => {
        merge(edit tree, pairs[..].map(((a, b)) => (tree.current(a), tree.current(b))))
        eager.follow(tree)
      }
    }

    expect Eager.of(saved.following(tree)) == eager
  }
}
