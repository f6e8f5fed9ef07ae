// Which of an upload's confirmations the merges since it was saved have undone.
import ./matches { Matches, Position }
import ./tree { PersonId, Tree }

// The merges are replayed in order, since a confirmation that has lapsed clashes with no other.
pub fn find_lapses(matches: Matches, tree: Tree) -> Set<Position> {
  var holders = copy matches.confirmed_as, rejecters = Map<PersonId, Set<Position>>()
  for (position, id) in matches.rejected { rejecters.get_or_insert(id, Set()).add(position) }

  var lapsed = Set<Position>()
  for moves in moves_of(tree, holders.keys() + rejecters.keys()) {
    var rivals = Map<PersonId, List<Position>>()
    for Move { from, into } in moves {
      if rejecters.swap_remove(from) is some(moved) {
        rejecters.get_or_insert(into, Set()).add_all(moved)
      }

      for id in [from, into] {
        if holders.swap_remove(id) is some(holder) { rivals.get_or_insert(into, []).push(holder) }
      }
    }

    for id, positions in rivals {
      if positions is [only] and rejecters.get(id)?.has(only) != true {
        holders[id] = only
      } else {
        lapsed.extend(positions)
      }
    }
  }

  lapsed
}

data Move { from: PersonId, into: PersonId }

// What each merge did to these people, earliest merge first.
fn moves_of(tree: Tree, ids: [PersonId]) -> List<List<Move>> {
  var moves = Map<Size, List<Move>>(), seen = Set<PersonId>()
  for id in ids {
    var from = id
    while tree.former.get(from) is some(former) and seen.add(from) {
      moves.get_or_insert(former.merge, []).push(Move { from, into: former.into })
      from = former.into
    }
  }

  moves.keys().sorted().map(merge => moves[merge])
}
