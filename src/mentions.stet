// How replies name the people in a match or a problem.
import json { Json }
import ./access { Graft }
import ./cards
import ./family { Family, Key }
import ./matches { Position }
import ./plan { Plan }
import ./readings { Impossibility }
import ./tree { PersonId, Tree }

// A person of the upload, and one of the shared tree.
pub data Pair is Json { person: Key, shared: PersonId }

pub fn Pair.new(tree: Tree, family: Family, position: Position, id: PersonId) -> Pair {
  Pair { person: family.people[position].key, shared: tree.current(id) }
}

// In the upload's order.
pub fn lapsed_pairs(tree: Tree, graft: Graft) -> List<Pair> {
  lapsed = graft.progress.matches.lapsed
  lapsed.keys().sorted().map(at => Pair(tree, graft.upload.family, at, lapsed[at]))
}

// Someone in the upload, the shared tree or both.
pub data Mention is Json { person: Key?, shared: PersonId?, name: Text }

pub fn mention(tree: Tree, plan: Plan, id: PersonId) -> Mention {
  shared = if id <= tree.last_id { some(id) } else { none }
  if plan.additions.get(id) is some(listing) {
    return Mention { person: listing.key, shared, name: listing.facts.full_name() }
  }

  mention_shared(tree, id)
}

pub fn mention_shared(tree: Tree, id: PersonId) -> Mention {
  Mention { person: none, shared: id, name: cards.card(id, tree.person(id)).name }
}

pub data ShownProblem is Json { kind: Impossibility, people: List<Mention> }

// With 16 grandparents for each person, an upload's problems can take over 100 MB to send.
pub const memory_for_problems = 512 << 20
