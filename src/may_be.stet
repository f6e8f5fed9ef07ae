// Who a graft's new people may be in the shared tree: their open suggestions, and then their
// look-alikes.
import ./dates { Span }
import ./facts { Facts }
import ./family { Family }
import ./look_alikes
import ./matches { Matches, Position }
import ./plan { Plan }
import ./suggestion_search
import ./tree { PersonId, Tree }

pub fn suggested_ids(
  family: Family,
  matches: Matches,
  tree: Tree,
  plan: Plan,
) -> Map<Position, List<PersonId>> {
  claim every position, ids in result {
    every id in ids { not matches.rejected.has((position, id)) }
  }

  var found = Map<Position, List<PersonId>>()
  for candidate in suggestion_search.suggest(family, matches, tree, plan).suggested {
    found.get_or_insert(candidate.position, []).push(candidate.shared)
  }

  found
}

// Thousands of an upload's people may have one name, so each name is only looked up once.
pub type LookAlikes { tree: read Tree, births: Map<(Text, Text), List<(PersonId, Span)>> }

pub fn LookAlikes.new(tree: Tree) -> LookAlikes { LookAlikes { tree, births: Map() } }

const most_listed = 5

// Fills up the list of who the upload's person at `position` may be, lowest id first.
pub fn LookAlikes.fill(
  edit self,
  edit ids: List<PersonId>,
  position: Position,
  facts: Facts,
  matches: Matches,
) {
  claim every id in ids {
    (old ids).has(id) or not matches.rejected.has((position, id))
  }

  name = facts.name_letters() else return
  born = facts.span(:born) else return
  if not @births.has(name) { @births[name] = look_alikes.all_births(@tree, name) }

  for (id, birth) in @births[name] {
    if ids.size >= most_listed { break }
    if not birth.overlaps(born) or matches.confirmed_as.has(id) { continue }
    if not matches.rejected.has((position, id)) { ids.push_unique(id) }
  }
}
