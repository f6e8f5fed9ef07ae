// Finds who may be a duplicate, anywhere in the shared tree, by their names and birth alone.
import ./dates { Span }
import ./facts { Facts }
import ./matches { Matches, Position }
import ./tree { Birth, PersonId, Tree }

// Thousands of an upload's people may have one name, so its namesakes are only looked up once.
pub type LookAlikes { tree: read Tree, namesakes: Map<(Text, Text), List<(PersonId, Span)>> }

pub fn LookAlikes.new(tree: Tree) -> LookAlikes { LookAlikes { tree, namesakes: Map() } }

const most_listed = 5

// Fills up the list of who the upload's person at `position` may be, lowest id first. A look-alike
// has a source with the same given name and surname as `facts`, and a birth that shares a day.
pub fn LookAlikes.fill(
  edit self,
  edit may_be: List<PersonId>,
  position: Position,
  facts: Facts,
  matches: Matches,
) {
  claim every id in may_be {
    (old may_be).has(id) or not matches.rejected.has((position, id))
  }

  name = facts.name_letters() else return
  born = facts.span(:born) else return
  if not @namesakes.has(name) { @namesakes[name] = births_of(@tree, name) }

  for (id, birth) in @namesakes[name] {
    if may_be.size >= most_listed { break }
    if not birth.overlaps(born) or matches.confirmed_as.has(id) { continue }
    if not matches.rejected.has((position, id)) { may_be.push_unique(id) }
  }
}

// Lowest id first.
fn births_of(tree: Tree, name: (Text, Text)) -> List<(PersonId, Span)> {
  births = tree.people.all_by(it => it.birth).under(name).map(row => {
    Birth { first, last, .. } = row.walk_key().2
    (row.key(), Span { first, last })
  })

  births.sorted_by(((id, _)) => id)
}
