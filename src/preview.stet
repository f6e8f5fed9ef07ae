// What a graft would do, as its member and a moderator are shown it.
import json { Json }
import ./facts { Facts, Field }
import ./family { Key }
import ./life { Impossibility }
import ./people
import ./plan { Plan }
import ./problems
import ./tree { Person, PersonId, SourceId, Tree }

// Someone in the upload, the shared tree or both.
pub data Mention is Json { person: Key?, shared: PersonId?, name: Text }

pub fn mention(tree: Tree, plan: Plan, id: PersonId) -> Mention {
  shared = if id <= tree.last_id { some(id) } else { none }
  if plan.additions.get(id) is some(listing) {
    return Mention { person: listing.key, shared, name: listing.facts.full_name() }
  }

  Mention { person: none, shared, name: people.card(id, tree.person(id)).name }
}

pub data Conflict is Json { field: Field, uploaded: Text, shared: Text, source: SourceId }

pub fn conflicts(uploaded: Facts, person: Person) -> List<Conflict> {
  var found = List<Conflict>()
  for field in Field.all {
    value = uploaded.written(field) else continue
    for record in person.records {
      shared = record.listing.facts.written(field) else continue
      if uploaded.conflicts_with(record.listing.facts, field) {
        found.push(Conflict { field, uploaded: value, shared, source: record.source })
      }
    }
  }

  found
}

pub data Merge is Json { person: Key, name: Text, shared: people.Card, conflicts: List<Conflict> }
pub data Problem is Json { kind: Impossibility, people: List<Mention> }

pub data Preview is Json { problems: List<Problem>, merged: List<Merge>, added: List<Mention> }

pub fn preview_graft(tree: Tree, plan: Plan) -> Preview {
  var merged = List<Merge>(), added = List<Mention>()
  for id, listing in plan.additions {
    if tree.people.get(id) is some(person) {
      merged.push(Merge {
        person: listing.key,
        name: listing.facts.full_name(),
        shared: people.card(id, person),
        conflicts: conflicts(listing.facts, person),
      })
    } else {
      added.push(mention(tree, plan, id))
    }
  }

  found = problems.find_problems(tree, plan).map(problem => {
    Problem { kind: problem.kind, people: problem.people.map(id => mention(tree, plan, id)) }
  })

  Preview { problems: found, merged, added }
}
