// What a graft would do, as its member and a moderator are shown it.
import json { Json }
import ./access { Graft }
import ./facts { Facts, Field }
import ./family { Key }
import ./kin { Relation }
import ./life { Impossibility }
import ./people
import ./plan { Plan }
import ./problems
import ./suggest
import ./tree { Person, PersonId, SourceId, Tree }

// Someone in the upload, the shared tree or both.
pub data Mention is Json { person: Key?, shared: PersonId?, name: Text }

pub fn mention(tree: Tree, plan: Plan, id: PersonId) -> Mention {
  shared = if id <= tree.last_id { some(id) } else { none }
  if plan.additions.get(id) is some(listing) {
    return Mention { person: listing.key, shared, name: listing.facts.full_name() }
  }

  Mention { person: none, shared, name: people.card(id, tree.person(id)).name }
}

pub data Conflict is Json { field: Field, uploaded: Text, shared: Text, source: SourceId }

pub fn conflicts(uploaded: Facts, person: Person) -> List<Conflict> {
  var found = List<Conflict>()
  for field in Field.all {
    value = uploaded.written(field) else continue
    for record in person.records {
      shared = record.listing.facts.written(field) else continue
      if uploaded.conflicts_with(record.listing.facts, field) {
        found.push(Conflict { field, uploaded: value, shared, source: record.source })
      }
    }
  }

  found
}

pub data Merge is Json { person: Key, name: Text, shared: people.Card, conflicts: List<Conflict> }
pub data Problem is Json { kind: Impossibility, people: List<Mention> }

// `may_be` has their suggestions that nobody has decided, so they may be a duplicate.
pub data Added is Json { person: Key, name: Text, may_be: List<PersonId> }

// In the upload, `relative` is the `relation` of `person`.
pub data NamedLink is Json { person: Key, relation: Relation, relative: Key }

pub data Preview is Json {
  problems: List<Problem>,
  merged: List<Merge>,
  added: List<Added>,
  omitted_links: List<NamedLink>,
}

pub fn preview_graft(tree: Tree, graft: Graft) -> Preview {
  (family, plan) = (graft.upload.family, graft.plan(tree))
  var undecided = Map<PersonId, List<PersonId>>()
  for candidate in suggest.suggest(family, graft.progress.matches, tree, plan).suggested {
    undecided.get_or_insert(plan.ids[candidate.position], []).push(candidate.shared)
  }

  var merged = List<Merge>(), added = List<Added>()
  for id, listing in plan.additions {
    if tree.people.get(id) is some(person) {
      merged.push(Merge {
        person: listing.key,
        name: listing.facts.full_name(),
        shared: people.card(id, person),
        conflicts: conflicts(listing.facts, person),
      })
    } else {
      may_be = undecided.swap_remove(id) else []
      added.push(Added { person: listing.key, name: listing.facts.full_name(), may_be })
    }
  }

  found = problems.find_problems(tree, plan).map(problem => {
    Problem { kind: problem.kind, people: problem.people.map(id => mention(tree, plan, id)) }
  })

  omitted_links = graft.progress.omitted.map(link => NamedLink {
    person: family.people[link.person].key,
    relation: link.relation,
    relative: family.people[link.relative].key,
  })

  Preview { problems: found, merged, added, omitted_links }
}
