// What a graft would do, as its member and a moderator are shown it.
import json { Json }
import ./access { Graft }
import ./cards { Card }
import ./facts { Facts, Field }
import ./family { Family, Key }
import ./kin { Relation }
import ./matches { Position }
import ./may_be { LookAlikes, suggested_ids }
import ./plan { Plan }
import ./problems
import ./readings { Impossibility }
import ./tree { Person, PersonId, Record, SourceId, Tree }

// With 16 grandparents for each person, an upload's problems can take over 100 MB to send.
pub const memory_limit = 512 << 20

// Someone in the upload, the shared tree or both.
pub data Mention is Json { person: Key?, shared: PersonId?, name: Text }

pub fn mention(tree: Tree, plan: Plan, id: PersonId) -> Mention {
  shared = if id <= tree.last_id { some(id) } else { none }
  if plan.additions.get(id) is some(listing) {
    return Mention { person: listing.key, shared, name: listing.facts.full_name() }
  }

  mention_shared(tree, id)
}

pub fn mention_shared(tree: Tree, id: PersonId) -> Mention {
  Mention { person: none, shared: id, name: cards.card(id, tree.person(id)).name }
}

// A person of the upload, and one of the shared tree.
pub data Pair is Json { person: Key, shared: PersonId }

pub fn Pair.new(tree: Tree, family: Family, position: Position, id: PersonId) -> Pair {
  Pair { person: family.people[position].key, shared: tree.current(id) }
}

// In the upload's order.
pub fn lapsed_pairs(tree: Tree, graft: Graft) -> List<Pair> {
  lapsed = graft.progress.matches.lapsed
  lapsed.keys().sorted().map(at => Pair(tree, graft.upload.family, at, lapsed[at]))
}

pub data Conflict is Json { field: Field, uploaded: Text, shared: Text, source: SourceId }

// Whether the dates in `shown` are just those of `records` that share no day with the upload's.
pub spec fn has_right_dates(shown: [Conflict], uploaded: Facts, records: [Record]) -> Bool {
  are_real(shown, uploaded, records)
    and has_all(shown, uploaded, records, :born)
    and has_all(shown, uploaded, records, :died)
}

spec fn are_real(shown: [Conflict], uploaded: Facts, records: [Record]) -> Bool {
  every conflict in shown {
    if conflict.field.is_date() {
      any record in records { conflict.is_between(uploaded, record) }
    }
  }
}

spec fn has_all(shown: [Conflict], uploaded: Facts, records: [Record], field: Field) -> Bool {
  every record in records {
    if uploaded.shares_no_day(record.listing.facts, field) {
      any conflict in shown {
        conflict.field == field and conflict.is_between(uploaded, record)
      }
    }
  }
}

spec fn Conflict.is_between(self, uploaded: Facts, record: Record) -> Bool {
  uploaded.shares_no_day(record.listing.facts, @field)
    and uploaded.written(@field) == @uploaded
    and record.listing.facts.written(@field) == @shared
    and record.source == @source
}

pub fn conflicts(uploaded: Facts, person: Person) -> List<Conflict> {
  claim has_right_dates(result, uploaded, person.records)

  var found = List<Conflict>()
  for at, field in Field.all {
    value = uploaded.written(field) else continue
    for count, record in person.records {
      invariant are_real(found, uploaded, person.records)
      invariant every done in Field.all[..at] { has_all(found, uploaded, person.records, done) }
      invariant has_all(found, uploaded, person.records[..count], field)

      shared = record.listing.facts.written(field) else continue
      if uploaded.conflicts_with(record.listing.facts, field) {
        found.push(Conflict { field, uploaded: value, shared, source: record.source })
      }
    }
  }

  found
}

// The rules of spelling are rough, so what they let pass is shown too.
fn variants(uploaded: Facts, person: Person) -> List<Conflict> {
  Field.all.flat_map(field => person.records.filter_map(record => {
    told = record.listing.facts
    if not uploaded.varies_from(told, field) { return none }
    Conflict {
      field,
      uploaded: try uploaded.written(field),
      shared: try told.written(field),
      source: record.source,
    }
  }))
}

pub data Merge is Json {
  person: Key,
  name: Text,
  shared: Card,
  conflicts: List<Conflict>,
  variants: List<Conflict>,
}

pub data Problem is Json { kind: Impossibility, people: List<Mention> }

// `may_be` has the shared people whom they may duplicate.
pub data Added is Json { person: Key, name: Text, may_be: List<PersonId> }

// In the upload, `relative` is the `relation` of `person`.
pub data NamedLink is Json { person: Key, relation: Relation, relative: Key }

pub data Preview is Json {
  problems: List<Problem>,
  merged: List<Merge>,
  added: List<Added>,
  omitted_links: List<NamedLink>,
  lapsed: List<Pair>,
}

pub fn preview_graft(tree: Tree, graft: Graft) -> Preview {
  // Everyone in the upload is shown as merged if they're confirmed, and otherwise as added.
  claim result.merged.size + result.added.size == graft.upload.family.people.size
  claim if tree.is_sound() {
    every position, listing in graft.upload.family.people {
      if graft.progress.matches.confirmed.get(position) is some(id) {
        if tree.people.row(id) is not none {
          any merge in result.merged { merge.person == listing.key and merge.shared.id == id }
        }
      } else {
        any it in result.added { it.person == listing.key }
      }
    }
  }

  // It has each problem that a commit would ask the moderator to accept.
  claim result.problems.map(it => it.kind)
    == problems.find_problems(tree, graft.plan(tree)).map(it => it.kind)

  claim every merge in result.merged {
    any listing in graft.upload.family.people {
      listing.key == merge.person
        and has_right_dates(merge.conflicts, listing.facts, tree.records(merge.shared.id))
    }
  }

  // Nobody `may_be` a match that was rejected for them.
  claim if graft.upload.family.has_distinct_keys() {
    every it in result.added {
      every id in it.may_be { not graft.has_rejected(it.person, id) }
    }
  }

  (family, plan) = (graft.upload.family, graft.plan(tree))
  undecided = suggested_ids(family, graft.progress.matches, tree, plan)
  var merged = List<Merge>(), added = List<Added>(), look_alikes = LookAlikes(tree)
  for position, listing in family.people {
    id = plan.ids[position]
    if tree.people.get(id) is some(person) {
      merged.push(Merge {
        person: listing.key,
        name: listing.facts.full_name(),
        shared: cards.card(id, person),
        conflicts: conflicts(listing.facts, person),
        variants: variants(listing.facts, person),
      })
    } else {
      var may_be: List<PersonId> = undecided.get(position) else []
      look_alikes.fill(edit may_be, position, listing.facts, graft.progress.matches)
      added.push(Added { person: listing.key, name: listing.facts.full_name(), may_be })
    }
  }

  found = problems.find_problems(tree, plan).map(problem => {
    Problem { kind: problem.kind, people: problem.people.map(id => mention(tree, plan, id)) }
  })

  omitted_links = graft.progress.omitted.map(link => NamedLink {
    person: family.people[link.person].key,
    relation: link.relation,
    relative: family.people[link.relative].key,
  })

  Preview { problems: found, merged, added, omitted_links, lapsed: lapsed_pairs(tree, graft) }
}
