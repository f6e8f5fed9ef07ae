// What a graft would do, as its member and a moderator are shown it.
import json { Json }
import ./access { Graft }
import ./cards { Card }
import ./differences { Conflict, conflicts, has_right_dates, variants }
import ./family { Key }
import ./kin { Relation }
import ./may_be { LookAlikes, suggested_ids }
import ./mentions { Pair, ShownProblem, lapsed_pairs, mention }
import ./problems
import ./tree { PersonId, Tree }

// Someone who is confirmed, with their match. Replies list these as `merged`.
pub data Confirmed is Json {
  person: Key,
  name: Text,
  shared: Card,
  conflicts: List<Conflict>,
  variants: List<Conflict>,
}

// `may_be` has the shared people whom they may duplicate.
pub data Added is Json { person: Key, name: Text, may_be: List<PersonId> }

// In the upload, `relative` is the `relation` of `person`.
pub data NamedLink is Json { person: Key, relation: Relation, relative: Key }

pub data Preview is Json {
  problems: List<ShownProblem>,
  merged: List<Confirmed>,
  added: List<Added>,
  omitted_links: List<NamedLink>,
  lapsed: List<Pair>,
}

pub fn preview_graft(tree: Tree, graft: Graft) -> Preview {
  // Everyone in the upload is shown as merged if they're confirmed, and otherwise as added.
  claim result.merged.size + result.added.size == graft.upload.family.people.size
  claim if tree.is_sound() {
    every position, listing in graft.upload.family.people {
      if graft.progress.matches.confirmed.get(position) is some(id) {
        if tree.people.row(id) is not none {
          any it in result.merged { it.person == listing.key and it.shared.id == id }
        }
      } else {
        any it in result.added { it.person == listing.key }
      }
    }
  }

  // It has each problem that a commit would ask the moderator to accept.
  claim result.problems.map(it => it.kind)
    == problems.find_problems(tree, graft.plan(tree)).map(it => it.kind)

  claim every it in result.merged {
    any listing in graft.upload.family.people {
      listing.key == it.person
        and has_right_dates(it.conflicts, listing.facts, tree.records(it.shared.id))
    }
  }

  // Nobody `may_be` a match that was rejected for them.
  claim if graft.upload.family.has_distinct_keys() {
    every it in result.added {
      every id in it.may_be { not graft.has_rejected(it.person, id) }
    }
  }

  (family, plan) = (graft.upload.family, graft.plan(tree))
  undecided = suggested_ids(family, graft.progress.matches, tree, plan)
  var merged = List<Confirmed>(), added = List<Added>(), look_alikes = LookAlikes(tree)
  for position, listing in family.people {
    id = plan.ids[position]
    if tree.people.get(id) is some(person) {
      merged.push(Confirmed {
        person: listing.key,
        name: listing.facts.full_name(),
        shared: cards.card(id, person),
        conflicts: conflicts(listing.facts, person),
        variants: variants(listing.facts, person),
      })
    } else {
      var may_be: List<PersonId> = undecided.get(position) else []
      look_alikes.fill(edit may_be, position, listing.facts, graft.progress.matches)
      added.push(Added { person: listing.key, name: listing.facts.full_name(), may_be })
    }
  }

  found = problems.find_problems(tree, plan).map(problem => {
    ShownProblem { kind: problem.kind, people: problem.people.map(id => mention(tree, plan, id)) }
  })

  omitted_links = graft.progress.omitted.map(link => NamedLink {
    person: family.people[link.person].key,
    relation: link.relation,
    relative: family.people[link.relative].key,
  })

  Preview { problems: found, merged, added, omitted_links, lapsed: lapsed_pairs(tree, graft) }
}
