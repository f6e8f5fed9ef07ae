// Where each person of an upload goes in the shared tree, given the matches so far.
import ./family { Family, Listing }
import ./kin { Kin, Link, Relation }
import ./matches { Matches }
import ./tree { Additions, PersonId, Tree }

// `ids` has each person's id in the shared tree, by their position in the upload.
pub data Plan { ids: List<PersonId>, additions: Additions }

// An `omitted` link is left out of both its people, whichever end it's given from.
pub fn plan_graft(
  family: Family,
  matches: Matches,
  tree: Tree,
  omitted: Set<Link> = Set(),
) -> Plan {
  claim result.ids.size == family.people.size

  // People whom the upload lists separately stay separate.
  claim are_distinct(result.ids)

  // Only a confirmed person is merged, and only with their match.
  claim every position, id in result.ids {
    if matches.confirmed.get(position) is some(confirmed) {
      id == confirmed
    } else {
      id > tree.last_id
    }
  }

  // Everybody's facts are grafted.
  claim every position, id in result.ids {
    result.additions.get(id)?.facts == family.people[position].facts
  }

  ids = assign_ids(family.people.size, matches, tree.last_id)
  var additions = Additions()
  for position, listing in family.people {
    additions[ids[position]] = Listing {
      ..listing,
      kin: grafted_kin(position, listing.kin, omitted, ids),
    }
  }

  Plan { ids, additions }
}

spec fn are_distinct(ids: [PersonId]) -> Bool {
  every later in 0..ids.size {
    every earlier in 0..later { ids[earlier] != ids[later] }
  }
}

fn assign_ids(count: Size, matches: Matches, last_id: PersonId) -> List<PersonId> {
  claim result.size == count and are_distinct(result)
  claim every position, id in result {
    if matches.confirmed.get(position) is some(confirmed) { id == confirmed } else { id > last_id }
  }

  var ids = List<PersonId>(), newest = last_id
  for position in 0..count {
    invariant ids.size == position and are_distinct(ids) and newest >= last_id
    invariant every done, id in ids {
      if matches.confirmed.get(done) is some(confirmed) {
        id == confirmed and id <= last_id
      } else {
        last_id < id <= newest
      }
    }

    if matches.confirmed.get(position) is some(id) {
      if id > last_id {
        panic("a match is in the shared tree, which never loses anyone")
      }

      ids.push(id)
    } else {
      newest += 1
      ids.push(newest)
    }
  }

  ids
}

fn grafted_kin(person: Size, listed: Kin, omitted: Set<Link>, ids: [PersonId]) -> Kin {
  var kin = Kin {}
  for relation in Relation.all {
    for relative in listed.of(relation) {
      link = Link { person, relation, relative }
      if not omitted.has(link) and not omitted.has(link.reversed()) {
        kin.of(relation).push(ids[relative])
      }
    }
  }

  kin
}
