// Where each person of an upload goes in the shared tree, given the matches so far.
import ./family { Family, Listing }
import ./kin { Kin, Link, Relation }
import ./matches { Matches }
import ./tree { Additions, PersonId, Tree }

// `ids` has each person's id in the shared tree, by their position in the upload.
pub data Plan { ids: List<PersonId>, additions: Additions }

// An `omitted` link is left out of both its people, whichever end it's given from.
pub fn plan_graft(
  family: Family,
  matches: Matches,
  tree: Tree,
  omitted: Set<Link> = Set(),
) -> Plan {
  claim are_places(result.ids, family, matches, tree.last_id)

  // The graft has the upload's people, and nobody else.
  claim every id, _ in result.additions { result.ids.has(id) }

  // Each has the key, the facts and the links that the upload gives them.
  claim every position, id in result.ids {
    result.additions.get(id) is some(grafted)
      and is_copy(grafted, family, position, omitted, result.ids)
  }

  ids = assign_ids(family.people.size, matches, tree.last_id)
  var additions = Additions()
  for position, listing in family.people {
    additions[ids[position]] = Listing {
      ..listing,
      kin: grafted_kin(position, listing.kin, omitted, ids),
    }
  }

  Plan { ids, additions }
}

// People whom the upload lists separately stay separate. Only a confirmed person is merged, and
// only with their match.
pub spec fn are_places(
  ids: [PersonId],
  family: Family,
  matches: Matches,
  last_id: PersonId,
) -> Bool {
  ids.size == family.people.size and are_distinct(ids) and every position, id in ids {
    if matches.confirmed.get(position) is some(confirmed) { id == confirmed } else { id > last_id }
  }
}

// Whether `grafted` says just what the upload does of the person at `position`.
pub spec fn is_copy(
  grafted: Listing,
  family: Family,
  position: Size,
  omitted: Set<Link>,
  ids: [PersonId],
) -> Bool {
  family.people.get(position) is some(listed)
    and grafted.key == listed.key
    and grafted.facts == listed.facts
    and has_same_links(grafted.kin, position, listed.kin, omitted, ids)
}

spec fn has_same_links(
  grafted: Kin,
  person: Size,
  listed: Kin,
  omitted: Set<Link>,
  ids: [PersonId],
) -> Bool {
  are_same_relatives(grafted.parents, person, :parent, :child, listed.parents, omitted, ids)
    and are_same_relatives(
      grafted.partners, person, :partner, :partner, listed.partners, omitted, ids,
    )
    and are_same_relatives(grafted.children, person, :child, :parent, listed.children, omitted, ids)
}

// No link is invented, and none is dropped unless it's omitted from one of its ends.
spec fn are_same_relatives(
  grafted: [PersonId],
  person: Size,
  relation: Relation,
  inverse: Relation,
  listed: [Size],
  omitted: Set<Link>,
  ids: [PersonId],
) -> Bool {
  every id: PersonId {
    grafted.has(id) == any relative in listed {
      ids.get(relative) == id
        and not omitted.has(Link { person, relation, relative })
        and not omitted.has(Link { person: relative, relation: inverse, relative: person })
    }
  }
}

spec fn are_distinct(ids: [PersonId]) -> Bool {
  every later in 0..ids.size {
    every earlier in 0..later { ids[earlier] != ids[later] }
  }
}

fn assign_ids(count: Size, matches: Matches, last_id: PersonId) -> List<PersonId> {
  claim result.size == count and are_distinct(result)
  claim every position, id in result {
    if matches.confirmed.get(position) is some(confirmed) { id == confirmed } else { id > last_id }
  }

  var ids = List<PersonId>(), newest = last_id
  for position in 0..count {
    invariant ids.size == position and are_distinct(ids) and newest >= last_id
    invariant every done, id in ids {
      if matches.confirmed.get(done) is some(confirmed) {
        id == confirmed and id <= last_id
      } else {
        last_id < id <= newest
      }
    }

    if matches.confirmed.get(position) is some(id) {
      if id > last_id {
        panic("a match is in the shared tree, which never loses anyone")
      }

      ids.push(id)
    } else {
      newest += 1
      ids.push(newest)
    }
  }

  ids
}

fn grafted_kin(person: Size, listed: Kin, omitted: Set<Link>, ids: [PersonId]) -> Kin {
  claim has_same_links(result, person, listed, omitted, ids)

  Kin {
    parents: grafted_relatives(person, :parent, listed.parents, omitted, ids),
    partners: grafted_relatives(person, :partner, listed.partners, omitted, ids),
    children: grafted_relatives(person, :child, listed.children, omitted, ids),
  }
}

fn grafted_relatives(
  person: Size,
  relation: Relation,
  listed: [Size],
  omitted: Set<Link>,
  ids: [PersonId],
) -> List<PersonId> {
  claim are_same_relatives(result, person, relation, relation.inverse(), listed, omitted, ids)

  var grafted = List<PersonId>()
  for relative in listed {
    link = Link { person, relation, relative }
    if not omitted.has(link) and not omitted.has(link.reversed()) { grafted.push(ids[relative]) }
  }

  grafted
}
