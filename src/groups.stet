// Who a merge would make one person.
import ./tree { PersonId }

pub type Groups {
  pub readonly ids: List<PersonId>,            // The lowest id of each group, in order.
  pub readonly into: Map<PersonId, PersonId>,  // Each of the other ids, with its group's lowest.
}
  claim every other, id in @into { id < other and @ids.has(id) and not @ids.has(other) }

// Pairs that share a person make one group.
pub fn Groups.of(pairs: [(PersonId, PersonId)]) -> Groups {
  var paired = Map<PersonId, List<PersonId>>()
  for (a, b) in pairs {
    paired.get_or_insert(a, []).push(b)
    paired.get_or_insert(b, []).push(a)
  }

  var ids = List<PersonId>(), into = Map<PersonId, PersonId>()
  everyone = paired.keys().sorted()
  for done, id in everyone {
    invariant every other, low in into { low < other and ids.has(low) and not ids.has(other) }
    invariant every low in ids { everyone[..done].has(low) }

    if into.has(id) { continue }
    ids.push(id)
    var waiting = copy paired[id]
    while waiting.pop() is some(other) {
      invariant every high, low in into { low < high and ids.has(low) and not ids.has(high) }

      if other <= id or into.has(other) { continue }
      into[other] = id
      waiting.extend(paired[other])
    }
  }

  Groups { ids, into }
}

// The id that someone would have after the merge.
pub fn Groups.remaining(self, id: PersonId) -> PersonId { @into.get(id) else id }

pub fn Groups.members(self) -> List<PersonId> {
  claim every id: PersonId { result.has(id) == (@ids.has(id) or @into.has(id)) }

  @ids + @into.keys()
}
