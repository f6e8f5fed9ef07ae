// Who a merge would make one person.
import ./tree { PersonId }

pub type Groups {
  pub readonly ids: List<PersonId>,            // The lowest id of each group, in order.
  pub readonly into: Map<PersonId, PersonId>,  // Each of the other ids, with its group's lowest.
}
  claim every other, id in @into { id < other and not @into.has(id) and @ids.has(id) }

// Pairs that share a person make one group.
pub fn Groups.of(pairs: [(PersonId, PersonId)]) -> Groups {
  var paired = Map<PersonId, List<PersonId>>()
  for (a, b) in pairs {
    paired.get_or_insert(a, []).push(b)
    paired.get_or_insert(b, []).push(a)
  }

  var ids = List<PersonId>(), into = Map<PersonId, PersonId>()
  for id in paired.keys().sorted() {
    if into.has(id) { continue }
    ids.push(id)
    var waiting = copy paired[id]
    while waiting.pop() is some(other) {
      if other == id or into.has(other) { continue }
      into[other] = id
      waiting.extend(paired[other])
    }
  }

  Groups { ids, into }
}

// The id that someone would have after the merge.
pub fn Groups.remaining(self, id: PersonId) -> PersonId { @into.get(id) else id }
