// What has been decided about one upload: who is who in the shared tree, and who isn't.
import server/store
import ./tree { PersonId }

// Where a person is in their upload.
pub type Position = Size

pub type Matches {
  pub readonly confirmed: Map<Position, PersonId>,
  pub readonly confirmed_as: Map<PersonId, Position>,
  pub readonly rejected: Set<(Position, PersonId)>,
}
  // The two maps mirror each other, so no shared person is matched to two people of the upload.
  claim every position, id in @confirmed { @confirmed_as.get(id) == position }
  claim every id, position in @confirmed_as { @confirmed.get(position) == id }
  claim every position, id in @confirmed { not @rejected.has((position, id)) }

  // No rejection is ever forgotten.
  claim every method {
    every pair in old @rejected { @rejected.has(pair) }
  }

pub Matches is store.Row

pub fn Matches.new() -> Matches {
  Matches { confirmed: Map(), confirmed_as: Map(), rejected: Set() }
}

pub type Refusal = was_rejected | person_is_matched | match_is_taken

pub fn Matches.confirm(edit self, position: Position, id: PersonId) {
  claim if succeeds { @confirmed.get(position) == id } else { identical(self, old self) }
  claim every other: Position {
    other == position or @confirmed.get(other) == (old @confirmed).get(other)
  }

  if @rejected.has((position, id)) { fail Refusal.was_rejected }
  if @confirmed.get(position) == id { return }
  if @confirmed.has(position) { fail Refusal.person_is_matched }
  if @confirmed_as.has(id) { fail Refusal.match_is_taken }
  @confirmed[position] = id
  @confirmed_as[id] = position
}

// Leaves the person undecided again.
pub fn Matches.withdraw(edit self, position: Position) {
  claim not @confirmed.has(position)

  id = @confirmed.swap_remove(position) else return
  _ = @confirmed_as.swap_remove(id)
}

// This also undoes a confirmation of the same pair.
pub fn Matches.reject(edit self, position: Position, id: PersonId) {
  claim @rejected.has((position, id))

  if @confirmed.get(position) == id { @withdraw(position) }
  @rejected.add((position, id))
}
