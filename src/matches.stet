// What has been decided about one upload: who is who in the shared tree, and who isn't.
import server/store
import ./lapses
import ./tree { PersonId, Tree }

// Where a person is in their upload.
pub type Position = Size

pub type Matches {
  pub readonly confirmed: Map<Position, PersonId>,
  pub readonly confirmed_as: Map<PersonId, Position>,
  pub readonly rejected: Set<(Position, PersonId)>,

  // The confirmations that a merge undid, of those who haven't been confirmed since.
  pub readonly lapsed: Map<Position, PersonId> = Map(),
}
  // The two maps mirror each other, so no shared person is matched to two people of the upload.
  claim every position, id in @confirmed { @confirmed_as.get(id) == position }
  claim every id, position in @confirmed_as { @confirmed.get(position) == id }
  claim every position, id in @confirmed { not @rejected.has((position, id)) }

  // No rejection is ever forgotten.
  claim every method {
    every pair in old @rejected { @rejected.has(pair) }
  }

pub Matches is store.Row

pub fn Matches.new() -> Matches {
  Matches { confirmed: Map(), confirmed_as: Map(), rejected: Set() }
}

pub type Refusal = was_rejected | person_is_matched | match_is_taken

pub fn Matches.confirm(edit self, position: Position, id: PersonId) {
  claim if succeeds { @confirmed.get(position) == id } else { identical(self, old self) }
  claim every other: Position {
    other == position
      or (@confirmed.get(other) == (old @confirmed).get(other)
        and @lapsed.get(other) == (old @lapsed).get(other))
  }

  if @rejected.has((position, id)) { fail Refusal.was_rejected }
  if @confirmed.get(position) == id { return }
  if @confirmed.has(position) { fail Refusal.person_is_matched }
  if @confirmed_as.has(id) { fail Refusal.match_is_taken }
  @confirmed[position] = id
  @confirmed_as[id] = position
  _ = @lapsed.swap_remove(position)
}

// Leaves the person undecided again.
pub fn Matches.withdraw(edit self, position: Position) {
  claim not @confirmed.has(position)

  id = @confirmed.swap_remove(position) else return
  _ = @confirmed_as.swap_remove(id)
}

// This also undoes a confirmation of the same pair.
pub fn Matches.reject(edit self, position: Position, id: PersonId) {
  claim @rejected.has((position, id))

  if @confirmed.get(position) == id { @withdraw(position) }
  @rejected.add((position, id))
}

pub fn Matches.has_rejections_of(self, earlier: Matches, tree: Tree) -> Bool {
  claim result
    == every (position, id) in earlier.rejected { @rejected.has((position, tree.current(id))) }

  earlier.rejected.all(((position, id)) => @rejected.has((position, tree.current(id))))
}

pub spec fn Matches.are_real(self, tree: Tree) -> Bool {
  every _, id in @confirmed { tree.has_given(id) }
}

// What the store's rules need of `following`.
pub spec fn Matches.follows(self, earlier: Matches, tree: Tree) -> Bool {
  @has_rejections_of(earlier, tree)
    and if tree.is_sound() and earlier.are_real(tree) { @are_real(tree) }
}

// The same decisions by current ids, less the confirmations that have lapsed. A merge edits no
// upload, so this is applied whenever one is read.
pub fn Matches.following(self, tree: Tree) -> Matches {
  claim result.follows(self, tree)
  claim if not @has_former_id(tree) { identical(result, self) }

  // No confirmation is made up, and any that's missing is listed as lapsed.
  claim every position, id in result.confirmed {
    @confirmed.get(position) is some(was) and tree.current(was) == id
  }

  claim every position, id in @confirmed {
    result.confirmed.has(position) or result.lapsed.get(position) == tree.current(id)
  }

  if not @has_former_id(tree) { return self }

  var followed = Matches()
  for (position, id) in @rejected {
    invariant followed.confirmed.is_empty()
    invariant every (at, was) in @rejected {
      _rest.has((at, was)) or followed.rejected.has((at, tree.current(was)))
    }

    followed.reject(position, tree.current(id))
  }

  for position, id in @lapsed { followed.lapsed[position] = tree.current(id) }

  lapsed = lapses.find_lapses(self, tree)
  for position, id in @confirmed {
    invariant every (at, was) in @rejected { followed.rejected.has((at, tree.current(was))) }
    invariant every at, now in followed.confirmed {
      @confirmed.get(at) is some(was) and tree.current(was) == now
    }

    invariant every at, was in @confirmed {
      _rest.has(at) or followed.confirmed.has(at) or followed.lapsed.get(at) == tree.current(was)
    }

    if lapsed.has(position) {
      followed.lapsed[position] = tree.current(id)
    } else {
      followed.confirm(position, tree.current(id)) catch _ {
        panic("a confirmation that clashes has lapsed")
      }
    }
  }

  followed
}

// Two rejections become one if their matches are merged.
pub fn Matches.rejections_in(self, tree: Tree) -> Set<(Position, PersonId)> {
  Set.of(@rejected.map(((position, id)) => (position, tree.current(id))))
}

fn Matches.has_former_id(self, tree: Tree) -> Bool {
  tree.former.size() > 0
    and (@confirmed.any((_, id) => tree.former.has(id))
      or @lapsed.any((_, id) => tree.former.has(id))
      or @rejected.any(((_, id)) => tree.former.has(id)))
}
