// The pairs that a moderator has said aren't to be listed as duplicates.
import server/store
import ./tree { PersonId, Tree }

// A pair is stored both ways round, by the ids that it had then, with when it was dismissed.
pub type Dismissals {
  pub readonly pairs: store.Table<(PersonId, PersonId), Moment> = store.Table(),
}

pub Dismissals is store.Tables { may edit }

pub fn Dismissals.new() -> Dismissals { Dismissals {} }

pub fn Dismissals.add(edit self, one: PersonId, other: PersonId, now: Moment) {
  for pair in [(one, other), (other, one)] {
    if not @pairs.has(pair) { @pairs.insert(pair, now) }
  }
}

// Everyone whose pair with this person was dismissed, under any ids of the two.
pub fn Dismissals.others_for(self, tree: Tree, id: PersonId) -> Set<PersonId> {
  pairs = ([id] + tree.former_ids(id)).flat_map(own => @pairs.all().under(own).keys())
  Set.of(pairs.map(((_, other)) => tree.current(other)))
}
