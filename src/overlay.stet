// A planned change laid over the shared tree, so that a person can be read as they are and as they
// would be, without changing anything.
import ./family { Listing }
import ./kin { Kin }
import ./life { Life }
import ./plan { Plan }
import ./tree { PersonId, Tree }

// A graft adds the listings in its plan. A merge adds none, and has the tree that it would leave.
type Change = graft(read Plan) | merge(read Tree)

// Whose word to take about a person: the shared tree's as it is, a graft's upload's alone, or the
// tree's once the change is made.
pub type Side = shared | upload | afterwards

// A side that doesn't have the person knows nothing about them.
pub data Profile { life: Life, kin: Kin }

pub type Overlay {
  pub readonly tree: read Tree,
  change: Change,
  profiles: Map<(Side, PersonId), Frozen<Profile>> = Map(),
}

pub fn Overlay.of_graft(tree: Tree, plan: Plan) -> Overlay {
  Overlay { tree, change: :graft(plan) }
}

pub fn Overlay.of_merge(tree: Tree, merged: Tree) -> Overlay {
  Overlay { tree, change: :merge(merged) }
}

// The id that someone in the shared tree would have afterwards.
pub fn Overlay.later_id(self, id: PersonId) -> PersonId {
  match @change {
    :graft(_) => id
    :merge(merged) => merged.current(id)
  }
}

// Everyone in the shared tree who would be this person afterwards.
pub fn Overlay.earlier_ids(self, id: PersonId) -> List<PersonId> {
  match @change {
    :graft(_) => if @tree.people.has(id) { [id] } else { [] }
    :merge(merged) => @tree.joined_as(id, merged)
  }
}

// Whether the upload has someone who is confirmed as this person of the shared tree.
pub fn Overlay.is_confirmed(self, id: PersonId) -> Bool {
  id <= @tree.last_id and @change is :graft(plan) and plan.additions.has(id)
}

// The tree that has this side's records, and says where their links lead.
fn Overlay.tree_of(self, side: Side) -> read Tree {
  if side is :afterwards and @change is :merge(merged) { merged } else { @tree }
}

pub fn Overlay.listings(self, side: Side, id: PersonId) -> List<Listing> {
  claim if side is :shared { result == @tree.records(id).map(record => record.listing) }

  var listings = List<Listing>()
  if side is not :upload and @tree_of(side).people.get(id) is some(person) {
    for record in person.records { listings.push(record.listing) }
  }

  if side is not :shared and @change is :graft(plan) and plan.additions.get(id) is some(listing) {
    listings.push(listing)
  }

  listings
}

pub fn Overlay.profile(edit self, side: Side, id: PersonId) -> Frozen<Profile> {
  if @profiles.get((side, id)) is some(known) { return known }

  listings = @listings(side, id)
  kin = @tree_of(side).kin_in(listings)
  profile = Frozen.of(Profile { life: Life.of(listings.map(listing => listing.facts)), kin })
  @profiles[(side, id)] = profile
  profile
}

pub fn Overlay.are_too_many_parents(edit self, side: Side, parents: [PersonId]) -> Bool {
  life.are_too_many_parents(parents.map(parent => @profile(side, parent).life.sex))
}
