// A planned graft or merge laid over the shared tree, so that both can be read without changing
// either.
import ./family { Listing }
import ./kin { Kin }
import ./life { Life }
import ./plan { Plan }
import ./tree { PersonId, Tree }

// Whose word to take about a person. `both` is how they'd be after the graft or merge.
pub type Side = shared | upload | both

// A side that doesn't have the person knows nothing about them.
pub data Profile { life: Life, kin: Kin }

pub type Overlay {
  pub readonly tree: read Tree,
  pub readonly plan: read Plan,
  merged: read Tree,  // For a graft, this is just `tree`.
  profiles: Map<(Side, PersonId), Frozen<Profile>>,
}

pub fn Overlay.new(tree: Tree, plan: Plan) -> Overlay {
  Overlay { tree, plan, merged: tree, profiles: Map() }
}

const no_graft = Plan { ids: [], additions: Map() }

pub fn Overlay.of_merge(tree: Tree, merged: Tree) -> Overlay {
  Overlay { tree, plan: no_graft, merged, profiles: Map() }
}

// The id that someone in the shared tree would have afterwards.
pub fn Overlay.later_id(self, id: PersonId) -> PersonId { @merged.current(id) }

// Everyone in the shared tree who would be this person afterwards.
pub fn Overlay.earlier_ids(self, id: PersonId) -> List<PersonId> { @tree.joined_as(id, @merged) }

fn Overlay.tree_of(self, side: Side) -> read Tree {
  if side is :both { @merged } else { @tree }
}

pub fn Overlay.is_confirmed(self, id: PersonId) -> Bool {
  id <= @tree.last_id and @plan.additions.has(id)
}

pub fn Overlay.listings(self, side: Side, id: PersonId) -> List<Listing> {
  claim if side is :shared { result == @tree.records(id).map(record => record.listing) }

  var listings = List<Listing>()
  if side is not :upload and @tree_of(side).people.get(id) is some(person) {
    for record in person.records { listings.push(record.listing) }
  }

  if side is not :shared and @plan.additions.get(id) is some(listing) { listings.push(listing) }
  listings
}

pub fn Overlay.profile(edit self, side: Side, id: PersonId) -> Frozen<Profile> {
  if @profiles.get((side, id)) is some(known) { return known }

  listings = @listings(side, id)
  kin = @tree_of(side).kin_in(listings)
  profile = Frozen.of(Profile { life: Life.of(listings.map(listing => listing.facts)), kin })
  @profiles[(side, id)] = profile
  profile
}

pub fn Overlay.are_too_many_parents(edit self, side: Side, parents: [PersonId]) -> Bool {
  life.are_too_many_parents(parents.map(parent => @profile(side, parent).life.sex))
}
