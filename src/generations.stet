// The problems that take two links to see, and need no dates for the parent between them. A link
// that's impossible by its own dates is a problem already, so it's left out here.
import ./dates { Window }
import ./kin { Relation }
import ./life { Life }
import ./overlay { Overlay, Side }
import ./tree { PersonId }

// In days. A least gap is rounded down, and a greatest one up.
const youngest_grandparent = 20 * 365
const longest_motherhood = 60 * 366
const longest_fatherhood = 90 * 366

// `id` is the one that they would have afterwards, so that the two sides can be compared.
data Relative { id: PersonId, births: List<Window> }

// The generations above and below one parent, as one side has them.
pub type Generations { parents: List<Relative>, children: List<Relative>, longest_parenthood: Int }

pub fn Generations.around(edit overlay: Overlay, side: Side, id: PersonId) -> Generations {
  is_mother = overlay.profile(side, id).life.sex == :female
  Generations {
    parents: possible_relatives(edit overlay, side, id, :parent),
    children: possible_relatives(edit overlay, side, id, :child),
    longest_parenthood: if is_mother { longest_motherhood } else { longest_fatherhood },
  }
}

fn possible_relatives(
  edit overlay: Overlay,
  side: Side,
  id: PersonId,
  relation: Relation,
) -> List<Relative> {
  person = overlay.profile(side, id)
  var found = List<Relative>()
  for relative in person.kin.of(relation) {
    profile = overlay.profile(side, relative)
    if person.life.impossibilities(relation, profile.life).is_empty() {
      found.push(Relative { id: overlay.later_id(relative), births: profile.life.birth_windows() })
    }
  }

  found
}

// Each pair is a grandchild and their grandparent.
pub fn Generations.young_grandparents(self) -> Set<(PersonId, PersonId)> {
  var pairs = Set<(PersonId, PersonId)>()
  for grandchild in @children {
    for grandparent in @parents {
      is_loop = grandchild.id == grandparent.id
      if not is_loop and is_too_young(grandparent.births, grandchild.births) {
        pairs.add((grandchild.id, grandparent.id))
      }
    }
  }

  pairs
}

fn is_too_young(grandparent: [Window], grandchild: [Window]) -> Bool {
  grandparent.all(elder => grandchild.all(it => it.last - elder.first < youngest_grandparent))
}

// The two children who are surely furthest apart, elder first, if that's too far.
pub fn Generations.furthest_children(self) -> (PersonId, PersonId)? {
  births = @children.flat_map(child => child.births)

  // The latest start and the earliest end, so this is usually back to front.
  extremes = Window {
    first: try births.map(it => it.first).max(),
    last: try births.map(it => it.last).min(),
  }

  var furthest: (PersonId, PersonId)? = none, widest = @longest_parenthood
  for one in @children {
    // Nobody is further from this child than the extremes are, which spares most pairs a try.
    if days_apart(one.births, [extremes]) <= widest { continue }
    for other in @children {
      gap = days_apart(one.births, other.births)
      if gap <= widest { continue }
      widest = gap
      is_elder = one.births[0].last < other.births[0].first
      furthest = if is_elder { (one.id, other.id) } else { (other.id, one.id) }
    }
  }

  furthest
}

// Before a merge, several children may have each of these ids.
pub fn Generations.has_too_far_apart(self, elder: PersonId, younger: PersonId) -> Bool {
  others = @children.filter(it => it.id == younger)
  @children.any(one => {
    one.id == elder
      and others.any(other => days_apart(one.births, other.births) > @longest_parenthood)
  })
}

// The fewest days that can lie between two births. It's 0 or less if they can be on the same day.
fn days_apart(one: [Window], other: [Window]) -> Int {
  claim every a in one {
    every b in other { result <= max(a.first - b.last, b.first - a.last) }
  }

  var fewest = Int.max_value()
  for a in one {
    for b in other { fewest = min(fewest, a.days_from(b)) }
  }

  fewest
}

// Two births that could be within a limit are taken to be within it.
pub proof fn doubt_favors_the_family(one: Life, birth: Int, other: Life, other_birth: Int) {
  require one.could_begin(birth), other.could_begin(other_birth)
  claim days_apart(one.birth_windows(), other.birth_windows()) <= (other_birth - birth).abs()
  claim if other_birth - birth >= 20 * 365 {
    not is_too_young(one.birth_windows(), other.birth_windows())
  }
}
