// What dates and sexes say can't be. Every doubt is decided in favor of the relationship.
import ./dates { any_day, Span }
import ./facts { Facts, Sex }
import ./kin { Relation }

// What all of a person's sources allow between them.
pub data Life { sex: Sex? = none, born: Span? = none, died: Span? = none }

pub fn Life.of(told: [Facts]) -> Life {
  sexes = told.filter_map(facts => facts.sex)
  Life {
    sex: if sexes.all(sex => sex == sexes[0]) { sexes.first() } else { none },
    born: combined(told.filter_map(facts => facts.born?.span)),
    died: combined(told.filter_map(facts => facts.died?.span)),
  }
}

// Dates that agree narrow each other. If they conflict, any of them may be the right one.
fn combined(spans: [Span]) -> Span? {
  (firsts, lasts) = (spans.map(span => span.first), spans.map(span => span.last))
  (latest_start, earliest_end) = (try firsts.max(), try lasts.min())
  if latest_start <= earliest_end { return Span { first: latest_start, last: earliest_end } }
  Span { first: try firsts.min(), last: try lasts.max() }
}

pub type Impossibility =
  | own_ancestor
  | died_before_born
  | too_many_parents
  | parent_too_young
  | parent_too_old
  | parent_already_dead
  | never_alive_together
  | partner_is_parent

// In days. A least age is rounded down, and a greatest one up.
const youngest_parent = 10 * 365
const oldest_mother = 70 * 366
const oldest_father = 100 * 366
const longest_pregnancy = 366
const longest_life = 125 * 366

// Someone with only one of their dates is still bounded by the other.
fn Life.earliest_birth(self) -> Int {
  @born?.first else ((@died else any_day).first - longest_life)
}

fn Life.latest_birth(self) -> Int { (@born else @died else any_day).last }
fn Life.latest_death(self) -> Int { @died?.last else (@latest_birth() + longest_life) }

spec fn Life.allows(self, birth: Int, death: Int) -> Bool {
  (@born else any_day).covers(birth)
    and (@died else any_day).covers(death)
    and 0 <= death - birth <= 120 * 366
}

pub fn Life.died_before_born(self) -> Bool { @latest_death() < @earliest_birth() }

// Whether one died before the other was born.
pub fn Life.never_met(self, other: Life) -> Bool {
  @latest_death() < other.earliest_birth() or other.latest_death() < @earliest_birth()
}

// Why `relative` can't be this person's `relation`, or none if they can.
pub fn Life.impossibility(self, relation: Relation, relative: Life) -> Impossibility? {
  match relation {
    :parent => parent_impossibility(relative, self)
    :child => parent_impossibility(self, relative)
    :partner => if @never_met(relative) { :never_alive_together } else { none }
  }
}

fn parent_impossibility(parent: Life, child: Life) -> Impossibility? {
  // If the dates can be read as an ordinary birth to a living parent, it's never called impossible.
  claim every days: (Int, Int, Int, Int) {
    (parent_birth, parent_death, birth, death) = days
    is_ordinary = 12 * 366 <= birth - parent_birth <= 60 * 366 and birth <= parent_death
    if is_ordinary and parent.allows(parent_birth, parent_death) and child.allows(birth, death) {
      result is none
    }
  }

  // Nobody passes as the parent of someone who was surely born first.
  claim if parent.born is some(later) and child.born is some(earlier) {
    if earlier.last <= later.first { result is not none }
  }

  (oldest, after_death) = if parent.sex == :female {
    (oldest_mother, 0)
  } else {
    (oldest_father, longest_pregnancy)
  }

  if child.latest_birth() - parent.earliest_birth() < youngest_parent {
    :parent_too_young
  } else if child.earliest_birth() - parent.latest_birth() > oldest {
    :parent_too_old
  } else if child.earliest_birth() - parent.latest_death() > after_death {
    :parent_already_dead
  } else {
    none
  }
}

// Parents are birth parents, so nobody has three, or two mothers, or two fathers.
pub fn are_too_many_parents(sexes: [Sex?]) -> Bool {
  sexes.size > 2 or (sexes is [some(one), some(other)] and one == other)
}
