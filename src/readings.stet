// What one reading of each person's dates says can't be. Every doubt is decided in favor of the
// relationship.
import ./dates { any_day, Span, Window }
import ./facts { Sex }
import ./kin { Relation }

// One of the births that a person's sources give, with one of the deaths.
pub data Reading { sex: Sex?, born: Span? = none, died: Span? = none }

pub type Impossibility =
  | own_ancestor
  | not_one_person
  | died_before_born
  | lived_too_long
  | too_many_parents
  | parent_too_young
  | parent_too_old
  | parent_already_dead
  | never_alive_together
  | partner_is_parent
  | grandparent_too_young
  | children_too_far_apart

// In days. A least age is rounded down, and a greatest one up.
const youngest_parent = 10 * 365
const oldest_mother = 70 * 366
const oldest_father = 100 * 366
const longest_pregnancy = 366
const longest_life = 125 * 366

// Someone with only one of their dates is still bounded by the other.
fn Reading.earliest_birth(self) -> Int {
  @born?.first else ((@died else any_day).first - longest_life)
}

pub fn Reading.latest_death(self) -> Int {
  @died?.last else ((@born else any_day).last + longest_life)
}

// However vague a birth is, it's no later than the death.
fn Reading.latest_birth(self) -> Int { min((@born else any_day).last, (@died else any_day).last) }

pub spec fn Reading.allows(self, birth: Int, death: Int) -> Bool {
  (@born else any_day).covers(birth)
    and (@died else any_day).covers(death)
    and 0 <= death - birth <= 125 * 366
}

// Unlike `allows`, this limits how long someone lived only if one of their dates is missing.
spec fn Reading.could_mean(self, birth: Int, death: Int) -> Bool {
  (@born is none or (@born else any_day).covers(birth))
    and (@died is none or (@died else any_day).covers(death))
    and birth <= death
    and if @born is none or @died is none { death - birth <= 125 * 366 }
}

// Whether one reading of both people's dates is within all the limits that NOTES.md gives a birth.
spec fn is_possible_birth(parent: Reading, child: Reading, days: (Int, Int, Int, Int)) -> Bool {
  (parent_birth, parent_death, birth, death) = days
  age = birth - parent_birth
  parent.could_mean(parent_birth, parent_death)
    and child.could_mean(birth, death)
    and if parent.sex == :female {
      10 * 365 <= age <= 70 * 366 and birth <= parent_death
    } else {
      10 * 365 <= age <= 100 * 366 and birth <= parent_death + 366
    }
}

pub fn Reading.died_before_born(self) -> Bool {
  claim result == (@born is some(born) and @died is some(died) and died.last < born.first)

  @latest_death() < @earliest_birth()
}

// Why this birth and this death can't both be right, or none if they can.
pub fn Reading.flaw(self) -> Impossibility? {
  claim (result is none) == any days: (Int, Int) { @allows(days.0, days.1) }

  // The shortest life that the dates allow.
  spec birth = min((@born else any_day).last, (@died else any_day).last)
  spec shortest: (Int, Int) = (birth, max(birth, (@died else any_day).first))

  if @died_before_born() { return :died_before_born }
  if @born is some(born) and @died is some(died) and died.first - born.last > longest_life {
    return :lived_too_long
  }

  prove @allows(shortest.0, shortest.1)
  none
}

// The first and last days on which they can have been born.
pub fn Reading.birth_window(self) -> Window {
  claim every days: (Int, Int) {
    if @allows(days.0, days.1) { result.first <= days.0 <= result.last }
  }

  // A death before the birth is a mistake, and doesn't make the birth any earlier.
  last = if @born is some(born) and @died_before_born() { born.last } else { @latest_birth() }
  Window { first: @earliest_birth(), last }
}

pub spec fn Reading.outlasts(self, other: Reading) -> Bool {
  @flaw() == other.flaw() and @latest_death() >= other.latest_death()
}

pub spec fn Reading.stands_in_for(self, other: Reading) -> Bool {
  self == other
    or (@sex == other.sex
      and @born == other.born
      and @born is not none
      and @died is not none
      and other.died is not none
      and @outlasts(other))
}

// With the same birth, a later death allows every link that an earlier one does.
pub proof fn stand_ins_allow_as_much(relation: Relation) {
  claim every readings: (Reading, Reading, Reading, Reading) {
    (a, b, for_a, for_b) = readings
    if for_a.stands_in_for(a) and for_b.stands_in_for(b) and a.impossibility(relation, b) is none {
      for_a.impossibility(relation, for_b) is none
    }
  }
}

// Whether one died before the other was born.
fn Reading.never_met(self, other: Reading) -> Bool {
  claim every days: (Int, Int, Int, Int) {
    (birth, death, other_birth, other_death) = days
    if result and @allows(birth, death) and other.allows(other_birth, other_death) {
      death < other_birth or other_death < birth
    }
  }

  @latest_death() < other.earliest_birth() or other.latest_death() < @earliest_birth()
}

// Why `relative` can't be this person's `relation`, or none if they can.
pub fn Reading.impossibility(self, relation: Relation, relative: Reading) -> Impossibility? {
  match relation {
    :parent => parent_impossibility(relative, self)
    :child => parent_impossibility(self, relative)
    :partner => if @never_met(relative) { :never_alive_together } else { none }
  }
}

fn parent_impossibility(parent: Reading, child: Reading) -> Impossibility? {
  // If one reading of the dates fits every limit, it's never called impossible.
  claim every days: (Int, Int, Int, Int) {
    (parent_birth, parent_death, birth, death) = days
    if parent.allows(parent_birth, parent_death) and child.allows(birth, death) {
      if is_possible_birth(parent, child, days) { result is none }
    }
  }

  // Nobody passes as the parent of someone who was surely born first.
  claim if parent.born is some(later) and child.born is some(earlier) {
    if earlier.last <= later.first { result is not none }
  }

  // A parent passes only if the birth could have happened. Someone who died before they were born
  // is a problem by themselves.
  claim if result is none and not parent.died_before_born() and not child.died_before_born() {
    any days: (Int, Int, Int, Int) { is_possible_birth(parent, child, days) }
  }

  (oldest, after_death) = if parent.sex == :female {
    (oldest_mother, 0)
  } else {
    (oldest_father, longest_pregnancy)
  }

  first_chance = parent.earliest_birth() + youngest_parent
  last_chance = parent.latest_death() + after_death
  if child.latest_birth() < first_chance { return :parent_too_young }
  if child.earliest_birth() > parent.latest_birth() + oldest { return :parent_too_old }
  if child.earliest_birth() > last_chance { return :parent_already_dead }

  // They died in childhood, so it doesn't matter when the child was born.
  if last_chance < first_chance { return :parent_too_young }

  // The earliest reading that's left is a possible one.
  spec birth = max(child.earliest_birth(), first_chance)
  spec parent_birth = max(parent.earliest_birth(), birth - oldest)
  spec parent_death =
    max(max(parent_birth, birth - after_death), parent.died?.first else parent_birth)
  spec death = max(birth, child.died?.first else birth)
  prove if not parent.died_before_born() and not child.died_before_born() {
    is_possible_birth(parent, child, (parent_birth, parent_death, birth, death))
  }

  none
}
