// What dates and sexes say can't be. Every doubt is decided in favor of the relationship.
import ./dates { any_day, Span }
import ./facts { Facts, Field, Sex }
import ./kin { Relation }

// What all of a person's sources allow between them.
pub data Life { sex: Sex? = none, born: Span? = none, died: Span? = none }

pub spec fn Life.sums_up(self, told: [Facts]) -> Bool {
  stands_for(@born, told, :born) and stands_for(@died, told, :died)
}

// Each end of `span` is some source's. If no two sources conflict, they all allow all of it.
pub spec fn stands_for(span: Span?, told: [Facts], field: Field) -> Bool {
  whole = span else return every facts in told { facts.span(field) is none }
  (any facts in told { facts.span(field)?.first == whole.first })
    and (any facts in told { facts.span(field)?.last == whole.last })
    and if do_all_agree(told, field) {
      every facts in told {
        if facts.span(field) is some(one) { one.first <= whole.first and whole.last <= one.last }
      }
    }
}

pub spec fn do_all_agree(told: [Facts], field: Field) -> Bool {
  every one in told {
    every other in told { not one.shares_no_day(other, field) }
  }
}

pub fn Life.of(told: [Facts]) -> Life {
  claim result.sums_up(told)

  sexes = told.filter_map(facts => facts.sex)
  Life {
    sex: if sexes.all(sex => sex == sexes[0]) { sexes.first() } else { none },
    born: combined(told, :born),
    died: combined(told, :died),
  }
}

// Dates that agree narrow each other. If they conflict, any of them may be the right one.
fn combined(told: [Facts], field: Field) -> Span? {
  claim stands_for(result, told, field)

  spans = told.filter_map(facts => facts.span(field))
  (firsts, lasts) = (spans.map(span => span.first), spans.map(span => span.last))
  (latest_start, earliest_end) = (try firsts.max(), try lasts.min())
  if latest_start <= earliest_end { return Span { first: latest_start, last: earliest_end } }
  Span { first: try firsts.min(), last: try lasts.max() }
}

pub type Impossibility =
  | own_ancestor
  | died_before_born
  | too_many_parents
  | parent_too_young
  | parent_too_old
  | parent_already_dead
  | never_alive_together
  | partner_is_parent

// In days. A least age is rounded down, and a greatest one up.
const youngest_parent = 10 * 365
const oldest_mother = 70 * 366
const oldest_father = 100 * 366
const longest_pregnancy = 366
const longest_life = 125 * 366

// Someone with only one of their dates is still bounded by the other.
fn Life.earliest_birth(self) -> Int {
  @born?.first else ((@died else any_day).first - longest_life)
}

fn Life.latest_death(self) -> Int { @died?.last else ((@born else any_day).last + longest_life) }

// However vague a birth is, it's no later than the death.
fn Life.latest_birth(self) -> Int { min((@born else any_day).last, (@died else any_day).last) }

spec fn Life.allows(self, birth: Int, death: Int) -> Bool {
  (@born else any_day).covers(birth)
    and (@died else any_day).covers(death)
    and 0 <= death - birth <= 120 * 366
}

// Unlike `allows`, this limits how long someone lived only if one of their dates is missing.
spec fn Life.could_mean(self, birth: Int, death: Int) -> Bool {
  (@born is none or (@born else any_day).covers(birth))
    and (@died is none or (@died else any_day).covers(death))
    and birth <= death
    and if @born is none or @died is none { death - birth <= 125 * 366 }
}

// Whether one reading of both people's dates is within all the limits that NOTES.md gives a birth.
spec fn is_possible_birth(parent: Life, child: Life, days: (Int, Int, Int, Int)) -> Bool {
  (parent_birth, parent_death, birth, death) = days
  age = birth - parent_birth
  parent.could_mean(parent_birth, parent_death)
    and child.could_mean(birth, death)
    and if parent.sex == :female {
      10 * 365 <= age <= 70 * 366 and birth <= parent_death
    } else {
      10 * 365 <= age <= 100 * 366 and birth <= parent_death + 366
    }
}

pub fn Life.died_before_born(self) -> Bool {
  claim result == (@born is some(born) and @died is some(died) and died.last < born.first)

  @latest_death() < @earliest_birth()
}

// Whether one died before the other was born.
pub fn Life.never_met(self, other: Life) -> Bool {
  @latest_death() < other.earliest_birth() or other.latest_death() < @earliest_birth()
}

// Why `relative` can't be this person's `relation`, or none if they can.
pub fn Life.impossibility(self, relation: Relation, relative: Life) -> Impossibility? {
  match relation {
    :parent => parent_impossibility(relative, self)
    :child => parent_impossibility(self, relative)
    :partner => if @never_met(relative) { :never_alive_together } else { none }
  }
}

fn parent_impossibility(parent: Life, child: Life) -> Impossibility? {
  // If the dates can be read as an ordinary birth to a living parent, it's never called impossible.
  claim every days: (Int, Int, Int, Int) {
    (parent_birth, parent_death, birth, death) = days
    is_ordinary = 12 * 366 <= birth - parent_birth <= 60 * 366 and birth <= parent_death
    if is_ordinary and parent.allows(parent_birth, parent_death) and child.allows(birth, death) {
      result is none
    }
  }

  // Nobody passes as the parent of someone who was surely born first.
  claim if parent.born is some(later) and child.born is some(earlier) {
    if earlier.last <= later.first { result is not none }
  }

  // A parent passes only if the birth could have happened. Someone who died before they were born
  // is a problem by themselves.
  claim if result is none and not parent.died_before_born() and not child.died_before_born() {
    any days: (Int, Int, Int, Int) { is_possible_birth(parent, child, days) }
  }

  (oldest, after_death) = if parent.sex == :female {
    (oldest_mother, 0)
  } else {
    (oldest_father, longest_pregnancy)
  }

  first_chance = parent.earliest_birth() + youngest_parent
  last_chance = parent.latest_death() + after_death
  if child.latest_birth() < first_chance { return :parent_too_young }
  if child.earliest_birth() > parent.latest_birth() + oldest { return :parent_too_old }
  if child.earliest_birth() > last_chance { return :parent_already_dead }

  // They died in childhood, so it doesn't matter when the child was born.
  if last_chance < first_chance { return :parent_too_young }

  // The earliest reading that's left is a possible one.
  spec birth = max(child.earliest_birth(), first_chance)
  spec parent_birth = max(parent.earliest_birth(), birth - oldest)
  spec parent_death =
    max(max(parent_birth, birth - after_death), parent.died?.first else parent_birth)
  spec death = max(birth, child.died?.first else birth)
  prove if not parent.died_before_born() and not child.died_before_born() {
    is_possible_birth(parent, child, (parent_birth, parent_death, birth, death))
  }

  none
}

// Parents are birth parents, so nobody has three, or two mothers, or two fathers.
pub fn are_too_many_parents(sexes: [Sex?]) -> Bool {
  sexes.size > 2 or (sexes is [some(one), some(other)] and one == other)
}
