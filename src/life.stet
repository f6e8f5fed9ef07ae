// A person's dates and sex, from all of their sources. Something is impossible only if it is for
// every reading of the dates.
import ./dates { Span, Window }
import ./facts { Facts, Field, Sex }
import ./kin { Relation }
import ./readings { Impossibility, Reading }

// They were born in one of `births`, and died in one of `deaths`. An unknown date's list is empty.
pub type Life {
  pub readonly sex: Sex?,
  pub readonly births: List<Span>,
  pub readonly deaths: List<Span>,
  pub readonly readings: List<Reading>,
}
  claim are_readings(@readings, @sex, @births, @deaths)

pub spec fn Life.sums_up(self, told: [Facts]) -> Bool {
  stand_for(@births, told, :born) and stand_for(@deaths, told, :died)
}

pub spec fn Life.has_sex_of(self, told: [Facts]) -> Bool {
  (@sex == :female) == is_surely(told, :female) and (@sex == :male) == is_surely(told, :male)
}

// Whether some source gives this sex, and none gives the other.
pub spec fn is_surely(told: [Facts], sex: Sex) -> Bool {
  (any facts in told { facts.sex == sex })
    and every facts in told { facts.sex is none or facts.sex == sex }
}

// If two sources conflict, `spans` has just the sources' own. Otherwise it's what they all allow.
pub spec fn stand_for(spans: [Span], told: [Facts], field: Field) -> Bool {
  if not do_all_agree(told, field) {
    return every span: Span {
      spans.has(span) == any facts in told { facts.span(field) == span }
    }
  }

  whole = spans.first() else return every facts in told { facts.span(field) is none }
  spans.size == 1
    and (any facts in told { facts.span(field)?.first == whole.first })
    and (any facts in told { facts.span(field)?.last == whole.last })
    and every facts in told {
      if facts.span(field) is some(one) { one.first <= whole.first and whole.last <= one.last }
    }
}

pub spec fn do_all_agree(told: [Facts], field: Field) -> Bool {
  every one in told {
    every other in told { not one.shares_no_day(other, field) }
  }
}

pub fn Life.of(told: [Facts]) -> Life {
  claim result.sums_up(told) and result.has_sex_of(told)

  sexes = told.filter_map(facts => facts.sex)
  sex: Sex? = if sexes.all(it => it == sexes[0]) { sexes.first() } else { none }
  (births, deaths) = (combined(told, :born), combined(told, :died))
  Life { sex, births, deaths, readings: readings_of(sex, births, deaths) }
}

// Dates that agree narrow each other. If they conflict, any of them may be the right one.
fn combined(told: [Facts], field: Field) -> List<Span> {
  claim stand_for(result, told, field)

  spans = told.filter_map(facts => facts.span(field))
  latest_start = spans.map(span => span.first).max() else return []
  earliest_end = spans.map(span => span.last).min() else return []
  if latest_start <= earliest_end { return [Span { first: latest_start, last: earliest_end }] }
  Set.of(spans).keys()
}

spec fn is_choice(span: Span?, spans: [Span]) -> Bool {
  if span is some(one) { spans.has(one) } else { spans.is_empty() }
}

spec fn is_reading(it: Reading, sex: Sex?, births: [Span], deaths: [Span]) -> Bool {
  it.sex == sex and is_choice(it.born, births) and is_choice(it.died, deaths)
}

// None is made up, and each possible one is there, or has one that stands in for it.
spec fn are_readings(kept: [Reading], sex: Sex?, births: [Span], deaths: [Span]) -> Bool {
  kept.size > 0
    and (every it in kept { is_reading(it, sex, births, deaths) })
    and every other: Reading {
      if is_reading(other, sex, births, deaths) and other.flaw() is none {
        any it in kept { it.stands_in_for(other) }
      }
    }
}

// This leaves out a reading if another stands in for it. Otherwise a link between two people with n
// sources each would have n⁴ to try.
fn readings_of(sex: Sex?, births: [Span], deaths: [Span]) -> List<Reading> {
  claim are_readings(result, sex, births, deaths)

  if births.is_empty() and deaths.is_empty() { return [Reading { sex }] }
  if births.is_empty() { return deaths.map(died => Reading { sex, died }) }
  if deaths.is_empty() { return births.map(born => Reading { sex, born }) }

  var kept = List<Reading>()
  for at, born in births {
    invariant if at > 0 { are_readings(kept, sex, births[..at], deaths) } else { kept.is_empty() }

    kept.append(longest_of(deaths.map(died => Reading { sex, born, died })))
  }

  kept
}

// The one with the latest death, for each flaw that these readings have, and for none.
fn longest_of(all: [Reading]) -> List<Reading> {
  claim every it in result { all.has(it) }
  claim every other in all {
    any it in result { it.outlasts(other) }
  }

  var kept = List<Reading>()
  for reading in all {
    if kept.find_where(it => it.flaw() == reading.flaw()) is some(at) {
      if reading.latest_death() > kept[at].latest_death() { kept[at] = reading }
    } else {
      kept.push(reading)
    }
  }

  kept
}

// Whether it has one of this person's births and one of their deaths, and they fit each other.
spec fn Life.could_be(self, reading: Reading) -> Bool {
  is_reading(reading, @sex, @births, @deaths) and reading.flaw() is none
}

// Each reason why their own dates can't be right. It's empty if one reading of them can.
pub fn Life.flaws(self) -> List<Impossibility> {
  claim result.is_empty() == any reading: Reading { @could_be(reading) }

  var reasons = List<Impossibility>()
  for reading in @readings { reasons.push_unique(reading.flaw() else return []) }
  reasons
}

spec fn Life.could_have(self, relation: Relation, relative: Life) -> Bool {
  any own: Reading {
    any theirs: Reading {
      @could_be(own) and relative.could_be(theirs) and own.impossibility(relation, theirs) is none
    }
  }
}

// Each reason why `relative` can't be this person's `relation`. It's empty if they can.
pub fn Life.impossibilities(self, relation: Relation, relative: Life) -> List<Impossibility> {
  claim if @could_have(relation, relative) { result.is_empty() }

  // Someone whose own dates can't be right is a problem by themselves.
  claim if result.is_empty() and @flaws().is_empty() and relative.flaws().is_empty() {
    @could_have(relation, relative)
  }

  // This is why the readings that were left out needn't be tried.
  proof readings.stand_ins_allow_as_much(relation)
  reasons_against(@best_readings(), relation, relative.best_readings())
}

// Like `impossibilities`, but a life of over 125 years may allow the link. Ruling out goes by this.
pub fn Life.impossibilities_at_any_age(
  self,
  relation: Relation,
  relative: Life,
) -> List<Impossibility> {
  claim if @could_have(relation, relative) { result.is_empty() }
  claim if result.is_empty() {
    any own in @readings {
      any theirs in relative.readings { own.impossibility(relation, theirs) is none }
    }
  }

  claim if result.is_empty() and @flaws().is_empty() and relative.flaws().is_empty() {
    any own in @readings {
      any theirs in relative.readings {
        not own.died_before_born()
          and not theirs.died_before_born()
          and own.impossibility(relation, theirs) is none
      }
    }
  }

  reasons_against(@readings_in_order(), relation, relative.readings_in_order())
}

fn reasons_against(mine: [Reading], relation: Relation, theirs: [Reading]) -> List<Impossibility> {
  proved require mine.size > 0, theirs.size > 0
  claim result.is_empty() == any a in mine {
    any b in theirs { a.impossibility(relation, b) is none }
  }

  var reasons = List<Impossibility>()
  for done, a in mine {
    invariant done == 0 or reasons.size > 0

    for b in theirs {
      reasons.push_unique(a.impossibility(relation, b) else return [])
    }
  }

  reasons
}

// A birth after the death excuses nothing, so it's left out if there's any other reading.
fn Life.readings_in_order(self) -> List<Reading> {
  claim are_readings(result, @sex, @births, @deaths) and every it in result { @readings.has(it) }
  claim if @flaws().is_empty() {
    every it in result { not it.died_before_born() }
  }

  in_order = @readings.filter(reading => not reading.died_before_born())
  if in_order.is_empty() { @readings } else { in_order }
}

// Nor does a life that's too long excuse a problem.
fn Life.best_readings(self) -> List<Reading> {
  claim are_readings(result, @sex, @births, @deaths)
  claim if @flaws().is_empty() {
    every it in result { it.flaw() is none }
  }

  flawless = @readings.filter(reading => reading.flaw() is none)
  if flawless.is_empty() { @readings_in_order() } else { flawless }
}

// Sources that disagree leave the sex unknown.
pub fn Life.differs_in_sex(self, other: Life) -> Bool {
  @sex is some(mine) and other.sex is some(theirs) and mine != theirs
}

// Whether one died before the other was born.
pub fn Life.never_met(self, other: Life) -> Bool {
  not @impossibilities_at_any_age(:partner, other).is_empty()
}

pub spec fn Life.could_begin(self, birth: Int) -> Bool {
  any reading: Reading {
    @could_be(reading) and any death: Int { reading.allows(birth, death) }
  }
}

pub fn Life.birth_windows(self) -> List<Window> {
  claim every birth: Int {
    if @could_begin(birth) {
      any window in result { window.first <= birth <= window.last }
    }
  }

  @best_readings().map(reading => reading.birth_window())
}

// Parents are birth parents, so nobody has three, or two mothers, or two fathers.
pub fn are_too_many_parents(sexes: [Sex?]) -> Bool {
  sexes.size > 2 or (sexes is [some(one), some(other)] and one == other)
}
