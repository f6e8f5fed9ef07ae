// How much two people's own facts suggest that they're one person.
import ./dates { Span }
import ./facts { Facts, Field }
import ./life { Life }
import ./names { Likeness, Name }

// A surname counts for little, since relatives share it and marriage changes it. Another given name
// outweighs two confirmed parents, or every brother would be suggested for every other.
pub table Clue          | points: Int {
  same_given_name       | 30
  similar_given_name    | 20
  different_given_name  | -55
  same_surname          | 10
  similar_surname       | 7
  different_surname     | -10
  births_agree          | 15
  births_agree_vaguely  | 3
  births_conflict       | -10
  births_far_apart      | -30
  deaths_agree          | 15
  deaths_agree_vaguely  | 3
  deaths_conflict       | -10
  deaths_far_apart      | -30
  same_birth_place      | 5
  different_birth_place | -5
  same_death_place      | 5
  different_death_place | -5
  confirmed_parent      | 20
  confirmed_partner     | 20
  confirmed_child       | 20
  rejected_parent       | -10
  rejected_partner      | -10
  rejected_child        | -10
}

// A person's facts from all of their sources, ready to compare.
pub data Traits {
  life: Life,
  given: List<Name>,
  surname: List<Name>,
  birth_place: List<Name>,
  death_place: List<Name>,
}

pub fn Traits.of(told: [Facts]) -> Traits {
  claim result.life.sums_up(told)

  Traits {
    life: Life.of(told),
    given: spellings(told, :given),
    surname: spellings(told, :surname),
    birth_place: spellings(told, :birth_place),
    death_place: spellings(told, :death_place),
  }
}

fn spellings(told: [Facts], field: Field) -> List<Name> {
  Set.of(told.filter_map(facts => facts.written(field))).filter_map(written => Name.of(written))
}

// Whether the clues about dates are right, for an uploaded person and what the sources have `told`.
pub spec fn are_dates_fair(clues: [Clue], uploaded: Facts, told: [Facts]) -> Bool {
  is_fair(clues, uploaded, told, :born) and is_fair(clues, uploaded, told, :died)
}

// A date counts for a match if it shares a day with every source's, or with any where the sources
// conflict with each other. Otherwise it counts against it.
spec fn is_fair(clues: [Clue], uploaded: Facts, told: [Facts], field: Field) -> Bool {
  misses_one = any facts in told { uploaded.shares_no_day(facts, field) }
  meets_one = any facts in told { uploaded.shares_a_day(facts, field) }
  agrees = meets_one and not (misses_one and life.do_all_agree(told, field))
  counts_for(clues, field) == agrees and counts_against(clues, field) == (misses_one and not agrees)
}

spec fn counts_for(clues: [Clue], field: Field) -> Bool {
  if field is :born {
    clues.has(:births_agree) or clues.has(:births_agree_vaguely)
  } else {
    clues.has(:deaths_agree) or clues.has(:deaths_agree_vaguely)
  }
}

spec fn counts_against(clues: [Clue], field: Field) -> Bool {
  if field is :born {
    clues.has(:births_conflict) or clues.has(:births_far_apart)
  } else {
    clues.has(:deaths_conflict) or clues.has(:deaths_far_apart)
  }
}

spec fn compares(clues: [Clue], field: Field, mine: [Span], theirs: [Span]) -> Bool {
  agrees = do_any_overlap(mine, theirs)
  counts_for(clues, field) == agrees
    and counts_against(clues, field) == (mine.size > 0 and theirs.size > 0 and not agrees)
}

spec fn do_any_overlap(mine: [Span], theirs: [Span]) -> Bool {
  any a in mine {
    any b in theirs { a.overlaps(b) }
  }
}

// A fact that either of them lacks is no clue.
pub fn Traits.clues(self, other: Traits) -> List<Clue> {
  claim compares(result, :born, @life.births, other.life.births)
  claim compares(result, :died, @life.deaths, other.life.deaths)

  var clues = List<Clue>()
  add_name_clue(edit clues, @given, other.given, [
    :same_given_name,
    :similar_given_name,
    :different_given_name,
  ])
  add_name_clue(edit clues, @surname, other.surname, [
    :same_surname,
    :similar_surname,
    :different_surname,
  ])
  add_date_clue(edit clues, @life.births, other.life.births, [
    :births_agree,
    :births_agree_vaguely,
    :births_conflict,
    :births_far_apart,
  ])
  add_date_clue(edit clues, @life.deaths, other.life.deaths, [
    :deaths_agree,
    :deaths_agree_vaguely,
    :deaths_conflict,
    :deaths_far_apart,
  ])
  add_name_clue(edit clues, @birth_place, other.birth_place, [
    :same_birth_place,
    :same_birth_place,
    :different_birth_place,
  ])
  add_name_clue(edit clues, @death_place, other.death_place, [
    :same_death_place,
    :same_death_place,
    :different_death_place,
  ])
  clues
}

pub proof fn clues_are_fair(
  clues: [Clue],
  own: Traits,
  uploaded: Facts,
  other: Traits,
  told: [Facts],
) {
  require own.life.sums_up([uploaded]), other.life.sums_up(told)
  require compares(clues, :born, own.life.births, other.life.births)
  require compares(clues, :died, own.life.deaths, other.life.deaths)
  claim are_dates_fair(clues, uploaded, told)
}

fn add_name_clue(edit clues: List<Clue>, mine: [Name], theirs: [Name], choices: [Clue; 3]) {
  if mine.is_empty() or theirs.is_empty() { return }
  [same, similar, different] = choices
  clues.push(match closest_likeness(mine, theirs) {
    :same => same
    :similar => similar
    :different => different
  })
}

fn closest_likeness(mine: [Name], theirs: [Name]) -> Likeness {
  var closest = Likeness.different
  for a in mine {
    for b in theirs {
      match a.likeness(b) {
        :same => return :same
        :similar => closest = :similar
        :different => {}
      }
    }
  }

  closest
}

// In days.
const widest_telling_span = 20 * 366
const widest_small_gap = 5 * 366

// The closest comes first.
type Nearness = agree | agree_vaguely | conflict | far_apart

fn nearness(a: Span, b: Span) -> Nearness {
  if a.overlaps(b) {
    is_vague = max(a.last - a.first, b.last - b.first) > widest_telling_span
    if is_vague { :agree_vaguely } else { :agree }
  } else {
    if a.days_from(b) > widest_small_gap { :far_apart } else { :conflict }
  }
}

fn nearest(mine: [Span], theirs: [Span]) -> Nearness {
  claim (result is :agree | :agree_vaguely) == do_any_overlap(mine, theirs)

  var best = Nearness.far_apart
  for a in mine {
    for b in theirs {
      found = nearness(a, b)
      if Int(found) < Int(best) { best = found }
    }
  }

  best
}

fn add_date_clue(edit clues: List<Clue>, mine: [Span], theirs: [Span], choices: [Clue; 4]) {
  if mine.is_empty() or theirs.is_empty() { return }
  [agree, agree_vaguely, conflict, far_apart] = choices
  clues.push(match nearest(mine, theirs) {
    :agree => agree
    :agree_vaguely => agree_vaguely
    :conflict => conflict
    :far_apart => far_apart
  })
}
