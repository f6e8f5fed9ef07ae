// Finds who a graft or a merge would make out of two people who can't be one.
//
// The code asks what ruling out would say, in `are_kept_apart`. The claims go by what the sources
// say, in `are_surely_two`, which is narrower, and which the code never calls.
import ./facts { Facts }
import ./groups { Groups }
import ./life { Life }
import ./plan { Plan }
import ./tree { PersonId, Tree }

// The confirmed people who can't be their match.
pub fn in_graft(tree: Tree, plan: Plan) -> List<PersonId> {
  claim if result.is_empty() { not graft_joins_surely_two(tree, plan) }

  var found = List<PersonId>()
  for id in plan.ids {
    listing = plan.additions.get(id) else continue
    if tree.people.has(id) and are_any_kept_apart([told_of(tree, id), [listing.facts]]) {
      found.push(id)
    }
  }

  found
}

// The groups that have two who can't be one, by their lowest ids. `merged` is `tree` with these
// groups merged.
pub fn in_merge(tree: Tree, merged: Tree, groups: Groups) -> List<PersonId> {
  claim if result.is_empty() and merged.is_merge_of(tree, groups) {
    not merge_joins_surely_two(tree, groups)
  }

  var found = List<PersonId>()
  for done, id in groups.ids {
    invariant if found.is_empty() and merged.is_merge_of(tree, groups) {
      every one: PersonId {
        every other: PersonId {
          if one != other
              and groups.remaining(one) == groups.remaining(other)
              and groups.ids[..done].has(groups.remaining(one)) {
            not are_surely_two(tree.told(one), tree.told(other))
          }
        }
      }
    }

    if is_group_kept_apart(tree, tree.joined_as(id, merged)) { found.push(id) }
  }

  found
}

// Whether ruling out would keep any two of these people apart.
fn is_group_kept_apart(tree: Tree, ids: [PersonId]) -> Bool {
  claim every one in ids {
    every other in ids {
      if one != other and are_surely_two(tree.told(one), tree.told(other)) { result }
    }
  }

  are_any_kept_apart(ids.map(id => told_of(tree, id)))
}

fn told_of(tree: Tree, id: PersonId) -> List<Facts> {
  claim result == tree.told(id)

  tree.person(id).records.map(record => record.listing.facts)
}

// Each person is read by themselves, with all the sources that they had beforehand.
fn are_any_kept_apart(people: [List<Facts>]) -> Bool {
  claim if are_any_surely_two(people) { result }

  lives = people.map(told => Life.of(told))
  for later, one in lives {
    for earlier, other in lives[..later] {
      proof two_people_are_told_apart(one, people[later], other, people[earlier])
      if are_kept_apart(one, other) { return true }
    }
  }

  false
}

// Whether ruling out would keep them apart, by their own sexes and dates.
fn are_kept_apart(one: Life, other: Life) -> Bool {
  one.differs_in_sex(other) or one.never_met(other)
}

spec fn are_any_surely_two(people: [List<Facts>]) -> Bool {
  any later in 0..people.size {
    any earlier in 0..later { are_surely_two(people[later], people[earlier]) }
  }
}

pub spec fn graft_joins_surely_two(tree: Tree, plan: Plan) -> Bool {
  any id in plan.ids {
    plan.additions.get(id) is some(listing) and are_surely_two(tree.told(id), [listing.facts])
  }
}

pub spec fn merge_joins_surely_two(tree: Tree, groups: Groups) -> Bool {
  any one: PersonId {
    any other: PersonId {
      one != other
        and groups.remaining(one) == groups.remaining(other)
        and are_surely_two(tree.told(one), tree.told(other))
    }
  }
}

// Whether the sources leave no doubt that these are two people.
pub spec fn are_surely_two(one: [Facts], other: [Facts]) -> Bool {
  (life.is_surely(one, :female) and life.is_surely(other, :male))
    or (life.is_surely(one, :male) and life.is_surely(other, :female))
    or surely_died_before(one, other)
    or surely_died_before(other, one)
}

// Every death that's given for `elder` is before every birth that's given for `younger`.
spec fn surely_died_before(elder: [Facts], younger: [Facts]) -> Bool {
  (any facts in elder { facts.span(:died) is not none })
    and (any facts in younger { facts.span(:born) is not none })
    and every a in elder {
      every b in younger {
        if a.span(:died) is some(died) and b.span(:born) is some(born) { died.last < born.first }
      }
    }
}

proof fn two_people_are_told_apart(mine: Life, one: [Facts], theirs: Life, other: [Facts]) {
  require mine.sums_up(one), mine.has_sex_of(one), theirs.sums_up(other), theirs.has_sex_of(other)
  claim if are_surely_two(one, other) { are_kept_apart(mine, theirs) }

  ends_before_the_other_begins(mine, one, theirs, other)
  ends_before_the_other_begins(theirs, other, mine, one)
}

proof fn ends_before_the_other_begins(elder: Life, one: [Facts], younger: Life, other: [Facts]) {
  require elder.sums_up(one), younger.sums_up(other)
  claim if surely_died_before(one, other) {
    every a in elder.readings {
      every b in younger.readings {
        a.died is some(died) and b.born is some(born) and died.last < born.first
      }
    }
  }
}
