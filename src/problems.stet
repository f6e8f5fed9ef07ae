// The impossible relationships that a graft or a merge would bring into the shared tree. Those that
// are there already, under any of their people's ids, were accepted once and aren't raised again.
import ./generations { Generations }
import ./groups { Groups }
import ./kin { Relation }
import ./life
import ./overlay { Overlay, Side }
import ./plan { Plan }
import ./readings { Impossibility }
import ./tree { PersonId, Tree }

// In `people`, a child comes before their parents.
pub data Problem { kind: Impossibility, people: List<PersonId> }

pub fn find_problems(tree: Tree, plan: Plan) -> List<Problem> {
  claim if result.is_empty() {
    every id in plan.ids {
      if plan.additions.get(id) is some(listing) {
        not life.are_surely_two(tree.told(id), [listing.facts])
      }
    }
  }

  problems_around(Overlay(tree, plan), plan.ids, tree.loop_with(plan.additions))
}

// `merged` is `tree` with these groups merged.
pub fn find_merge_problems(tree: Tree, merged: Tree, groups: Groups) -> List<Problem> {
  claim if result.is_empty() and merged.is_merge_of(tree, groups) {
    has_no_two_as_one(tree, groups)
  }

  problems_around(Overlay.of_merge(tree, merged), groups.ids, merged.loop_above(groups.ids))
}

pub spec fn has_no_two_as_one(tree: Tree, groups: Groups) -> Bool {
  every one: PersonId {
    every other: PersonId {
      if one != other and groups.remaining(one) == groups.remaining(other) {
        not life.are_surely_two(tree.told(one), tree.told(other))
      }
    }
  }
}

// `ids` has the people who gain records.
fn problems_around(
  take overlay: Overlay,
  ids: [PersonId],
  loop_line: List<PersonId>?,
) -> List<Problem> {
  claim every id in ids {
    if (old overlay).joins_two(id) { not result.is_empty() }
  }

  var problems = List<Problem>()
  if loop_line is some(line) { problems.push(Problem { kind: :own_ancestor, people: line }) }
  for id in ids {
    if life.are_not_one(overlay.joined(id)) {
      problems.push(Problem { kind: :not_one_person, people: [id] })
    }
  }

  // New facts about a parent can also contradict a child whom only the shared tree has.
  changed = Set.of(ids)
  var children = copy changed
  for id in ids {
    after = overlay.profile(:both, id)
    children.extend(after.kin.children)
    if new_flaw(edit overlay, id) is some(kind) { problems.push(Problem { kind, people: [id] }) }

    for partner in after.kin.partners {
      is_seen_from_other_end = partner < id and changed.has(partner)
      if is_seen_from_other_end { continue }
      if new_impossibility(edit overlay, id, :partner, partner) is some(kind) {
        problems.push(Problem { kind, people: [id, partner] })
      }
    }
  }

  for child in children { problems.append(parent_problems(edit overlay, child)) }

  // One of those people may be at either end of two links, or between them.
  var parents = children
  for id in ids { parents.extend(overlay.profile(:both, id).kin.parents) }
  for parent in parents { problems.append(generation_problems(edit overlay, parent)) }
  problems
}

fn generation_problems(edit overlay: Overlay, parent: PersonId) -> List<Problem> {
  if overlay.profile(:both, parent).kin.children.is_empty() { return [] }

  var problems = List<Problem>()
  before = overlay.earlier_ids(parent).map(id => Generations.around(edit overlay, :shared, id))
  after = Generations.around(edit overlay, :both, parent)
  var known = Set<(PersonId, PersonId)>()
  for generations in before { known.add_all(generations.young_grandparents()) }
  for (grandchild, grandparent) in after.young_grandparents().difference(known) {
    problems.push(Problem {
      kind: :grandparent_too_young,
      people: [grandchild, parent, grandparent],
    })
  }

  if after.furthest_children() is some((elder, younger))
      and not before.any(it => it.has_too_far_apart(elder, younger)) {
    problems.push(Problem { kind: :children_too_far_apart, people: [elder, younger, parent] })
  }

  problems
}

fn parent_problems(edit overlay: Overlay, child: PersonId) -> List<Problem> {
  var problems = List<Problem>()
  after = overlay.profile(:both, child)
  parents = after.kin.parents
  if overlay.are_too_many_parents(:both, parents)
      and not had_too_many(edit overlay, child, parents) {
    problems.push(Problem { kind: :too_many_parents, people: [child] + parents })
  }

  for parent in parents {
    if new_impossibility(edit overlay, child, :parent, parent) is some(kind) {
      problems.push(Problem { kind, people: [child, parent] })
    }
  }

  problems
}

// Whether the shared tree has just these people as too many parents of this child.
fn had_too_many(edit overlay: Overlay, child: PersonId, parents: [PersonId]) -> Bool {
  overlay.earlier_ids(child).any(id => {
    before = overlay.profile(:shared, id)
    Set.of(before.kin.parents.map(parent => overlay.later_id(parent))) == Set.of(parents)
      and overlay.are_too_many_parents(:shared, before.kin.parents)
  })
}

fn new_flaw(edit overlay: Overlay, id: PersonId) -> Impossibility? {
  after = overlay.profile(:both, id).life.flaws()
  if after.is_empty() { return none }
  new_reason(
    overlay.earlier_ids(id).flat_map(it => overlay.profile(:shared, it).life.flaws()),
    after,
  )
}

fn new_impossibility(
  edit overlay: Overlay,
  id: PersonId,
  relation: Relation,
  relative: PersonId,
) -> Impossibility? {
  after = impossibilities(edit overlay, :both, id, relation, relative)
  if after.is_empty() { return none }

  var before = List<Impossibility>()
  relatives = overlay.earlier_ids(relative)
  for one in overlay.earlier_ids(id) {
    for other in relatives {
      before.append(impossibilities(edit overlay, :shared, one, relation, other))
    }
  }

  new_reason(before, after)
}

// Conflicting dates may fail for several reasons. If the shared tree has one of those already, it's
// the same problem.
fn new_reason(before: [Impossibility], after: [Impossibility]) -> Impossibility? {
  if after.any(reason => before.has(reason)) { none } else { after.first() }
}

fn impossibilities(
  edit overlay: Overlay,
  side: Side,
  id: PersonId,
  relation: Relation,
  relative: PersonId,
) -> List<Impossibility> {
  person = overlay.profile(side, id)
  if not person.kin.of(relation).has(relative) { return [] }
  if relation is :partner and person.kin.mixes_partner_and_parent(relation, relative) {
    return [:partner_is_parent]
  }

  person.life.impossibilities(relation, overlay.profile(side, relative).life)
}
