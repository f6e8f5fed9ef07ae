// The impossible relationships that a graft or a merge would bring into the shared tree. Those that
// are there already, under any of their people's ids, were accepted once and aren't raised again.
import ./generations { Generations }
import ./groups { Groups }
import ./kin { Relation }
import ./not_one_person
import ./overlay { Overlay, Side }
import ./plan { Plan }
import ./readings { Impossibility }
import ./tree { PersonId, Tree }

// In `people`, a child comes before their parents.
pub data Problem { kind: Impossibility, people: List<PersonId> }

pub fn find_problems(tree: Tree, plan: Plan) -> List<Problem> {
  claim if result.is_empty() { not not_one_person.graft_joins_surely_two(tree, plan) }

  loop_problem(tree.loop_with(plan.additions))
    + joining_problems(not_one_person.in_graft(tree, plan))
    + problems_around(Overlay.of_graft(tree, plan), plan.ids)
}

// `merged` is `tree` with these groups merged.
pub fn find_merge_problems(tree: Tree, merged: Tree, groups: Groups) -> List<Problem> {
  claim if result.is_empty() and merged.is_merge_of(tree, groups) {
    not not_one_person.merge_joins_surely_two(tree, groups)
  }

  loop_problem(merged.loop_above(groups.ids))
    + joining_problems(not_one_person.in_merge(tree, merged, groups))
    + problems_around(Overlay.of_merge(tree, merged), groups.ids)
}

fn loop_problem(line: List<PersonId>?) -> List<Problem> {
  if line is some(people) { [Problem { kind: :own_ancestor, people }] } else { [] }
}

fn joining_problems(ids: [PersonId]) -> List<Problem> {
  ids.map(id => Problem { kind: :not_one_person, people: [id] })
}

// The problems in the lives and links of `ids`, who are the people who gain records.
fn problems_around(take overlay: Overlay, ids: [PersonId]) -> List<Problem> {
  var problems = List<Problem>()
  changed = Set.of(ids)
  for id in ids {
    if new_flaw(edit overlay, id) is some(kind) { problems.push(Problem { kind, people: [id] }) }
    problems.append(partner_problems(edit overlay, id, changed))
  }

  // New facts about a parent can also contradict a child whom only the shared tree has.
  var nearby = copy changed
  for id in ids { nearby.extend(overlay.profile(:afterwards, id).kin.children) }
  for child in nearby { problems.append(parent_problems(edit overlay, child)) }

  // Someone who changes may be at either end of two links, or between them.
  for id in ids { nearby.extend(overlay.profile(:afterwards, id).kin.parents) }
  for parent in nearby { problems.append(generation_problems(edit overlay, parent)) }
  problems
}

fn partner_problems(edit overlay: Overlay, id: PersonId, changed: Set<PersonId>) -> List<Problem> {
  var problems = List<Problem>()
  after = overlay.profile(:afterwards, id)
  for partner in after.kin.partners {
    is_seen_from_other_end = partner < id and changed.has(partner)
    if is_seen_from_other_end { continue }
    if new_impossibility(edit overlay, id, :partner, partner) is some(kind) {
      problems.push(Problem { kind, people: [id, partner] })
    }
  }

  problems
}

fn parent_problems(edit overlay: Overlay, child: PersonId) -> List<Problem> {
  var problems = List<Problem>()
  after = overlay.profile(:afterwards, child)
  parents = after.kin.parents
  if overlay.are_too_many_parents(:afterwards, parents)
      and not had_too_many(edit overlay, child, parents) {
    problems.push(Problem { kind: :too_many_parents, people: [child] + parents })
  }

  for parent in parents {
    if new_impossibility(edit overlay, child, :parent, parent) is some(kind) {
      problems.push(Problem { kind, people: [child, parent] })
    }
  }

  problems
}

fn generation_problems(edit overlay: Overlay, parent: PersonId) -> List<Problem> {
  if overlay.profile(:afterwards, parent).kin.children.is_empty() { return [] }

  var problems = List<Problem>()
  before = overlay.earlier_ids(parent).map(id => Generations.around(edit overlay, :shared, id))
  after = Generations.around(edit overlay, :afterwards, parent)
  var known = Set<(PersonId, PersonId)>()
  for generations in before { known.add_all(generations.young_grandparents()) }
  for (grandchild, grandparent) in after.young_grandparents().difference(known) {
    problems.push(Problem {
      kind: :grandparent_too_young,
      people: [grandchild, parent, grandparent],
    })
  }

  if after.furthest_children() is some((elder, younger))
      and not before.any(it => it.has_too_far_apart(elder, younger)) {
    problems.push(Problem { kind: :children_too_far_apart, people: [elder, younger, parent] })
  }

  problems
}

// Whether the shared tree has just these people as too many parents of this child.
fn had_too_many(edit overlay: Overlay, child: PersonId, parents: [PersonId]) -> Bool {
  overlay.earlier_ids(child).any(id => {
    before = overlay.profile(:shared, id)
    Set.of(before.kin.parents.map(parent => overlay.later_id(parent))) == Set.of(parents)
      and overlay.are_too_many_parents(:shared, before.kin.parents)
  })
}

fn new_flaw(edit overlay: Overlay, id: PersonId) -> Impossibility? {
  after = overlay.profile(:afterwards, id).life.flaws()
  if after.is_empty() { return none }
  new_reason(
    overlay.earlier_ids(id).flat_map(it => overlay.profile(:shared, it).life.flaws()),
    after,
  )
}

fn new_impossibility(
  edit overlay: Overlay,
  id: PersonId,
  relation: Relation,
  relative: PersonId,
) -> Impossibility? {
  after = impossibilities(edit overlay, :afterwards, id, relation, relative)
  if after.is_empty() { return none }

  var before = List<Impossibility>()
  relatives = overlay.earlier_ids(relative)
  for one in overlay.earlier_ids(id) {
    for other in relatives {
      before.append(impossibilities(edit overlay, :shared, one, relation, other))
    }
  }

  new_reason(before, after)
}

// Conflicting dates may fail for several reasons. If the shared tree has one of those already, it's
// the same problem.
fn new_reason(before: [Impossibility], after: [Impossibility]) -> Impossibility? {
  if after.any(reason => before.has(reason)) { none } else { after.first() }
}

fn impossibilities(
  edit overlay: Overlay,
  side: Side,
  id: PersonId,
  relation: Relation,
  relative: PersonId,
) -> List<Impossibility> {
  person = overlay.profile(side, id)
  if not person.kin.of(relation).has(relative) { return [] }
  if relation is :partner and person.kin.mixes_partner_and_parent(relation, relative) {
    return [:partner_is_parent]
  }

  person.life.impossibilities(relation, overlay.profile(side, relative).life)
}
