// The impossible relationships that a graft would bring into the shared tree. Those that are there
// already were accepted once, so they aren't raised again.
import ./generations { Generations }
import ./kin { Relation }
import ./overlay { Overlay, Side }
import ./plan { Plan }
import ./readings { Impossibility }
import ./tree { PersonId, Tree }

// In `people`, a child comes before their parents.
pub data Problem { kind: Impossibility, people: List<PersonId> }

pub fn find_problems(tree: Tree, plan: Plan) -> List<Problem> {
  var overlay = Overlay(tree, plan), problems = List<Problem>()
  if tree.loop_with(plan.additions) is some(line) {
    problems.push(Problem { kind: :own_ancestor, people: line })
  }

  // New facts about a parent can also contradict a child whom only the shared tree has.
  var children = Set.of(plan.ids)
  for id in plan.ids {
    after = overlay.profile(:both, id)
    children.extend(after.kin.children)
    if new_reason(overlay.profile(:shared, id).life.flaws(), after.life.flaws()) is some(kind) {
      problems.push(Problem { kind, people: [id] })
    }

    for partner in after.kin.partners {
      is_seen_from_other_end = partner < id and plan.additions.has(partner)
      if is_seen_from_other_end { continue }
      if new_impossibility(edit overlay, id, :partner, partner) is some(kind) {
        problems.push(Problem { kind, people: [id, partner] })
      }
    }
  }

  for child in children { problems.append(parent_problems(edit overlay, child)) }

  // One of the upload's people may be at either end of two links, or between them.
  var parents = children
  for id in plan.ids { parents.extend(overlay.profile(:both, id).kin.parents) }
  for parent in parents { problems.append(generation_problems(edit overlay, parent)) }
  problems
}

fn generation_problems(edit overlay: Overlay, parent: PersonId) -> List<Problem> {
  if overlay.profile(:both, parent).kin.children.is_empty() { return [] }

  var problems = List<Problem>()
  before = Generations.around(edit overlay, :shared, parent)
  after = Generations.around(edit overlay, :both, parent)
  for (grandchild, grandparent) in after.young_grandparents()
      .difference(before.young_grandparents()) {
    problems.push(Problem {
      kind: :grandparent_too_young,
      people: [grandchild, parent, grandparent],
    })
  }

  if after.furthest_children() is some((elder, younger))
      and not before.has_too_far_apart(elder, younger) {
    problems.push(Problem { kind: :children_too_far_apart, people: [elder, younger, parent] })
  }

  problems
}

fn parent_problems(edit overlay: Overlay, child: PersonId) -> List<Problem> {
  var problems = List<Problem>()
  (before, after) = (overlay.profile(:shared, child), overlay.profile(:both, child))
  parents = after.kin.parents
  was_known = before.kin.parents == parents and overlay.are_too_many_parents(:shared, parents)
  if overlay.are_too_many_parents(:both, parents) and not was_known {
    problems.push(Problem { kind: :too_many_parents, people: [child] + parents })
  }

  for parent in parents {
    if new_impossibility(edit overlay, child, :parent, parent) is some(kind) {
      problems.push(Problem { kind, people: [child, parent] })
    }
  }

  problems
}

fn new_impossibility(
  edit overlay: Overlay,
  id: PersonId,
  relation: Relation,
  relative: PersonId,
) -> Impossibility? {
  after = impossibilities(edit overlay, :both, id, relation, relative)
  if after.is_empty() { return none }
  new_reason(impossibilities(edit overlay, :shared, id, relation, relative), after)
}

// Conflicting dates may fail for several reasons. If the shared tree has one of those already, it's
// the same problem.
fn new_reason(before: [Impossibility], after: [Impossibility]) -> Impossibility? {
  if after.any(reason => before.has(reason)) { none } else { after.first() }
}

fn impossibilities(
  edit overlay: Overlay,
  side: Side,
  id: PersonId,
  relation: Relation,
  relative: PersonId,
) -> List<Impossibility> {
  person = overlay.profile(side, id)
  if not person.kin.of(relation).has(relative) { return [] }
  if relation is :partner and person.kin.mixes_partner_and_parent(relation, relative) {
    return [:partner_is_parent]
  }

  person.life.impossibilities(relation, overlay.profile(side, relative).life)
}
