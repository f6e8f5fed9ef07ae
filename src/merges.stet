// Merging people within the shared tree, and what a moderator is shown of it.
import codec
import json { Json }
import sha256
import ./approvals { Approval, Refusal }
import ./cards { SideBySide }
import ./groups { Groups }
import ./mentions { ShownProblem }
import ./not_one_person
import ./problems
import ./tree { ListedSeparately, PersonId, Tree }

// Names these groups, whichever pairs made them, in the tree as it is now.
pub fn version_of(tree: Tree, groups: Groups) -> Text {
  joins = groups.into.map((other, id) => (other, id)).sorted()
  "{tree.revision()}.{codec.hex(sha256.sha256(json.encode(joins)))}"
}

// A group, as its page would show it.
pub data MergedGroup is Json {
  id: PersonId,
  former_ids: List<PersonId>,
  facts: Map<Text, SideBySide>,
}

pub fn describe(merged: Tree, groups: Groups) -> List<MergedGroup> {
  groups.ids.map(id => {
    MergedGroup { id, former_ids: merged.former_ids(id), facts: cards.facts_of(merged.person(id)) }
  })
}

pub data Preview is Json { merged: List<MergedGroup>, problems: List<ShownProblem>, version: Text }

pub fn preview_merge(tree: Tree, groups: Groups) -> Preview {
  merged = tree.merged(groups)
  found = problems.find_merge_problems(tree, merged, groups).map(problem => {
    ShownProblem {
      kind: problem.kind,
      people: problem.people.map(id => mentions.mention_shared(merged, id)),
    }
  })

  Preview { merged: describe(merged, groups), problems: found, version: version_of(tree, groups) }
}

// It's given no upload, so it can't reveal one or be refused for one.
pub fn commit(edit shared: Tree, groups: Groups, approval: Approval) {
  spec before = old shared
  spec is_current = approval.version == version_of(before, groups)

  // It's the merge that was previewed, and any problems that it has were accepted.
  claim if succeeds {
    is_current
      and (approval.accept_problems
        or problems.find_merge_problems(before, shared, groups).is_empty())
  }

  claim if succeeds {
    before.has_all(groups) and shared.is_merge_of(before, groups)
  }

  // Two who are surely different people are joined only if the moderator accepts that.
  claim if succeeds and not approval.accept_problems {
    not not_one_person.merge_joins_surely_two(before, groups)
  }

  // No source has two people of a group.
  claim if succeeds {
    every it: ListedSeparately { not before.forbids(groups, it) }
  }

  // Nobody becomes their own ancestor, and nothing is lost.
  claim every line: [PersonId] {
    if shared.is_loop(line) { before.is_loop(line) }
  }

  claim if before.is_sound() { shared.is_sound() and shared.keeps_everyone_in(before) }

  claim if succeeds {
    every id: PersonId {
      if before.former.row(id) is none {
        every record in before.records(id) { shared.records(shared.current(id)).has(record) }
      }
    }
  }

  // A refusal has the cause that it names, and changes nothing.
  claim if fails ListedSeparately(it) { before.forbids(groups, it) }
  claim if fails :stale_review { not is_current }
  claim if fails :own_ancestor(line) {
    any after: Tree { after.is_merge_of(before, groups) and after.is_loop(line) }
  }

  claim if fails :has_problems { not approval.accept_problems }
  claim if fails { identical(shared, before) }

  merged = shared.merged(groups)
  if approval.version != version_of(shared, groups) { fail Refusal.stale_review }
  if merged.loop_above(groups.ids) is some(line) { fail Refusal.own_ancestor(line) }
  if not approval.accept_problems
      and not problems.find_merge_problems(shared, merged, groups).is_empty() {
    fail Refusal.has_problems
  }

  proof tree.a_merge_keeps_the_tree_sound(shared, groups, merged)
  shared = merged
}
