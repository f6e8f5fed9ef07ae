// Merging people within the shared tree, and what a moderator is shown of it.
import codec
import json { Json }
import sha256
import ./commits { Approval, Refusal }
import ./groups { Groups }
import ./people { SideBySide }
import ./preview { Problem }
import ./problems
import ./tree { PersonId, Tree }

// Names these groups, whichever pairs made them, in the tree as it is now.
pub fn version_of(tree: Tree, groups: Groups) -> Text {
  joins = groups.into.map((other, id) => (other, id)).sorted()
  "{tree.revision()}.{codec.hex(sha256.sha256(json.encode(joins)))}"
}

// A group, as its page would show it.
pub data Merged is Json { id: PersonId, former_ids: List<PersonId>, facts: Map<Text, SideBySide> }

pub fn describe(merged: Tree, groups: Groups) -> List<Merged> {
  groups.ids.map(id => {
    Merged { id, former_ids: merged.former_ids(id), facts: people.facts_of(merged.person(id)) }
  })
}

pub data Preview is Json { merged: List<Merged>, problems: List<Problem>, version: Text }

pub fn preview_merge(tree: Tree, groups: Groups) -> Preview {
  merged = tree.merged(groups)
  found = problems.find_merge_problems(tree, merged, groups).map(problem => {
    Problem {
      kind: problem.kind,
      people: problem.people.map(id => preview.mention_shared(merged, id)),
    }
  })

  Preview { merged: describe(merged, groups), problems: found, version: version_of(tree, groups) }
}

// It's given no upload, so it can't reveal one or be refused for one.
pub fn commit(edit tree: Tree, groups: Groups, approval: Approval) {
  merged = tree.merged(groups)
  if approval.version != version_of(tree, groups) { fail Refusal.stale_review }
  if merged.loop_above(groups.ids) is some(line) { fail Refusal.own_ancestor(line) }
  if not approval.accept_problems
      and not problems.find_merge_problems(tree, merged, groups).is_empty() {
    fail Refusal.has_problems
  }

  tree = merged
}
