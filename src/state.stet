// The stored data, and the rules that it follows. Rows are kept in memory, and each change is
// synced to a log on disk before its response is sent.
import server/private_rows { Private }
import server/saved_state { Tx }
import server/store
import ./facts { Label }
import ./family { Family }
import ./tree { Tree }

pub const moderator_role = 1
const max_uploads = 50

// What a member sent. It never changes.
pub data Upload { title: Label, uploaded_at: Moment, family: Frozen<Family> }

pub data UploadIndexes { owner: store.Index<Text> }

pub UploadIndexes is store.Indexes<Text, Private<Upload>> {
  fn add_keys(edit self, _id: Text, stored: Private<Upload>) { @owner.add(stored.owner) }
}

pub type State {
  pub uploads: store.Table<Text, Private<Upload>, store.InMemory, UploadIndexes> = store.Table(),
  pub tree: Tree = Tree(),
}

pub State is store.Tables

pub const database = saved_state.Database<State>.new()

// Deletes a removed member's uploads. What was grafted from them stays in the shared tree. The
// library calls this as that member.
pub fn State.remove_member(edit self, edit tx: Tx, _member_id: Str) {
  State { uploads: _, tree: _ } = self  // A new table won't compile until it's listed here.
  for id in @uploads.all_with_key(it => it.owner, tx.user_id).keys() { @uploads.remove(id) }
}

pub State is saved_state.Stored {
  keeps_members = true

  // This runs after every change, whichever route or job made it. If a rule is broken, nothing is
  // saved.
  fn rules(before: State, after: State, edit tx: Tx) {
    State { uploads, tree } = after  // A new table won't compile until it's listed here.

    is_tree_unchanged = tree.people.all_changes(before.tree.people, (_, _, _) => false)
      and tree.sources.all_changes(before.tree.sources, (_, _, _) => false)
    tx.guard_rule(
      "only a moderator changes the shared tree",
      is_tree_unchanged or tx.role >= moderator_role,
    )

    only_own_uploads = uploads.all_changes(before.uploads, (_, earlier, later) => {
      match (earlier, later) {
        (none, some(stored)) | (some(stored), none) => stored.owner == tx.user_id
        else => earlier == later
      }
    })

    tx.guard_rule(
      "only its member adds or deletes an upload, and nobody edits it",
      only_own_uploads,
    )

    tx.guard_rule(
      "a member has at most 50 uploads",
      uploads.count_by(it => it.owner, tx.user_id) <= max_uploads,
      message: "You have too many uploads. Delete one first.",
    )
  }
}
