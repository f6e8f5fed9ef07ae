// The stored data, and the rules that it follows. Rows are kept in memory, and each change is
// synced to a log on disk before its response is sent.
import server/private_rows { Private }
import server/saved_state { Tx }
import server/store
import ./dismissals { Dismissals }
import ./facts { Label }
import ./family { Family }
import ./kin { Link }
import ./matches { Matches }
import ./plan
import ./tree { Person, PersonId, SourceId, Tree }

pub const moderator_role = 1
const max_uploads = 50

// What a member sent. It never changes.
pub data Upload { title: Label, uploaded_at: Moment, family: Frozen<Family> }

pub data UploadIndexes { owner: store.Index<Text> }

pub UploadIndexes is store.Indexes<Text, Private<Upload>> {
  fn add_keys(edit self, _id: Text, stored: Private<Upload>) { @owner.add(stored.owner) }
}

// A member works on an upload while it's `matching`, and moderators do while it's `submitted`.
pub type Stage = matching | submitted(Moment) | grafted(Outcome)

// `ids` has each person's id in the shared tree, by their position in the upload.
pub data Outcome { source: SourceId, ids: List<PersonId> }

pub type Note = Text where 1 <= it.size <= 4_000

// How far an upload has got. It's a row of its own, so that a decision doesn't rewrite the family.
pub data Progress {
  stage: Stage = :matching,
  revision: Size = 0,
  matches: Matches = Matches(),
  omitted: Set<Link> = Set(),  // The upload's links that a moderator has left out, by position.
  note: Note? = none,          // Why a moderator sent it back.
}

// Nothing lapses in a grafted upload, so that keeps the ids that it was grafted with.
pub fn Progress.following(take self, tree: Tree) -> Progress {
  claim result.follows(old self, tree)

  if @stage is not :grafted(_) { @matches = @matches.following(tree) }
  self
}

pub spec fn Progress.follows(self, stored: Progress, tree: Tree) -> Bool {
  if stored.stage is :grafted(_) { return identical(self, stored) }
  identical(self, Progress { ..stored, matches: @matches })
    and @matches.follows(stored.matches, tree)
}

fn Progress.may_become(self, later: Progress, tree: Tree) -> Bool {
  @stage is not :grafted(_)
    and later.revision > @revision
    and later.matches.has_rejections_of(@matches, tree)
}

// Whether `after` is the tree `before` with this upload grafted on, by these decisions.
pub spec fn Progress.is_grafted(
  self,
  upload: Upload,
  before: Tree,
  after: Tree,
  outcome: Outcome,
) -> Bool {
  (family, ids) = (upload.family, outcome.ids)

  // Everyone in the upload has a place of their own, where they follow all the earlier records.
  is_added = plan.are_places(ids, family, @matches, before.last_id) and every position, id in ids {
    after.records(id).last() is some(record)
      and after.records(id) == before.records(id) + [record]
      and record.source == outcome.source
      and plan.is_copy(record.listing, family, position, @omitted, ids)
  }

  is_rest_kept = every id: PersonId { ids.has(id) or after.records(id) == before.records(id) }
  has_new_source = before.sources.row(outcome.source) is none
    and after.sources.row(outcome.source)?.title == upload.title
    and after.sources.differs_only_at(before.sources, outcome.source)

  is_added and is_rest_kept and has_new_source
}

pub data ProgressIndexes { queue: store.Index<Moment> }

pub ProgressIndexes is store.Indexes<Text, Private<Progress>> {
  fn add_keys(edit self, _id: Text, stored: Private<Progress>) {
    if stored.read_for_index(@queue).stage is :submitted(since) { @queue.add(since) }
  }
}

pub type State {
  pub uploads: store.Table<Text, Private<Upload>, store.InMemory, UploadIndexes> = store.Table(),
  pub progress: store.Table<Text, Private<Progress>, store.InMemory, ProgressIndexes> =
    store.Table(),
  pub tree: Tree = Tree(),
  pub dismissals: Dismissals = Dismissals(),
}

pub State is store.Tables

pub const database = saved_state.Database<State>.new()

// Claims read the private rows with these.
pub spec fn State.upload_of(self, id: Text) -> Upload? {
  stored = try @uploads.row(id)
  stored.read(private_rows.read_as(stored.owner))
}

pub spec fn State.progress_of(self, id: Text) -> Progress? {
  stored = try @progress.row(id)
  stored.read(private_rows.read_as(stored.owner))
}

pub fn State.remove_upload(edit self, id: Str) {
  @uploads.remove(id)
  @progress.remove(id)
}

// Deletes a removed member's uploads. What was grafted from them stays in the shared tree. The
// library calls this as that member.
pub fn State.remove_member(edit self, edit tx: Tx, _member_id: Str) {
  // A new table won't compile until it's listed here.
  State { uploads: _, progress: _, tree: _, dismissals: _ } = self
  for id in @uploads.all_with_key(it => it.owner, tx.user_id).keys() { @remove_upload(id) }
}

pub State is saved_state.Stored {
  keeps_members = true

  // This runs after every change, whichever route or job made it. If a rule is broken, nothing is
  // saved.
  fn rules(before: State, after: State, edit tx: Tx) {
    // A new table won't compile until it's listed here.
    State { uploads, progress, tree, dismissals } = after

    is_nothing_added = tree.sources.all_changes(before.tree.sources, (_, _, _) => false)
      and tree.last_id == before.tree.last_id
    is_nobody_merged = tree.former.all_changes(before.tree.former, (_, _, _) => false)
      and tree.merges == before.tree.merges
    is_tree_unchanged = is_nothing_added
      and is_nobody_merged
      and tree.people.all_changes(before.tree.people, (_, _, _) => false)
    by_moderator = is_tree_unchanged or tx.role >= moderator_role
    kept_by_moderator = tx.keeps_rule("only a moderator changes the shared tree", by_moderator)
    proved require kept_by_moderator

    are_ids_kept = tree.former.all_changes(before.tree.former, (id, _, later) => {
      later is some(former) and former.current == tree.current(before.tree.current(id))
    })

    kept_are_ids_kept = tx.keeps_rule("a former id stays with its person", are_ids_kept)
    proved require kept_are_ids_kept

    only_grows = tree.sources.all_old_rows(before.tree.sources, _ => false)
      and tree.people.all_changes(before.tree.people, (id, earlier, later) => {
        if is_nobody_merged {
          later is some(person) and has_gained_one_record(earlier, person)
        } else {
          earlier is some(was) and has_records(tree, tree.current(id), was)
        }
      })

    kept_only_grows = tx.keeps_rule(
      "the shared tree loses nothing, and a graft gives a person one record",
      only_grows,
    )
    proved require kept_only_grows

    // A version counts the sources and the merges, so either also makes every open review stale.
    next_source = before.tree.sources.size() + 1
    is_nothing_grafted = progress.all_changes(before.progress, (_, _, later) => {
      progress_in(later else return true).stage is not :grafted(_)
    })

    grafts = progress.total_change(before.progress, stored => graft_count(stored))
    is_one_graft = grafts == 1 and tree.sources.size() == next_source and is_nobody_merged
    is_one_merge = tree.merges == before.tree.merges + 1
      and is_nothing_added
      and progress.all_changes(before.progress, (_, _, _) => false)
    one_at_a_time = (is_nothing_grafted and is_tree_unchanged) or is_one_graft or is_one_merge

    kept_one_at_a_time = tx.keeps_rule(
      "the shared tree changes just by a graft, which adds one source, or by a merge alone",
      one_at_a_time,
    )
    proved require kept_one_at_a_time

    as_submitted = progress.all_changes(before.progress, (_, earlier, later) => {
      now = progress_in(later else return true)
      :grafted(outcome) = now.stage else return true
      was = progress_in(earlier else return false)
      was.stage is :submitted(_)
        and now.matches == was.matches.following(before.tree)
        and now.omitted == was.omitted
        and outcome.source == next_source
    })

    kept_as_submitted =
      tx.keeps_rule("an upload is grafted as it stood while it was submitted", as_submitted)
    proved require kept_as_submitted

    are_dismissals_final = dismissals.pairs.all_changes(
      before.dismissals.pairs,
      (_, earlier, _) => { earlier is none and tx.role >= moderator_role },
    )

    kept_are_dismissals_final =
      tx.keeps_rule("only a moderator dismisses a pair, and that's final", are_dismissals_final)
    proved require kept_are_dismissals_final

    only_own_uploads = uploads.all_changes(before.uploads, (_, earlier, later) => {
      match (earlier, later) {
        (none, some(stored)) | (some(stored), none) => stored.owner == tx.user_id
        else => earlier == later
      }
    })

    kept_only_own_uploads = tx.keeps_rule(
      "only its member adds or deletes an upload, and nobody edits it",
      only_own_uploads,
    )
    proved require kept_only_own_uploads

    // Otherwise, removing the progress and adding it again would undo its rejections.
    are_paired = uploads.all_changes(before.uploads, (id, _, _) => after.is_paired(id))
      and progress.all_changes(before.progress, (id, _, _) => after.is_paired(id))
    kept_are_paired = tx.keeps_rule("an upload and its progress come and go together", are_paired)
    proved require kept_are_paired

    in_turn = progress.all_old_rows(before.progress, stored => {
      stored.owner == tx.user_id
        or (tx.role >= moderator_role and progress_in(stored).stage is :submitted(_))
    })

    tx.guard_rule("others work on an upload only as moderators, while it's submitted", in_turn)

    only_forward = progress.all_changes(before.progress, (_, earlier, later) => {
      (some(was), some(now)) = (earlier, later) else return true
      was.owner == now.owner and progress_in(was).may_become(progress_in(now), before.tree)
    })

    tx.guard_rule(
      "a graft and a rejection are final, and each edit is a new revision",
      only_forward,
    )

    tx.guard_rule(
      "a member has at most 50 uploads",
      uploads.count_by(it => it.owner, tx.user_id) <= max_uploads,
      message: "You have too many uploads. Delete one first.",
    )

    if not tx.skips_proof {
      proved require if before.has_sound_uploads() { in_turn and only_forward }

      // These would be too slow to test at each change, so they're only proved.
      proved require if before.has_sound_uploads() { after.has_sound_uploads() }
      proved require if before.tree.is_sound() { tree.is_sound() }
      proved require if before.tree.is_sound() { tree.keeps_everyone_in(before.tree) }
      proved require if before.tree.is_sound() and before.has_real_matches() {
        after.has_real_matches()
      }

      proved require every id: Text { after.is_grafted_in_full(before, id) }
    }
  }
}

// If the upload `id` has been grafted since `before`, the tree has gained just that upload, by the
// decisions that it's stored with.
spec fn State.is_grafted_in_full(self, before: State, id: Text) -> Bool {
  now = @progress_of(id) else return true
  :grafted(outcome) = now.stage else return true
  was = before.progress_of(id) else return false
  was.stage is :grafted(_)
    or (before.upload_of(id) is some(upload)
      and now.is_grafted(upload, before.tree, @tree, outcome))
}

// Each upload has its progress, and no two of its people share a key.
spec fn State.has_sound_uploads(self) -> Bool {
  every id: Text {
    @uploads.row(id)?.owner == @progress.row(id)?.owner
      and if @upload_of(id) is some(upload) { upload.family.has_distinct_keys() }
  }
}

// Otherwise a later graft could give that id to a stranger, who would then be merged.
spec fn State.has_real_matches(self) -> Bool {
  every id: Text {
    if @progress_of(id) is some(progress) { progress.matches.are_real(@tree) }
  }
}

pub proof fn new_state_is_sound() {
  claim State {}.tree.is_sound() and State {}.has_sound_uploads() and State {}.has_real_matches()
}

// Only the rules may call this.
fn progress_in(stored: Private<Progress>) -> read Progress {
  stored.read(private_rows.read_as(stored.owner)) else panic("an owner can read their row")
}

fn graft_count(stored: Private<Progress>) -> Int {
  if progress_in(stored).stage is :grafted(_) { 1 } else { 0 }
}

fn State.is_paired(self, id: Str) -> Bool {
  @uploads.read(id, stored => stored.owner) == @progress.read(id, stored => stored.owner)
}

fn has_records(tree: Tree, id: PersonId, earlier: Person) -> Bool {
  tree.people.read(id, now => earlier.records.all(record => now.records.has(record))) == true
}

fn has_gained_one_record(earlier: Person?, later: Person) -> Bool {
  was = earlier else return later.records.size == 1
  later.records.size == was.records.size + 1 and later.records[..was.records.size] == was.records
}
