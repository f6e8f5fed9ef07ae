// These tests break each rule in `State.rules` on purpose. The routes never do, so nothing else
// would notice if a rule were weakened or removed.
import ./invented { confirming, family_of, source, tree_of }
import ./plan

// Returns whether the rules let `user_id` make this edit, starting from a State in which Ann has
// the upload "0".
fn is_allowed(user_id: Str, make_edit: fn(edit State), role: Int = 0) -> Bool {
  var before = State {}
  put_upload(edit before, "ann", "0")
  var after = copy before, tx = saved_state.fake_tx(user_id, Moment.epoch(), role)
  make_edit(edit after)
  saved_state.run_rules(before, after, edit tx)
  tx.broken_rule is none
}

fn put_upload(edit state: State, owner: Str, id: Str, title: Label = "Bible") {
  upload = Upload { title, uploaded_at: Moment.epoch(), family: Frozen.of(Family { people: [] }) }
  state.uploads.put(id, Private(owner, upload))
  if not state.progress.has(id) { state.progress.put(id, Private(owner, Progress {})) }
}

// Returns whether the rules let `user_id` take Ann's upload from one progress to another.
fn may_progress(user_id: Str, role: Int, from: Progress, to: Progress) -> Bool {
  var before = State {}
  before.progress.put("0", Private("ann", from))
  var after = copy before, tx = saved_state.fake_tx(user_id, Moment.epoch(), role)
  after.progress.put("0", Private("ann", to))
  saved_state.run_rules(before, after, edit tx)
  tx.broken_rule is none
}

test "others work on an upload only as moderators, while it's submitted" {
  (submitted, edited) = (Progress { stage: :submitted(Moment.epoch()) }, Progress { revision: 1 })
  expect may_progress("ann", 0, Progress {}, edited)
  expect may_progress("bo", moderator_role, submitted, edited)
  expect not may_progress("bo", moderator_role, Progress {}, edited)
  expect not may_progress("bo", 0, submitted, edited)
}

test "a graft and a rejection are final, and each edit is a new revision" {
  var rejected = Progress {}
  rejected.matches.reject(0, 1)
  expect may_progress("ann", 0, Progress {}, Progress { ..rejected, revision: 1 })
  expect not may_progress("ann", 0, Progress {}, rejected)
  expect not may_progress("ann", 0, rejected, Progress { revision: 1 })

  grafted = Progress { stage: :grafted(Outcome { source: 1, ids: [] }) }
  expect not may_progress("ann", 0, grafted, Progress { revision: 1 })
}

test "only its member adds or deletes an upload, and nobody edits it" {
  expect is_allowed("ann", state => state.uploads.remove("0"))
  expect not is_allowed("bo", state => state.uploads.remove("0"))
  expect not is_allowed("bo", state => put_upload(edit state, "ann", "1"))
  expect not is_allowed("ann", state => put_upload(edit state, "ann", "0", "Letters"))
}

fn graft_nobody(edit state: State) {
  _ = state.tree.graft(source, Map()) catch _ { panic("nobody is in a loop") }
}

test "only a moderator changes the shared tree" {
  expect is_allowed("bo", state => graft_nobody(edit state), moderator_role)
  expect not is_allowed("ann", state => graft_nobody(edit state))
}

// Returns whether the rules let a moderator put one tree in the place of another.
fn may_replace(from: Tree, to: Tree) -> Bool {
  var tx = saved_state.fake_tx("mod", Moment.epoch(), moderator_role)
  saved_state.run_rules(State { tree: copy from }, State { tree: copy to }, edit tx)
  tx.broken_rule is none
}

fn grafted_again(take tree: Tree) -> Tree {
  _ = tree.graft(source, plan.plan_graft(family_of("ada"), confirming([(0, 1)]), tree).additions)
  tree
}

test "the shared tree loses nothing, and a graft gives a person one record" {
  tree = tree_of("ada | Ada")
  expect may_replace(tree, grafted_again(copy tree))
  expect not may_replace(tree, grafted_again(grafted_again(copy tree)))
  expect not may_replace(tree, grafted_again(tree_of("ada | Ida")))
  expect not may_replace(tree, Tree())
}

test "a member has at most 50 uploads" {
  expect is_allowed("ann", state => for i in 1..50 { put_upload(edit state, "ann", "{i}") })
  expect not is_allowed("ann", state => for i in 1..51 { put_upload(edit state, "ann", "{i}") })
}

test "a removed member's uploads are deleted, and nobody else's are" {
  var state = State {}, tx = saved_state.fake_tx("ann", Moment.epoch())
  for owner in ["ann", "bo"] { put_upload(edit state, owner, "of {owner}") }
  state.remove_member(edit tx, "ann")
  expect state.uploads.all().keys() == ["of bo"] and state.progress.all().keys() == ["of bo"]
}
