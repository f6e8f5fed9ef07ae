// These tests break each rule in `State.rules` on purpose. The routes never do, so nothing else
// would notice if a rule were weakened or removed.
import ./invented { source }

// Returns whether the rules let `user_id` make this edit, starting from a State in which Ann has
// the upload "0".
fn is_allowed(user_id: Str, make_edit: fn(edit State), role: Int = 0) -> Bool {
  var before = State {}
  put_upload(edit before, "ann", "0")
  var after = copy before, tx = saved_state.fake_tx(user_id, Moment.epoch(), role)
  make_edit(edit after)
  saved_state.run_rules(before, after, edit tx)
  tx.broken_rule is none
}

fn put_upload(edit state: State, owner: Str, id: Str, title: Label = "Bible") {
  upload = Upload { title, uploaded_at: Moment.epoch(), family: Frozen.of(Family { people: [] }) }
  state.uploads.put(id, Private(owner, upload))
}

test "only its member adds or deletes an upload, and nobody edits it" {
  expect is_allowed("ann", state => state.uploads.remove("0"))
  expect not is_allowed("bo", state => state.uploads.remove("0"))
  expect not is_allowed("bo", state => put_upload(edit state, "ann", "1"))
  expect not is_allowed("ann", state => put_upload(edit state, "ann", "0", "Letters"))
}

fn graft_nobody(edit state: State) {
  _ = state.tree.graft(source, Map()) catch _ { panic("nobody is in a loop") }
}

test "only a moderator changes the shared tree" {
  expect is_allowed("bo", state => graft_nobody(edit state), moderator_role)
  expect not is_allowed("ann", state => graft_nobody(edit state))
}

test "a member has at most 50 uploads" {
  expect is_allowed("ann", state => for i in 1..50 { put_upload(edit state, "ann", "{i}") })
  expect not is_allowed("ann", state => for i in 1..51 { put_upload(edit state, "ann", "{i}") })
}

test "a removed member's uploads are deleted, and nobody else's are" {
  var state = State {}, tx = saved_state.fake_tx("ann", Moment.epoch())
  for owner in ["ann", "bo"] { put_upload(edit state, owner, "of {owner}") }
  state.remove_member(edit tx, "ann")
  expect state.uploads.all().keys() == ["of bo"]
}
