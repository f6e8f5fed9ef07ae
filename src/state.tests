// These tests break each rule in `State.rules` on purpose. The routes never do, so nothing else
// would notice if a rule were weakened or removed.
import ./invented { add_source, confirming, merge, source, strangers, tree_of }
import ./kin { Link }

// Returns the name of the first rule that `user_id` breaks by making this edit to `before`.
fn rule_broken(before: State, user_id: Str, role: Int, make_edit: fn(edit State)) -> Text? {
  var after = copy before, tx = saved_state.fake_tx(user_id, Moment.epoch(), role)
  make_edit(edit after)
  saved_state.run_rules(before, after, edit tx)
  tx.broken_rule.map(rule => "{rule.text()}")
}

fn put_upload(edit state: State, owner: Str, id: Str, title: Label = "Bible") {
  upload = Upload { title, uploaded_at: Moment.epoch(), family: Frozen.of(Family { people: [] }) }
  state.uploads.put(id, Private(owner, upload))
  if not state.progress.has(id) { state.progress.put(id, Private(owner, Progress {})) }
}

fn State.set_progress(edit self, take progress: Progress) {
  @progress.put("0", Private("ann", progress))
}

// A State in which Ann has the upload "0".
fn with_upload(take progress: Progress = Progress {}, take tree: Tree = Tree()) -> State {
  var state = State { tree }
  put_upload(edit state, "ann", "0")
  state.set_progress(progress)
  state
}

// Returns whether the rules let `user_id` make this edit while Ann is matching her upload.
fn is_allowed(user_id: Str, make_edit: fn(edit State)) -> Bool {
  rule_broken(with_upload(), user_id, 0, make_edit) is none
}

// Returns whether the rules let `user_id` take Ann's upload from one progress to another.
fn may_progress(user_id: Str, role: Int, from: Progress, to: Progress) -> Bool {
  rule_broken(with_upload(from), user_id, role, state => state.set_progress(to)) is none
}

fn submitted() -> Progress { Progress { stage: :submitted(Moment.epoch()) } }

fn grafted(source_id: SourceId) -> Progress {
  Progress { stage: :grafted(Outcome { source: source_id, ids: [] }), revision: 1 }
}

test "others work on an upload only as moderators, while it's submitted" {
  edited = Progress { revision: 1 }
  expect may_progress("ann", 0, Progress {}, edited)
  expect may_progress("bo", moderator_role, submitted(), edited)
  expect not may_progress("bo", moderator_role, Progress {}, edited)
  expect not may_progress("bo", 0, submitted(), edited)
}

test "a graft and a rejection are final, and each edit is a new revision" {
  var rejected = Progress {}
  rejected.matches.reject(0, 1)
  expect may_progress("ann", 0, Progress {}, Progress { ..rejected, revision: 1 })
  expect not may_progress("ann", 0, Progress {}, rejected)
  expect not may_progress("ann", 0, rejected, Progress { revision: 1 })
  expect not may_progress("ann", 0, grafted(1), Progress { revision: 2 })
}

test "a rejection is kept under the id that its match has now" {
  var tree = strangers(2), rejected = Progress {}
  merge(edit tree, [(1, 2)])
  rejected.matches.reject(0, 2)
  (id, is_kept) = each((1, true), (2, false))
  var later = Progress { revision: 1 }
  later.matches.reject(0, id)
  broken = rule_broken(with_upload(rejected, tree), "ann", 0, state => state.set_progress(later))
  expect (broken is none) == is_kept
}

test "only its member adds or deletes an upload, and nobody edits it" {
  expect is_allowed("ann", state => state.remove_upload("0"))
  expect not is_allowed("bo", state => put_upload(edit state, "ann", "1"))
  expect not is_allowed("ann", state => put_upload(edit state, "ann", "0", "Letters"))
  expect rule_broken(
    with_upload(submitted()),
    "bo",
    each(0, moderator_role),
    state => state.remove_upload("0"),
  ) == "only its member adds or deletes an upload, and nobody edits it"
}

test "an upload and its progress come and go together" {
  expect not is_allowed("ann", state => state.uploads.remove("0"))
  expect not is_allowed("ann", state => state.progress.remove("0"))
  expect not is_allowed("bo", state => state.progress.put("1", Private("ann", Progress {})))
  expect not is_allowed("bo", state => {
    state.progress.put("1", Private("ann", Progress {}))
    put_upload(edit state, "bo", "1")
  })
}

fn graft_nobody(edit state: State) {
  _ = state.tree.graft(source, Map()) catch _ { panic("nobody is in a loop") }
}

// Returns the rule that's broken by a graft that takes Ann's upload from one progress to another.
fn broken_by_graft(from: Progress, to: Progress, role: Int = moderator_role) -> Text? {
  rule_broken(with_upload(from), "ann", role, state => {
    graft_nobody(edit state)
    state.set_progress(to)
  })
}

test "only a moderator changes the shared tree" {
  expect broken_by_graft(submitted(), grafted(1)) is none
  expect broken_by_graft(submitted(), grafted(1), role: 0)
    == "only a moderator changes the shared tree"
}

test "the shared tree changes just by a graft, which adds one source, or by a merge alone" {
  (grafts, is_marked) = each((1, false), (0, true), (2, true))
  broken = rule_broken(with_upload(submitted()), "mod", moderator_role, state => {
    for _ in 0..grafts { graft_nobody(edit state) }
    if is_marked { state.set_progress(grafted(1)) }
  })

  expect broken
    == "the shared tree changes just by a graft, which adds one source, or by a merge alone"
}

test "an upload is grafted as it stood while it was submitted" {
  link = Link { person: 0, relation: :parent, relative: 1 }
  (from, to) = each(
    (Progress {}, grafted(1)),
    (submitted(), grafted(2)),
    (submitted(), Progress { ..grafted(1), matches: confirming([(0, 1)]) }),
    (Progress { ..submitted(), omitted: Set.of([link]) }, grafted(1)),
  )

  expect broken_by_graft(from, to) == "an upload is grafted as it stood while it was submitted"
}

// Returns the rule that a moderator breaks by putting one tree in the place of another.
fn broken_by_replacing(from: Tree, to: Tree) -> Text? {
  rule_broken(with_upload(submitted(), copy from), "mod", moderator_role, state => {
    state.tree = copy to
    state.set_progress(grafted(2))
  })
}

test "the shared tree loses nothing, and a graft gives a person one record" {
  tree = tree_of("ada | Ada")
  var grown = copy tree, edited = tree_of("ada | Ida")
  add_source(edit grown, "ada", [(0, 1)])
  expect broken_by_replacing(tree, grown) is none

  // Ada gains two records at once, has her first one edited, or is lost.
  add_source(edit grown, "ada", [(0, 1)])
  add_source(edit edited, "ada", [(0, 1)])
  for other in [grown, edited, Tree()] {
    expect broken_by_replacing(tree, other)
      == "the shared tree loses nothing, and a graft gives a person one record"
  }
}

test "a merge is a moderator's, and comes with no graft, other merge or change to an upload" {
  before = with_upload(submitted(), strangers(2))
  expect rule_broken(before, "ann", 0, state => merge(edit state.tree, [(1, 2)]))
    == "only a moderator changes the shared tree"

  for extra in 0..4 {
    broken = rule_broken(before, "mod", moderator_role, state => {
      merge(edit state.tree, [(1, 2)])
      if extra == 1 { merge(edit state.tree, []) }
      if extra == 2 { state.set_progress(Progress { ..submitted(), revision: 1 }) }
      if extra == 3 {
        graft_nobody(edit state)
        state.set_progress(grafted(3))
      }
    })

    expect broken
      == if extra == 0 {
        none
      } else {
        "the shared tree changes just by a graft, which adds one source, or by a merge alone"
      }
  }
}

// Returns the rule that a moderator breaks by making the merge of `to` in place of `from`.
fn broken_by_merging(from: Tree, take to: Tree, pairs: [(Size, Size)]) -> Text? {
  merge(edit to, pairs)
  rule_broken(with_upload(tree: copy from), "mod", moderator_role, state => {
    state.tree = copy to
  })
}

test "a merge loses no record" {
  var other = strangers(1)
  add_source(edit other, "stranger | Ida", [])
  expect broken_by_merging(strangers(2), other, [(1, 2)])
    == "the shared tree loses nothing, and a graft gives a person one record"
}

test "a former id stays with its person" {
  tree = strangers(3)
  var merged = copy tree
  merge(edit merged, [(2, 3)])
  expect broken_by_merging(merged, copy merged, [(1, 2)]) is none

  // The first gives 3 to someone else, and the second makes it a person of its own again.
  expect broken_by_merging(merged, copy tree, [(1, 3)]) == "a former id stays with its person"
  expect broken_by_merging(merged, copy tree, [(1, 2)]) == "a former id stays with its person"
}

test "only a moderator dismisses a pair, and that's final" {
  name = "only a moderator dismisses a pair, and that's final"
  var before = State {}
  before.dismissals.add(1, 2, Moment.epoch())
  for (role, expected) in [(moderator_role, none), (0, some(name))] {
    expect rule_broken(before, "bo", role, state => state.dismissals.add(1, 3, Moment.epoch()))
      == expected
  }

  expect rule_broken(before, "mod", moderator_role, state => { state.dismissals = Dismissals() })
    == name
}

test "a member has at most 50 uploads" {
  expect is_allowed("ann", state => for i in 1..50 { put_upload(edit state, "ann", "{i}") })
  expect not is_allowed("ann", state => for i in 1..51 { put_upload(edit state, "ann", "{i}") })
}

test "a removed member's uploads are deleted, and nobody else's are" {
  var state = State {}, tx = saved_state.fake_tx("ann", Moment.epoch())
  for owner in ["ann", "bo"] { put_upload(edit state, owner, "of {owner}") }
  state.remove_member(edit tx, "ann")
  expect state.uploads.all().keys() == ["of bo"] and state.progress.all().keys() == ["of bo"]
}
