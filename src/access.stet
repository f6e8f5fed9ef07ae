// Who may see which upload. Handlers look inside uploads only through these functions, and don't
// test the caller themselves.
import error
import server/http
import server/private_rows { Private, Reader }
import server/saved_state { Tx }
import ./family { Key }
import ./plan { Plan }
import ./state { Progress, State, Upload }
import ./tree { PersonId, Tree }

// Who is asking. The field is private, so that handlers can't read a row themselves.
pub check Viewer { reader: Reader }

pub fn viewer_for(caller: http.SignedIn<Text>) -> Viewer {
  claim result.reader.owner == caller.id

  Viewer { reader: private_rows.read_as(caller.id) }
}

// Who a change is for, which a handler can't set.
pub fn writer_for(tx: Tx) -> Viewer {
  claim result.reader.owner == tx.user_id

  Viewer { reader: private_rows.read_as(tx.user_id) }
}

// An upload with its progress, as a handler works on it. Its matches have followed every merge,
// unless it's grafted.
pub data Graft { id: Text, owner: Text, upload: Upload, progress: Progress }

// Whether this is what `state` has under its id.
pub spec fn Graft.is_stored_in(self, state: State) -> Bool {
  state.uploads.row(@id)?.owner == @owner
    and state.progress.row(@id)?.owner == @owner
    and identical(state.upload_of(@id), some(@upload))
    and state.progress_of(@id) is some(stored)
    and @progress.follows(stored, state.tree)
}

pub spec fn stored_graft(state: State, id: Text) -> Graft? {
  Graft {
    id,
    owner: (try state.uploads.row(id)).owner,
    upload: try state.upload_of(id),
    progress: try state.progress_of(id),
  }
}

// By the person's key, as requests and replies have it.
pub spec fn Graft.has_rejected(self, key: Key, shared: PersonId) -> Bool {
  any position, listing in @upload.family.people {
    listing.key == key and @progress.matches.rejected.has((position, shared))
  }
}

pub fn Graft.plan(self, tree: Tree) -> Plan {
  plan.plan_graft(@upload.family, @progress.matches, tree, @progress.omitted)
}

pub fn Graft.save(edit self, edit state: State) {
  @progress.revision += 1
  state.progress.put(@id, Private(@owner, @progress))
}

// Someone else's upload gets 404, as if it didn't exist.
pub fn own_graft(state: State, viewer: Viewer, id: Str) -> Graft {
  claim succeeds == (state.uploads.row(id)?.owner == viewer.reader.owner)
  claim if succeeds { result.id == id and result.is_stored_in(state) }

  read_graft(state, viewer.reader, id)
}

// So does one that isn't submitted, even for a moderator.
pub fn submitted_graft(state: State, _moderator: http.Staff<Text>, id: Str) -> Graft {
  claim succeeds == (stored_graft(state, id)?.progress.stage is some(:submitted(_)))
  claim if succeeds { result.id == id and result.is_stored_in(state) }

  owner = error.found(state.uploads.read(id, stored => stored.owner))
  graft = read_graft(state, private_rows.read_as(owner), id)
  if graft.progress.stage is not :submitted(_) { fail error.not_found() }
  graft
}

fn read_graft(state: State, reader: Reader, id: Str) -> Graft {
  stored = error.found(state.uploads.get(id))
  upload = error.found(stored.read(reader))
  stored_progress = state.progress.get(id) else panic("every upload has progress")
  progress = stored_progress.read(reader) else panic("an upload's progress has the same owner")
  Graft { id, owner: reader.owner, upload, progress: progress.following(state.tree) }
}

// A handler gets the stored progress, changed only by following merges. This is a lemma, and not a
// claim of those functions, since there it would slow down the proof of every route.
pub proof fn grafts_are_read_as_stored(
  state: State,
  viewer: Viewer,
  moderator: http.Staff<Text>,
  id: Str,
) {
  claim if own_graft(state, viewer, id) returns graft {
    state.progress_of(id) is some(stored)
      and identical(graft.progress, stored.following(state.tree))
  }

  claim if submitted_graft(state, moderator, id) returns graft {
    state.progress_of(id) is some(stored)
      and identical(graft.progress, stored.following(state.tree))
  }
}

// Nothing calls the next two. Their claims say that deleting an upload which is hidden from someone
// changes nothing that they're given, not even a refusal.
pub fn hides_from_other_members(
  edit state: State,
  viewer: Viewer,
  asked: Str,
  hidden: Str,
) -> ProofOnly<Bool> fails nothing {
  claim result

  if state.uploads.read(hidden, stored => stored.owner) == viewer.reader.owner {
    return proof_only(true)
  }

  before = answer(() => own_graft(state, viewer, asked))
  state.remove_upload(hidden)
  after = answer(() => own_graft(state, viewer, asked))
  proof_only(identical(before, after))
}

pub fn hides_from_moderators(
  edit state: State,
  moderator: http.Staff<Text>,
  asked: Str,
  hidden: Str,
) -> ProofOnly<Bool> fails nothing {
  claim result

  spec is_submitted = state.progress_of(hidden)?.stage is some(:submitted(_))
  before = answer(() => submitted_graft(state, moderator, asked))
  state.remove_upload(hidden)
  after = answer(() => submitted_graft(state, moderator, asked))
  proof_only(is_submitted or identical(before, after))
}

type Answer = found(Graft) | refused(error.Error)

fn answer(look_up: fn() -> Graft fails error.Error) -> Answer {
  :found(look_up() catch refusal { return :refused(refusal) })
}
