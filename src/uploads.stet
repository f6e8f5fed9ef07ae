// The routes for a member's own uploads.
import error
import json { Json }
import server/http { Created, Reply, Request, Response, SignedIn }
import server/private_rows { Private }
import server/verbs { Verbs }
import ./access { Graft }
import ./facts { Label }
import ./family
import ./state { database, Note, Progress, Upload }
import ./tree { SourceId, Tree }

pub fn add_routes(edit router: http.Router<Text>) {
  router.with(http.Options { max_body: 8 << 20, cpu: 2s }, group => {
    group.write("POST /uploads", create)
  })

  router.read("GET /uploads", list)
  router.read("GET /uploads/:id", show)
  router.read("GET /uploads/:id/people", show_people)
  router.write("DELETE /uploads/:id", delete)
  router.write("POST /uploads/:id/submission", submit)
  router.write("DELETE /uploads/:id/submission", take_back)
}

pub data Summary is Json {
  id: Text,
  title: Text,
  uploaded_at: Moment,
  stage: Text,
  source: SourceId?,
  people: Int,
  confirmed: Int,
  rejected: Int,
  note: Note?,
}

pub fn summary(tree: Tree, graft: Graft) -> Summary {
  (stage, matches) = (graft.progress.stage, graft.progress.matches)
  Summary {
    id: graft.id,
    title: graft.upload.title,
    uploaded_at: graft.upload.uploaded_at,
    stage: match stage {
      :matching => "matching"
      :submitted(_) => "submitted"
      :grafted(_) => "grafted"
    },
    source: if stage is :grafted(outcome) { outcome.source } else { none },
    people: graft.upload.family.people.size,
    confirmed: matches.confirmed.size,
    rejected: if stage is :grafted(_) {
      matches.rejections_in(tree).size
    } else {
      matches.rejected.size
    },
    note: graft.progress.note,
  }
}

data NewUpload is Json { title: Label, people: List<family.Entry> }

fn create(caller: SignedIn<Text>, request: Request, new: NewUpload) -> Response {
  uploaded = family.Checked(new.people)
  database.write(request, caller, (state, tx) => {
    id = tx.new_id()
    upload = Upload { title: new.title, uploaded_at: tx.now, family: uploaded.family }
    state.uploads.insert(id, Private(tx.user_id, upload))
    var graft = Graft { id, owner: tx.user_id, upload, progress: Progress {} }
    graft.save(edit state)
    Created(summary(state.tree, graft)).respond()
  })
}

data Summaries is Json { uploads: List<Summary> }

fn list(caller: SignedIn<Text>, request: Request) -> Summaries {
  database.read(request, state => {
    viewer = access.viewer_for(caller)
    ids = state.uploads.all_with_key(it => it.owner, caller.id).keys()
    Summaries { uploads: ids.map(id => summary(state.tree, access.own_graft(state, viewer, id))) }
  })
}

fn show(caller: SignedIn<Text>, request: Request, id: Str) -> Summary {
  database.read(request, state => {
    summary(state.tree, access.own_graft(state, access.viewer_for(caller), id))
  })
}

data Entries is Json { people: List<family.Entry> }

pub fn people_reply(graft: Graft) -> Response {
  http.json_of(200, Entries { people: graft.upload.family.entries() })
}

fn show_people(caller: SignedIn<Text>, request: Request, id: Str) -> Response {
  database.read(
    request,
    state => people_reply(access.own_graft(state, access.viewer_for(caller), id)),
  )
}

fn delete(caller: SignedIn<Text>, request: Request, id: Str) -> Response {
  database.write(request, caller, (state, tx) => {
    _ = access.own_graft(state, access.writer_for(tx), id)
    state.remove_upload(id)
    http.empty(204)
  })
}

fn submit(caller: SignedIn<Text>, request: Request, id: Str) -> Response {
  database.write(request, caller, (state, tx) => {
    var graft = access.own_graft(state, access.writer_for(tx), id)
    check_is_matching(graft)
    graft.progress.stage = :submitted(tx.now)
    graft.progress.note = none
    graft.save(edit state)
    http.json_of(200, summary(state.tree, graft))
  })
}

fn take_back(caller: SignedIn<Text>, request: Request, id: Str) -> Response {
  database.write(request, caller, (state, tx) => {
    var graft = access.own_graft(state, access.writer_for(tx), id)
    if graft.progress.stage is not :submitted(_) {
      fail error.conflict("this upload isn't waiting for a moderator", "not_submitted")
    }

    graft.progress.stage = :matching
    graft.save(edit state)
    http.json_of(200, summary(state.tree, graft))
  })
}

pub fn check_is_matching(graft: Graft) {
  check_is_not_grafted(graft)
  if graft.progress.stage is not :matching {
    fail error.conflict("this upload is waiting for a moderator", "submitted")
  }
}

pub fn check_is_not_grafted(graft: Graft) {
  if graft.progress.stage is :grafted(_) {
    fail error.conflict("this upload is already grafted", "grafted")
  }
}
