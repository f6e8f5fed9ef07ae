// The routes for a member's own uploads.
import json { Json }
import server/http { Created, Reply, Request, Response, SignedIn }
import server/private_rows { Private }
import server/verbs { Verbs }
import ./access
import ./facts { Label }
import ./family
import ./state { database, Upload }

pub fn add_routes(edit router: http.Router<Text>) {
  router.with(http.Options { max_body: 8 << 20, cpu: 2s }, group => {
    group.write("POST /uploads", create)
  })

  router.read("GET /uploads", list)
  router.read("GET /uploads/:id", show)
  router.read("GET /uploads/:id/people", show_people)
  router.write("DELETE /uploads/:id", delete)
}

data Summary is Json { id: Text, title: Text, uploaded_at: Moment, people: Int }

fn summary(id: Str, upload: Upload) -> Summary {
  Summary {
    id,
    title: upload.title,
    uploaded_at: upload.uploaded_at,
    people: upload.family.people.size,
  }
}

data NewUpload is Json { title: Label, people: List<family.Entry> }

fn create(caller: SignedIn<Text>, request: Request, new: NewUpload) -> Response {
  uploaded = Frozen.of(family.from_entries(new.people))
  database.write(request, caller, (state, tx) => {
    id = tx.new_id()
    upload = Upload { title: new.title, uploaded_at: tx.now, family: uploaded }
    state.uploads.insert(id, Private(tx.user_id, upload))
    Created(summary(id, upload)).respond()
  })
}

data Summaries is Json { uploads: List<Summary> }

fn list(caller: SignedIn<Text>, request: Request) -> Summaries {
  database.read(request, state => {
    viewer = access.viewer_for(caller)
    ids = state.uploads.all_with_key(it => it.owner, caller.id).keys()
    Summaries { uploads: ids.map(id => summary(id, access.own_upload(state, viewer, id))) }
  })
}

fn show(caller: SignedIn<Text>, request: Request, id: Str) -> Summary {
  database.read(request, state => {
    summary(id, access.own_upload(state, access.viewer_for(caller), id))
  })
}

data Entries is Json { people: List<family.Entry> }

fn show_people(caller: SignedIn<Text>, request: Request, id: Str) -> Response {
  database.read(request, state => {
    upload = access.own_upload(state, access.viewer_for(caller), id)
    http.json_of(200, Entries { people: upload.family.entries() })
  })
}

fn delete(caller: SignedIn<Text>, request: Request, id: Str) -> Response {
  database.write(request, caller, (state, tx) => {
    _ = access.own_upload(state, access.writer_for(tx), id)
    state.uploads.remove(id)
    http.empty(204)
  })
}
