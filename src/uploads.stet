// The routes for a member's own uploads.
import json { Json }
import server/http { Created, Reply, Request, Response, SignedIn }
import server/private_rows { Private }
import server/verbs { Verbs }
import ./facts { Label }
import ./family
import ./state { database, Upload }

pub fn add_routes(edit router: http.Router<Text>) {
  router.with(http.Options { max_body: 8 << 20, cpu: 2s }, group => {
    group.write("POST /uploads", create)
  })
}

data Summary is Json { id: Text, title: Text, uploaded_at: Moment, people: Int }

fn summary(id: Str, upload: Upload) -> Summary {
  Summary {
    id,
    title: upload.title,
    uploaded_at: upload.uploaded_at,
    people: upload.family.people.size,
  }
}

data NewUpload is Json { title: Label, people: List<family.Entry> }

fn create(caller: SignedIn<Text>, request: Request, new: NewUpload) -> Response {
  uploaded = Frozen.of(family.from_entries(new.people))
  database.write(request, caller, (state, tx) => {
    id = tx.new_id()
    upload = Upload { title: new.title, uploaded_at: tx.now, family: uploaded }
    state.uploads.insert(id, Private(tx.user_id, upload))
    Created(summary(id, upload)).respond()
  })
}
