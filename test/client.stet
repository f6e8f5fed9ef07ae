// What the scripts use to drive the built server, as its moderator.
import exec
import json { Json }
import settings
import web

data Login is Json { name: Text, password: Text }
data Session is Json { token: Text }

pub data Entry is Json {
  key: Text,
  given: Text = "John",
  surname: Text = "Smith",
  sex: Text? = none,
  born: Text = "about 1850",
  birth_place: Text? = "Lindmere",
  citation: Text = "x".repeat(200),
  parents: List<Text>,
}

data Upload is Json { title: Text, people: List<Entry> }
pub data Summary is Json { id: Text }
pub data Problem is Json { kind: Text }
pub data Added is Json { may_be: List<Int> }
pub data Review is Json { version: Text, problems: List<Problem>, added: List<Added> }
data Approval is Json { version: Text, accept_problems: Bool }
data Committed is Json { ids: Map<Text, Int> }
pub data Card is Json { id: Int }
pub data Duplicates is Json { pairs: List<(Card, Card)>, next: Text? }

const login = Login { name: "mod", password: "a long password" }
pub const most_people = 5_000

// Starts the server, and waits until it says that it's ready.
pub fn start() -> exec.Child {
  program = settings.program("PROGRAM") else panic("PROGRAM isn't set")
  options = exec.Start {
    output: :pipe,
    error: :inherit,
    overrides: exec.any_environment(),
    env: [
      exec.Variable { name: "MODERATOR_NAME", value: login.name },
      exec.Variable { name: "MODERATOR_PASSWORD", value: login.password },
    ],
  }

  :started(server) = exec.start(program, options) else panic("the server didn't start")
  if Exec.stream(server, :output)?.next() is none { panic("the server didn't start") }
  server
}

pub fn upload(api: web.Client, title: Str, people: [Entry]) -> Text {
  api.post_json<Summary>("/uploads", json.encode(Upload { title, people })).id
}

pub fn review(api: web.Client, id: Str) -> Review {
  _ = api.post_json<Summary>("/uploads/{id}/submission", "\{}")
  json.decode<Review>(api.request("/reviews/{id}", web.Request { max_body: 256 << 20 }).body)
}

pub fn graft(api: web.Client, id: Str) -> Map<Text, Int> {
  approval = Approval { version: review(api, id).version, accept_problems: true }
  api.post_json<Committed>("/reviews/{id}/commit", json.encode(approval)).ids
}

pub fn log_in() -> web.Client {
  url = settings.url("URL") else panic("URL isn't set")
  var api = web.Client { site: web.site(url), timeout: 60s }
  token = api.post_json<Session>("/login", json.encode(login)).token
  api.auth = web.bearer_from_secret(copy token, url)
  api
}

// Grafts these with nobody confirmed, and deletes the upload, since a member may only keep 50.
pub fn plant(api: web.Client, people: [Entry]) {
  id = upload(api, "Census", people)
  _ = graft(api, id)
  _ = api.request("/uploads/{id}", web.Request { method: "DELETE" })
}

// Follows `next` until it ends or has given `most` pairs. Each page has to come within 10 seconds.
pub fn list_duplicates(api: web.Client, limit: Int, most: Size) -> List<(Int, Int)> {
  var pairs = List<(Int, Int)>(), cursor: Text? = ""
  while pairs.size < most and cursor is some(from) {
    asked = Clock.monotonic()
    page = api.get_json<Duplicates>("/duplicates?limit={limit}&from={from}")
    if Clock.monotonic() - asked > 10s { panic("a page of duplicates took too long") }
    pairs.extend(page.pairs.map(((a, b)) => (a.id, b.id)))
    cursor = page.next
  }

  pairs
}
