// What the scenes in this folder share. Each runs the real server on a simulated network, disk and
// clock. A helper that only one feature needs is in that feature's file.
import json
import server/scenarios { Reply, TestClient, anonymous, as_user }
import ../invented { cousins_thornquists, thornquists }
import ../main

// Servers and members

pub fn with_server(scenario: fn()) {
  scenarios.run(
    main.main,
    settings: ["MODERATOR_NAME=mod", "MODERATOR_PASSWORD=mod password"],
    scenario,
  )
}

// Starts the shared tree with the Thornquists, whose ids are 1 to 6.
pub fn with_shared_tree(scenario: fn()) {
  with_server(() => {
    plant(log_in("mod"), thornquists, title: "Parish book", accept_problems: false)
    scenario()
  })
}

// Grafts the Kelds twice, and passes on the moderator. Charles (1) is also Chas (4), and Mary (2)
// is also Polly (5). Their children are Ada (3) and Bo (6).
pub fn with_kelds(scenario: fn(TestClient)) {
  with_server(() => {
    moderator = log_in("mod")
    plant(moderator, """
      charles | Charles | Keld | m | 1820
      mary    | Mary    | Keld | f | 1822
      ada     | Ada     | Keld | f | 1850 | | charles mary
      """)
    plant(
      moderator,
      """
        chas  | Chas  | Keld | m | 1821
        polly | Polly | Keld | f | 1822
        ada   | Ada   | Keld | f | 1850 | | chas polly
        bo    | Bo    | Keld | m | 1852 | | chas polly
        """,
      [("ada", 3)],
    )
    scenario(moderator)
  })
}

pub const both_parents = "[[4,1],[2,5]]"

pub fn sign_up(name: Str) -> TestClient {
  as_user(name).with_login(anonymous().post("/join", "name={name}&password={name}+password", :form))
}

pub fn log_in(name: Str) -> TestClient {
  as_user(name)
    .with_login(anonymous().post("/login", "name={name}&password={name}+password", :form))
}

// Uploads and their matches

pub const one_person = `[{"key":"ada","given":"Ada","surname":"Thornquist","born":"about 1850"}]`

// `people` is a JSON list.
pub fn send_upload(member: TestClient, title: Str, people: Str) -> Reply {
  member.post("/uploads", "\{\"title\":\"{title}\",\"people\":{people}}")
}

// Uploads one of the invented families, and returns its id.
pub fn upload(member: TestClient, title: Str, lines: Str) -> Text {
  send_upload(member, title, json.encode(invented.entries(lines))).text_at("id")
}

pub fn upload_confirming(
  member: TestClient,
  lines: Str,
  confirmed: [(Str, Int)],
  title: Str = "Census",
) -> Text {
  id = upload(member, title, lines)
  for (person, shared) in confirmed { expect confirm(member, id, person, shared).status() == 200 }
  id
}

pub fn pair(person: Str, shared: Int) -> Text {
  json.object().put("person", person).put("shared", shared).finish()
}

pub fn confirm(member: TestClient, id: Str, person: Str, shared: Int) -> Reply {
  member.post("/uploads/{id}/confirmations", pair(person, shared))
}

pub fn confirm_strong(member: TestClient, id: Str, min_score: Int) -> Reply {
  member.post("/uploads/{id}/strong-matches", json.object().put("min_score", min_score).finish())
}

pub fn reject(member: TestClient, id: Str, person: Str, shared: Int) -> Reply {
  member.post("/uploads/{id}/rejections", pair(person, shared))
}

pub fn submit(member: TestClient, id: Str) {
  expect member.post("/uploads/{id}/submission", "").text_at("stage") == "submitted"
}

// Uploads the cousin's tree, confirms all five people who are in both, and submits it.
pub fn submit_cousins_tree(member: TestClient) -> Text {
  id = upload(member, "Letters", cousins_thornquists)
  for (person, shared) in [("me", 6), ("dad", 3), ("grandpa", 1), ("granny", 2), ("aunt", 4)] {
    expect confirm(member, id, person, shared).status() == 200
  }

  submit(member, id)
  id
}

// Reviews

// The review of a moderator's own upload, which has to show the same as its preview.
pub fn review_of(moderator: TestClient, id: Str) -> Reply {
  preview = moderator.get("/uploads/{id}/preview")
  submit(moderator, id)
  review = moderator.get("/reviews/{id}")
  expect moderator.delete("/uploads/{id}/submission").status() == 200
  for list in ["problems", "merged", "added", "lapsed"] {
    expect preview.json_at(list) == review.json_at(list)
  }

  review
}

// The body that commits a review as it is now.
pub fn approval(moderator: TestClient, id: Str, accept_problems: Bool = false) -> Text {
  version = moderator.get("/reviews/{id}").text_at("version")
  json.object().put("version", version).put("accept_problems", accept_problems).finish()
}

pub fn commit(moderator: TestClient, id: Str, accept_problems: Bool = false) -> Reply {
  moderator.post("/reviews/{id}/commit", approval(moderator, id, accept_problems))
}

// Grafts a family onto the shared tree, with any problems that it has.
pub fn plant(
  moderator: TestClient,
  lines: Str,
  confirmed: [(Str, Int)] = [],
  title: Str = "Census",
  accept_problems: Bool = true,
) {
  id = upload_confirming(moderator, lines, confirmed, title)
  submit(moderator, id)
  expect commit(moderator, id, accept_problems).status() == 200
}

// Duplicates and merges

pub fn dismiss(moderator: TestClient, people: Str) -> Reply {
  moderator.post("/duplicates/dismissals", "\{\"people\":{people}}")
}

// `pairs` is a JSON list.
pub fn preview_merge(moderator: TestClient, pairs: Str) -> Reply {
  moderator.post("/merges/preview", "\{\"pairs\":{pairs}}")
}

pub fn decision(pairs: Str, version: Str, accept_problems: Bool = false) -> Text {
  "\{\"pairs\":{pairs},\"version\":\"{version}\",\"accept_problems\":{accept_problems}}"
}

// Previews these pairs, and then merges them.
pub fn merge(moderator: TestClient, pairs: Str, accept_problems: Bool = false) -> Reply {
  version = preview_merge(moderator, pairs).text_at("version")
  moderator.post("/merges", decision(pairs, version, accept_problems))
}

// Reading replies

// One field of each item in a list, as JSON without its quotes.
pub fn texts_in(reply: Reply, list: Str, field: Str) -> List<Text> {
  List.filled_by(
    reply.int_at("{list}.size"),
    i => reply.json_at("{list}.{i}.{field}").replace("\"", ""),
  )
}

pub fn listed_ids(client: TestClient, path: Str = "/people") -> Text {
  texts_in(client.get(path), "people", "id").join(" ")
}

// Each is a person's key and their match.
pub fn pairs_in(reply: Reply, list: Str) -> Text {
  (keys, ids) = (texts_in(reply, list, "person"), texts_in(reply, list, "shared"))
  List.filled_by(keys.size, at => "{keys[at]}={ids[at]}").join(" ")
}

// What's confirmed, what's rejected and what has lapsed.
pub fn decided(member: TestClient, id: Str) -> [Text; 3] {
  reply = member.get("/uploads/{id}/matches")
  [pairs_in(reply, "confirmed"), pairs_in(reply, "rejected"), pairs_in(reply, "lapsed")]
}

// Each is its kind, and the first letters of its people's names.
pub fn problems_in(review: Reply) -> List<Text> {
  List.filled_by(review.int_at("problems.size"), i => {
    initials = texts_in(review, "problems.{i}.people", "name").map(name => "{name.first_bytes(1)}")
    "{review.text_at("problems.{i}.kind")} {initials.join(" ")}"
  })
}

// The strong matches that were confirmed, and then anyone who was left.
pub fn outcome_of(reply: Reply) -> Text {
  expect reply.status() == 200
  (confirmed, left) = (pairs_in(reply, "confirmed"), json.decode<List<Text>>(reply.json_at("left")))
  if left.is_empty() { confirmed } else { "{confirmed}, left {left.join(" ")}" }
}

pub data Suggested { person: Text, shared: Int, score: Int }

pub fn suggestions_of(member: TestClient, id: Str) -> List<Suggested> {
  page = member.get("/uploads/{id}/suggestions")
  List.filled_by(page.int_at("total"), i => Suggested {
    person: page.text_at("matches.{i}.person"),
    shared: page.int_at("matches.{i}.shared.id"),
    score: page.int_at("matches.{i}.score"),
  })
}

pub fn scores(member: TestClient, id: Str) -> List<Text> {
  suggestions_of(member, id).map(it => "{it.person}={it.shared} {it.score}")
}
