// Compares the server with a plain model. Ann and Bo each work on an upload of three Johns, each
// the child of the next, and start another once it's grafted. A moderator also merges Johns in the
// shared tree.
import json
import server/scenarios { Reply, TestClient, kill, start }
import ./helpers { approval, commit, confirm, confirm_strong, decision, log_in, merge, pair }
import ./helpers { pairs_in, reject, sign_up, submit, suggestions_of, texts_in, upload }
import ./helpers { with_server }

with scenarios

const johns = "0 | John | | | | | 1\n1 | John | | | | | 2\n2 | John"

type Member = ann | bo
type John = Int where 0 <= it <= 2
type SharedJohn = Int where 1 <= it <= 6
type JohnsScore = Int where 20 <= it <= 70

type Step =
  | confirm(John, SharedJohn)
  | confirm_strong(JohnsScore)
  | withdraw(SharedJohn)
  | reject(John, SharedJohn)
  | take_back
  | send_back
  | omit_link(Bool)  // that of the first John to his parent
  | review           // which submits the upload first, if need be
  | commit(reviewed: Member)
  | review_and_commit
  | merge(SharedJohn, SharedJohn)
  | crash

type Steps = List<(Member, Step)> where 20 <= it.size <= 40  // Short runs seldom reach a commit.

data ModelUpload {
  id: Text,
  is_submitted: Bool = false,
  confirmed: List<(Int, Int)> = [],
  rejected: List<(Int, Int)> = [],
  lapsed: Map<Int, Int> = Map(),
  omits_link: Bool = false,
  last_review: Text = `{"version":""}`,
  has_changed: Bool = true,  // since that review
}

// `records` has each source of each person, with what it calls them. `links` has each child and
// their parent, and `current` has the id that each one that was ever given stands for now.
data ModelTree {
  records: Map<Int, List<(Int, Int)>> = Map(),
  links: Set<(Int, Int)> = Set(),
  current: Map<Int, Int> = Map(),
  sources: Int = 0,
}

// Returns none if someone would be their own ancestor.
fn ModelTree.with_graft(self, grafted: ModelUpload) -> ModelTree? {
  var after = copy self, ids = List<Int>()
  after.sources += 1
  for john in 0..3 {
    id = grafted.confirmed.first_where(it => it.0 == john)?.1 else (after.current.size + 1)
    after.current[id] = id
    after.records.get_or_insert(id, []).push((after.sources, john))
    ids.push(id)
  }

  if not grafted.omits_link { after.links.add((ids[0], ids[1])) }
  after.links.add((ids[1], ids[2]))
  if after.has_loop() { none } else { after }
}

// Only a loop is left once links to those with no parents have been taken away.
fn ModelTree.has_loop(self) -> Bool {
  var left = @links.keys()
  for _ in 0..@links.size { left = left.filter(link => left.any(it => it.0 == link.1)) }
  not left.is_empty()
}

// Checks that the server merges these two just if it should, and returns whether it did.
fn ModelTree.merge(edit self, moderator: TestClient, one: Int, other: Int) -> Bool {
  pairs = "[[{one},{other}]]"
  (kept, gone) = (min(@current[one], @current[other]), max(@current[one], @current[other]))
  if kept == gone or @records[kept].any(a => @records[gone].any(b => a.0 == b.0)) {
    expect moderator.post("/merges", decision(pairs, "")).text_at("error")
      == if kept == gone { "bad_request" } else { "listed_separately" }
    return false
  }

  var after = copy self
  after.records[kept] = (@records[kept] + @records[gone]).sorted()
  _ = after.records.swap_remove(gone)
  for _, edit id in after.current {
    if id == gone { id = kept }
  }

  after.links = Set.of(@links.map(link => (after.current[link.0], after.current[link.1])))
  reply = merge(moderator, pairs, accept_problems: true)
  if after.has_loop() {
    expect reply.text_at("error") == "own_ancestor"
    return false
  }

  expect reply.status() == 200
  self = after
  true
}

fn ModelUpload.follow(edit self, shared_tree: ModelTree) {
  @has_changed = true
  @rejected = @rejected.map(it => (it.0, shared_tree.current[it.1]))
  for _, edit id in @lapsed { id = shared_tree.current[id] }
  moved = @confirmed.map(it => (it.0, shared_tree.current[it.1]))
  @confirmed =
    moved.filter(it => moved.count(other => other.1 == it.1) == 1 and not @rejected.has(it))
  for it in moved {
    if not @confirmed.has(it) { @lapsed[it.0] = it.1 }
  }
}

fn ModelTree.compare_with_server(self, client: TestClient) {
  expect client.get("/people?limit=200").int_at("people.size") == @records.size
  for asked, id in @current {
    person = client.get("/people/{asked}")
    expect person.int_at("id") == id
    expect json.decode<List<Int>>(person.json_at("former_ids"))
      == @current.keys().filter(it => it != id and @current[it] == id)
    expect texts_in(person, "sources", "key") == @records[id].map(it => "{it.1}")
    expect Set.of(texts_in(person, "parents", "person.id"))
      == Set.of(@links.keys().filter(link => link.0 == id).map(link => "{link.1}"))
    expect Set.of(texts_in(person, "children", "person.id"))
      == Set.of(@links.keys().filter(link => link.1 == id).map(link => "{link.0}"))
  }
}

// Checks that a request succeeded just if it should have, and returns whether it did.
fn ModelUpload.changes_if(edit self, is_allowed: Bool, reply: Reply, refusal: Int) -> Bool {
  expect reply.status() == if is_allowed { 200 } else { refusal }
  if is_allowed { @has_changed = true }
  is_allowed
}

// The model has no scores of its own, so it goes by those that the member is shown.
fn ModelUpload.confirm_strong(edit self, member: TestClient, min_score: Int) {
  shown = suggestions_of(member, @id).filter(it => it.score >= min_score)
  reply = confirm_strong(member, @id, min_score)
  if not @changes_if(not @is_submitted, reply, 409) { return }

  best = shown.filter(a => shown.count(b => b.person == a.person and b.score >= a.score) == 1)
  won = best.filter(a => best.count(b => b.shared == a.shared and b.score >= a.score) == 1)
  var confirmed = List<Text>(), left = List<Text>()
  for john in 0..3 {
    if won.first_where(it => it.person == "{john}") is some(winner) {
      confirmed.push("{john}={winner.shared}")
      @confirmed.push((john, winner.shared))
      _ = @lapsed.swap_remove(john)
    } else if shown.any(it => it.person == "{john}") {
      left.push("{john}")
    }
  }

  expect pairs_in(reply, "confirmed") == confirmed.join(" ")
  expect reply.json_at("left") == json.encode(left)
}

fn ModelUpload.take_step(
  edit self,
  step: Step,
  member: TestClient,
  moderator: TestClient,
  current: Map<Int, Int>,
) {
  id = copy @id
  match step {
    :confirm(john, shared) => {
      match_made: (Int, Int) = (john, current[shared])
      is_free = @confirmed.all(it => it == match_made or (it.0 != john and it.1 != match_made.1))
      is_allowed = not @is_submitted and is_free and not @rejected.has(match_made)
      if @changes_if(is_allowed, confirm(member, id, "{john}", shared), 409) {
        @confirmed.push_unique(match_made)
        _ = @lapsed.swap_remove(john)
      }
    }
    :confirm_strong(min_score) => @confirm_strong(member, min_score)
    :withdraw(shared) => {
      is_allowed = not @is_submitted and @confirmed.any(it => it.1 == current[shared])
      reply = member.delete("/uploads/{id}/confirmations/{shared}")
      if @changes_if(is_allowed, reply, if @is_submitted { 409 } else { 404 }) {
        @confirmed.retain(it => it.1 != current[shared])
      }
    }
    :reject(john, shared) => {
      (client, path) = if @is_submitted { (moderator, "reviews") } else { (member, "uploads") }
      expect client.post("/{path}/{id}/rejections", pair("{john}", shared)).status() == 200
      @has_changed = true
      @rejected.push((john, current[shared]))
      @confirmed.retain(it => it.0 != john or it.1 != current[shared])
    }
    :take_back => {
      if @changes_if(@is_submitted, member.delete("/uploads/{id}/submission"), 409) {
        @is_submitted = false
      }
    }
    :send_back => {
      reply = moderator.post("/reviews/{id}/return", `{"note":"Which John?"}`)
      if @changes_if(@is_submitted, reply, 404) { @is_submitted = false }
    }
    :omit_link(omits) => {
      links = if omits { `{"person":"0","relation":"parent","relative":"1"}` } else { "" }
      reply = moderator.put("/reviews/{id}/omitted-links", "\{\"links\":[{links}]}")
      if @changes_if(@is_submitted, reply, 404) { @omits_link = omits }
    }
    :review | :review_and_commit => {
      if not @is_submitted { submit(member, id) }
      @last_review = approval(moderator, id, accept_problems: true)
      @is_submitted = true
      @has_changed = false
    }
    :commit(_) | :merge(_, _) => {}
    :crash => {
      kill()
      start([])
    }
  }
}

fn ModelUpload.compare_with_server(self, member: TestClient) {
  expect member.get("/uploads/{@id}").int_at("confirmed") == @confirmed.size
  preview = member.get("/uploads/{@id}/preview")
  expect texts_in(preview, "merged", "shared.id") == @confirmed.sorted().map(it => "{it.1}")
  expect pairs_in(preview, "lapsed")
    == @lapsed.keys().sorted().map(it => "{it}={@lapsed[it]}").join(" ")
  for (john, shared) in @rejected {
    for list in ["suggestions", "ruled-out"] {
      page = member.get("/uploads/{@id}/{list}?person={john}")
      expect not texts_in(page, "matches", "shared.id").has("{shared}")
    }

    at = texts_in(preview, "added", "person").find("{john}") else continue
    expect not json.decode<List<Int>>(preview.json_at("added.{at}.may_be")).has(shared)
  }
}

fn play_with_model(steps: [(Member, Step)]) {
  with_server(() => {
    (members, moderator) = ([sign_up("ann"), sign_up("bo")], log_in("mod"))
    var pending = members.map(member => ModelUpload { id: upload(member, "Johns", johns) })
    var shared_tree = ModelTree {}
    for (who, step) in List.filled(2, (Member.ann, Step.review_and_commit)) + steps {
      (at, member) = (Int(who), members[Int(who)])
      if step is :merge(one, other) and shared_tree.merge(moderator, one, other) {
        for edit under_way in pending { under_way.follow(shared_tree) }
        shared_tree.compare_with_server(member)
      }

      pending[at].take_step(step, member, moderator, shared_tree.current)
      pending[at].compare_with_server(member)
      reviewed = match step {
        :commit(other) => other
        :review_and_commit => who
        else => continue
      }

      reply = moderator.post("/reviews/{pending[at].id}/commit", pending[Int(reviewed)].last_review)
      if not pending[at].is_submitted {
        expect reply.status() == 404
      } else if reviewed != who or pending[at].has_changed {
        expect reply.text_at("error") == "stale_review"
      } else if shared_tree.with_graft(pending[at]) is some(after) {
        expect reply.status() == 200
        shared_tree = after
        for edit other in pending { other.has_changed = true }
        pending[at] = ModelUpload { id: upload(member, "Johns", johns) }
      } else {
        expect reply.text_at("error") == "own_ancestor"
      }

      shared_tree.compare_with_server(member)
    }
  })
}

test "the server agrees with a plain model of uploads, reviews, grafts and merges" (steps: Steps) {
  set_time_limit(5m)
  play_with_model(steps)
}

// Generated steps seldom get as far as a loop.
test "the model and the server refuse a loop, until a moderator leaves out a link" {
  play_with_model([
    (:ann, :confirm(0, 3)),
    (:ann, :confirm(1, 1)),
    (:ann, :review_and_commit),
    (:ann, :omit_link(true)),
    (:ann, :commit(:ann)),
    (:ann, :review_and_commit),
  ])
}

// Nor do they often get as far as a lapse.
test "the model and the server agree on what lapses over several merges" {
  play_with_model([
    (:ann, :confirm(0, 1)),
    (:ann, :confirm(1, 4)),
    (:bo, :confirm(0, 5)),
    (:bo, :reject(0, 2)),
    (:bo, :confirm(1, 6)),
    (:bo, :review),
    (:ann, :merge(4, 1)),
    (:ann, :merge(3, 5)),
    (:ann, :merge(2, 6)),
    (:bo, :commit(:bo)),
    (:ann, :confirm(1, 4)),
    (:ann, :confirm(0, 4)),
    (:bo, :review_and_commit),
  ])
}

test "the model and the server agree on strong matches, before and after a lapse" {
  play_with_model([
    (:ann, :confirm(0, 1)),
    (:ann, :confirm_strong(50)),
    (:ann, :confirm(2, 5)),
    (:ann, :merge(2, 5)),
    (:ann, :confirm_strong(20)),
    (:ann, :reject(2, 3)),
    (:ann, :confirm_strong(20)),
    (:ann, :review),
    (:ann, :confirm_strong(20)),
    (:ann, :commit(:ann)),
  ])
}
