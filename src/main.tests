// These tests run the real server on a simulated network, disk and clock.
import server/access_test { Customer }
import server/request_search
import server/scenarios { Reply, TestClient, anonymous, as_user, day, kill, start, wait }
import server/two_worlds

with scenarios

fn with_server(scenario: fn()) { scenarios.run(main, scenario) }

fn sign_up(name: Str) -> TestClient {
  as_user(name).with_login(anonymous().post("/join", "name={name}&password={name}+password", :form))
}

fn log_in(name: Str) -> TestClient {
  as_user(name)
    .with_login(anonymous().post("/login", "name={name}&password={name}+password", :form))
}

// `people` is a JSON list.
fn send_upload(member: TestClient, title: Str, people: Str) -> Reply {
  member.post("/uploads", "\{\"title\":\"{title}\",\"people\":{people}}")
}

const one_person = `[{"key":"ada","given":"Ada","surname":"Thornquist","born":"about 1850"}]`

test "an upload is saved once for each idempotency key, and survives a crash" {
  with_server(() => {
    ann = sign_up("ann").with_header("idempotency-key", "k")
    first = send_upload(ann, "Bible", one_person)
    expect first.status() == 201 and first.int_at("people") == 1

    kill()
    start([])
    expect send_upload(ann, "Bible", one_person).text_at("id") == first.text_at("id")
  })
}

test "a bad upload is refused, with the field at fault" {
  with_server(() => {
    ann = sign_up("ann")
    (people, field) = each(
      (`[]`, "people"),
      (`[{"key":"a"},{"key":"a"}]`, "people[1].key"),
      (`[{"key":"a","given":" "}]`, "people[0].given"),
      (`[{"key":"a","born":"1850-02-30"}]`, "people[0].born"),
      (`[{"key":"a","parents":["b"]}]`, "people[0].parents"),
      (`[{"key":"a","parents":["a"]}]`, "people[0].parents"),
      (`[{"key":"b"},{"key":"a","partners":["a"]}]`, "people[1].partners"),
      (`[{"key":"a","hobby":"bees"}]`, "people[0].hobby"),
    )

    reply = send_upload(ann, "Bible", people)
    expect reply.status() == 400 and reply.text_at("field") == field
  })
}

test "a member lists, reads and deletes their own uploads, and nobody else's" {
  with_server(() => {
    (ann, bo) = (sign_up("ann"), sign_up("bo"))
    id = send_upload(ann, "Bible", one_person).text_at("id")
    expect ann.get("/uploads").text_at("uploads.0.title") == "Bible"
    expect ann.get("/uploads/{id}/people").text_at("people.0.born") == "about 1850"

    expect bo.get("/uploads").int_at("uploads.size") == 0
    expect bo.get("/uploads/{id}").status() == 404 and bo.delete("/uploads/{id}").status() == 404

    expect ann.delete("/uploads/{id}").status() == 204
    expect ann.get("/uploads/{id}").status() == 404
  })
}

// Creates one customer, which here is a single member. The next tests find each route by
// themselves, and copy the requests that are sent here.
fn set_up_customer(name: Str) -> Customer {
  (owner, spare) = (sign_up(name), log_in(name))
  _ = send_upload(owner, "Papers of {name}", one_person)
  Customer { people: [owner], leavers: [(spare, spare.new_request("POST", "/logout", ""))] }
}

test "each route keeps members apart" {
  set_time_limit(5m)
  access_test.run(with_server, set_up_customer)
}

// This fails if a generated request breaks a rule in state.stet, causes a panic or gets a 500.
test "no sequence of requests breaks a rule" (seed: request_search.Seed) {
  request_search.run(with_server, seed, set_up_customer)
}

// Ann uploads in only one of two worlds, and this fails if anyone else is sent anything different.
test "nobody else can tell that Ann has an upload" {
  two_worlds.run(with_server, worlds => {
    (ann, bo) = (set_up_customer("ann").people[0], set_up_customer("bo").people[0])
    _ = worlds.secretly(
      owner: ann,
      outsiders: [bo, anonymous()],
      () => send_upload(ann, "Secret", one_person),
    )
  })
}

test "an old session needs the password to delete the account" {
  with_server(() => {
    ann = sign_up("ann")
    wait(day)
    expect ann.delete("/me").status() == 403
    expect ann.call("DELETE", "/me", `{"password":"ann password"}`).status() == 204
  })
}
