// Tries every route, to see that none gives an upload away or breaks one of the store's rules.
import json
import server/access_test { Customer }
import server/request_search
import server/scenarios { anonymous }
import server/two_worlds
import ./helpers {
  commit, confirm, confirm_strong, dismiss, log_in, merge, one_person, outcome_of, with_shared_tree,
}
import ./helpers { pair, reject, send_upload, sign_up, submit, upload }

with scenarios

// Creates one customer, which here is a single member. The next tests find each route by
// themselves, and copy the requests that are sent here.
fn set_up_customer(name: Str) -> Customer {
  (owner, spare) = (sign_up(name), log_in(name))
  moderator = log_in("mod")
  people = `[{"key":"a","given":"NAME","parents":["b","c"]},{"key":"b","surname":"Thornquist NAME","partners":["c"]},{"key":"c","given":"Karla","surname":"Thornquist NAME","sex":"female"}]`
  ids = [0, 1].map(_ => {
    send_upload(owner, "Papers of {name}", people.replace("NAME", name)).text_at("id")
  })

  // These have no name in them, since everyone can read the shared tree.
  nobodies = [0, 1].map(_ => {
    grafted = upload(owner, "Nobody", "nobody")
    submit(owner, grafted)
    commit(moderator, grafted).int_at("ids.nobody")
  })

  for id in ids {
    for at, key in ["b", "c"] { _ = confirm(owner, id, key, nobodies[at]) }
  }

  expect dismiss(moderator, json.encode(nobodies)).status() == 204
  expect merge(moderator, json.encode([nobodies])).status() == 200
  for id in ids {
    _ = confirm(owner, id, "a", 4)
    expect owner.delete("/uploads/{id}/confirmations/4").status() == 200
    _ = confirm(owner, id, "a", 6)
    _ = reject(owner, id, "b", 5)
    expect outcome_of(confirm_strong(owner, id, 20)) == "b=3"
    expect owner.delete("/uploads/{id}/confirmations/3").status() == 200
    expect owner.get("/uploads/{id}/suggestions?person=b").contains(name)
    expect owner.get("/uploads/{id}/ruled-out?person=c").contains(name)
  }

  submit(owner, ids[1])
  expect moderator.post("/reviews/{ids[1]}/rejections", pair("a", 1)).status() == 200
  for (relation, relative) in [("partner", "c"), ("child", "a")] {
    link = json.object().put("person", "b").put("relation", relation).put("relative", relative)
    body = "\{\"links\":[{link.finish()}]}"
    expect moderator.put("/reviews/{ids[1]}/omitted-links", body).status() == 200
  }

  Customer {
    people: [owner],
    staff: [moderator],
    staff_only: ["/reviews/*", "/duplicates/*", "/merges/*"],
    leavers: [(spare, spare.new_request("POST", "/logout", ""))],
  }
}

test "each route keeps members apart" {
  set_time_limit(5m)
  access_test.run(with_shared_tree, set_up_customer, [
    :shared("/people/*"),
    :shared_input("POST /uploads/:id/confirmations", "shared"),
  ])
}

// This fails if a generated request breaks a rule in state.stet, causes a panic or gets a 500.
test "no sequence of requests breaks a rule" (seed: request_search.Seed) {
  set_time_limit(5m)
  request_search.run(with_shared_tree, seed, set_up_customer)
}

// Ann uploads in only one of two worlds, and this fails if anyone else is sent anything different.
test "nobody else can tell that Ann has an upload" {
  set_time_limit(5m)
  two_worlds.run(with_shared_tree, worlds => {
    (ann, bo) = (set_up_customer("ann").people[0], set_up_customer("bo").people[0])
    _ = worlds.secretly(
      owner: ann,
      outsiders: [bo, anonymous()],
      () => send_upload(ann, "Secret", one_person),
    )
  })
}

test "a moderator can't tell that Ann has an upload, once she's taken it back" {
  set_time_limit(5m)
  two_worlds.run(with_shared_tree, worlds => {
    (ann, moderator) = (set_up_customer("ann").people[0], log_in("mod"))
    secret = worlds.secretly(owner: ann, outsiders: [moderator], () => {
      reply = send_upload(ann, "Secret", one_person)
      id = reply.text_at("id")
      expect confirm(ann, id, "ada", 6).status() == 200
      submit(ann, id)
      expect ann.delete("/uploads/{id}/submission").status() == 200
      reply
    })

    expect moderator.delete("/uploads/{secret.text_at("id")}/confirmations/6").status() == 404
    expect merge(moderator, "[[6,7]]").status() == 200
  })
}
