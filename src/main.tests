// These tests run the real server on a simulated network, disk and clock.
import tasks
import server/scenarios { day, kill, start, wait }
import ./invented { cousins_thornquists, thornquists }
import ./scenes/helpers { approval, commit, confirm, log_in, one_person, pair, plant, reject }
import ./scenes/helpers { review_of, send_upload, sign_up, submit, submit_cousins_tree, texts_in }
import ./scenes/helpers { upload, upload_confirming, with_server, with_shared_tree }

with scenarios

test "an upload is saved once for each idempotency key, and survives a crash" {
  with_server(() => {
    ann = sign_up("ann").with_header("idempotency-key", "k")
    first = send_upload(ann, "Bible", one_person)
    expect first.status() == 201 and first.int_at("people") == 1

    kill()
    start([])
    expect send_upload(ann, "Bible", one_person).text_at("id") == first.text_at("id")
  })
}

test "a bad upload is refused, with the field at fault" {
  with_server(() => {
    ann = sign_up("ann")
    (people, field) = each(
      (`[]`, "people"),
      (`[{"key":"a"},{"key":"a"}]`, "people[1].key"),
      (`[{"key":"a","given":" "}]`, "people[0].given"),
      (`[{"key":"a","born":"1850-02-30"}]`, "people[0].born"),
      (`[{"key":"a","parents":["b"]}]`, "people[0].parents"),
      (`[{"key":"a","parents":["a"]}]`, "people[0].parents"),
      (`[{"key":"b"},{"key":"a","partners":["a"]}]`, "people[1].partners"),
      (`[{"key":"a","hobby":"bees"}]`, "people[0].hobby"),
    )

    reply = send_upload(ann, "Bible", people)
    expect reply.status() == 400 and reply.text_at("field") == field
  })
}

test "a member lists, reads and deletes their own uploads, and nobody else's" {
  with_server(() => {
    (ann, bo) = (sign_up("ann"), sign_up("bo"))
    id = send_upload(ann, "Bible", one_person).text_at("id")
    expect ann.get("/uploads").text_at("uploads.0.title") == "Bible"
    expect ann.get("/uploads/{id}/people").text_at("people.0.born") == "about 1850"

    expect bo.get("/uploads").int_at("uploads.size") == 0
    expect bo.get("/uploads/{id}").status() == 404 and bo.delete("/uploads/{id}").status() == 404

    expect ann.delete("/uploads/{id}").status() == 204
    expect ann.get("/uploads/{id}").status() == 404
  })
}

test "a moderator sees an upload only while it's submitted, and commits it once" {
  with_server(() => {
    (ann, moderator) = (sign_up("ann"), log_in("mod"))
    id = upload(ann, "Bible", thornquists)
    expect moderator.get("/reviews/{id}").status() == 404

    submit(ann, id)
    expect moderator.get("/reviews").text_at("uploads.0.id") == id
    body = approval(moderator, id)
    expect ann.post("/reviews/{id}/commit", body).status() == 403
    committed = moderator.post("/reviews/{id}/commit", body)
    expect committed.int_at("source") == 1 and committed.int_at("ids.ada") == 6
    expect moderator.post("/reviews/{id}/commit", body).status() == 404

    expect moderator.get("/reviews").int_at("uploads.size") == 0
    expect ann.get("/uploads/{id}").text_at("stage") == "grafted"
    expect ann.post("/uploads/{id}/submission", "").text_at("error") == "grafted"
    expect ann.delete("/uploads/{id}/submission").text_at("error") == "not_submitted"
  })
}

test "a review goes stale when the member takes the upload back" {
  with_server(() => {
    (ann, moderator) = (sign_up("ann"), log_in("mod"))
    id = upload(ann, "Bible", thornquists)
    submit(ann, id)
    body = approval(moderator, id)
    expect ann.delete("/uploads/{id}/submission").text_at("stage") == "matching"
    expect moderator.get("/reviews/{id}").status() == 404

    submit(ann, id)
    expect moderator.post("/reviews/{id}/commit", body).text_at("error") == "stale_review"
    expect commit(moderator, id).status() == 200
  })
}

test "the review of one upload doesn't commit another" {
  with_server(() => {
    (ann, moderator) = (sign_up("ann"), log_in("mod"))
    (seen, unseen) = (upload(ann, "Bible", thornquists), upload(ann, "Gossip", "oskar | Oskar"))
    for id in [seen, unseen] { submit(ann, id) }
    body = approval(moderator, seen)
    expect moderator.post("/reviews/{unseen}/commit", body).text_at("error") == "stale_review"
    expect moderator.post("/reviews/{seen}/commit", body).status() == 200
  })
}

test "of two grafts that are committed at once, the second has to be reviewed again" {
  with_server(() => {
    (ann, moderator) = (sign_up("ann"), log_in("mod"))
    ids = [upload(ann, "Bible", thornquists), upload(ann, "Letters", cousins_thornquists)]
    for id in ids { submit(ann, id) }
    bodies = ids.map(id => approval(moderator, id))
    statuses = simulate(only: [], () => tasks.map_index(2, i => {
      moderator.post("/reviews/{ids[i]}/commit", bodies[i]).status()
    }))

    expect statuses.sorted() == [200, 409]
  })
}

test "a member confirms, withdraws and rejects matches until they submit" {
  with_shared_tree(() => {
    ann = sign_up("ann")
    id = upload(ann, "Letters", cousins_thornquists)
    expect confirm(ann, id, "nobody", 6).text_at("field") == "person"
    expect confirm(ann, id, "me", 7).text_at("field") == "shared"
    expect confirm(ann, id, "me", 6).int_at("confirmed") == 1
    expect confirm(ann, id, "me", 5).text_at("error") == "person_is_matched"
    expect confirm(ann, id, "tove", 6).text_at("error") == "match_is_taken"

    expect confirm(ann, id, "aunt", 5).int_at("confirmed") == 2
    expect ann.delete("/uploads/{id}/confirmations/5").int_at("confirmed") == 1
    expect ann.delete("/uploads/{id}/confirmations/5").status() == 404
    expect reject(ann, id, "aunt", 5).int_at("rejected") == 1
    expect confirm(ann, id, "aunt", 5).text_at("error") == "was_rejected"
    expect ann.get("/uploads/{id}/matches").body
      == `{"confirmed":[{"person":"me","shared":6}],"rejected":[{"person":"aunt","shared":5}],"lapsed":[]}`

    submit(ann, id)
    expect confirm(ann, id, "dad", 3).text_at("error") == "submitted"
    expect reject(ann, id, "dad", 3).text_at("error") == "submitted"
    expect ann.delete("/uploads/{id}/confirmations/6").text_at("error") == "submitted"
  })
}

test "a suggestion says why it's made, and a rejected one never comes back" {
  with_shared_tree(() => {
    (ann, bo) = (sign_up("ann"), sign_up("bo"))
    id = upload(ann, "Letters", cousins_thornquists)
    _ = confirm(ann, id, "me", 6)
    found = ann.get("/uploads/{id}/suggestions")
    expect found.int_at("total") == 4 and found.int_at("matches.0.shared.id") == 3
    expect found.json_at("matches.0.via") == `{"relation":"parent","person":"me","shared":6}`
    expect found.json_at("matches.0.reasons.4") == `{"clue":"confirmed_child","points":20}`
    expect found.text_at("matches.0.conflicts.0.field") == "born"
    expect ann.get("/uploads/{id}/suggestions?offset=3&limit=2").json_at("matches")
      == "[{found.json_at("matches.3")}]"
    expect ann.get("/uploads/{id}/suggestions?offset=9").json_at("matches") == "[]"

    expect ann.get("/uploads/{id}/suggestions?person=aunt").int_at("total") == 1
    _ = reject(ann, id, "aunt", 4)
    for (person, shared) in [("dad", 3), ("grandpa", 1), ("granny", 2)] {
      _ = confirm(ann, id, person, shared)
      kill()
      start([])
      expect ann.get("/uploads/{id}/suggestions?person=aunt").int_at("total") == 0
    }

    // The rejection was only for that upload.
    other = upload(bo, "Letters", cousins_thornquists)
    _ = confirm(bo, other, "me", 6)
    expect bo.get("/uploads/{other}/suggestions?person=aunt").int_at("total") == 1
  })
}

test "a confirmation rules out a rival, until it's withdrawn" {
  with_shared_tree(() => {
    ann = sign_up("ann")
    id = upload(ann, "Letters", cousins_thornquists + "\nkitty | Kitty | | f | | | grandpa")
    _ = confirm(ann, id, "grandpa", 1)
    expect ann.get("/uploads/{id}/suggestions?person=kitty").int_at("matches.0.shared.id") == 4

    _ = confirm(ann, id, "aunt", 4)
    expect ann.get("/uploads/{id}/suggestions?person=kitty").int_at("total") == 0
    expect ann.get("/uploads/{id}/ruled-out?person=kitty").json_at("matches.0.ruled_out")
      == `{"why":"match_is_taken","by":{"person":"aunt","shared":4,"name":"Kathryn Tornqvist"}}`

    _ = ann.delete("/uploads/{id}/confirmations/4")
    expect ann.get("/uploads/{id}/suggestions?person=kitty").int_at("total") == 1
  })
}

test "of two people who are confirmed as one at the same time, one is refused" {
  with_shared_tree(() => {
    ann = sign_up("ann")
    id = upload(ann, "Letters", cousins_thornquists)
    keys = ["me", "tove"]
    statuses =
      simulate(only: [], () => tasks.map_index(2, i => confirm(ann, id, keys[i], 6).status()))
    expect statuses.sorted() == [200, 409]
  })
}

test "a graft adds new relatives, and keeps conflicting facts with their sources for good" {
  with_shared_tree(() => {
    (ann, moderator) = (sign_up("ann"), log_in("mod"))
    id = submit_cousins_tree(ann)
    expect commit(moderator, id).int_at("ids.uncle") == 7
    expect ann.get("/uploads/{id}/matches").json_at("grafted.6") == pair("tove", 8)
    expect ann.delete("/me").status() == 204
    kill()
    start([])

    karl = moderator.get("/people/3")
    expect karl.json_at("facts.born")
      == `{"in_conflict":true,"values":[{"value":"1850-03-14","sources":[1]},{"value":"1851","sources":[2]}]}`
    expect karl.json_at("facts.died")
      == `{"in_conflict":false,"values":[{"value":"1921","sources":[1,2]}]}`
    expect karl.text_at("sources.1.title") == "Letters"

    gustav = moderator.get("/people/1")
    expect gustav.json_at("facts.born.in_conflict") == "false"
    expect gustav.json_at("children.0.sources") == "[1,2]"
    expect gustav.text_at("children.2.person.name") == "Nils Tornqvist"
    expect moderator.get("/people").int_at("people.size") == 8
  })
}

test "a review shows who is merged, who is added and which facts conflict" {
  with_shared_tree(() => {
    (ann, moderator) = (sign_up("ann"), log_in("mod"))
    id = submit_cousins_tree(ann)
    review = moderator.get("/reviews/{id}")
    expect review.json_at("problems") == "[]"
    expect review.json_at("added.0") == `{"person":"uncle","name":"Nils Tornqvist","may_be":[]}`
    expect review.int_at("added.size") == 2
    expect review.int_at("merged.size") == 5 and review.json_at("merged.0.conflicts") == "[]"
    expect review.json_at("merged.1.conflicts")
      == `[{"field":"born","uploaded":"1851","shared":"1850-03-14","source":1}]`

    expect ann.get("/uploads/{id}/preview").json_at("merged") == review.json_at("merged")
    expect moderator.get("/reviews/{id}/people").body == ann.get("/uploads/{id}/people").body
    expect commit(moderator, id).status() == 200
    expect ann.get("/uploads/{id}/preview").text_at("error") == "grafted"
  })
}

test "a moderator rejects a match, and sends the upload back with a note" {
  with_shared_tree(() => {
    (ann, moderator) = (sign_up("ann"), log_in("mod"))
    id = submit_cousins_tree(ann)
    expect moderator.post("/reviews/{id}/rejections", pair("aunt", 4)).int_at("confirmed") == 4
    expect moderator.post("/reviews/{id}/return", `{"note":"Two sisters?"}`).status() == 200
    expect moderator.get("/reviews/{id}").status() == 404

    returned = ann.get("/uploads/{id}")
    expect returned.text_at("stage") == "matching" and returned.text_at("note") == "Two sisters?"
    expect ann.get("/uploads/{id}/suggestions").int_at("total") == 0
    expect confirm(ann, id, "aunt", 4).text_at("error") == "was_rejected"
  })
}

test "a review points out someone whom another graft has added in the meantime" {
  with_shared_tree(() => {
    (ann, bo, moderator) = (sign_up("ann"), sign_up("bo"), log_in("mod"))
    (first, second) = (submit_cousins_tree(ann), submit_cousins_tree(bo))
    expect commit(moderator, first).int_at("ids.uncle") == 7
    expect moderator.get("/reviews/{second}").json_at("added.0.may_be") == "[7]"
  })
}

test "a tree that's uploaded again with nobody confirmed shows who may be there already" {
  with_server(() => {
    moderator = log_in("mod")
    kelds = "ada | Ada | Keld | | 1850\nbo | Bo | Keld | | 1880\ncy | Cy | Keld"
    plant(moderator, kelds)
    id = upload(moderator, "Again", kelds)
    expect texts_in(review_of(moderator, id), "added", "may_be") == ["[1]", "[2]", "[]"]
    expect moderator.get("/uploads/{id}/suggestions").int_at("total") == 0
    _ = reject(moderator, id, "ada", 1)
    expect texts_in(review_of(moderator, id), "added", "may_be") == ["[]", "[2]", "[]"]

    adas = upload(moderator, "Adas", "a | ADA | Keld | | about 1853\nb | Ada | Keld | | 1851")
    expect texts_in(review_of(moderator, adas), "added", "may_be") == ["[1]", "[]"]
    _ = confirm(moderator, adas, "b", 1)
    expect texts_in(review_of(moderator, adas), "added", "may_be") == ["[]"]

    // It's only a warning.
    submit(moderator, id)
    expect commit(moderator, id).int_at("ids.bo") == 5
  })
}

test "a date is scored against the conflicting source that earns it most" {
  with_server(() => {
    moderator = log_in("mod")
    plant(moderator, "ada | Ada\nkarl | Karl | | | 1850 | | ada")
    plant(moderator, "karl | Karl | | | 1870", [("karl", 2)])
    for (born, clue) in [
      ("1850", "births_agree"),
      ("about 1867", "births_agree"),
      ("1853", "births_conflict"),
      ("1860", "births_far_apart"),
    ] {
      id = upload_confirming(moderator, "ada | Ada\nkarl | Karl | | | {born} | | ada", [("ada", 1)])
      expect texts_in(moderator.get("/uploads/{id}/suggestions"), "matches.0.reasons", "clue")
        == ["same_given_name", clue, "confirmed_parent"]
    }
  })
}

test "a review shows the names and places that differ without conflicting" {
  with_server(() => {
    moderator = log_in("mod")
    john =
      `[{"key":"j","given":"John","surname":"Keld","birth_place":"China","death_place":"York"}]`
    first = send_upload(moderator, "Census", john).text_at("id")
    submit(moderator, first)
    expect commit(moderator, first).status() == 200

    jane =
      `[{"key":"j","given":"Jane","surname":"KELD","birth_place":"Kenya","death_place":"Paris"}]`
    id = send_upload(moderator, "Letters", jane).text_at("id")
    _ = confirm(moderator, id, "j", 1)
    review = review_of(moderator, id)
    expect texts_in(review, "merged.0.conflicts", "field") == ["death_place"]
    expect review.json_at("merged.0.variants")
      == `[{"field":"given","uploaded":"Jane","shared":"John","source":1},{"field":"birth_place","uploaded":"Kenya","shared":"China","source":1}]`
  })
}

// This runs many times, with a crash, a power loss, a full disk or a failed sync at each write.
test "whatever fails, a graft is all there or not at all, and a retry doesn't repeat it" {
  with_shared_tree(() => {
    (ann, moderator) = (sign_up("ann"), log_in("mod"))
    id = submit_cousins_tree(ann)
    (path, body) = ("/reviews/{id}/commit", approval(moderator, id))
    retrier = moderator.with_header("idempotency-key", "k")
    reply = simulate(() => retrier.post(path, body))

    is_grafted = ann.get("/uploads/{id}").text_at("stage") == "grafted"
    if reply.end is :status(200) { expect is_grafted }
    expect ann.get("/people").int_at("people.size") == if is_grafted { 8 } else { 6 }

    expect retrier.post(path, body).int_at("source") == 2
    expect ann.get("/people").int_at("people.size") == 8
    expect ann.get("/people/3").int_at("sources.size") == 2
  })
}

test "an old session needs the password to delete the account" {
  with_server(() => {
    ann = sign_up("ann")
    wait(day)
    expect ann.delete("/me").status() == 403
    expect ann.call("DELETE", "/me", `{"password":"ann password"}`).status() == 204
  })
}
