// What a moderator is shown of a graft, and committing it or sending it back.
import tasks
import server/scenarios { kill, start, wait }
import ../invented { cousins_thornquists, thornquists }
import ./helpers { approval, commit, confirm, log_in, pair, plant, reject, review_of, send_upload }
import ./helpers { sign_up, submit, submit_cousins_tree, texts_in, upload, with_server }
import ./helpers { with_shared_tree }

with scenarios

test "a moderator sees an upload only while it's submitted, and commits it once" {
  with_server(() => {
    (ann, moderator) = (sign_up("ann"), log_in("mod"))
    id = upload(ann, "Bible", thornquists)
    expect moderator.get("/reviews/{id}").status() == 404

    submit(ann, id)
    expect moderator.get("/reviews").text_at("uploads.0.id") == id
    body = approval(moderator, id)
    expect ann.post("/reviews/{id}/commit", body).status() == 403
    committed = moderator.post("/reviews/{id}/commit", body)
    expect committed.int_at("source") == 1 and committed.int_at("ids.ada") == 6
    expect moderator.post("/reviews/{id}/commit", body).status() == 404

    expect moderator.get("/reviews").int_at("uploads.size") == 0
    expect ann.get("/uploads/{id}").text_at("stage") == "grafted"
    expect ann.post("/uploads/{id}/submission", "").text_at("error") == "grafted"
    expect ann.delete("/uploads/{id}/submission").text_at("error") == "not_submitted"
  })
}

test "the queue has the longest wait first, and an upload that comes back goes to its end" {
  with_server(() => {
    (ann, moderator) = (sign_up("ann"), log_in("mod"))
    (a, b, c) = (upload(ann, "A", "ada"), upload(ann, "B", "ada"), upload(ann, "C", "ada"))
    for id in [b, a, c] {
      submit(ann, id)
      wait(1s)
    }

    first = moderator.get("/reviews?limit=2")
    expect texts_in(first, "uploads", "title") == ["B", "A"]
    rest = moderator.get("/reviews?limit=2&from={first.text_at("next")}")
    expect texts_in(rest, "uploads", "title") == ["C"] and not rest.body.contains(`"next"`)

    expect moderator.post("/reviews/{b}/return", `{"note":"Which Ada?"}`).status() == 200
    expect ann.get("/uploads/{b}").text_at("note") == "Which Ada?"
    submit(ann, b)
    expect not ann.get("/uploads/{b}").body.contains(`"note"`)
    expect texts_in(moderator.get("/reviews"), "uploads", "title") == ["A", "C", "B"]
  })
}

test "a review goes stale when the member takes the upload back" {
  with_server(() => {
    (ann, moderator) = (sign_up("ann"), log_in("mod"))
    id = upload(ann, "Bible", thornquists)
    submit(ann, id)
    body = approval(moderator, id)
    expect ann.delete("/uploads/{id}/submission").text_at("stage") == "matching"
    expect moderator.get("/reviews/{id}").status() == 404

    submit(ann, id)
    expect moderator.post("/reviews/{id}/commit", body).text_at("error") == "stale_review"
    expect commit(moderator, id).status() == 200
  })
}

test "the review of one upload doesn't commit another" {
  with_server(() => {
    (ann, moderator) = (sign_up("ann"), log_in("mod"))
    (seen, unseen) = (upload(ann, "Bible", thornquists), upload(ann, "Gossip", "oskar | Oskar"))
    for id in [seen, unseen] { submit(ann, id) }
    body = approval(moderator, seen)
    expect moderator.post("/reviews/{unseen}/commit", body).text_at("error") == "stale_review"
    expect moderator.post("/reviews/{seen}/commit", body).status() == 200
  })
}

test "of two grafts that are committed at once, the second has to be reviewed again" {
  with_server(() => {
    (ann, moderator) = (sign_up("ann"), log_in("mod"))
    ids = [upload(ann, "Bible", thornquists), upload(ann, "Letters", cousins_thornquists)]
    for id in ids { submit(ann, id) }
    bodies = ids.map(id => approval(moderator, id))
    statuses = simulate(only: [], () => tasks.map_index(2, i => {
      moderator.post("/reviews/{ids[i]}/commit", bodies[i]).status()
    }))

    expect statuses.sorted() == [200, 409]
  })
}

test "a graft adds new relatives, and keeps conflicting facts with their sources for good" {
  with_shared_tree(() => {
    (ann, moderator) = (sign_up("ann"), log_in("mod"))
    id = submit_cousins_tree(ann)
    expect commit(moderator, id).int_at("ids.uncle") == 7
    expect ann.get("/uploads/{id}/matches").json_at("grafted.6") == pair("tove", 8)
    expect ann.delete("/me").status() == 204
    kill()
    start([])

    karl = moderator.get("/people/3")
    expect karl.json_at("facts.born")
      == `{"in_conflict":true,"values":[{"value":"1850-03-14","sources":[1]},{"value":"1851","sources":[2]}]}`
    expect karl.json_at("facts.died")
      == `{"in_conflict":false,"values":[{"value":"1921","sources":[1,2]}]}`
    expect karl.text_at("sources.1.title") == "Letters"

    gustav = moderator.get("/people/1")
    expect gustav.json_at("facts.born.in_conflict") == "false"
    expect gustav.json_at("children.0.sources") == "[1,2]"
    expect gustav.text_at("children.2.person.name") == "Nils Tornqvist"
    expect moderator.get("/people").int_at("people.size") == 8
  })
}

test "a person's page cites each source by its title and key, with its citation if it has one" {
  with_server(() => {
    moderator = log_in("mod")
    baptized = `[{"key":"ada","given":"Ada","surname":"Keld","citation":"Baptisms, page 4"}]`
    id = send_upload(moderator, "Parish book", baptized).text_at("id")
    submit(moderator, id)
    expect commit(moderator, id).status() == 200
    plant(moderator, "me | Ada | Keld", [("me", 1)], title: "Letters")

    ada = moderator.get("/people/1")
    expect texts_in(ada, "sources", "source") == ["1", "2"]
    expect texts_in(ada, "sources", "title") == ["Parish book", "Letters"]
    expect texts_in(ada, "sources", "key") == ["ada", "me"]
    expect ada.text_at("sources.0.citation") == "Baptisms, page 4"
    expect not ada.json_at("sources.1").contains("citation")
  })
}

test "a review shows who is merged, who is added and which facts conflict" {
  with_shared_tree(() => {
    (ann, moderator) = (sign_up("ann"), log_in("mod"))
    id = submit_cousins_tree(ann)
    review = moderator.get("/reviews/{id}")
    expect review.json_at("problems") == "[]"
    expect review.json_at("added.0") == `{"person":"uncle","name":"Nils Tornqvist","may_be":[]}`
    expect review.int_at("added.size") == 2
    expect review.int_at("merged.size") == 5 and review.json_at("merged.0.conflicts") == "[]"
    expect review.json_at("merged.1.conflicts")
      == `[{"field":"born","uploaded":"1851","shared":"1850-03-14","source":1}]`

    expect ann.get("/uploads/{id}/preview").json_at("merged") == review.json_at("merged")
    expect moderator.get("/reviews/{id}/people").body == ann.get("/uploads/{id}/people").body
    expect commit(moderator, id).status() == 200
    expect ann.get("/uploads/{id}/preview").text_at("error") == "grafted"
  })
}

test "a moderator rejects a match, and sends the upload back with a note" {
  with_shared_tree(() => {
    (ann, moderator) = (sign_up("ann"), log_in("mod"))
    id = submit_cousins_tree(ann)
    expect moderator.post("/reviews/{id}/rejections", pair("aunt", 4)).int_at("confirmed") == 4
    expect moderator.post("/reviews/{id}/return", `{"note":"Two sisters?"}`).status() == 200
    expect moderator.get("/reviews/{id}").status() == 404

    returned = ann.get("/uploads/{id}")
    expect returned.text_at("stage") == "matching" and returned.text_at("note") == "Two sisters?"
    expect ann.get("/uploads/{id}/suggestions").int_at("total") == 0
    expect confirm(ann, id, "aunt", 4).text_at("error") == "was_rejected"
  })
}

test "a review points out someone whom another graft has added in the meantime" {
  with_shared_tree(() => {
    (ann, bo, moderator) = (sign_up("ann"), sign_up("bo"), log_in("mod"))
    (first, second) = (submit_cousins_tree(ann), submit_cousins_tree(bo))
    expect commit(moderator, first).int_at("ids.uncle") == 7
    expect moderator.get("/reviews/{second}").json_at("added.0.may_be") == "[7]"
  })
}

test "a tree that's uploaded again with nobody confirmed shows who may be there already" {
  with_server(() => {
    moderator = log_in("mod")
    kelds = "ada | Ada | Keld | | 1850\nbo | Bo | Keld | | 1880\ncy | Cy | Keld"
    plant(moderator, kelds)
    id = upload(moderator, "Again", kelds)
    expect texts_in(review_of(moderator, id), "added", "may_be") == ["[1]", "[2]", "[]"]
    expect moderator.get("/uploads/{id}/suggestions").int_at("total") == 0
    _ = reject(moderator, id, "ada", 1)
    expect texts_in(review_of(moderator, id), "added", "may_be") == ["[]", "[2]", "[]"]

    adas = upload(moderator, "Adas", "a | ADA | Keld | | about 1853\nb | Ada | Keld | | 1851")
    expect texts_in(review_of(moderator, adas), "added", "may_be") == ["[1]", "[]"]
    _ = confirm(moderator, adas, "b", 1)
    expect texts_in(review_of(moderator, adas), "added", "may_be") == ["[]"]

    // It's only a warning.
    submit(moderator, id)
    expect commit(moderator, id).int_at("ids.bo") == 5
  })
}

test "a review shows the names and places that differ without conflicting" {
  with_server(() => {
    moderator = log_in("mod")
    john =
      `[{"key":"j","given":"John","surname":"Keld","birth_place":"China","death_place":"York"}]`
    first = send_upload(moderator, "Census", john).text_at("id")
    submit(moderator, first)
    expect commit(moderator, first).status() == 200

    jane =
      `[{"key":"j","given":"Jane","surname":"KELD","birth_place":"Kenya","death_place":"Paris"}]`
    id = send_upload(moderator, "Letters", jane).text_at("id")
    _ = confirm(moderator, id, "j", 1)
    review = review_of(moderator, id)
    expect texts_in(review, "merged.0.conflicts", "field") == ["death_place"]
    expect review.json_at("merged.0.variants")
      == `[{"field":"given","uploaded":"Jane","shared":"John","source":1},{"field":"birth_place","uploaded":"Kenya","shared":"China","source":1}]`
  })
}

// This runs many times, with a crash, a power loss, a full disk or a failed sync at each write.
test "whatever fails, a graft is all there or not at all, and a retry doesn't repeat it" {
  with_shared_tree(() => {
    (ann, moderator) = (sign_up("ann"), log_in("mod"))
    id = submit_cousins_tree(ann)
    (path, body) = ("/reviews/{id}/commit", approval(moderator, id))
    retrier = moderator.with_header("idempotency-key", "k")
    reply = simulate(() => retrier.post(path, body))

    is_grafted = ann.get("/uploads/{id}").text_at("stage") == "grafted"
    if reply.end is :status(200) { expect is_grafted }
    expect ann.get("/people").int_at("people.size") == if is_grafted { 8 } else { 6 }

    expect retrier.post(path, body).int_at("source") == 2
    expect ann.get("/people").int_at("people.size") == 8
    expect ann.get("/people/3").int_at("sources.size") == 2
  })
}
