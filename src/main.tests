// These tests run the real server on a simulated network, disk and clock.
import tasks
import server/scenarios { Reply, TestClient, day, kill, start, wait }
import ./invented { cousins_thornquists, thornquists }
import ./scenes/helpers { approval, both_parents, commit, confirm, decided, decision, dismiss }
import ./scenes/helpers { listed_ids, log_in, merge, one_person, pair, pairs_in, plant }
import ./scenes/helpers { preview_merge, problems_in, reject, review_of, send_upload, sign_up }
import ./scenes/helpers { submit, submit_cousins_tree, texts_in, upload, upload_confirming }
import ./scenes/helpers { with_kelds, with_server, with_shared_tree }

with scenarios

test "an upload is saved once for each idempotency key, and survives a crash" {
  with_server(() => {
    ann = sign_up("ann").with_header("idempotency-key", "k")
    first = send_upload(ann, "Bible", one_person)
    expect first.status() == 201 and first.int_at("people") == 1

    kill()
    start([])
    expect send_upload(ann, "Bible", one_person).text_at("id") == first.text_at("id")
  })
}

test "a bad upload is refused, with the field at fault" {
  with_server(() => {
    ann = sign_up("ann")
    (people, field) = each(
      (`[]`, "people"),
      (`[{"key":"a"},{"key":"a"}]`, "people[1].key"),
      (`[{"key":"a","given":" "}]`, "people[0].given"),
      (`[{"key":"a","born":"1850-02-30"}]`, "people[0].born"),
      (`[{"key":"a","parents":["b"]}]`, "people[0].parents"),
      (`[{"key":"a","parents":["a"]}]`, "people[0].parents"),
      (`[{"key":"b"},{"key":"a","partners":["a"]}]`, "people[1].partners"),
      (`[{"key":"a","hobby":"bees"}]`, "people[0].hobby"),
    )

    reply = send_upload(ann, "Bible", people)
    expect reply.status() == 400 and reply.text_at("field") == field
  })
}

test "a member lists, reads and deletes their own uploads, and nobody else's" {
  with_server(() => {
    (ann, bo) = (sign_up("ann"), sign_up("bo"))
    id = send_upload(ann, "Bible", one_person).text_at("id")
    expect ann.get("/uploads").text_at("uploads.0.title") == "Bible"
    expect ann.get("/uploads/{id}/people").text_at("people.0.born") == "about 1850"

    expect bo.get("/uploads").int_at("uploads.size") == 0
    expect bo.get("/uploads/{id}").status() == 404 and bo.delete("/uploads/{id}").status() == 404

    expect ann.delete("/uploads/{id}").status() == 204
    expect ann.get("/uploads/{id}").status() == 404
  })
}

test "a moderator sees an upload only while it's submitted, and commits it once" {
  with_server(() => {
    (ann, moderator) = (sign_up("ann"), log_in("mod"))
    id = upload(ann, "Bible", thornquists)
    expect moderator.get("/reviews/{id}").status() == 404

    submit(ann, id)
    expect moderator.get("/reviews").text_at("uploads.0.id") == id
    body = approval(moderator, id)
    expect ann.post("/reviews/{id}/commit", body).status() == 403
    committed = moderator.post("/reviews/{id}/commit", body)
    expect committed.int_at("source") == 1 and committed.int_at("ids.ada") == 6
    expect moderator.post("/reviews/{id}/commit", body).status() == 404

    expect moderator.get("/reviews").int_at("uploads.size") == 0
    expect ann.get("/uploads/{id}").text_at("stage") == "grafted"
    expect ann.post("/uploads/{id}/submission", "").text_at("error") == "grafted"
    expect ann.delete("/uploads/{id}/submission").text_at("error") == "not_submitted"
  })
}

test "a review goes stale when the member takes the upload back" {
  with_server(() => {
    (ann, moderator) = (sign_up("ann"), log_in("mod"))
    id = upload(ann, "Bible", thornquists)
    submit(ann, id)
    body = approval(moderator, id)
    expect ann.delete("/uploads/{id}/submission").text_at("stage") == "matching"
    expect moderator.get("/reviews/{id}").status() == 404

    submit(ann, id)
    expect moderator.post("/reviews/{id}/commit", body).text_at("error") == "stale_review"
    expect commit(moderator, id).status() == 200
  })
}

test "the review of one upload doesn't commit another" {
  with_server(() => {
    (ann, moderator) = (sign_up("ann"), log_in("mod"))
    (seen, unseen) = (upload(ann, "Bible", thornquists), upload(ann, "Gossip", "oskar | Oskar"))
    for id in [seen, unseen] { submit(ann, id) }
    body = approval(moderator, seen)
    expect moderator.post("/reviews/{unseen}/commit", body).text_at("error") == "stale_review"
    expect moderator.post("/reviews/{seen}/commit", body).status() == 200
  })
}

test "of two grafts that are committed at once, the second has to be reviewed again" {
  with_server(() => {
    (ann, moderator) = (sign_up("ann"), log_in("mod"))
    ids = [upload(ann, "Bible", thornquists), upload(ann, "Letters", cousins_thornquists)]
    for id in ids { submit(ann, id) }
    bodies = ids.map(id => approval(moderator, id))
    statuses = simulate(only: [], () => tasks.map_index(2, i => {
      moderator.post("/reviews/{ids[i]}/commit", bodies[i]).status()
    }))

    expect statuses.sorted() == [200, 409]
  })
}

test "a member confirms, withdraws and rejects matches until they submit" {
  with_shared_tree(() => {
    ann = sign_up("ann")
    id = upload(ann, "Letters", cousins_thornquists)
    expect confirm(ann, id, "nobody", 6).text_at("field") == "person"
    expect confirm(ann, id, "me", 7).text_at("field") == "shared"
    expect confirm(ann, id, "me", 6).int_at("confirmed") == 1
    expect confirm(ann, id, "me", 5).text_at("error") == "person_is_matched"
    expect confirm(ann, id, "tove", 6).text_at("error") == "match_is_taken"

    expect confirm(ann, id, "aunt", 5).int_at("confirmed") == 2
    expect ann.delete("/uploads/{id}/confirmations/5").int_at("confirmed") == 1
    expect ann.delete("/uploads/{id}/confirmations/5").status() == 404
    expect reject(ann, id, "aunt", 5).int_at("rejected") == 1
    expect confirm(ann, id, "aunt", 5).text_at("error") == "was_rejected"
    expect ann.get("/uploads/{id}/matches").body
      == `{"confirmed":[{"person":"me","shared":6}],"rejected":[{"person":"aunt","shared":5}],"lapsed":[]}`

    submit(ann, id)
    expect confirm(ann, id, "dad", 3).text_at("error") == "submitted"
    expect reject(ann, id, "dad", 3).text_at("error") == "submitted"
    expect ann.delete("/uploads/{id}/confirmations/6").text_at("error") == "submitted"
  })
}

test "a suggestion says why it's made, and a rejected one never comes back" {
  with_shared_tree(() => {
    (ann, bo) = (sign_up("ann"), sign_up("bo"))
    id = upload(ann, "Letters", cousins_thornquists)
    _ = confirm(ann, id, "me", 6)
    found = ann.get("/uploads/{id}/suggestions")
    expect found.int_at("total") == 4 and found.int_at("matches.0.shared.id") == 3
    expect found.json_at("matches.0.via") == `{"relation":"parent","person":"me","shared":6}`
    expect found.json_at("matches.0.reasons.4") == `{"clue":"confirmed_child","points":20}`
    expect found.text_at("matches.0.conflicts.0.field") == "born"
    expect ann.get("/uploads/{id}/suggestions?offset=3&limit=2").json_at("matches")
      == "[{found.json_at("matches.3")}]"
    expect ann.get("/uploads/{id}/suggestions?offset=9").json_at("matches") == "[]"

    expect ann.get("/uploads/{id}/suggestions?person=aunt").int_at("total") == 1
    _ = reject(ann, id, "aunt", 4)
    for (person, shared) in [("dad", 3), ("grandpa", 1), ("granny", 2)] {
      _ = confirm(ann, id, person, shared)
      kill()
      start([])
      expect ann.get("/uploads/{id}/suggestions?person=aunt").int_at("total") == 0
    }

    // The rejection was only for that upload.
    other = upload(bo, "Letters", cousins_thornquists)
    _ = confirm(bo, other, "me", 6)
    expect bo.get("/uploads/{other}/suggestions?person=aunt").int_at("total") == 1
  })
}

test "a confirmation rules out a rival, until it's withdrawn" {
  with_shared_tree(() => {
    ann = sign_up("ann")
    id = upload(ann, "Letters", cousins_thornquists + "\nkitty | Kitty | | f | | | grandpa")
    _ = confirm(ann, id, "grandpa", 1)
    expect ann.get("/uploads/{id}/suggestions?person=kitty").int_at("matches.0.shared.id") == 4

    _ = confirm(ann, id, "aunt", 4)
    expect ann.get("/uploads/{id}/suggestions?person=kitty").int_at("total") == 0
    expect ann.get("/uploads/{id}/ruled-out?person=kitty").json_at("matches.0.ruled_out")
      == `{"why":"match_is_taken","by":{"person":"aunt","shared":4,"name":"Kathryn Tornqvist"}}`

    _ = ann.delete("/uploads/{id}/confirmations/4")
    expect ann.get("/uploads/{id}/suggestions?person=kitty").int_at("total") == 1
  })
}

test "of two people who are confirmed as one at the same time, one is refused" {
  with_shared_tree(() => {
    ann = sign_up("ann")
    id = upload(ann, "Letters", cousins_thornquists)
    keys = ["me", "tove"]
    statuses =
      simulate(only: [], () => tasks.map_index(2, i => confirm(ann, id, keys[i], 6).status()))
    expect statuses.sorted() == [200, 409]
  })
}

test "a graft adds new relatives, and keeps conflicting facts with their sources for good" {
  with_shared_tree(() => {
    (ann, moderator) = (sign_up("ann"), log_in("mod"))
    id = submit_cousins_tree(ann)
    expect commit(moderator, id).int_at("ids.uncle") == 7
    expect ann.get("/uploads/{id}/matches").json_at("grafted.6") == pair("tove", 8)
    expect ann.delete("/me").status() == 204
    kill()
    start([])

    karl = moderator.get("/people/3")
    expect karl.json_at("facts.born")
      == `{"in_conflict":true,"values":[{"value":"1850-03-14","sources":[1]},{"value":"1851","sources":[2]}]}`
    expect karl.json_at("facts.died")
      == `{"in_conflict":false,"values":[{"value":"1921","sources":[1,2]}]}`
    expect karl.text_at("sources.1.title") == "Letters"

    gustav = moderator.get("/people/1")
    expect gustav.json_at("facts.born.in_conflict") == "false"
    expect gustav.json_at("children.0.sources") == "[1,2]"
    expect gustav.text_at("children.2.person.name") == "Nils Tornqvist"
    expect moderator.get("/people").int_at("people.size") == 8
  })
}

test "a review shows who is merged, who is added and which facts conflict" {
  with_shared_tree(() => {
    (ann, moderator) = (sign_up("ann"), log_in("mod"))
    id = submit_cousins_tree(ann)
    review = moderator.get("/reviews/{id}")
    expect review.json_at("problems") == "[]"
    expect review.json_at("added.0") == `{"person":"uncle","name":"Nils Tornqvist","may_be":[]}`
    expect review.int_at("added.size") == 2
    expect review.int_at("merged.size") == 5 and review.json_at("merged.0.conflicts") == "[]"
    expect review.json_at("merged.1.conflicts")
      == `[{"field":"born","uploaded":"1851","shared":"1850-03-14","source":1}]`

    expect ann.get("/uploads/{id}/preview").json_at("merged") == review.json_at("merged")
    expect moderator.get("/reviews/{id}/people").body == ann.get("/uploads/{id}/people").body
    expect commit(moderator, id).status() == 200
    expect ann.get("/uploads/{id}/preview").text_at("error") == "grafted"
  })
}

test "a second father is committed only if the moderator accepts him" {
  with_shared_tree(() => {
    (ann, moderator) = (sign_up("ann"), log_in("mod"))
    id = upload(ann, "Gossip", "ada | Ada | | f | | | oskar\noskar | Oskar | Vell | m")
    _ = confirm(ann, id, "ada", 6)
    submit(ann, id)
    problem = moderator.get("/reviews/{id}")
    expect problem.text_at("problems.0.kind") == "too_many_parents"
    expect problem.json_at("problems.0.people.1") == `{"shared":3,"name":"Karl Thornquist"}`
    expect problem.json_at("problems.0.people.3") == `{"person":"oskar","name":"Oskar Vell"}`
    expect commit(moderator, id).text_at("error") == "has_problems"

    expect commit(moderator, id, accept_problems: true).status() == 200
    ada = ann.get("/people/6")
    expect ada.json_at("parents.0.sources") == "[1]" and ada.json_at("parents.2.sources") == "[2]"
  })
}

// Submits an upload in which Ada is the mother of her grandfather Gustav.
fn submit_loop(member: TestClient) -> Text {
  id = upload(member, "Muddle", "ada | Ada\ngustav | Gustav | | | | | ada")
  expect confirm(member, id, "ada", 6).status() == 200
  expect confirm(member, id, "gustav", 1).status() == 200
  submit(member, id)
  id
}

test "not even a moderator can make someone their own ancestor" {
  with_shared_tree(() => {
    (ann, moderator) = (sign_up("ann"), log_in("mod"))
    id = submit_loop(ann)
    expect moderator.get("/reviews/{id}").text_at("problems.0.kind") == "own_ancestor"
    reply = commit(moderator, id, accept_problems: each(false, true))
    expect reply.status() == 409 and reply.text_at("error") == "own_ancestor"
    expect ann.get("/people/1").json_at("parents") == "[]"
  })
}

test "a moderator breaks a loop by leaving out a link, and can put the link back" {
  with_shared_tree(() => {
    (ann, moderator) = (sign_up("ann"), log_in("mod"))
    id = submit_loop(ann)
    path = "/reviews/{id}/omitted-links"
    body = `{"links":[{"person":"gustav","relation":"parent","relative":"ada"}]}`
    expect moderator.put(path, body.replace("parent", "child")).text_at("field")
      == "links[0].relative"
    expect ann.put(path, body).status() == 403

    expect moderator.put(path, body).status() == 200
    expect ann.get("/uploads/{id}/preview").text_at("omitted_links.0.relative") == "ada"
    without_link = approval(moderator, id)
    expect moderator.put(path, `{"links":[]}`).status() == 200
    expect moderator.post("/reviews/{id}/commit", without_link).text_at("error") == "stale_review"
    expect commit(moderator, id).text_at("error") == "own_ancestor"

    _ = moderator.put(path, body)
    expect commit(moderator, id).status() == 200
    expect ann.get("/people/1").json_at("parents") == "[]"
    expect ann.get("/people/6").json_at("children") == "[]"
  })
}

test "a moderator rejects a match, and sends the upload back with a note" {
  with_shared_tree(() => {
    (ann, moderator) = (sign_up("ann"), log_in("mod"))
    id = submit_cousins_tree(ann)
    expect moderator.post("/reviews/{id}/rejections", pair("aunt", 4)).int_at("confirmed") == 4
    expect moderator.post("/reviews/{id}/return", `{"note":"Two sisters?"}`).status() == 200
    expect moderator.get("/reviews/{id}").status() == 404

    returned = ann.get("/uploads/{id}")
    expect returned.text_at("stage") == "matching" and returned.text_at("note") == "Two sisters?"
    expect ann.get("/uploads/{id}/suggestions").int_at("total") == 0
    expect confirm(ann, id, "aunt", 4).text_at("error") == "was_rejected"
  })
}

test "a review points out someone whom another graft has added in the meantime" {
  with_shared_tree(() => {
    (ann, bo, moderator) = (sign_up("ann"), sign_up("bo"), log_in("mod"))
    (first, second) = (submit_cousins_tree(ann), submit_cousins_tree(bo))
    expect commit(moderator, first).int_at("ids.uncle") == 7
    expect moderator.get("/reviews/{second}").json_at("added.0.may_be") == "[7]"
  })
}

test "a tree that's uploaded again with nobody confirmed shows who may be there already" {
  with_server(() => {
    moderator = log_in("mod")
    kelds = "ada | Ada | Keld | | 1850\nbo | Bo | Keld | | 1880\ncy | Cy | Keld"
    plant(moderator, kelds)
    id = upload(moderator, "Again", kelds)
    expect texts_in(review_of(moderator, id), "added", "may_be") == ["[1]", "[2]", "[]"]
    expect moderator.get("/uploads/{id}/suggestions").int_at("total") == 0
    _ = reject(moderator, id, "ada", 1)
    expect texts_in(review_of(moderator, id), "added", "may_be") == ["[]", "[2]", "[]"]

    adas = upload(moderator, "Adas", "a | ADA | Keld | | about 1853\nb | Ada | Keld | | 1851")
    expect texts_in(review_of(moderator, adas), "added", "may_be") == ["[1]", "[]"]
    _ = confirm(moderator, adas, "b", 1)
    expect texts_in(review_of(moderator, adas), "added", "may_be") == ["[]"]

    // It's only a warning.
    submit(moderator, id)
    expect commit(moderator, id).int_at("ids.bo") == 5
  })
}

test "a date is scored against the conflicting source that earns it most" {
  with_server(() => {
    moderator = log_in("mod")
    plant(moderator, "ada | Ada\nkarl | Karl | | | 1850 | | ada")
    plant(moderator, "karl | Karl | | | 1870", [("karl", 2)])
    for (born, clue) in [
      ("1850", "births_agree"),
      ("about 1867", "births_agree"),
      ("1853", "births_conflict"),
      ("1860", "births_far_apart"),
    ] {
      id = upload_confirming(moderator, "ada | Ada\nkarl | Karl | | | {born} | | ada", [("ada", 1)])
      expect texts_in(moderator.get("/uploads/{id}/suggestions"), "matches.0.reasons", "clue")
        == ["same_given_name", clue, "confirmed_parent"]
    }
  })
}

test "a match doesn't make a mother possible unless one of her births does" {
  with_server(() => {
    moderator = log_in("mod")
    plant(moderator, "old | | | f | 1750\nfit | | | f | 1830")
    lines = "m | M | | f | 1900\nc | C | | | 1860 | | m"
    expect problems_in(review_of(moderator, upload_confirming(moderator, lines, [("m", 2)]))) == []

    id = upload_confirming(moderator, lines, [("m", 1)])
    expect problems_in(review_of(moderator, id)) == ["not_one_person M", "parent_too_old C M"]
    submit(moderator, id)
    expect commit(moderator, id).text_at("error") == "has_problems"
  })
}

test "a grandparent is 20 years older than their grandchild, even through an undated parent" {
  with_server(() => {
    moderator = log_in("mod")
    for (parent, child, expected) in [
      ("", "1850", "grandparent_too_young C P G"),
      ("", "1918", "grandparent_too_young C P G"),
      ("", "1920", ""),
      ("1925", "1850", "parent_too_young C P"),
    ] {
      lines = "g | G | | | 1900\np | P | | | {parent} | | g\nc | C | | | {child} | | p"
      expect problems_in(review_of(moderator, upload(moderator, "Line", lines))).join(", ")
        == expected
    }
  })
}

test "a mother's children are born within 60 years, and a father's within 90" {
  with_server(() => {
    moderator = log_in("mod")
    parents = "m | M | | f\nf | F | | m"
    plant(moderator, "{parents}\na | A | | | 1800 | | m f")
    for (born, expected) in [
      ("1860", ""),
      ("1862", "children_too_far_apart A B M"),
      ("1950", "children_too_far_apart A B M, children_too_far_apart A B F"),
    ] {
      id = upload_confirming(moderator, "{parents}\nb | B | | | {born} | | m f", [
        ("m", 1),
        ("f", 2),
      ])
      expect problems_in(review_of(moderator, id)).join(", ") == expected
    }
  })
}

test "a life of over 125 years is a problem, until it's been accepted" {
  with_server(() => {
    moderator = log_in("mod")
    id = upload(
      moderator,
      "Elders",
      """
        a | A | | | 1700       | 1990
        b | B | | | 1700       | 1827
        c | C | | | 1700       | 1825
        d | D | | | about 1700 | 1827
        """,
    )
    expect problems_in(review_of(moderator, id)) == ["lived_too_long A", "lived_too_long B"]
    submit(moderator, id)
    expect commit(moderator, id).text_at("error") == "has_problems"
    expect commit(moderator, id, accept_problems: true).status() == 200

    again = upload_confirming(moderator, "a | A | | | 1700 | 1990", [("a", 1)])
    expect problems_in(review_of(moderator, again)) == []
  })
}

test "a review shows the names and places that differ without conflicting" {
  with_server(() => {
    moderator = log_in("mod")
    john =
      `[{"key":"j","given":"John","surname":"Keld","birth_place":"China","death_place":"York"}]`
    first = send_upload(moderator, "Census", john).text_at("id")
    submit(moderator, first)
    expect commit(moderator, first).status() == 200

    jane =
      `[{"key":"j","given":"Jane","surname":"KELD","birth_place":"Kenya","death_place":"Paris"}]`
    id = send_upload(moderator, "Letters", jane).text_at("id")
    _ = confirm(moderator, id, "j", 1)
    review = review_of(moderator, id)
    expect texts_in(review, "merged.0.conflicts", "field") == ["death_place"]
    expect review.json_at("merged.0.variants")
      == `[{"field":"given","uploaded":"Jane","shared":"John","source":1},{"field":"birth_place","uploaded":"Kenya","shared":"China","source":1}]`
  })
}

// This runs many times, with a crash, a power loss, a full disk or a failed sync at each write.
test "whatever fails, a graft is all there or not at all, and a retry doesn't repeat it" {
  with_shared_tree(() => {
    (ann, moderator) = (sign_up("ann"), log_in("mod"))
    id = submit_cousins_tree(ann)
    (path, body) = ("/reviews/{id}/commit", approval(moderator, id))
    retrier = moderator.with_header("idempotency-key", "k")
    reply = simulate(() => retrier.post(path, body))

    is_grafted = ann.get("/uploads/{id}").text_at("stage") == "grafted"
    if reply.end is :status(200) { expect is_grafted }
    expect ann.get("/people").int_at("people.size") == if is_grafted { 8 } else { 6 }

    expect retrier.post(path, body).int_at("source") == 2
    expect ann.get("/people").int_at("people.size") == 8
    expect ann.get("/people/3").int_at("sources.size") == 2
  })
}

fn duplicates_in(page: Reply) -> Text {
  (lower, higher) = (texts_in(page, "pairs", "0.id"), texts_in(page, "pairs", "1.id"))
  List.filled_by(lower.size, at => "{lower[at]}+{higher[at]}").join(" ")
}

test "duplicates are listed in pages, until they're merged" {
  with_kelds(moderator => {
    all = moderator.get("/duplicates?limit=2")
    expect duplicates_in(all) == "1+4 2+5" and not all.contains("next")
    expect all.json_at("pairs.0")
      == `[{"id":1,"name":"Charles Keld","born":"1820"},{"id":4,"name":"Chas Keld","born":"1821"}]`
    expect moderator.get("/duplicates?from={each("x", "1-", "-1-4", "1-4-5")}").body == all.body

    first = moderator.get("/duplicates?limit=1")
    expect duplicates_in(first) == "1+4"
    expect merge(moderator, "[[1,4]]").status() == 200
    expect duplicates_in(moderator.get("/duplicates?from={first.text_at("next")}")) == "2+5"
    expect merge(moderator, "[[2,5]]").status() == 200
    expect moderator.get("/duplicates").body == `{"pairs":[]}`
  })
}

test "a dismissed pair is never listed again, but may still be merged" {
  with_kelds(moderator => {
    version = preview_merge(moderator, both_parents).text_at("version")
    for people in ["[1,99]", "[1,1]", "[1]"] { expect dismiss(moderator, people).status() == 400 }
    for people in ["[5,2]", "[2,5]"] { expect dismiss(moderator, people).status() == 204 }
    expect duplicates_in(moderator.get("/duplicates")) == "1+4"
    kill()
    start([])
    expect duplicates_in(moderator.get("/duplicates")) == "1+4"

    expect moderator.post("/merges", decision(both_parents, version)).status() == 200
    expect dismiss(moderator, "[5,2]").text_at("field") == "people"
    plant(moderator, "again | Polly | Keld | f | 1822")
    expect duplicates_in(moderator.get("/duplicates")) == "2+7"
    expect dismiss(moderator, "[5,7]").status() == 204
    expect duplicates_in(moderator.get("/duplicates")) == ""
  })
}

test "only a moderator lists, dismisses or merges duplicates" {
  with_kelds(moderator => {
    ann = sign_up("ann")
    body = decision(both_parents, preview_merge(moderator, both_parents).text_at("version"))
    for reply in [
      ann.get("/duplicates"),
      dismiss(ann, "[5,2]"),
      preview_merge(ann, both_parents),
      ann.post("/merges", body),
    ] {
      expect reply.status() == 403
    }
  })
}

test "a merge's preview shows each group's facts side by side, and changes nothing" {
  with_kelds(moderator => {
    shown = preview_merge(moderator, both_parents)
    expect shown.json_at("problems") == "[]"
    expect preview_merge(moderator, "[[1,4]]").json_at("problems") == "[]"
    expect texts_in(shown, "merged", "id") == ["1", "2"]
    expect texts_in(shown, "merged", "former_ids") == ["[4]", "[5]"]
    expect shown.json_at("merged.0.facts.born")
      == `{"in_conflict":true,"values":[{"value":"1820","sources":[1]},{"value":"1821","sources":[2]}]}`

    expect preview_merge(moderator, "[[5,2],[1,4],[4,1]]").body == shown.body
    expect listed_ids(moderator) == "1 2 3 4 5 6"
    expect moderator.get("/people/1").json_at("former_ids") == "[]"
  })
}

test "a merged person has all their facts and links, and is found by any of their ids" {
  with_kelds(moderator => {
    shown = preview_merge(moderator, both_parents)
    expect merge(moderator, both_parents).body == "\{\"merged\":{shown.json_at("merged")}}"
    kill()
    start([])

    charles = moderator.get("/people/4")
    expect charles.body == moderator.get("/people/1").body
    expect charles.int_at("id") == 1 and charles.json_at("former_ids") == "[4]"
    expect charles.json_at("facts") == shown.json_at("merged.0.facts")
    expect texts_in(charles, "children", "person.id") == ["3", "6"]
    expect texts_in(charles, "sources", "key") == ["charles", "chas"]

    ada = moderator.get("/people/3")
    expect texts_in(ada, "parents", "person.id") == ["1", "2"]
    expect texts_in(ada, "parents", "sources") == ["[1,2]", "[1,2]"]
    expect listed_ids(moderator) == "1 2 3 6" and listed_ids(moderator, "/people?name=Chas") == "1"

    second = moderator.get("/uploads").text_at("uploads.1.id")
    expect moderator.get("/uploads/{second}/matches").json_at("grafted.0") == pair("chas", 1)
    plant(moderator, "next")
    expect listed_ids(moderator) == "1 2 3 6 7"
    expect moderator.get("/people/7").int_at("sources.0.source") == 3
  })
}

test "a version is for just its groups, and a graft or a merge makes it stale" {
  with_kelds(moderator => {
    version = preview_merge(moderator, "[[1,4]]").text_at("version")
    for pairs in ["[[2,5]]", both_parents] {
      expect moderator.post("/merges", decision(pairs, version)).text_at("error") == "stale_review"
    }

    plant(moderator, "next")
    expect moderator.post("/merges", decision("[[1,4]]", version)).text_at("error")
      == "stale_review"
    expect listed_ids(moderator) == "1 2 3 4 5 6 7"

    id = upload(moderator, "Gossip", "oskar")
    submit(moderator, id)
    (review, other) =
      (approval(moderator, id), preview_merge(moderator, "[[6,7]]").text_at("version"))
    expect merge(moderator, both_parents).status() == 200
    expect moderator.post("/reviews/{id}/commit", review).text_at("error") == "stale_review"
    expect moderator.post("/merges", decision("[[6,7]]", other)).text_at("error") == "stale_review"
    expect moderator.post("/merges", decision("[[1,4]]", version)).status() == 400
    expect preview_merge(moderator, "[[1,4]]").text_at("field") == "pairs[0]"
  })
}

test "not even a moderator can merge someone with their descendant" {
  with_kelds(moderator => {
    plant(moderator, "ada | Ada | Keld\ntom | Tom | Keld | | | | ada", [("ada", 3)])
    expect problems_in(preview_merge(moderator, "[[1,7]]")).has("own_ancestor C A C")
    reply = merge(moderator, "[[1,7]]", each(false, true))
    expect reply.status() == 409 and reply.text_at("error") == "own_ancestor"
    expect listed_ids(moderator) == "1 2 3 4 5 6 7"
  })
}

test "a merge with a problem is made only if the moderator accepts it" {
  with_kelds(moderator => {
    plant(moderator, "eve | Eve | Keld | f\nzed | Zed | Keld | | 1700 | | eve")
    expect preview_merge(moderator, "[[2,7]]").json_at("problems")
      == `[{"kind":"parent_too_young","people":[{"shared":8,"name":"Zed Keld"},{"shared":2,"name":"Mary Keld"}]}]`
    expect merge(moderator, "[[2,7]]").text_at("error") == "has_problems"
    expect merge(moderator, "[[2,7]]", accept_problems: true).json_at("merged.0.former_ids")
      == "[7]"
  })
}

test "a merge doesn't raise accepted children again, whichever graft came first" {
  undated = "mary | Mary | Keld | f\nada | Ada | Keld | f | | | mary"
  dated = "{undated.replace("f | | |", "f | 1800 | |")}\nbo | Bo | Keld | m | 1870 | | mary"
  (first, second, adas) = each((undated, dated, "[[2,3]]"), (dated, undated, "[[2,4]]"))
  with_server(() => {
    moderator = log_in("mod")
    plant(moderator, first)
    plant(moderator, second, [("mary", 1)])
    expect preview_merge(moderator, adas).json_at("problems") == "[]"
    expect merge(moderator, adas).status() == 200
  })
}

test "a merge raises children who are too far apart if it's what dates one of them" {
  with_server(() => {
    moderator = log_in("mod")
    plant(moderator, """
      mary | Mary | Keld | f
      ada  | Ada  | Keld | f |      | | mary
      bo   | Bo   | Keld | m | 1870 | | mary
      """)
    plant(moderator, "ada | Ada | Keld | f | 1800")
    shown = preview_merge(moderator, "[[2,4]]")
    expect problems_in(shown) == ["children_too_far_apart A B M"]
    expect texts_in(shown, "problems.0.people", "shared") == ["2", "3", "1"]
  })
}

test "two people who can't be one are merged only if the moderator accepts that" {
  with_server(() => {
    moderator = log_in("mod")
    nora = "nora | Nora | Keld | f | 1950 | 2010"
    plant(moderator, "nils | Nils | Keld | m | 1840 | 1841")
    plant(moderator, nora)
    expect preview_merge(moderator, "[[1,2]]").json_at("problems")
      == `[{"kind":"not_one_person","people":[{"shared":1,"name":"Nils Keld"}]}]`
    refused = merge(moderator, "[[1,2]]")
    expect refused.status() == 409 and refused.text_at("error") == "has_problems"
    expect merge(moderator, "[[1,2]]", accept_problems: true).status() == 200

    again = upload_confirming(moderator, nora, [("nora", 1)])
    expect problems_in(review_of(moderator, again)) == []
  })
}

const young_john = "john | John | Keld | m | 1870 | 1876"

test "a match that can't be one person is grafted only if the moderator accepts that" {
  (told, is_problem) =
    each(("m | 1878", true), ("f | 1870", true), ("m | 1876", false), ("| about 1878", false))
  with_server(() => {
    moderator = log_in("mod")
    plant(moderator, young_john)
    id = upload_confirming(moderator, "john | John | Keld | {told}", [("john", 1)])
    problem = `{"kind":"not_one_person","people":[{"person":"john","shared":1,"name":"John Keld"}]}`
    expect review_of(moderator, id).json_at("problems")
      == if is_problem { "[{problem}]" } else { "[]" }

    submit(moderator, id)
    if is_problem {
      expect commit(moderator, id).text_at("error") == "has_problems"
    }

    expect commit(moderator, id, accept_problems: is_problem).status() == 200
  })
}

test "any two of a group may be the ones who can't be one" {
  with_server(() => {
    moderator = log_in("mod")
    for lines in [young_john, "john | John | Keld", "john | John | Keld | m | 1878"] {
      plant(moderator, lines)
    }

    expect preview_merge(moderator, "[[1,2],[2,3]]").json_at("problems")
      == `[{"kind":"not_one_person","people":[{"shared":1,"name":"John Keld"}]}]`
    expect preview_merge(moderator, "[[1,2]]").json_at("problems") == "[]"
  })
}

test "a merge has to be of different people, whom no source lists separately" {
  with_kelds(moderator => {
    too_many = "[{List.filled(5_001, "[1,4]").join(",")}]"
    for pairs in ["[[1,99]]", "[[1,1]]", "[]", "[[1]]", "[[1,4,5]]", "[[3,6],[0,1]]", too_many] {
      expect preview_merge(moderator, pairs).status() == 400
      expect moderator.post("/merges", decision(pairs, "")).status() == 400
    }

    for pairs in ["[[3,6]]", "[[1,4],[4,2]]"] {
      for reply in [
        preview_merge(moderator, pairs),
        moderator.post("/merges", decision(pairs, "")),
      ] {
        expect reply.status() == 409 and reply.text_at("error") == "listed_separately"
      }
    }

    expect listed_ids(moderator) == "1 2 3 4 5 6"
  })
}

test "confirmations follow a merged person, and lapse if two would have the same match" {
  with_kelds(moderator => {
    ann = sign_up("ann")
    id = upload_confirming(ann, "x\ny\nz", [("y", 4), ("x", 1), ("z", 5)])
    expect merge(moderator, both_parents).status() == 200
    expect decided(ann, id) == ["z=2", "", "x=1 y=1"]
    expect ann.get("/uploads/{id}").int_at("confirmed") == 1
    expect pairs_in(ann.get("/uploads/{id}/preview"), "lapsed") == "x=1 y=1"

    expect confirm(ann, id, "x", 4).status() == 200
    expect decided(ann, id) == ["z=2 x=1", "", "y=1"]
    expect confirm(ann, id, "y", 1).text_at("error") == "match_is_taken"
    expect ann.delete("/uploads/{id}/confirmations/{each(1, 4)}").status() == 200
    kill()
    start([])
    expect decided(ann, id) == ["z=2", "", "y=1"]
  })
}

test "a submitted upload stays submitted, and is grafted without what lapsed" {
  with_kelds(moderator => {
    ann = sign_up("ann")
    id = upload_confirming(ann, "x\ny\nz", [("x", 1), ("y", 4), ("z", 5)])
    submit(ann, id)
    expect merge(moderator, both_parents).status() == 200
    expect pairs_in(moderator.get("/reviews/{id}"), "lapsed") == "x=1 y=1"
    expect commit(moderator, id).json_at("ids") == `{"x":7,"y":8,"z":2}`
    expect decided(ann, id) == ["z=2", "", "x=1 y=1"]
  })
}

test "a rejected match doesn't come back under another id" {
  with_kelds(moderator => {
    ann = sign_up("ann")
    lines = "ada | Ada | Keld | f | 1850 | | dad\ndad | Charles | Keld | m | 1820"
    id = upload_confirming(ann, lines, [("ada", 3)])
    expect reject(ann, id, "dad", 4).status() == 200
    expect texts_in(ann.get("/uploads/{id}/suggestions"), "matches", "shared.id") == ["1"]
    was_confirmed = each(false, true)
    if was_confirmed { expect confirm(ann, id, "dad", 1).status() == 200 }

    expect merge(moderator, both_parents).status() == 200
    expect decided(ann, id) == ["ada=3", "dad=1", if was_confirmed { "dad=1" } else { "" }]
    for list in ["suggestions", "ruled-out"] {
      expect not texts_in(ann.get("/uploads/{id}/{list}"), "matches", "shared.id").has("1")
    }

    expect ann.get("/uploads/{id}/preview").json_at("added.0.may_be") == "[]"
    for shared in [1, 4] {
      expect confirm(ann, id, "dad", shared).text_at("error") == "was_rejected"
    }

    expect reject(ann, id, "dad", 4).int_at("rejected") == 1
  })
}

test "a grafted upload shows the current ids, stops no merge, and has nothing lapse" {
  with_kelds(moderator => {
    ann = sign_up("ann")
    id = upload_confirming(ann, "x\ny", [("x", 4)])
    for (person, shared) in [("x", 1), ("y", 2), ("y", 5)] { _ = reject(ann, id, person, shared) }
    submit(ann, id)
    expect commit(moderator, id).int_at("ids.y") == 7
    expect merge(moderator, "[[1,4],[2,5],[5,7]]").status() == 200

    expect decided(ann, id) == ["x=1", "x=1 y=2", ""]
    expect pairs_in(ann.get("/uploads/{id}/matches"), "grafted") == "x=1 y=2"
    expect ann.get("/uploads/{id}").int_at("rejected") == 2
  })
}

test "of two merges and a commit that are sent at once, only one is made" {
  with_kelds(moderator => {
    id = upload_confirming(moderator, "x", [("x", 4)])
    submit(moderator, id)
    requests = ["[[1,4]]", "[[2,5]]"].map(pairs => {
      ("/merges", decision(pairs, preview_merge(moderator, pairs).text_at("version")))
    })

    all = requests.map<(Text, Text)>(it => it) + [("/reviews/{id}/commit", approval(moderator, id))]
    statuses =
      simulate(only: [], () => tasks.map_index(3, i => moderator.post(all[i].0, all[i].1).status()))
    expect statuses.sorted() == [200, 409, 409]
  })
}

test "a rejection that's sent during a merge follows the person either way" {
  with_kelds(moderator => {
    ann = sign_up("ann")
    id = upload_confirming(ann, "x", [("x", 1)])
    body = decision(both_parents, preview_merge(moderator, both_parents).text_at("version"))
    statuses = simulate(only: [], () => tasks.map_index(2, i => {
      if i == 0 {
        moderator.post("/merges", body).status()
      } else {
        reject(ann, id, "x", 4).status()
      }
    }))

    expect statuses == [200, 200] and decided(ann, id)[..2] == ["", "x=1"]
  })
}

test "whatever fails, a merge is all there or not at all" {
  with_kelds(moderator => {
    id = upload_confirming(moderator, "x\ny", [("x", 1), ("y", 4)])
    body = decision(both_parents, preview_merge(moderator, both_parents).text_at("version"))
    retrier = moderator.with_header("idempotency-key", "k")
    reply = simulate(() => retrier.post("/merges", body))

    is_merged = moderator.get("/people/5").int_at("id") == 2
    if reply.end is :status(200) { expect is_merged }
    expect listed_ids(moderator) == if is_merged { "1 2 3 6" } else { "1 2 3 4 5 6" }
    expect decided(moderator, id)[2] == if is_merged { "x=1 y=1" } else { "" }

    expect retrier.post("/merges", body).status() == 200
    expect moderator.get("/people/4").int_at("sources.size") == 2
  })
}

test "an old session needs the password to delete the account" {
  with_server(() => {
    ann = sign_up("ann")
    wait(day)
    expect ann.delete("/me").status() == 403
    expect ann.call("DELETE", "/me", `{"password":"ann password"}`).status() == 204
  })
}
