// Confirming all of an upload's strong suggestions at once.
import tasks
import server/scenarios { TestClient, anonymous, kill, start }
import ./helpers { both_parents, commit, confirm, confirm_strong, decided, decision, log_in, merge }
import ./helpers { outcome_of, plant, preview_merge, reject, scores, sign_up, submit }
import ./helpers { upload_confirming, with_kelds, with_server }

with scenarios

const five_kelds = """
  charles | Charles | Keld | m | 1820 | | hugh
  mary    | Mary    | Keld | f | 1822
  ada     | Ada     | Keld | f | 1850 | | charles mary
  bo      | Bo      | Keld | m | 1852 | | charles mary
  hugh    | Hugh    | Keld | m | 1790
  """

const anns_kelds = five_kelds.replace("1822", "1824")

// Passes on Ann and the id of her upload, in which she has confirmed Ada.
fn with_anns_kelds(
  shared: Str = five_kelds,
  uploaded: Str = anns_kelds,
  scenario: fn(TestClient, Str),
) {
  with_server(() => {
    plant(log_in("mod"), shared)
    ann = sign_up("ann")
    scenario(ann, upload_confirming(ann, uploaded, [("ada", 3)]))
  })
}

test "each request for strong matches makes just one pass" {
  with_anns_kelds((ann, id) => {
    expect scores(ann, id) == ["charles=1 75", "bo=4 55", "hugh=5 55", "mary=2 50"]
    for (min_score, expected) in [(76, ""), (75, "charles=1"), (75, "bo=4 hugh=5"), (75, "")] {
      expect outcome_of(confirm_strong(ann, id, min_score)) == expected
    }

    expect scores(ann, id) == ["mary=2 70"]
  })
}

test "strong matches come in the upload's order, and are ordinary confirmations" {
  with_anns_kelds((ann, id) => {
    expect outcome_of(confirm_strong(ann, id, 50)) == "charles=1 mary=2 bo=4 hugh=5"
    kill()
    start([])
    expect ann.get("/uploads/{id}").int_at("confirmed") == 5
    expect ann.delete("/uploads/{id}/confirmations/2").int_at("confirmed") == 4
    expect scores(ann, id) == ["mary=2 70"]
    expect reject(ann, id, "hugh", 5).int_at("confirmed") == 3
  })
}

test "strong matches leave a rejection as it is" {
  with_anns_kelds((ann, id) => {
    expect reject(ann, id, "hugh", 5).status() == 200
    expect outcome_of(confirm_strong(ann, id, 50)) == "charles=1 mary=2 bo=4"
    expect decided(ann, id) == ["ada=3 charles=1 mary=2 bo=4", "hugh=5", ""]
  })
}

test "strong matches leave a confirmation as it is, however unlikely" {
  with_anns_kelds((ann, id) => {
    expect confirm(ann, id, "hugh", 2).status() == 200
    expect scores(ann, id) == ["charles=1 75"]
    expect outcome_of(confirm_strong(ann, id, 20)) == "charles=1"
    expect decided(ann, id) == ["ada=3 hugh=2 charles=1", "", ""]
  })
}

test "a ruled-out match isn't a strong one" {
  with_anns_kelds(uploaded: anns_kelds.replace("m | 1852", "f | 1852"), (ann, id) => {
    expect outcome_of(confirm_strong(ann, id, 20)) == "charles=1 mary=2 hugh=5"
  })
}

fn with_second_bo(born: Str, scenario: fn(TestClient, Str)) {
  with_anns_kelds(shared: "{five_kelds}\nbo2 | Bo | Keld | m | {born} | | charles mary", scenario)
}

test "someone with two equally strong matches is left, until one is rejected" {
  with_second_bo("1852", (ann, id) => {
    expect confirm_strong(ann, id, 55).body
      == `{"confirmed":[{"person":"charles","shared":1},{"person":"hugh","shared":5}],"left":["bo"]}`
    expect reject(ann, id, "bo", 6).status() == 200
    expect outcome_of(confirm_strong(ann, id, 55)) == "bo=4"
  })
}

test "the better of two strong matches is confirmed" {
  with_second_bo("1854", (ann, id) => {
    expect scores(ann, id).has("bo=6 30")
    expect outcome_of(confirm_strong(ann, id, 20)) == "charles=1 mary=2 bo=4 hugh=5"
  })
}

test "two people of an upload never get the same strong match" {
  (born, expected) = each(
    ("1852", "charles=1 mary=2 hugh=5, left rival bo"),
    ("1854", "charles=1 mary=2 bo=4 hugh=5, left rival"),
  )

  uploaded = "rival | Bo | Keld | m | {born} | | charles mary\n{anns_kelds}"
  with_anns_kelds(uploaded: uploaded, (ann, id) => {
    expect outcome_of(confirm_strong(ann, id, 20)) == expected
  })
}

test "strong matches need a score from 20 to 1,000, and the member's own upload while it's matching" {
  with_anns_kelds((ann, id) => {
    path = "/uploads/{id}/strong-matches"
    for score in ["19", "1001", "50.5", `"50"`, "null"] {
      reply = ann.post(path, "\{\"min_score\":{score}}")
      expect reply.status() == 400 and reply.text_at("field") == "min_score"
    }

    expect ann.post(path, `{}`).status() == 400
    expect outcome_of(confirm_strong(ann, id, 1_000)) == ""

    moderator = log_in("mod")
    for other in [sign_up("bo"), moderator] { expect confirm_strong(other, id, 50).status() == 404 }
    expect confirm_strong(anonymous(), id, 50).status() == 401

    submit(ann, id)
    refused = confirm_strong(ann, id, 50)
    expect refused.status() == 409 and refused.text_at("error") == "submitted"
    expect confirm_strong(moderator, id, 50).status() == 404

    expect commit(moderator, id, accept_problems: true).status() == 200
    expect confirm_strong(ann, id, 50).text_at("error") == "grafted"
    expect decided(ann, id) == ["ada=3", "", ""]
  })
}

test "there are no strong matches until someone is confirmed" {
  with_anns_kelds((ann, id) => {
    expect ann.delete("/uploads/{id}/confirmations/3").status() == 200
    expect outcome_of(confirm_strong(ann, id, 20)) == ""
  })
}

test "a strong match ends a lapse, unless it was rejected under a former id" {
  with_anns_kelds((ann, id) => {
    moderator = log_in("mod")
    plant(moderator, "hugh | Hugh | Keld\nbo | Bo | Keld")
    for (person, shared) in [("hugh", 5), ("bo", 6)] { _ = confirm(ann, id, person, shared) }
    _ = reject(ann, id, "bo", 7)
    expect merge(moderator, "[[5,6],[4,7]]").status() == 200
    expect decided(ann, id) == ["ada=3", "bo=4", "bo=5 hugh=5"]

    expect outcome_of(confirm_strong(ann, id, 20)) == "charles=1 mary=2 hugh=5"
    expect decided(ann, id) == ["ada=3 charles=1 mary=2 hugh=5", "bo=4", "bo=5"]
  })
}

test "strong matches that make a loop between them are never grafted" {
  shared = "a | Al\nb | Eve | | | | | a\nada | Ada | | | | | a b"
  uploaded = "a | Al | | | | | b\nb | Eve\nada | Ada | | | | | a b"
  with_anns_kelds(shared, uploaded, (ann, id) => {
    expect outcome_of(confirm_strong(ann, id, 50)) == "a=1 b=2"
    expect ann.get("/uploads/{id}/preview").text_at("problems.0.kind") == "own_ancestor"
    submit(ann, id)
    moderator = log_in("mod")
    reply = commit(moderator, id, accept_problems: true)
    expect reply.text_at("error") == "own_ancestor"
  })
}

test "requests for strong matches that are sent at once make their passes in turn" {
  with_anns_kelds((ann, id) => {
    outcomes =
      simulate(only: [], () => tasks.map_index(3, _ => outcome_of(confirm_strong(ann, id, 75))))
    expect outcomes.sorted() == ["", "bo=4 hugh=5", "charles=1"]
  })
}

test "a rejection that's sent with strong matches comes wholly before or after them" {
  with_anns_kelds((ann, id) => {
    replies = simulate(only: [], () => tasks.map_index(2, i => {
      if i == 0 { reject(ann, id, "charles", 1) } else { confirm_strong(ann, id, 55) }
    }))

    expect replies[0].status() == 200
    if replies[0].int_at("confirmed") == 1 {
      expect outcome_of(replies[1]) == "" and decided(ann, id) == ["ada=3", "charles=1", ""]
    } else {
      expect outcome_of(replies[1]) == "charles=1 bo=4 hugh=5"
      expect decided(ann, id) == ["ada=3 hugh=5 bo=4", "charles=1", ""]
    }
  })
}

test "a strong match that's made during a merge follows the person either way" {
  with_kelds(moderator => {
    lines = "bo | Bo | | | | | dad\ndad | Chas | Keld"
    id = upload_confirming(moderator, lines, [("bo", 6)])
    body = decision(both_parents, preview_merge(moderator, both_parents).text_at("version"))
    replies = simulate(only: [], () => tasks.map_index(2, i => {
      if i == 0 { moderator.post("/merges", body) } else { confirm_strong(moderator, id, 50) }
    }))

    expect replies.all(reply => reply.status() == 200)
    expect decided(moderator, id) == ["bo=6 dad=1", "", ""]
  })
}

test "whatever fails, strong matches are all saved or none is, and a retry makes no second pass" {
  with_anns_kelds((ann, id) => {
    retrier = ann.with_header("idempotency-key", "k")
    reply = simulate(() => confirm_strong(retrier, id, 55))

    all = "ada=3 charles=1 bo=4 hugh=5"
    saved = decided(ann, id)[0]
    expect saved == all or (saved == "ada=3" and reply.end is not :status(200))

    expect outcome_of(confirm_strong(retrier, id, 55)) == "charles=1 bo=4 hugh=5"
    submit(ann, id)
    expect outcome_of(confirm_strong(retrier, id, 55)) == "charles=1 bo=4 hugh=5"
    expect decided(ann, id)[0] == all
  })
}
