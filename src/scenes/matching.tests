// Suggestions, and confirming or rejecting matches one at a time.
import tasks
import server/scenarios { kill, start }
import ../invented { cousins_thornquists }
import ./helpers { confirm, log_in, plant, reject, scores, sign_up, submit, texts_in, upload }
import ./helpers { upload_confirming, with_server, with_shared_tree }

with scenarios

test "a member confirms, withdraws and rejects matches until they submit" {
  with_shared_tree(() => {
    ann = sign_up("ann")
    id = upload(ann, "Letters", cousins_thornquists)
    expect confirm(ann, id, "nobody", 6).text_at("field") == "person"
    expect confirm(ann, id, "me", 7).text_at("field") == "shared"
    expect confirm(ann, id, "me", 6).int_at("confirmed") == 1
    expect confirm(ann, id, "me", 5).text_at("error") == "person_is_matched"
    expect confirm(ann, id, "tove", 6).text_at("error") == "match_is_taken"

    expect confirm(ann, id, "aunt", 5).int_at("confirmed") == 2
    expect ann.delete("/uploads/{id}/confirmations/5").int_at("confirmed") == 1
    expect ann.delete("/uploads/{id}/confirmations/5").status() == 404
    expect reject(ann, id, "aunt", 5).int_at("rejected") == 1
    expect confirm(ann, id, "aunt", 5).text_at("error") == "was_rejected"
    expect ann.get("/uploads/{id}/matches").body
      == `{"confirmed":[{"person":"me","shared":6}],"rejected":[{"person":"aunt","shared":5}],"lapsed":[]}`

    submit(ann, id)
    expect confirm(ann, id, "dad", 3).text_at("error") == "submitted"
    expect reject(ann, id, "dad", 3).text_at("error") == "submitted"
    expect ann.delete("/uploads/{id}/confirmations/6").text_at("error") == "submitted"
  })
}

test "a suggestion says why it's made, and a rejected one never comes back" {
  with_shared_tree(() => {
    (ann, bo) = (sign_up("ann"), sign_up("bo"))
    id = upload(ann, "Letters", cousins_thornquists)
    _ = confirm(ann, id, "me", 6)
    found = ann.get("/uploads/{id}/suggestions")
    expect found.int_at("total") == 4 and found.int_at("matches.0.shared.id") == 3
    expect found.json_at("matches.0.via") == `{"relation":"parent","person":"me","shared":6}`
    expect found.json_at("matches.0.reasons.4") == `{"clue":"confirmed_child","points":20}`
    expect found.text_at("matches.0.conflicts.0.field") == "born"
    expect ann.get("/uploads/{id}/suggestions?offset=3&limit=2").json_at("matches")
      == "[{found.json_at("matches.3")}]"
    expect ann.get("/uploads/{id}/suggestions?offset=9").json_at("matches") == "[]"

    expect ann.get("/uploads/{id}/suggestions?person=aunt").int_at("total") == 1
    _ = reject(ann, id, "aunt", 4)
    for (person, shared) in [("dad", 3), ("grandpa", 1), ("granny", 2)] {
      _ = confirm(ann, id, person, shared)
      kill()
      start([])
      expect ann.get("/uploads/{id}/suggestions?person=aunt").int_at("total") == 0
    }

    // The rejection was only for that upload.
    other = upload(bo, "Letters", cousins_thornquists)
    _ = confirm(bo, other, "me", 6)
    expect bo.get("/uploads/{other}/suggestions?person=aunt").int_at("total") == 1
  })
}

test "a confirmation rules out a rival, until it's withdrawn" {
  with_shared_tree(() => {
    ann = sign_up("ann")
    id = upload(ann, "Letters", cousins_thornquists + "\nkitty | Kitty | | f | | | grandpa")
    _ = confirm(ann, id, "grandpa", 1)
    expect ann.get("/uploads/{id}/suggestions?person=kitty").int_at("matches.0.shared.id") == 4

    _ = confirm(ann, id, "aunt", 4)
    expect ann.get("/uploads/{id}/suggestions?person=kitty").int_at("total") == 0
    expect ann.get("/uploads/{id}/ruled-out?person=kitty").json_at("matches.0.ruled_out")
      == `{"why":"match_is_taken","by":{"person":"aunt","shared":4,"name":"Kathryn Tornqvist"}}`

    _ = ann.delete("/uploads/{id}/confirmations/4")
    expect ann.get("/uploads/{id}/suggestions?person=kitty").int_at("total") == 1
  })
}

test "a ruled-out match says why, and names the confirmed relative who is the reason" {
  with_server(() => {
    plant(log_in("mod"), """
      per  | Per  | Keld | m
      eva  | Eva  | Keld | f
      ida  | Ida  | Keld | f
      john | John | Keld | m | | | per eva
      kim  | Kim  | Keld | m | | | per
      """)
    uploaded = """
      per  | Per  | Keld | m
      ida  | Ida  | Keld | f
      john | John | Keld | m | | | per ida
      kim  | Kim  | Keld | f | | | per
      """
    ann = sign_up("ann")
    id = upload_confirming(ann, uploaded, [("per", 1)])
    expect scores(ann, id) == ["john=4 60"]
    kim = ann.get("/uploads/{id}/ruled-out?person=kim")
    expect kim.int_at("matches.0.shared.id") == 5
    expect kim.json_at("matches.0.ruled_out") == `{"why":"different_sex"}`

    expect confirm(ann, id, "ida", 3).status() == 200
    expect scores(ann, id) == []
    john = ann.get("/uploads/{id}/ruled-out?person=john")
    expect john.int_at("matches.0.shared.id") == 4
    expect john.json_at("matches.0.ruled_out")
      == `{"why":"too_many_parents","by":{"person":"ida","shared":3,"name":"Ida Keld"}}`
  })
}

// Charles, with this many sons called Bo, each followed by his own son Cy.
fn charles_with(sons: Size) -> Text {
  lines = List.filled_by(sons, at => """
    bo{at} | Bo | Keld | m | 1852 | | charles
    cy{at} | Cy | Keld | m | 1880 | | bo{at}
    """)
  "charles | Charles | Keld | m\n{lines.join("\n")}"
}

test "suggestions go further only from a person's two best" {
  with_server(() => {
    plant(log_in("mod"), charles_with(3))
    ann = sign_up("ann")
    id = upload_confirming(ann, charles_with(1), [("charles", 1)])
    expect scores(ann, id) == ["bo0=2 75", "bo0=4 75", "bo0=6 75", "cy0=3 55", "cy0=5 55"]
    expect reject(ann, id, "bo0", 2).status() == 200
    expect scores(ann, id) == ["bo0=4 75", "bo0=6 75", "cy0=5 55", "cy0=7 55"]
  })
}

test "of two people who are confirmed as one at the same time, one is refused" {
  with_shared_tree(() => {
    ann = sign_up("ann")
    id = upload(ann, "Letters", cousins_thornquists)
    keys = ["me", "tove"]
    statuses =
      simulate(only: [], () => tasks.map_index(2, i => confirm(ann, id, keys[i], 6).status()))
    expect statuses.sorted() == [200, 409]
  })
}

test "a date is scored against the conflicting source that earns it most" {
  with_server(() => {
    moderator = log_in("mod")
    plant(moderator, "ada | Ada\nkarl | Karl | | | 1850 | | ada")
    plant(moderator, "karl | Karl | | | 1870", [("karl", 2)])
    for (born, clue) in [
      ("1850", "births_agree"),
      ("about 1867", "births_agree"),
      ("1853", "births_conflict"),
      ("1860", "births_far_apart"),
    ] {
      id = upload_confirming(moderator, "ada | Ada\nkarl | Karl | | | {born} | | ada", [("ada", 1)])
      expect texts_in(moderator.get("/uploads/{id}/suggestions"), "matches.0.reasons", "clue")
        == ["same_given_name", clue, "confirmed_parent"]
    }
  })
}
