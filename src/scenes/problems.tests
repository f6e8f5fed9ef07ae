// The impossible families that a graft or a merge would make, and accepting them.
import server/scenarios { TestClient }
import ./helpers { approval, commit, confirm, listed_ids, log_in, merge, plant, preview_merge }
import ./helpers { problems_in, review_of, sign_up, submit, texts_in, upload, upload_confirming }
import ./helpers { with_kelds, with_server, with_shared_tree }

with scenarios

test "a second father is committed only if the moderator accepts him" {
  with_shared_tree(() => {
    (ann, moderator) = (sign_up("ann"), log_in("mod"))
    id = upload(ann, "Gossip", "ada | Ada | | f | | | oskar\noskar | Oskar | Vell | m")
    _ = confirm(ann, id, "ada", 6)
    submit(ann, id)
    problem = moderator.get("/reviews/{id}")
    expect problem.text_at("problems.0.kind") == "too_many_parents"
    expect problem.json_at("problems.0.people.1") == `{"shared":3,"name":"Karl Thornquist"}`
    expect problem.json_at("problems.0.people.3") == `{"person":"oskar","name":"Oskar Vell"}`
    expect commit(moderator, id).text_at("error") == "has_problems"

    expect commit(moderator, id, accept_problems: true).status() == 200
    ada = ann.get("/people/6")
    expect ada.json_at("parents.0.sources") == "[1]" and ada.json_at("parents.2.sources") == "[2]"
  })
}

// Submits an upload in which Ada is the mother of her grandfather Gustav.
fn submit_loop(member: TestClient) -> Text {
  id = upload(member, "Muddle", "ada | Ada\ngustav | Gustav | | | | | ada")
  expect confirm(member, id, "ada", 6).status() == 200
  expect confirm(member, id, "gustav", 1).status() == 200
  submit(member, id)
  id
}

test "not even a moderator can make someone their own ancestor" {
  with_shared_tree(() => {
    (ann, moderator) = (sign_up("ann"), log_in("mod"))
    id = submit_loop(ann)
    expect moderator.get("/reviews/{id}").text_at("problems.0.kind") == "own_ancestor"
    reply = commit(moderator, id, accept_problems: each(false, true))
    expect reply.status() == 409 and reply.text_at("error") == "own_ancestor"
    expect ann.get("/people/1").json_at("parents") == "[]"
  })
}

test "a moderator breaks a loop by leaving out a link, and can put the link back" {
  with_shared_tree(() => {
    (ann, moderator) = (sign_up("ann"), log_in("mod"))
    id = submit_loop(ann)
    path = "/reviews/{id}/omitted-links"
    body = `{"links":[{"person":"gustav","relation":"parent","relative":"ada"}]}`
    expect moderator.put(path, body.replace("parent", "child")).text_at("field")
      == "links[0].relative"
    expect ann.put(path, body).status() == 403

    expect moderator.put(path, body).status() == 200
    expect ann.get("/uploads/{id}/preview").text_at("omitted_links.0.relative") == "ada"
    without_link = approval(moderator, id)
    expect moderator.put(path, `{"links":[]}`).status() == 200
    expect moderator.post("/reviews/{id}/commit", without_link).text_at("error") == "stale_review"
    expect commit(moderator, id).text_at("error") == "own_ancestor"

    _ = moderator.put(path, body)
    expect commit(moderator, id).status() == 200
    expect ann.get("/people/1").json_at("parents") == "[]"
    expect ann.get("/people/6").json_at("children") == "[]"
  })
}

test "a match doesn't make a mother possible unless one of her births does" {
  with_server(() => {
    moderator = log_in("mod")
    plant(moderator, "old | | | f | 1750\nfit | | | f | 1830")
    lines = "m | M | | f | 1900\nc | C | | | 1860 | | m"
    expect problems_in(review_of(moderator, upload_confirming(moderator, lines, [("m", 2)]))) == []

    id = upload_confirming(moderator, lines, [("m", 1)])
    expect problems_in(review_of(moderator, id)) == ["not_one_person M", "parent_too_old C M"]
    submit(moderator, id)
    expect commit(moderator, id).text_at("error") == "has_problems"
  })
}

test "a grandparent is 20 years older than their grandchild, even through an undated parent" {
  with_server(() => {
    moderator = log_in("mod")
    for (parent, child, expected) in [
      ("", "1850", "grandparent_too_young C P G"),
      ("", "1918", "grandparent_too_young C P G"),
      ("", "1920", ""),
      ("1925", "1850", "parent_too_young C P"),
    ] {
      lines = "g | G | | | 1900\np | P | | | {parent} | | g\nc | C | | | {child} | | p"
      expect problems_in(review_of(moderator, upload(moderator, "Line", lines))).join(", ")
        == expected
    }
  })
}

test "a mother's children are born within 60 years, and a father's within 90" {
  with_server(() => {
    moderator = log_in("mod")
    parents = "m | M | | f\nf | F | | m"
    plant(moderator, "{parents}\na | A | | | 1800 | | m f")
    for (born, expected) in [
      ("1860", ""),
      ("1862", "children_too_far_apart A B M"),
      ("1950", "children_too_far_apart A B M, children_too_far_apart A B F"),
    ] {
      id = upload_confirming(moderator, "{parents}\nb | B | | | {born} | | m f", [
        ("m", 1),
        ("f", 2),
      ])
      expect problems_in(review_of(moderator, id)).join(", ") == expected
    }
  })
}

test "a life of over 125 years is a problem, until it's been accepted" {
  with_server(() => {
    moderator = log_in("mod")
    id = upload(
      moderator,
      "Elders",
      """
        a | A | | | 1700       | 1990
        b | B | | | 1700       | 1827
        c | C | | | 1700       | 1825
        d | D | | | about 1700 | 1827
        """,
    )
    expect problems_in(review_of(moderator, id)) == ["lived_too_long A", "lived_too_long B"]
    submit(moderator, id)
    expect commit(moderator, id).text_at("error") == "has_problems"
    expect commit(moderator, id, accept_problems: true).status() == 200

    again = upload_confirming(moderator, "a | A | | | 1700 | 1990", [("a", 1)])
    expect problems_in(review_of(moderator, again)) == []
  })
}

test "not even a moderator can merge someone with their descendant" {
  with_kelds(moderator => {
    plant(moderator, "ada | Ada | Keld\ntom | Tom | Keld | | | | ada", [("ada", 3)])
    expect problems_in(preview_merge(moderator, "[[1,7]]")).has("own_ancestor C A C")
    reply = merge(moderator, "[[1,7]]", each(false, true))
    expect reply.status() == 409 and reply.text_at("error") == "own_ancestor"
    expect listed_ids(moderator) == "1 2 3 4 5 6 7"
  })
}

test "a merge with a problem is made only if the moderator accepts it" {
  with_kelds(moderator => {
    plant(moderator, "eve | Eve | Keld | f\nzed | Zed | Keld | | 1700 | | eve")
    expect preview_merge(moderator, "[[2,7]]").json_at("problems")
      == `[{"kind":"parent_too_young","people":[{"shared":8,"name":"Zed Keld"},{"shared":2,"name":"Mary Keld"}]}]`
    expect merge(moderator, "[[2,7]]").text_at("error") == "has_problems"
    expect merge(moderator, "[[2,7]]", accept_problems: true).json_at("merged.0.former_ids")
      == "[7]"
  })
}

test "a merge doesn't raise accepted children again, whichever graft came first" {
  undated = "mary | Mary | Keld | f\nada | Ada | Keld | f | | | mary"
  dated = "{undated.replace("f | | |", "f | 1800 | |")}\nbo | Bo | Keld | m | 1870 | | mary"
  (first, second, adas) = each((undated, dated, "[[2,3]]"), (dated, undated, "[[2,4]]"))
  with_server(() => {
    moderator = log_in("mod")
    plant(moderator, first)
    plant(moderator, second, [("mary", 1)])
    expect preview_merge(moderator, adas).json_at("problems") == "[]"
    expect merge(moderator, adas).status() == 200
  })
}

test "a merge raises children who are too far apart if it's what dates one of them" {
  with_server(() => {
    moderator = log_in("mod")
    plant(moderator, """
      mary | Mary | Keld | f
      ada  | Ada  | Keld | f |      | | mary
      bo   | Bo   | Keld | m | 1870 | | mary
      """)
    plant(moderator, "ada | Ada | Keld | f | 1800")
    shown = preview_merge(moderator, "[[2,4]]")
    expect problems_in(shown) == ["children_too_far_apart A B M"]
    expect texts_in(shown, "problems.0.people", "shared") == ["2", "3", "1"]
  })
}

test "two people who can't be one are merged only if the moderator accepts that" {
  with_server(() => {
    moderator = log_in("mod")
    nora = "nora | Nora | Keld | f | 1950 | 2010"
    plant(moderator, "nils | Nils | Keld | m | 1840 | 1841")
    plant(moderator, nora)
    expect preview_merge(moderator, "[[1,2]]").json_at("problems")
      == `[{"kind":"not_one_person","people":[{"shared":1,"name":"Nils Keld"}]}]`
    refused = merge(moderator, "[[1,2]]")
    expect refused.status() == 409 and refused.text_at("error") == "has_problems"
    expect merge(moderator, "[[1,2]]", accept_problems: true).status() == 200

    again = upload_confirming(moderator, nora, [("nora", 1)])
    expect problems_in(review_of(moderator, again)) == []
  })
}

const young_john = "john | John | Keld | m | 1870 | 1876"

test "a match that can't be one person is grafted only if the moderator accepts that" {
  (told, is_problem) =
    each(("m | 1878", true), ("f | 1870", true), ("m | 1876", false), ("| about 1878", false))
  with_server(() => {
    moderator = log_in("mod")
    plant(moderator, young_john)
    id = upload_confirming(moderator, "john | John | Keld | {told}", [("john", 1)])
    problem = `{"kind":"not_one_person","people":[{"person":"john","shared":1,"name":"John Keld"}]}`
    expect review_of(moderator, id).json_at("problems")
      == if is_problem { "[{problem}]" } else { "[]" }

    submit(moderator, id)
    if is_problem {
      expect commit(moderator, id).text_at("error") == "has_problems"
    }

    expect commit(moderator, id, accept_problems: is_problem).status() == 200
  })
}

test "any two of a group may be the ones who can't be one" {
  with_server(() => {
    moderator = log_in("mod")
    for lines in [young_john, "john | John | Keld", "john | John | Keld | m | 1878"] {
      plant(moderator, lines)
    }

    expect preview_merge(moderator, "[[1,2],[2,3]]").json_at("problems")
      == `[{"kind":"not_one_person","people":[{"shared":1,"name":"John Keld"}]}]`
    expect preview_merge(moderator, "[[1,2]]").json_at("problems") == "[]"
  })
}
