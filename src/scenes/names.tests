// Finding people by name, and how spellings and unknown names count in a match.
import server/scenarios { anonymous }
import ./helpers { commit, confirm, confirm_strong, listed_ids, log_in, outcome_of, plant }
import ./helpers { review_of, scores, sign_up, submit, texts_in, upload, upload_confirming }
import ./helpers { with_server, with_shared_tree }

with scenarios

test "members find people by how their names sound, and see their relatives and sources" {
  with_shared_tree(() => {
    ann = sign_up("ann")
    found = ann.get("/people?name=carl+tornqvist")
    expect found.json_at("people")
      == `[{"id":3,"name":"Karl Thornquist","born":"1850-03-14","died":"1921"}]`

    page = ann.get("/people?name=Thornquist&limit=3")
    rest = ann.get("/people?name=Thornquist&from={page.text_at("next")}")
    expect page.int_at("people.size") == 3 and rest.json_at("people.0.id") == "6"
    expect ann.get("/people").int_at("people.size") == 6
    expect ann.get("/people?name=-").status() == 400

    karl = ann.get("/people/3")
    expect karl.text_at("parents.1.person.name") == "Elin Marrow"
    expect karl.int_at("partners.0.person.id") == 5 and karl.int_at("children.0.person.id") == 6
    expect karl.text_at("sources.0.title") == "Parish book" and karl.int_at("sources.0.source") == 1
    expect ann.get("/people/7").status() == 404 and anonymous().get("/people/3").status() == 401
  })
}

test "a search goes on from its last page, whoever has been added since" {
  with_server(() => {
    moderator = log_in("mod")
    plant(
      moderator,
      "a | Osvald | Brink\nb | Os-vald | Brink\nc | Osvald | Brink\nd | Ulla | Brink",
    )
    path = "/people?name=osvald+brink&limit=2"
    expect listed_ids(moderator, "{path}&from={each("", "x", "-1")}") == "1 2"
    next = moderator.get(path).text_at("next")
    plant(moderator, "a | Osvald | Lund\nb | Osvald | Lund")
    expect moderator.get("{path}&from={next}").body == `{"people":[{"id":3,"name":"Osvald Brink"}]}`
  })
}

test "a pet name finds its other spellings, and the name that it stands for" {
  with_server(() => {
    moderator = log_in("mod")
    plant(moderator, "a | Molly\nb | Mollie\nc | Mary\nd | Polly\ne | Paul", accept_problems: false)
    found = ["molly", "mollie", "mary"].map(name => listed_ids(moderator, "/people?name={name}"))
    expect found == ["1 2 3 4", "1 2", "1 3 4"]
  })
}

test "parts that are joined by punctuation are separate words, and also one word" {
  with_server(() => {
    moderator = log_in("mod")
    family = "per | Per | Keld | m\nchild | Anne-Marie | Keld | | 1850 | | per"
    plant(moderator, family)
    for name in ["Annemarie", "Annemarie+Keld", "Anne+Marie", "Marie"] {
      expect listed_ids(moderator, "/people?name={name}") == "2"
    }

    id = upload_confirming(moderator, family.replace("Anne-Marie", "Annemaria"), [("per", 1)])
    expect scores(moderator, id) == ["child=2 65"]
    expect confirm(moderator, id, "child", 2).status() == 200
    review = review_of(moderator, id)
    expect texts_in(review, "merged.1.variants", "field") == ["given"]
    expect review.json_at("merged.1.conflicts") == "[]"

    plant(moderator, "a | Hanspeter | Lund\nb | Sean | O\u{b4}Brien")
    expect listed_ids(moderator, "/people?name=Hans-Peter+Lund") == "3"
    expect listed_ids(moderator, "/people?name=O%27Brien") == "4"
  })
}

const short_forms: [(Str, Str)] = [
  ("Wm", "William"),
  ("Chas", "Charles"),
  ("Geo", "George"),
  ("Jas", "James"),
  ("Jos", "Joseph"),
  ("Robt", "Robert"),
  ("Richd", "Richard"),
  ("Edw", "Edward"),
  ("Sam", "Samuel"),
  ("Eliz", "Elizabeth"),
  ("Margt", "Margaret"),
]

// What's suggested for Ada's father, and who is found by the name that the upload gives him.
fn expect_father(shared: Str, uploaded: Str, suggested: [Text], found: Str) {
  with_server(() => {
    moderator = log_in("mod")
    family = "dad | NAME | Keld | m | 1820 | 1890\nada | Ada | Keld | f | 1850 | | dad"
    plant(moderator, family.replace("NAME", shared))
    id = upload_confirming(moderator, family.replace("NAME", uploaded), [("ada", 2)])
    expect scores(moderator, id) == suggested
    expect listed_ids(moderator, "/people?name={uploaded}") == found
  })
}

test "a short form and its name suggest and find each other" {
  (short, full) = short_forms[each(0..short_forms.size)]
  (shared, uploaded) = each((full, short), (short, full))
  expect_father(shared, uploaded, ["dad=1 80"], "1")
}

test "Joseph isn't James, though their short forms sound alike" {
  (shared, uploaded) = each(("James", "Joseph"), ("Joseph", "James"))
  expect_father(shared, uploaded, [], "")
}

test "someone called Unknown is matched by their other facts, and still found by that word" {
  unknown = each("Unknown", "UNK.", "N.N.")
  with_server(() => {
    moderator = log_in("mod")
    family = "per | Per | Keld | m\nchild | Ada | Keld | f | 1850 | 1900 | per"
    plant(moderator, "{family}\nother | {unknown} | Keld | | | | per")
    id = upload_confirming(moderator, family.replace("Ada", unknown), [("per", 1)])
    expect scores(moderator, id) == ["child=2 60", "child=3 30"]
    expect outcome_of(confirm_strong(moderator, id, 50)) == "child=2"
    review = review_of(moderator, id)
    for list in ["conflicts", "variants"] { expect review.json_at("merged.1.{list}") == "[]" }

    submit(moderator, id)
    expect commit(moderator, id).status() == 200
    ada = moderator.get("/people/2")
    expect texts_in(ada, "facts.given.values", "value") == ["Ada", unknown]
    expect ada.json_at("facts.given.in_conflict") == "false"
    expect listed_ids(moderator, "/people?name={unknown}") == "2 3"
  })
}

test "two people called Unknown aren't look-alikes" {
  with_server(() => {
    moderator = log_in("mod")
    unknown = "a | Unknown | Keld | | 1850"
    plant(moderator, unknown)
    id = upload(moderator, "Again", unknown)
    expect review_of(moderator, id).json_at("added.0.may_be") == "[]"
    submit(moderator, id)
    expect commit(moderator, id).status() == 200
    expect moderator.get("/duplicates").body == `{"pairs":[]}`
  })
}
