// Previewing and making merges in the shared tree.
import tasks
import server/scenarios { kill, start }
import ./helpers { approval, both_parents, decided, decision, listed_ids, merge, pair, plant }
import ./helpers { preview_merge, submit, texts_in, upload, upload_confirming, with_kelds }

with scenarios

test "a merge's preview shows each group's facts side by side, and changes nothing" {
  with_kelds(moderator => {
    shown = preview_merge(moderator, both_parents)
    expect shown.json_at("problems") == "[]"
    expect preview_merge(moderator, "[[1,4]]").json_at("problems") == "[]"
    expect texts_in(shown, "merged", "id") == ["1", "2"]
    expect texts_in(shown, "merged", "former_ids") == ["[4]", "[5]"]
    expect shown.json_at("merged.0.facts.born")
      == `{"in_conflict":true,"values":[{"value":"1820","sources":[1]},{"value":"1821","sources":[2]}]}`

    expect preview_merge(moderator, "[[5,2],[1,4],[4,1]]").body == shown.body
    expect listed_ids(moderator) == "1 2 3 4 5 6"
    expect moderator.get("/people/1").json_at("former_ids") == "[]"
  })
}

test "a merged person has all their facts and links, and is found by any of their ids" {
  with_kelds(moderator => {
    shown = preview_merge(moderator, both_parents)
    expect merge(moderator, both_parents).body == "\{\"merged\":{shown.json_at("merged")}}"
    kill()
    start([])

    charles = moderator.get("/people/4")
    expect charles.body == moderator.get("/people/1").body
    expect charles.int_at("id") == 1 and charles.json_at("former_ids") == "[4]"
    expect charles.json_at("facts") == shown.json_at("merged.0.facts")
    expect texts_in(charles, "children", "person.id") == ["3", "6"]
    expect texts_in(charles, "sources", "key") == ["charles", "chas"]

    ada = moderator.get("/people/3")
    expect texts_in(ada, "parents", "person.id") == ["1", "2"]
    expect texts_in(ada, "parents", "sources") == ["[1,2]", "[1,2]"]
    expect listed_ids(moderator) == "1 2 3 6" and listed_ids(moderator, "/people?name=Chas") == "1"

    second = moderator.get("/uploads").text_at("uploads.1.id")
    expect moderator.get("/uploads/{second}/matches").json_at("grafted.0") == pair("chas", 1)
    plant(moderator, "next")
    expect listed_ids(moderator) == "1 2 3 6 7"
    expect moderator.get("/people/7").int_at("sources.0.source") == 3
  })
}

test "a version is for just its groups, and a graft or a merge makes it stale" {
  with_kelds(moderator => {
    version = preview_merge(moderator, "[[1,4]]").text_at("version")
    for pairs in ["[[2,5]]", both_parents] {
      expect moderator.post("/merges", decision(pairs, version)).text_at("error") == "stale_review"
    }

    plant(moderator, "next")
    expect moderator.post("/merges", decision("[[1,4]]", version)).text_at("error")
      == "stale_review"
    expect listed_ids(moderator) == "1 2 3 4 5 6 7"

    id = upload(moderator, "Gossip", "oskar")
    submit(moderator, id)
    (review, other) =
      (approval(moderator, id), preview_merge(moderator, "[[6,7]]").text_at("version"))
    expect merge(moderator, both_parents).status() == 200
    expect moderator.post("/reviews/{id}/commit", review).text_at("error") == "stale_review"
    expect moderator.post("/merges", decision("[[6,7]]", other)).text_at("error") == "stale_review"
    expect moderator.post("/merges", decision("[[1,4]]", version)).status() == 400
    expect preview_merge(moderator, "[[1,4]]").text_at("field") == "pairs[0]"
  })
}

test "a merge has to be of different people, whom no source lists separately" {
  with_kelds(moderator => {
    too_many = "[{List.filled(5_001, "[1,4]").join(",")}]"
    for pairs in ["[[1,99]]", "[[1,1]]", "[]", "[[1]]", "[[1,4,5]]", "[[3,6],[0,1]]", too_many] {
      expect preview_merge(moderator, pairs).status() == 400
      expect moderator.post("/merges", decision(pairs, "")).status() == 400
    }

    for pairs in ["[[3,6]]", "[[1,4],[4,2]]"] {
      for reply in [
        preview_merge(moderator, pairs),
        moderator.post("/merges", decision(pairs, "")),
      ] {
        expect reply.status() == 409 and reply.text_at("error") == "listed_separately"
      }
    }

    expect listed_ids(moderator) == "1 2 3 4 5 6"
  })
}

test "of two merges and a commit that are sent at once, only one is made" {
  with_kelds(moderator => {
    id = upload_confirming(moderator, "x", [("x", 4)])
    submit(moderator, id)
    requests = ["[[1,4]]", "[[2,5]]"].map(pairs => {
      ("/merges", decision(pairs, preview_merge(moderator, pairs).text_at("version")))
    })

    all = requests.map<(Text, Text)>(it => it) + [("/reviews/{id}/commit", approval(moderator, id))]
    statuses =
      simulate(only: [], () => tasks.map_index(3, i => moderator.post(all[i].0, all[i].1).status()))
    expect statuses.sorted() == [200, 409, 409]
  })
}

test "whatever fails, a merge is all there or not at all" {
  with_kelds(moderator => {
    id = upload_confirming(moderator, "x\ny", [("x", 1), ("y", 4)])
    body = decision(both_parents, preview_merge(moderator, both_parents).text_at("version"))
    retrier = moderator.with_header("idempotency-key", "k")
    reply = simulate(() => retrier.post("/merges", body))

    is_merged = moderator.get("/people/5").int_at("id") == 2
    if reply.end is :status(200) { expect is_merged }
    expect listed_ids(moderator) == if is_merged { "1 2 3 6" } else { "1 2 3 4 5 6" }
    expect decided(moderator, id)[2] == if is_merged { "x=1 y=1" } else { "" }

    expect retrier.post("/merges", body).status() == 200
    expect moderator.get("/people/4").int_at("sources.size") == 2
  })
}
