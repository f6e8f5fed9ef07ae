// Listing and dismissing the people who may be in the shared tree twice.
import server/scenarios { Reply, kill, start }
import ./helpers { both_parents, decision, dismiss, merge, plant, preview_merge, sign_up, texts_in }
import ./helpers { with_kelds }

with scenarios

fn duplicates_in(page: Reply) -> Text {
  (lower, higher) = (texts_in(page, "pairs", "0.id"), texts_in(page, "pairs", "1.id"))
  List.filled_by(lower.size, at => "{lower[at]}+{higher[at]}").join(" ")
}

test "duplicates are listed in pages, until they're merged" {
  with_kelds(moderator => {
    all = moderator.get("/duplicates?limit=2")
    expect duplicates_in(all) == "1+4 2+5" and not all.contains("next")
    expect all.json_at("pairs.0")
      == `[{"id":1,"name":"Charles Keld","born":"1820"},{"id":4,"name":"Chas Keld","born":"1821"}]`
    expect moderator.get("/duplicates?from={each("x", "1-", "-1-4", "1-4-5")}").body == all.body

    first = moderator.get("/duplicates?limit=1")
    expect duplicates_in(first) == "1+4"
    expect merge(moderator, "[[1,4]]").status() == 200
    expect duplicates_in(moderator.get("/duplicates?from={first.text_at("next")}")) == "2+5"
    expect merge(moderator, "[[2,5]]").status() == 200
    expect moderator.get("/duplicates").body == `{"pairs":[]}`
  })
}

test "a dismissed pair is never listed again, but may still be merged" {
  with_kelds(moderator => {
    version = preview_merge(moderator, both_parents).text_at("version")
    for people in ["[1,99]", "[1,1]", "[1]"] { expect dismiss(moderator, people).status() == 400 }
    for people in ["[5,2]", "[2,5]"] { expect dismiss(moderator, people).status() == 204 }
    expect duplicates_in(moderator.get("/duplicates")) == "1+4"
    kill()
    start([])
    expect duplicates_in(moderator.get("/duplicates")) == "1+4"

    expect moderator.post("/merges", decision(both_parents, version)).status() == 200
    expect dismiss(moderator, "[5,2]").text_at("field") == "people"
    plant(moderator, "again | Polly | Keld | f | 1822")
    expect duplicates_in(moderator.get("/duplicates")) == "2+7"
    expect dismiss(moderator, "[5,7]").status() == 204
    expect duplicates_in(moderator.get("/duplicates")) == ""
  })
}

test "only a moderator lists, dismisses or merges duplicates" {
  with_kelds(moderator => {
    ann = sign_up("ann")
    body = decision(both_parents, preview_merge(moderator, both_parents).text_at("version"))
    for reply in [
      ann.get("/duplicates"),
      dismiss(ann, "[5,2]"),
      preview_merge(ann, both_parents),
      ann.post("/merges", body),
    ] {
      expect reply.status() == 403
    }
  })
}
