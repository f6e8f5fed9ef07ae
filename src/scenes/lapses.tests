// How an upload's matches follow a merge, and which of them lapse.
import tasks
import server/scenarios { kill, start }
import ./helpers { both_parents, commit, confirm, decided, decision, merge, pairs_in }
import ./helpers { preview_merge, reject, sign_up, submit, texts_in, upload_confirming, with_kelds }

with scenarios

test "confirmations follow a merged person, and lapse if two would have the same match" {
  with_kelds(moderator => {
    ann = sign_up("ann")
    id = upload_confirming(ann, "x\ny\nz", [("y", 4), ("x", 1), ("z", 5)])
    expect merge(moderator, both_parents).status() == 200
    expect decided(ann, id) == ["z=2", "", "x=1 y=1"]
    expect ann.get("/uploads/{id}").int_at("confirmed") == 1
    expect pairs_in(ann.get("/uploads/{id}/preview"), "lapsed") == "x=1 y=1"

    expect confirm(ann, id, "x", 4).status() == 200
    expect decided(ann, id) == ["z=2 x=1", "", "y=1"]
    expect confirm(ann, id, "y", 1).text_at("error") == "match_is_taken"
    expect ann.delete("/uploads/{id}/confirmations/{each(1, 4)}").status() == 200
    kill()
    start([])
    expect decided(ann, id) == ["z=2", "", "y=1"]
  })
}

test "a submitted upload stays submitted, and is grafted without what lapsed" {
  with_kelds(moderator => {
    ann = sign_up("ann")
    id = upload_confirming(ann, "x\ny\nz", [("x", 1), ("y", 4), ("z", 5)])
    submit(ann, id)
    expect merge(moderator, both_parents).status() == 200
    expect pairs_in(moderator.get("/reviews/{id}"), "lapsed") == "x=1 y=1"
    expect commit(moderator, id).json_at("ids") == `{"x":7,"y":8,"z":2}`
    expect decided(ann, id) == ["z=2", "", "x=1 y=1"]
  })
}

test "a rejected match doesn't come back under another id" {
  with_kelds(moderator => {
    ann = sign_up("ann")
    lines = "ada | Ada | Keld | f | 1850 | | dad\ndad | Charles | Keld | m | 1820"
    id = upload_confirming(ann, lines, [("ada", 3)])
    expect reject(ann, id, "dad", 4).status() == 200
    expect texts_in(ann.get("/uploads/{id}/suggestions"), "matches", "shared.id") == ["1"]
    was_confirmed = each(false, true)
    if was_confirmed { expect confirm(ann, id, "dad", 1).status() == 200 }

    expect merge(moderator, both_parents).status() == 200
    expect decided(ann, id) == ["ada=3", "dad=1", if was_confirmed { "dad=1" } else { "" }]
    for list in ["suggestions", "ruled-out"] {
      expect not texts_in(ann.get("/uploads/{id}/{list}"), "matches", "shared.id").has("1")
    }

    expect ann.get("/uploads/{id}/preview").json_at("added.0.may_be") == "[]"
    for shared in [1, 4] {
      expect confirm(ann, id, "dad", shared).text_at("error") == "was_rejected"
    }

    expect reject(ann, id, "dad", 4).int_at("rejected") == 1
  })
}

test "a grafted upload shows the current ids, stops no merge, and has nothing lapse" {
  with_kelds(moderator => {
    ann = sign_up("ann")
    id = upload_confirming(ann, "x\ny", [("x", 4)])
    for (person, shared) in [("x", 1), ("y", 2), ("y", 5)] { _ = reject(ann, id, person, shared) }
    submit(ann, id)
    expect commit(moderator, id).int_at("ids.y") == 7
    expect merge(moderator, "[[1,4],[2,5],[5,7]]").status() == 200

    expect decided(ann, id) == ["x=1", "x=1 y=2", ""]
    expect pairs_in(ann.get("/uploads/{id}/matches"), "grafted") == "x=1 y=2"
    expect ann.get("/uploads/{id}").int_at("rejected") == 2
  })
}

test "a rejection that's sent during a merge follows the person either way" {
  with_kelds(moderator => {
    ann = sign_up("ann")
    id = upload_confirming(ann, "x", [("x", 1)])
    body = decision(both_parents, preview_merge(moderator, both_parents).text_at("version"))
    statuses = simulate(only: [], () => tasks.map_index(2, i => {
      if i == 0 {
        moderator.post("/merges", body).status()
      } else {
        reject(ann, id, "x", 4).status()
      }
    }))

    expect statuses == [200, 200] and decided(ann, id)[..2] == ["", "x=1"]
  })
}
