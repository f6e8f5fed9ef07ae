// Sending, reading and deleting a member's own uploads.
import json
import server/scenarios { kill, start }
import ./helpers { one_person, send_upload, sign_up, with_server }

with scenarios

test "an upload is saved once for each idempotency key, and survives a crash" {
  with_server(() => {
    ann = sign_up("ann").with_header("idempotency-key", "k")
    first = send_upload(ann, "Bible", one_person)
    expect first.status() == 201 and first.int_at("people") == 1

    kill()
    start([])
    expect send_upload(ann, "Bible", one_person).text_at("id") == first.text_at("id")
  })
}

test "a bad upload is refused, with the field at fault" {
  with_server(() => {
    ann = sign_up("ann")
    (people, field) = each(
      (`[]`, "people"),
      (`[{"key":"a"},{"key":"a"}]`, "people[1].key"),
      (`[{"key":"a","given":" "}]`, "people[0].given"),
      (`[{"key":"a","born":"1850-02-30"}]`, "people[0].born"),
      (`[{"key":"a","parents":["b"]}]`, "people[0].parents"),
      (`[{"key":"a","parents":["a"]}]`, "people[0].parents"),
      (`[{"key":"b"},{"key":"a","partners":["a"]}]`, "people[1].partners"),
      (`[{"key":"a","hobby":"bees"}]`, "people[0].hobby"),
    )

    reply = send_upload(ann, "Bible", people)
    expect reply.status() == 400 and reply.text_at("field") == field
  })
}

// The first person has this field, and the others have the keys 0 to 50.
fn people_with(field: Str, value: Str) -> Text {
  key = if field == "key" { "" } else { `"key":"first",` }
  others = List.filled_by(51, at => "\{\"key\":\"{at}\"}")
  "[\{{key}\"{field}\":{value}},{others.join(",")}]"
}

fn first_keys(count: Size) -> Text { json.encode(List.filled_by(count, at => "{at}")) }

test "a person's parents, partners, key and name may reach their limits, and go no further" {
  (field, most, too_much) = each(
    ("parents", first_keys(4), first_keys(5)),
    ("partners", first_keys(50), first_keys(51)),
    ("key", json.quote("k".repeat(64)), json.quote("k".repeat(65))),
    ("given", json.quote("é".repeat(100)), json.quote("é".repeat(100) + "e")),
  )

  with_server(() => {
    ann = sign_up("ann")
    expect send_upload(ann, "Bible", people_with(field, most)).status() == 201
    refused = send_upload(ann, "Bible", people_with(field, too_much))
    expect refused.status() == 400 and refused.text_at("field") == "people[0].{field}"
  })
}

test "a member lists, reads and deletes their own uploads, and nobody else's" {
  with_server(() => {
    (ann, bo) = (sign_up("ann"), sign_up("bo"))
    id = send_upload(ann, "Bible", one_person).text_at("id")
    expect ann.get("/uploads").text_at("uploads.0.title") == "Bible"
    expect ann.get("/uploads/{id}/people").text_at("people.0.born") == "about 1850"

    expect bo.get("/uploads").int_at("uploads.size") == 0
    expect bo.get("/uploads/{id}").status() == 404 and bo.delete("/uploads/{id}").status() == 404

    expect ann.delete("/uploads/{id}").status() == 204
    expect ann.get("/uploads/{id}").status() == 404
  })
}
