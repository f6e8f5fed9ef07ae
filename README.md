# Family Tree Grafting

An HTTP service that joins a member's family tree to a shared one. The member confirms one person
who is in both, and the service suggests matches outward from there, through parents, partners and
children. A moderator then reviews the graft and commits it. New relatives are added, and facts that
disagree are kept side by side with their sources.

## Running it

    stet build
    MODERATOR_NAME=mod MODERATOR_PASSWORD='a long password' tmp/main

It listens on 127.0.0.1:8080 and saves its data in data/, unless HOST, PORT or DATA say otherwise.
To add another moderator, start it again with another name.

This joins the two invented families in demo/ on a new server. It needs curl and jq.

```sh
api() { token=$1 path=$2; shift 2; curl -sS "127.0.0.1:8080$path" -H "Authorization: Bearer $token" "$@"; }
mod=$(curl -sS 127.0.0.1:8080/login --json '{"name":"mod","password":"a long password"}' | jq -r .token)
ann=$(curl -sS 127.0.0.1:8080/join --json '{"name":"ann","password":"another password"}' | jq -r .token)

# The moderator starts the shared tree.
id=$(api $mod /uploads --json @demo/parish-book.json | jq -r .id)
api $mod /uploads/$id/submission -X POST
api $mod /reviews/$id/commit --json "$(api $mod /reviews/$id | jq '{version}')"

# Ann uploads her tree, finds Ada in the shared one, and gets four suggestions.
id=$(api $ann /uploads --json @demo/letters.json | jq -r .id)
api $ann '/people?name=ada+tornqvist'
api $ann /uploads/$id/confirmations --json '{"person":"ada","shared":6}'
api $ann /uploads/$id/suggestions | jq -c '.matches[] | [.name, .shared.name, .score]'

# She confirms the best one each time, and the scores of the rest rise.
for _ in 1 2 3 4; do
  best=$(api $ann /uploads/$id/suggestions | jq '.matches[0] | {person, shared: .shared.id}')
  api $ann /uploads/$id/confirmations --json "$best"
done
api $ann /uploads/$id/submission -X POST

# The moderator commits it. Karl now has two dates of birth, and a brother.
api $mod /reviews/$id/commit --json "$(api $mod /reviews/$id | jq '{version}')"
api $ann /people/3 | jq .facts.born
```

## Routes

Bodies are JSON, and an error is `{"error", "message"}`, with `field` if one is at fault. `person`
is a key in the upload, and `shared` is an id in the shared tree.

| Accounts | |
|-|-|
| `POST /join`, `POST /login` | Send `{name, password}` to get a bearer `token`, which the other routes need |
| `POST /logout`, `DELETE /me` | Leaving needs `{password}`, unless you've just logged in |

| The shared tree | |
|-|-|
| `GET /people?name=&from=&limit=` | Searches by how names sound. `from` is the last page's `next` |
| `GET /people/:id` | Facts and relatives, each with its sources |

| Your uploads | |
|-|-|
| `POST /uploads` | `{title, people}`, as in demo/ |
| `GET /uploads`, `GET /uploads/:id`, `GET /uploads/:id/people`, `DELETE /uploads/:id` | An upload's `stage` is `matching`, `submitted` or `grafted` |
| `POST /uploads/:id/confirmations` | `{person, shared}`. Any pair may be confirmed, suggested or not |
| `DELETE /uploads/:id/confirmations/:shared` | Leaves that person undecided again |
| `POST /uploads/:id/rejections` | `{person, shared}`. This is final |
| `GET /uploads/:id/matches` | What's been decided, and after the graft, everyone's id |
| `GET /uploads/:id/suggestions?person=&offset=&limit=` | Best first, with reasons and conflicting facts |
| `GET /uploads/:id/ruled-out?person=&offset=&limit=` | Look-alikes who can't be the same person, and why |
| `GET /uploads/:id/preview` | What the graft would do: `problems`, `merged`, `added` and `omitted_links` |
| `POST /uploads/:id/submission`, `DELETE /uploads/:id/submission` | Hands it to the moderators, or takes it back |

| Moderators | |
|-|-|
| `GET /reviews?from=&limit=` | The submitted uploads, oldest first |
| `GET /reviews/:id`, `GET /reviews/:id/people` | The preview with a `version`, and the upload itself |
| `POST /reviews/:id/rejections` | `{person, shared}` |
| `PUT /reviews/:id/omitted-links` | `{links: [{person, relation, relative}]}`, the upload's links to leave out. `relative` is the `parent`, `partner` or `child` of `person` |
| `POST /reviews/:id/return` | `{note}` sends it back to its member |
| `POST /reviews/:id/commit` | `{version, accept_problems}`. It's refused if the upload or the shared tree has changed since that version |

A person has a `key`, and may have `given`, `surname`, `sex` (`female` or `male`), `born`,
`birth_place`, `died`, `death_place`, `citation`, `parents` and `partners`. A date is `1850`,
`1850-03` or `1850-03-14`, by itself or as in `about 1850`, `before 1850`, `after 1850` or
`between 1850 and 1855`. NOTES.md has the finer rules and the limits.

## What's proved, and what isn't

Proved, for every input:
- **No graft makes anyone their own ancestor,** by the parents that any source gives them. Each graft
  is searched for a loop first, and that search is proved never to miss one. That it refuses only
  real loops, and that lists of children mirror those of parents, is only tested.
- **The plan of a graft gives each person of the upload a different place in the shared tree,** and
  merges only those who were confirmed. Grafting it keeps every earlier record, and adds each
  person's facts under the new source. That the commit route joins those two steps is only tested.
- **Two dates conflict just when their ranges share no day.** Turning words into a range is only
  tested.
- **A rejected match is never among the suggestions,** is never confirmed, and stays rejected
  whatever is decided next. That the suggestions are good ones is only tested.
- **Dates that allow an ordinary birth to a living parent aren't called impossible** for that parent
  and child, and a parent who was surely born after their child is. Combining several sources'
  dates, and the other kinds of problem, are only tested.
- **A member's own routes find only their own uploads, and a moderator's only submitted ones,** as
  far as the two functions that read an upload go. That each route uses the right one is only tested.

Checked on every change to the store: only a moderator changes the shared tree, which never loses a
record; nobody edits another member's upload, apart from a moderator while it's submitted; and a
graft or a rejection is never undone.

Only tested: spellings, scores and ruling out, the replies, stale reviews, requests at the same time,
and that a graft is all there or not at all after a crash. test/run.stet grafts uploads of 5,000
people with the built server.
