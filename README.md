# Family Tree Grafting

An HTTP service that joins a member's family tree to a shared one. The member confirms one person
who is in both, and the service suggests matches outward from there, through parents, partners and
children. A moderator then reviews the graft and commits it. New relatives are added, and facts that
disagree are kept side by side with their sources. Moderators can also find people who are in the
shared tree twice, and merge them.

## Running it

    stet build
    MODERATOR_NAME=mod MODERATOR_PASSWORD='a long password' tmp/main

It listens on 127.0.0.1:8080 and saves its data in data/, unless HOST, PORT or DATA say otherwise.
To add another moderator, start it again with another name.

This joins the two invented families in demo/ on a new server. It needs curl and jq.

```sh
api() { token=$1 path=$2; shift 2; curl -sS "127.0.0.1:8080$path" -H "Authorization: Bearer $token" "$@"; }
mod=$(curl -sS 127.0.0.1:8080/login --json '{"name":"mod","password":"a long password"}' | jq -r .token)
ann=$(curl -sS 127.0.0.1:8080/join --json '{"name":"ann","password":"another password"}' | jq -r .token)

# The moderator starts the shared tree.
id=$(api $mod /uploads --json @demo/parish-book.json | jq -r .id)
api $mod /uploads/$id/submission -X POST
api $mod /reviews/$id/commit --json "$(api $mod /reviews/$id | jq '{version}')"

# Ann uploads her tree, finds Ada in the shared one, and gets four suggestions.
id=$(api $ann /uploads --json @demo/letters.json | jq -r .id)
api $ann '/people?name=ada+tornqvist'
api $ann /uploads/$id/confirmations --json '{"person":"ada","shared":6}'
api $ann /uploads/$id/suggestions | jq -c '.matches[] | [.name, .shared.name, .score]'

# She confirms the best one each time, and the scores of the rest rise.
for _ in 1 2 3 4; do
  best=$(api $ann /uploads/$id/suggestions | jq '.matches[0] | {person, shared: .shared.id}')
  api $ann /uploads/$id/confirmations --json "$best"
done
api $ann /uploads/$id/submission -X POST

# The moderator commits it. Karl now has two dates of birth, and a brother.
api $mod /reviews/$id/commit --json "$(api $mod /reviews/$id | jq '{version}')"
api $ann /people/3 | jq .facts.born
```

## Routes

Bodies are JSON, and an error is `{"error", "message"}`, with `field` if one is at fault. `person`
is a key in the upload, and `shared` is an id in the shared tree. A merged person's former ids work
wherever an id is taken.

| Accounts | |
|-|-|
| `POST /join`, `POST /login` | Send `{name, password}` to get a bearer `token`, which the other routes need |
| `POST /logout`, `DELETE /me` | Leaving needs `{password}`, unless you've just logged in |

| The shared tree | |
|-|-|
| `GET /people?name=&from=&limit=` | Searches by how names sound. `from` is the last page's `next` |
| `GET /people/:id` | Facts and relatives, each with its sources, and any `former_ids` |

| Your uploads | |
|-|-|
| `POST /uploads` | `{title, people}`, as in demo/ |
| `GET /uploads`, `GET /uploads/:id`, `GET /uploads/:id/people`, `DELETE /uploads/:id` | An upload's `stage` is `matching`, `submitted` or `grafted` |
| `POST /uploads/:id/confirmations` | `{person, shared}`. Any pair may be confirmed, suggested or not |
| `POST /uploads/:id/strong-matches` | `{min_score}`, from 20 to 1,000, confirms everyone's best suggestion of at least that score, in one pass. It gives the pairs that were `confirmed`, and who was `left` because their two best tie, or someone else's best is the same match and scores as much |
| `DELETE /uploads/:id/confirmations/:shared` | Leaves that person undecided again |
| `POST /uploads/:id/rejections` | `{person, shared}`. This is final |
| `GET /uploads/:id/matches` | What's been decided, which confirmations have `lapsed` in a merge, and after the graft, everyone's id |
| `GET /uploads/:id/suggestions?person=&offset=&limit=` | Best first, with reasons and conflicting facts |
| `GET /uploads/:id/ruled-out?person=&offset=&limit=` | Look-alikes who can't be the same person, and why |
| `GET /uploads/:id/preview` | What the graft would do: its `problems`, who is `merged` with their `conflicts` and `variants`, who is `added` and who they `may_be`, the `omitted_links`, and what has `lapsed` |
| `POST /uploads/:id/submission`, `DELETE /uploads/:id/submission` | Hands it to the moderators, or takes it back |

| Moderators | |
|-|-|
| `GET /reviews?from=&limit=` | The submitted uploads, oldest first |
| `GET /reviews/:id`, `GET /reviews/:id/people` | The preview with a `version`, and the upload itself |
| `POST /reviews/:id/rejections` | `{person, shared}` |
| `PUT /reviews/:id/omitted-links` | `{links: [{person, relation, relative}]}`, the upload's links to leave out. `relative` is the `parent`, `partner` or `child` of `person` |
| `POST /reviews/:id/return` | `{note}` sends it back to its member |
| `POST /reviews/:id/commit` | `{version, accept_problems}`. It's refused unless that's this review's `version`, and neither the upload nor the shared tree has changed since |
| `GET /duplicates?from=&limit=` | `{pairs, next}`, where a pair is a list of the cards of two people who may be one. A page does a limited amount of work, so in a large tree it may be short or empty. The list goes on until a page has no `next` |
| `POST /duplicates/dismissals` | `{people: [id, id]}` stops that pair being listed, and gets 204 |
| `POST /merges/preview` | `{pairs: [[id, id], ...]}` gives each `merged` group's `id`, `former_ids` and `facts`, the `problems` and a `version`. It's refused if one source has two people of a group |
| `POST /merges` | `{pairs, version, accept_problems}` gives `merged`. It's final, and is refused as a commit is |

A person has a `key`, and may have `given`, `surname`, `sex` (`female` or `male`), `born`,
`birth_place`, `died`, `death_place`, `citation`, `parents` and `partners`. A date is `1850`,
`1850-03` or `1850-03-14`, by itself or as in `about 1850`, `before 1850`, `after 1850` or
`between 1850 and 1855`. NOTES.md has the finer rules and the limits.

Names are compared by their letters and their sound. Only a fixed list of short forms and pet names is
known, such as Wm, Chas and Peggy, and it's `pet_names` in src/sounds.stet. A given name, surname or place
that's just `Unknown`, `Unk` or `NN`, whatever its case and punctuation, counts as unknown, as `?` does.
It's still kept as written, and a search still finds such a name. Any other word is taken for a name.

A commit or a merge saves all the records of its people, from all their sources, and gets 413 if they
come to over 64 MiB. A retry doesn't help, but a merge can be sent as several smaller ones.

## What a review doesn't notice

A graft or a merge is for good, and a review with no warning isn't sure to be right.

Unless suggestions reach them from a confirmed relative, these duplicates are missed:
- Anyone whose given name, surname or birth is unknown on either side, or for whom no one source in
  the shared tree gives all three.
- Anyone with another spelling, an initial, a middle name or a married name, or whose two births share
  no day, such as 1850 and 1851.

A `may_be` also stops at five, and leaves out a rejected match and anyone else's confirmed one.
`/duplicates` lists such a duplicate afterwards only if the two have a relative in common, so merging
one pair can bring up others. Nothing looks for someone who is twice in one upload, and those two can
never be merged.

Two different people are joined with no `not_one_person` if their sexes and dates allow them to be one,
whatever their names. Someone whose sources already disagree passes if any one reading of them does.

These impossible families raise no problem, in a review or in a merge's preview:
- Those that take three links or more to see, such as a great-grandparent who is too young, with two
  undated generations between.
- Any other contradiction through an undated person, as when their parent is centuries older than
  their child, or two of their partners lived centuries apart.
- Those in which each check passes by a different reading of vague or conflicting dates. A mother born
  in 1750 or 1900 passes as the child of someone born in 1720, and as the parent of one born in 1930.
- A link that only a life of over 125 years allows, where one vague date leaves room for a shorter
  life. Someone born `before 1980` who died in 1990 passes as the child of a parent born in 1700.
- Those that the shared tree has already, even if they were committed before the rule was added, and
  a new child born between two who are too far apart there.

## What's proved, and what isn't

The numbers are those of the rules in NOTES.md.

1. **No route makes anyone their own ancestor,** by the parents that any source gives them. A commit
   or a merge is refused as a loop only if there would really be one.
2. **A commit gives each person of the upload a different place in the shared tree.** Someone who
   was confirmed joins their match, and anyone else gets an id that was nobody's. **A merge never
   joins two people who have a source in common,** and is refused for that only if it would.
3. **A date's range has just the days that its words can mean,** and text is refused as a date only
   if it means no day or is too long. The dates among the `conflicts` of a preview, a review or a
   suggestion are just those that share no day with the upload's. A person's dates are `in_conflict`
   just when two of them share no day. Conflicts between names, places or sexes are only tested.
4. **A rejected match is never in that upload's suggestions, ruled-out list or `may_be`,** and is never
   confirmed, even if a merge gives it another id. Both routes that reject a pair store it, and no
   route undoes that while the upload exists. It doesn't stop a moderator from merging the two people
   after the graft. That those lists have no former ids, that good matches are suggested, and that
   look-alikes are found, is only tested.
5. **No route loses or edits a source or a record,** which is what one source says of one person. A
   commit adds the upload and nothing else: each of its people gains one record under the new source,
   with their facts, and all their links but the omitted ones. A merge gives each group just the records
   of its people, and changes nobody else's. An upload's people and links are read just as the member
   sent them.

   It's only tested that the upload route then stores those, that records stay oldest first, and that
   a person's page shows every value and link beside its sources.
6. **The shared tree changes only when a moderator makes one merge, or commits one submitted upload**
   with its current matches and omitted links. The request has to have the current `version`, and to
   accept any problems that were found. A review's version is good for just that upload, and only
   until it or the tree changes. A review lists each person as merged or added, as the commit would
   treat them, and has the same kinds of problem.

   It's only tested that a review is sent with its own version, that a merge's preview shows what the
   merge would do, and that a merge's version is good for no other groups. Nothing can tell whether
   the moderator read the review or the preview.
7. **No route changes another member's upload, unless for a moderator while it's submitted.** The
   two functions that read an upload find just a member's own, or a submitted one for a moderator,
   and answer for any other exactly as if it didn't exist. That each route uses the right one, and
   that no list, count or refusal gives an upload away, is only tested.

   A merge edits no upload. When one that isn't grafted is read, each confirmation follows its person
   or is listed as lapsed, and none is made up. It's only tested that the right ones lapse, that they
   stay listed, and that a merge makes up no rejection.
8. **A suggestion's reasons count a date for it just if it shares a day with every source's,** or
   with at least one where the sources conflict. Otherwise, if both sides give the date, they count it
   against. Which source earns it most, and the points, are only tested.
9. **Each check of dates passes if one reading of them fits its limits.** A reading takes its days from
   what a person's sources share, or from any one of them where they conflict. That covers one life,
   a parent and a child, two partners, and a grandparent and a grandchild. Two children are never taken
   to be further apart than they can be.

   The other way round, a life passes only if it can be from 0 to 125 years long. A parent and a child
   pass only if one reading allows the birth, within the limits on a parent in NOTES.md, unless one
   of the two lives is a problem by itself.

   Giving those checks the right people and sexes from a graft or a merge, finding the two children
   who are furthest apart and their limit, and finding the other problems apart from loops, are only
   tested.
10. **Every id that was ever given leads to someone who has all the records that it had,** after any
    route, and a former id is never anyone's own again. That a graft adds nothing under a former id is
    checked on every call. That each route looks up the current id is only tested.
11. **Strong matches are chosen only from the suggestions, at the given score or above.** Each person
    gets their best one, unless their two best tie. If that would give several people the same match,
    only the highest score gets it, and nobody does in a tie. Everyone else with a suggestion of that
    score is `left`. It's only tested that the route chooses from the upload's current suggestions, by
    the request's score, and then saves and reports just that choice, in order.
12. **A request for strong matches keeps every confirmation, and adds or removes no rejection.** A
    confirmation that has lapsed in a merge no longer counts, so that person may get a new match.
13. **Two who are surely different people are joined only if the moderator accepts the problems,** in a
    graft or between any two of a merge's group. That means that every source which gives a sex has one
    as female and the other as male, or that every death given for one is before every birth given for
    the other.

    It's only tested that the problem is `not_one_person`, that it's raised in the other cases where
    ruling out would keep them apart, such as births over 125 years apart, and that it's raised in no others.

Where the proofs stop:
- They're about calls that return. That a fair request succeeds, with no panic and in time, is only
  tested, as is turning requests and replies to and from JSON.
- Those about a preview or a review are of the function that makes it. That the two routes pass it
  the right upload is only tested, and so is which error code a refusal gets.
- They start from the confirmations and omitted links that are stored. That those are the ones that
  were sent is only tested.
- Those about a merge start from its groups. That the groups are those that the request's pairs make,
  so that the right people are merged, is only tested.
- They take the libraries' word for the store and for who is signed in.
- Those about every route hold of a store that began empty. Rows that are already saved aren't
  checked again.

The named rules in `State.rules` are also checked on every change to the store. The limit of 50
uploads is only checked there, and isn't proved.

Also only tested: searches, paging through the duplicates (rule 14), spellings, unknown names,
`variants`, scores and ruling out, that the tree's lists of children mirror those of parents, requests
at the same time, and that a graft, a merge or a request's strong matches are all there or not at all
after a crash. Look-alikes, duplicates, dismissals, lapses and problems are compared with plain models
over generated families. src/scenes/model.tests compares the server with a plain model over generated steps, and
test/run.stet grafts uploads of 5,000 people, merges 5,000 pairs and confirms 2,500 strong matches with
the built server.

The scripts in slow/ time each page of duplicates in trees of 650,000 to 1.7 million people. They take a
few minutes, so `stet test` leaves them out. Run each in an empty folder, after `stet build`:

    stet build slow/large_tree.stet -o tmp/slow
    built=$PWD/tmp; (cd "$(mktemp -d)" && PROGRAM=$built/main PORT=8090 URL=http://127.0.0.1:8090 $built/slow)
