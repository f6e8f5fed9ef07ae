# Family Tree Grafting

This is an HTTP service for a genealogy site whose members build one shared family tree. A member
uploads their own tree, and confirms one person who is in both. The service then suggests matches
outward from there, through parents, partners and children, allowing for vague dates and varied
spellings.

A moderator reviews the result and commits it, which is called a *graft*. New relatives are added, and
the upload becomes a *source* of the shared tree. Facts that disagree are kept side by side, each with
its source. Moderators can also find people who are in the shared tree twice, and *merge* them.

## Running it

Build the server, and start it with a name and a password for its first moderator:

    stet build
    MODERATOR_NAME=mod MODERATOR_PASSWORD='a long password' tmp/main

It listens on 127.0.0.1:8080 and saves its data in data/, unless HOST, PORT or DATA say otherwise.
To add another moderator, start it again with another name.

## A first graft

This example joins the two invented families in demo/ on a new server. Run it in a second terminal, from
the project's folder. It needs curl and jq. What each step prints is shown below it.

The moderator logs in, and starts the shared tree with a parish book. The last reply has the id that
each of its people was given.

```sh
api() { token=$1 route=$2; shift 2; curl -sS "127.0.0.1:8080$route" -H "Authorization: Bearer $token" "$@"; }
mod=$(curl -sS 127.0.0.1:8080/login --json '{"name":"mod","password":"a long password"}' | jq -r .token)
id=$(api $mod /uploads --json @demo/parish-book.json | jq -r .id)
api $mod /uploads/$id/submission -X POST | jq -c '{title, stage}'
api $mod /reviews/$id/commit --json "$(api $mod /reviews/$id | jq '{version}')" | jq -c .ids
```
```text
{"title":"Lindmere parish book","stage":"submitted"}
{"gustav":1,"elin":2,"karl":3,"kate":4,"wilma":5,"ada":6}
```

Ann joins, uploads the tree from her family's letters, and looks for her Ada in the shared one.

```sh
ann=$(curl -sS 127.0.0.1:8080/join --json '{"name":"ann","password":"another password"}' | jq -r .token)
id=$(api $ann /uploads --json @demo/letters.json | jq -r .id)
api $ann '/people?name=ada+tornqvist' | jq -c '.people[]'
```
```text
{"id":6,"name":"Ada Thornquist","born":"1880-06-02"}
```

She confirms that match, and gets four suggestions. Each has a name from her upload, a name from the
shared tree and a score.

```sh
api $ann /uploads/$id/confirmations --json '{"person":"ada","shared":6}' > /dev/null
api $ann /uploads/$id/suggestions | jq -c '.matches[] | [.name, .shared.name, .score]'
```
```text
["Carl Tornqvist","Karl Thornquist",52]
["Gustaf Tornqvist","Gustav Thornquist",42]
["Kathryn Tornqvist","Katherine Thornquist",42]
["Ellen ?","Elin Marrow",35]
```

She confirms the best one each time, which raises the scores of its relatives. Then she submits the upload.

```sh
for _ in 1 2 3 4; do
  best=$(api $ann /uploads/$id/suggestions | jq '.matches[0]')
  echo "$best" | jq -c '[.name, .shared.name, .score]'
  api $ann /uploads/$id/confirmations --json "$(echo "$best" | jq '{person, shared: .shared.id}')" > /dev/null
done
api $ann /uploads/$id/submission -X POST | jq -c '{stage, confirmed}'
```
```text
["Carl Tornqvist","Karl Thornquist",52]
["Gustaf Tornqvist","Gustav Thornquist",62]
["Ellen ?","Elin Marrow",75]
["Kathryn Tornqvist","Katherine Thornquist",82]
{"stage":"submitted","confirmed":5}
```

The moderator reviews it and commits it. Nils and Tove are added, and Karl now has two dates of birth,
each with its source.

```sh
review=$(api $mod /reviews/$id)
echo "$review" | jq -c '{problems, added: [.added[].name]}'
api $mod /reviews/$id/commit --json "$(echo "$review" | jq '{version}')" | jq -c .ids
api $ann /people/3 | jq -c .facts.born
```
```text
{"problems":[],"added":["Nils Tornqvist","Tove Tornqvist"]}
{"ada":6,"father":3,"grandpa":1,"granny":2,"aunt":4,"uncle":7,"cousin":8}
{"in_conflict":true,"values":[{"value":"1850-03-14","sources":[1]},{"value":"1851","sources":[2]}]}
```

## Routes

Bodies are JSON, and an error is `{"error", "message"}`, with `field` if one is at fault. `person`
is a key in the upload, and `shared` is an id in the shared tree.

| Accounts | |
|-|-|
| `POST /join`, `POST /login` | Send `{name, password}` to get a bearer `token`, which the other routes need |
| `POST /logout`, `DELETE /me` | Leaving needs `{password}`, unless you've just logged in |

| The shared tree | |
|-|-|
| `GET /people?name=&from=&limit=` | Searches by how names sound. `from` is the last page's `next` |
| `GET /people/:id` | Facts and relatives, each with its sources, and any `former_ids` |

| Your uploads | |
|-|-|
| `POST /uploads` | `{title, people}`, as in demo/ |
| `GET /uploads`, `GET /uploads/:id`, `GET /uploads/:id/people`, `DELETE /uploads/:id` | An upload's `stage` is `matching`, `submitted` or `grafted` |
| `POST /uploads/:id/confirmations` | `{person, shared}`. Any pair may be confirmed, suggested or not |
| `POST /uploads/:id/strong-matches` | `{min_score}`, from 20 to 1,000, confirms everyone's best suggestion of at least that score, in one pass. It gives the pairs that were `confirmed`, and who was `left` because their two best tie, or someone else's best is the same match and scores as much |
| `DELETE /uploads/:id/confirmations/:shared` | Leaves that person undecided again |
| `POST /uploads/:id/rejections` | `{person, shared}`. This is final |
| `GET /uploads/:id/matches` | What's been decided, which confirmations have `lapsed` in a merge, and after the graft, everyone's id |
| `GET /uploads/:id/suggestions?person=&offset=&limit=` | Best first, with reasons and conflicting facts |
| `GET /uploads/:id/ruled-out?person=&offset=&limit=` | Look-alikes who can't be the same person, and why |
| `GET /uploads/:id/preview` | What the graft would do: its `problems`, who is `merged` with their `conflicts` and `variants`, who is `added` and who they `may_be`, the `omitted_links`, and what has `lapsed` |
| `POST /uploads/:id/submission`, `DELETE /uploads/:id/submission` | Hands it to the moderators, or takes it back |

| Moderators | |
|-|-|
| `GET /reviews?from=&limit=` | The submitted uploads, oldest first |
| `GET /reviews/:id`, `GET /reviews/:id/people` | The preview with a `version`, and the upload itself |
| `POST /reviews/:id/rejections` | `{person, shared}` |
| `PUT /reviews/:id/omitted-links` | `{links: [{person, relation, relative}]}`, the upload's links to leave out. `relative` is the `parent`, `partner` or `child` of `person` |
| `POST /reviews/:id/return` | `{note}` sends it back to its member |
| `POST /reviews/:id/commit` | `{version, accept_problems}`. It's refused unless that's this review's `version`, and neither the upload nor the shared tree has changed since |
| `GET /duplicates?from=&limit=` | `{pairs, next}`, where a pair is a list of the cards of two people who may be one. A page does a limited amount of work, so in a large tree it may be short or empty. The list goes on until a page has no `next` |
| `POST /duplicates/dismissals` | `{people: [id, id]}` stops that pair being listed, and gets 204 |
| `POST /merges/preview` | `{pairs: [[id, id], ...]}` gives each `merged` group's `id`, `former_ids` and `facts`, the `problems` and a `version`. It's refused if one source has two people of a group |
| `POST /merges` | `{pairs, version, accept_problems}` gives `merged`. It's final, and is refused as a commit is |

A person has a `key`, and may have `given`, `surname`, `sex` (`female` or `male`), `born`,
`birth_place`, `died`, `death_place`, `citation`, `parents` and `partners`. A date is `1850`,
`1850-03` or `1850-03-14`, by itself or as in `about 1850`, `before 1850`, `after 1850` or
`between 1850 and 1855`. NOTES.md has the finer rules, and how large an upload may be.

## Limits

A graft or a merge is for good, and a review with no warning isn't sure to be right. These are the known
bugs and gaps.

### Names

- The rules of spelling are rough. John and Jane, Tom and Tim, China and Kenya, and York and New York
  pass as spellings of each other, so they're shown as variants and not as conflicts. Þórður and Thordur
  conflict. A search for Наталия misses Наталья, since only Latin letters have sounds.
- Only a fixed list of short forms and pet names is known, such as Wm, Chas and Peggy. It's `pet_names`
  in src/sounds.stet.
- Only `Unknown`, `Unk` and `NN` are known to mean that a name is missing. Any other word, such as
  Infant, is taken for a name.
- A Korean or Japanese name in Unicode's decomposed form, such as 민준 or カズオ, isn't recognized as the
  same name in its usual form. The person isn't suggested, listed in `may_be` or found by a search, and
  the two forms conflict if they're confirmed by hand.
- A doubled letter counts once even in Chinese, so 婷婷 is taken for a spelling of 婷. One is suggested
  for the other, can be confirmed as a strong match, and is found by a search for it.
- The name on a person's card comes from the oldest source that gives one. So it can still be `? Keld` or
  `Unknown Keld` after a later source has named her Ada, though her own page has both.

### Suggestions and strong matches

- If someone has three equally good suggestions, the third one's family isn't searched until one of the
  others is rejected. A strong match may then confirm the wrong one of their relatives.
- Strong matches may not fit together, even if the preview has no problem. A man can be confirmed as one
  of two brothers called Bo, and his wife as the other brother's wife.
- A score of 20 is weak. It's enough to confirm a child with no name, sex or dates as a confirmed
  parent's only child. If that's withdrawn and not rejected, the next request confirms it again.
- A request for strong matches on a very large upload can get 422 while other grafts keep being
  committed. The message says to ask for less, but all that a member can do is try again.
- A link that a moderator has omitted still counts in a score, as a confirmed relative.

### Duplicates that are missed

Unless suggestions reach them from a confirmed relative, these duplicates are missed:
- Anyone whose given name, surname or birth is unknown on either side, or for whom no one source in
  the shared tree gives all three.
- Anyone with another spelling, an initial, a middle name or a married name, or whose two births share
  no day, such as 1850 and 1851.

A `may_be` also stops at five, and leaves out a rejected match and anyone else's confirmed one.
`/duplicates` lists such a duplicate afterwards only if the two have a relative in common, so merging
one pair can bring up others. Nothing looks for someone who is twice in one upload, and those two can
never be merged.

### What a review doesn't warn of

A lapsed confirmation is listed, but doesn't hold up a commit. If two of an upload's people were
confirmed as two who have since been merged, both are added again, and can never be merged with each other.

A merge's preview doesn't say that a member rejected the pair before their graft. Nor does it say that a
moderator dismissed two of a group, who may be joined by way of a third.

Two different people are joined with no `not_one_person` if their sexes and dates allow them to be one,
whatever their names. Someone whose sources already disagree passes if any one reading of them does.

These impossible families raise no problem, in a review or in a merge's preview:
- Those that take three links or more to see, such as a great-grandparent who is too young, with two
  undated generations between.
- Any other contradiction through an undated person, as when their parent is centuries older than
  their child, or two of their partners lived centuries apart.
- Those in which each check passes by a different reading of vague or conflicting dates. A mother born
  in 1750 or 1900 passes as the child of someone born in 1720, and as the parent of one born in 1930.
- A link that only a life of over 125 years allows, where one vague date leaves room for a shorter
  life. Someone born `before 1980` who died in 1990 passes as the child of a parent born in 1700.
- A life in the future, such as from 2850 to 2900, or a mother's children born three months apart.
- Those in which a parent of unknown sex must be the mother, because the other parent is male. She gets
  a father's limits, so she may be 90, or have died nine months before the birth.
- Those that the shared tree has already, even if they were committed before the rule was added, and
  a new child born between two who are too far apart there.

### Size and storage

- A commit or a merge saves all the records of its people again, from all their sources, and other
  writes wait for it. That can take seconds if thousands of people each have ten sources, and it gets 413 if
  the records come to over 64 MiB. A retry doesn't help, but a merge can be sent as several smaller ones.
- Suggestions can take several seconds if both trees have thousands of people with very long names.
  Grafts get slow if hundreds of thousands of people have one name and different births.
- All the data is kept in memory. Anyone can join, and each member can keep 400 MiB of uploads.
- If a data file is cut short after the server was killed or crashed, the server starts without everything
  past the cut, even grafts and merges that it had reported as saved. Its log only mentions a few
  incomplete bytes. It does refuse to start if a file was cut after a clean stop, or has a changed byte.
- No backups are set up. To make one, stop the server cleanly, and copy the whole data folder.

## What's proved, and what's only tested

Each paragraph here is proved for every input, apart from what it calls only tested. Those parts have been
tried on examples and on generated cases.

**No route makes anyone their own ancestor,** by the parents that any source gives them. A commit or a
merge is refused as a loop only if there would really be one.

**People whom one source lists separately stay separate.** A commit gives each person of the upload a
different place in the shared tree. Someone who was confirmed joins their match, and anyone else gets an
id that was nobody's. A merge never joins two people who have a source in common, and is refused for that
only if it would.

**A date stands for just the days that its words can mean.** Text is refused as a date only if it means
no day or is too long. The dates among the `conflicts` of a preview, a review or a suggestion are just
those that share no day with the upload's. A person's dates are `in_conflict` just when two of them share
no day. Conflicts between names, places or sexes are only tested.

**A rejected match is never in that upload's suggestions, ruled-out list or `may_be`,** and is never
confirmed, even if a merge gives it another id. Both routes that reject a pair store it, and no route
undoes that while the upload exists. It's only tested that those lists have no former ids, which are the
ids that people gave up in a merge. It's also only tested that good matches are suggested, and that
people with the same names and birth are found.

**No route loses or edits a source or a record,** which is what one source says of one person. A commit
adds the upload and nothing else. Each of its people gains one record under the new source, with their
facts, and all their links but those that a moderator omitted. A merge gives each group of people just
their own records, and changes nobody else's. An upload's people and links are read just as the member
sent them. It's only tested that the upload route then stores those, that records stay oldest first, and
that a person's page shows every value and link beside its sources.

**The shared tree changes only when a moderator makes one merge, or commits one submitted upload** with
its current matches and omitted links. The request has to have the current `version`, and to accept any
problems that were found. A review's version is good for just that upload, and only until it or the tree
changes. A review lists each person as merged or added, as the commit would treat them, and has the same
kinds of problem. It's only tested that a review is sent with its own version, that a merge's preview
shows what the merge would do, and that a merge's version is good for no other groups. Nothing can tell
whether the moderator read the review or the preview.

**No route changes another member's upload, unless for a moderator while it's submitted.** The two
functions that read an upload find just a member's own, or a submitted one for a moderator, and answer for
any other exactly as if it didn't exist. It's only tested that each route uses the right one, and that no
list, count or refusal gives an upload away.

**A merge edits no upload.** When one that isn't grafted is read, each confirmation follows its person to
their new id, or is listed as `lapsed`, and none is made up. A confirmation should lapse if a merge gives
two of the upload's people the same match, or makes its match a rejected one. It's only tested that just
those lapse, that they stay listed, and that a merge makes up no rejection.

**A suggestion's reasons count a date in its favor just if it shares a day with every source's,** or with
at least one where the sources conflict. Otherwise, if both sides give the date, they count it against.
The points that it earns, and which source it's scored against, are only tested.

**A check of dates passes if there's any way to read them that fits its limits.** The days are taken from
what a person's sources share, or from any one of them where they conflict. That covers one life, a parent
and a child, two partners, and a grandparent and a grandchild. Two children are never taken to be further
apart than they can be.

**A life passes only if it can be from 0 to 125 years long, and a parent only if the birth is possible.**
For that, a mother has to be from 10 to 70 years old, and alive. Any other parent has to be from 10 to 100,
and to have died no more than a year before. Years are rounded in the family's favor, and a birth may pass
anyway if the parent's or the child's life is a problem by itself. It's only tested that a graft or a merge
gives these checks the right people and sexes. Finding the two children who are furthest apart and their
limit is also only tested, as is finding the other problems apart from loops.

**Two who are surely different people are joined only if the moderator accepts the problems,** in a graft
or between any two of a merge's group. They're surely different if every source that gives a sex has one
as female and the other as male, or if every death given for one is before every birth given for the
other. It's only tested that the problem is `not_one_person`, that it's raised in the other cases where
their own dates would rule out a match, such as births over 125 years apart, and that it's raised in no others.

**Every id that was ever given leads to someone who has all the records that it had,** after any route,
and a former id is never anyone's own again. That a graft adds nothing under a former id is checked on
every call. It's only tested that each route looks up the current id.

**Strong matches are chosen only from the suggestions, at the given score or above.** Each person gets
their best one, unless their two best tie. If that would give several people the same match, only the
highest score gets it, and nobody does in a tie. Everyone else with a suggestion of that score is `left`.
It's only tested that the route chooses from the upload's current suggestions, by the request's score, and
then saves and reports just that choice, in order.

**A request for strong matches keeps every confirmation, and adds or removes no rejection.** A
confirmation that has lapsed in a merge no longer counts, so that person may get a new match.

### Where the proofs stop

- They're about calls that return. It's only tested that a fair request succeeds, with no panic and in
  time, and that requests and replies are turned to and from JSON correctly.
- Those about a preview or a review are of the function that makes it. It's only tested that the two routes
  pass it the right upload, and which error code a refusal gets.
- They start from the confirmations and omitted links that are stored. It's only tested that those are the
  ones that were sent.
- Those about a merge start from its groups of people. It's only tested that those are the groups that the
  request's pairs make, so that the right people are merged.
- They take the libraries' word for the store and for who is signed in.
- Those about every route hold of a store that began empty. Rows that are already saved aren't checked again.

The store also checks the named rules in `State.rules`, in src/state.stet, on every change. The limit of 50
uploads for each member is only checked there, and isn't proved.

### What else is only tested

Searches, spellings, unknown names, `variants`, scores and ruling out are only tested. So are these:
- Paging through the duplicates gives each pair just once, if the tree doesn't change.
- The tree's lists of children mirror its lists of parents.
- Requests that are sent at the same time take effect one after another.
- A graft, a merge or a request's strong matches are all there or not at all after a crash.

## Running the proofs and the tests

    stet prove --thorough
    stet test --thorough --scripts

A module's tests are beside it in src/. Those of `may_be`, duplicates, dismissals, lapses and problems
compare the code with slow, plain models over generated families. The tests in src/scenes/ run the whole
server on a simulated machine, with a file for each feature, and share helpers.tests. One of them,
model.tests, compares the server with a plain model over generated steps. test/run.stet grafts uploads of
5,000 people, merges 5,000 pairs and confirms 2,500 strong matches with the built server.

The scripts in slow/ time each page of duplicates in trees of 650,000 to 1.7 million people. They take a
few minutes, so `stet test` leaves them out. Run each in an empty folder, after `stet build`:

    stet build slow/large_tree.stet -o tmp/slow
    built=$PWD/tmp; (cd "$(mktemp -d)" && PROGRAM=$built/main PORT=8090 URL=http://127.0.0.1:8090 $built/slow)
