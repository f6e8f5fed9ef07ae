# Notes

## Open questions
There are none.

## Rules that must always hold
1. No graft or merge makes anyone their own ancestor.
2. Two people whom one source lists separately never become one person, by a graft or a merge.
3. Two dates conflict only when there's no day that both could mean.
4. Once I've rejected a match, it never comes back for that upload, even as a look-alike or under
   another id, and it can't be confirmed by hand either.
5. No graft or merge erases or overwrites a fact, a link or a source, and every fact keeps its source.
6. Only a moderator changes the shared tree, and only by the graft or merge that they reviewed.
7. Nobody else sees or changes my upload, apart from moderators while it's submitted. A merge neither
   reveals it nor is refused for it.
8. If a date shares no day with any source's, it never counts for a match.
9. Dates are never called impossible when one reading of them fits every limit.
10. Every id that was ever given still finds its person, wherever an id is taken, and is never given to
    anyone else. Apart from `former_ids`, replies use the current id, and show the person once.
11. Asking for strong matches confirms only those that were being suggested to me, at my score or above.
12. Asking for strong matches never changes a confirmation or a rejection that I've already made.
13. No graft or merge joins two people of different sexes, or who were never alive together, unless a
    moderator accepts that.
14. If the tree doesn't change, paging through the duplicates gives each pair just once.

## Other rules

### Accounts and uploads
- Every member can read the whole shared tree. Nothing is ever removed from it, even when an upload
  or its member's account is deleted.
- A member has at most 50 uploads, each of up to 8 MiB, 5,000 people and 25,000 rejections. In an
  upload, a person has at most 4 parents, 50 partners and 100 children. A key or a date has up to 64
  bytes, and a name, place, title or citation up to 200.
- Moderators are trusted. A `version` isn't secret, and the last moderator may leave.

### Dates
- "About" widens a year by 5 years each way, a month by 6 months and a day by one month. "Before" and
  "after" leave out the date that they name. Years have four digits, and dates are Gregorian.
- Where a person's sources agree on a date, it's narrowed to what they share. Where they conflict,
  problems and ruling out allow only the days that at least one of them gives, and an uploaded date
  is scored against the source that earns it most. One source's birth may go with another's death.

### Names and places
- Case, accents, punctuation and invisible characters don't count in a name. Only Latin letters are
  compared by sound. In any alphabet, a doubled letter counts once, a word is like its initial, and one
  of six letters or more is like any that's one letter away.
- Parts that are joined by punctuation, with no space, count both as separate words and as one word,
  on either side of a search or a comparison. A letter that only an apostrophe sets apart isn't an
  initial, so O'Brien is like Brien, but not like Olsen.
- Names and places conflict only if they aren't spellings of each other. A married name therefore
  shows as a conflict, though it counts little against a match. A confirmed person's `variants` has
  those that are other spellings of a source's, in the form and order of `conflicts`.
- A given name, surname or place is unknown if it has no letters, as with `?`, or is just `Unknown`,
  `Unk` or `NN`, whatever its case and punctuation. It's kept as written, but it's never a conflict or a
  variant, and doesn't count in scores, look-alikes or duplicates. A search still finds those three words.
- A search goes by sound alone, lowest id first. One of its words has to be among the first eight of
  a given name or a surname. Other readings of its punctuation count too, up to 16 words in all.

### Suggestions
- Suggestions reach three steps from a confirmed person, with five at most for each person. At each
  step, they go further only from a person's two best suggestions. They need a score of 20, by the table
  in src/evidence.stet.
- A suggestion is ruled out by a loop of up to six generations. Longer ones show in the preview.
- A ruled-out match can still be confirmed by hand, unless someone else in the upload has that match.
- Someone who loses a strong match to another person doesn't get their second best. Someone whose two
  best suggestions tie keeps neither from being another person's strong match.
- Strong matches aren't checked against each other for problems. Any that they make together, even a
  loop, show in the preview.
- If the upload or the shared tree changes while strong matches are being found, the request starts
  again, as if it had arrived just after that change. If that happens twice, other writers wait while
  it finds them once more, and it gets 422 and saves nothing if that takes over a second.

### Reviews
- The shared tree starts empty. A moderator can commit an upload that has nobody in common with it,
  including one of their own.
- Whoever isn't confirmed is added as a new person. Their `may_be` has their open suggestions and
  then their look-alikes, lowest id first, with no repeats and five at most in all.
- A look-alike is anyone in the shared tree for whom one source gives the same given name, the same
  surname and a birth that shares a day, unless they're confirmed as someone else in the upload. It's
  only a warning, and it's listed even if it's ruled out as a suggestion.
- A moderator's rejections and omitted links stay when an upload goes back to its member.
- An omitted link is part of no problem. It still leads to suggestions, since they may expose a duplicate.

### Problems
- A moderator may accept any problem but a loop. A review shows one loop at a time.
- Problems count relatives whom only the shared tree has. A merge's are found as a review's are, with
  the ids that would remain.
- A problem that the shared tree already has among the same people, under any of their ids and for any
  of the same reasons, isn't raised again.
- Parents are birth parents, so three parents, two mothers or two fathers are a problem.
- So are a parent under 10, a mother over 70, any other parent over 100, a birth after the mother's
  death or over a year after another parent's, partners who were never alive together or are parent
  and child, and a death before birth. A missing date is taken to be within 125 years of the other.
  However vague a birth is, it's no later than the death, and someone who died as a small child is
  too young to be anyone's parent.
- A year is 365 days in a least age or gap, and 366 in a greatest one.
- If the readings of conflicting dates fail for different reasons, just one reason is given. So
  a link is a problem if it only works by choosing a birth and a death that don't fit each other.
- `not_one_person` is raised when a graft joins two people, or a merge any two of a group, whom ruling
  out would keep apart by their own sexes or dates. Each is read by themselves, with all the sources
  that they had beforehand, so one's birth never goes with the other's death. A sex on which someone's
  sources disagree is unknown. It's raised once for each resulting person, and names just them. Someone
  whose death is before their birth raises it when they're joined with a copy of themselves.
- Three more problems rule out no suggestion: `lived_too_long`, a death over 125 years after the
  birth; `grandparent_too_young`, who isn't 20 years older than their grandchild; and
  `children_too_far_apart`, born over 60 years apart to a mother, or over 90 to any other parent.
- `grandparent_too_young` names the grandchild, the parent and the grandparent.
  `children_too_far_apart` is raised once for a parent, and names the two who are surely furthest
  apart, elder first, and then the parent. Neither needs dates for the parent, or uses a link that's
  impossible by its own dates. Being one's own grandparent is only raised as a loop.

### Duplicates and merges
- Two people are listed as duplicates if no source has both, and either one source of each makes them
  look-alikes, or they're both parents, both partners or both children of one person. Such relatives
  also need some source of each to give the same sex, and some source of each to give births that
  could be within 730 days. A sex or birth that either lacks passes.
- Duplicates are listed in order of their lower id and then their higher one. A page comes within 10
  seconds, however many people the tree has.
- A dismissed pair is never listed again, even under other ids, but may still be merged. Dismissing
  one makes no version stale.
- A merge takes 1 to 5,000 pairs, listed or not, and pairs that share a person make one group. A group
  becomes one person, with its lowest id and all its records, oldest first. It's all or nothing, and
  adds no source.
- A merge's `version` is the same for any pairs that make the same groups. A merge makes every earlier
  version stale, including those of reviews.
- An upload's confirmations and rejections follow a merged person. Confirmations lapse if a merge
  gives two of its people the same match, or makes a confirmed match a rejected one. Each merge is
  judged in its turn, so a confirmation that has lapsed never revives, and can't make another lapse.
  `lapsed` lists each such person, in the upload's order, until they're confirmed again. A lapse doesn't
  send a submitted upload back.
- A grafted upload just shows the current ids, so it may show one pair as confirmed and as rejected.
  It still lists what lapsed before its graft, and nothing more lapses after it.
