# Reviews

## 2027-01-08: independent review

I read the code against the spec, and tried the built server: dates at the edge of each rule, names
in several alphabets, bad cursors and ids, a repeated commit, restarts, leaving while an upload is
submitted, 24 heavy reads at once, 7 MB uploads, and 13 grafts onto the same 5,000 people. I found
no way to make a loop, combine two of an upload's people, bring back a rejected match, lose a fact
or read someone else's upload.

### Bugs, worst first
All five are fixed, and the commits say how.

| Input | The right answer | What it did |
|-|-|-|
| A father matched with a boy who lived from 1845 to 1846, and an undated child. Or a parent born in 1900, of a child born `after 1800` who died in 1850 | `parent_too_young`, as no reading of the dates gives a parent of 10 | Suggested the match, and committed it with no problem |
| Molly and Mollie, Kate and Cate, or Lucy and Lucie | Spellings of each other, as Nelly and Nellie are | No suggestion or search result, and a conflict |
| 一郎 and 三郎, or Анна and Инна. Наталья and Наталия, or И. and Иван | The first two pairs differ, and the last two are alike, as they'd be in Latin letters | The opposite |
| Two addresses that differ only after their eighth word. One of them and its town | The first pair conflicts, and the second doesn't | The opposite |
| Ann, and Ann with a zero-width space | The same name | No suggestion or search result, and a conflict |

### Gaps for the owner
I tried each of these and left it as it is, since the spec doesn't settle it. The owner has since
answered the questions, and NOTES.md has today's rules.

- **The same upload twice.** With nobody confirmed, everyone is added again, `may_be` is empty and
  there's no problem to accept. Duplicates can never be merged.
- **Conflicting dates.** With sources that say 1850 and 1860, an upload's 1855 gets `births_agree`,
  beside two conflicts. A mother born in 1900, of a child born in 1860, stops being a problem once
  she's matched with someone born in 1750, though neither date allows the birth.
- **One link at a time.** No problem is raised for a grandparent born 50 years after their
  grandchild, if the parent has no dates, or for an undated mother of children born 150 years apart.
- **Long lives.** Living from 1700 to 1990 is no problem. A parent born in 1700 is too old for a child
  who died in 1990, until that child is given the birth `before 1980`.
- **Rough sounds.** John and Jane, China and Kenya, or York and New York aren't shown as conflicts.
  Since the fix for pet names, nor are Tom and Tim. Þórður and Thordur are. A search for Наталия
  misses Наталья, since only Latin letters have sounds.
- **An omitted link** still leads to suggestions, and still counts as a confirmed relative.
- **Moderators.** One can guess a `version`, as in `2.0.ID`, and commit without asking for the review.
  The last one can delete their account.
- **Size.** A commit rewrites all the records of its people. With the same 5,000 people and 7 MB in
  each upload, the eleventh commit held up other writes for 3 s, and the twelfth got 413, which no
  retry can cure. If both trees have 5,000 people whose names have 100 words, suggestions take 13 s.
  Anyone can join, and each member can keep 400 MiB of uploads in memory.

## 2027-01-08: second independent review, after merges and strong matches

I read the code against the spec and the ticket, and tried the built server: odd values of
`min_score`, strangers, repeated idempotency keys, 12 requests at once, kills and restarts, 2,500
strong matches, names in seven scripts, and a shared tree of up to 1.1 million people. I also compared
it with a model of my own over 861 generated families, each with 25 confirmations, rejections,
withdrawals, merges or requests for strong matches. They never differed, and I found no way to break
any of the twelve rules in NOTES.md.

### Bugs, worst first
All three are fixed, and the commits say how.

| Input | The right answer | What it did |
|-|-|-|
| Graft 130 uploads of 5,000 people, in unrelated families of two parents and three children, each family with its own surname. Then `GET /duplicates` | 200, as at 600,000 people, where it takes 7 s and lists no pairs. The shared tree has no stated limit | 507 `over_memory` after 8 s, with no cursor to go on from, and the same at every larger size. It says to ask for less, but at 1.1 million people `limit=1` also got 507, even after a restart |
| The shared tree has Anne-Marie. Search for `Annemarie`. Or upload her as Annemaria, with the same birth, and confirm her father | The search finds her, and Annemaria is suggested and is a variant, as happens if the tree has Annemarie. NOTES.md says that punctuation doesn't count in a name | The search misses her, though a suggestion calls the two names the same. Annemaria isn't suggested, and is a conflict once confirmed by hand. Searches for `Hanspeter`, `Minjun` and `O'Brien` likewise miss Hans-Peter, Min-jun and O´Brien |
| Graft six people called Osvald Brink and one Ulla Brink. `GET /people?name=osvald+brink&limit=3` gives 1, 2 and 3. Graft two called Osvald Lund, and ask for that search's `next` page | 4, 5 and 6, as without the second graft, which adds nobody whom the search finds | 1, 2 and 3 again, with no warning, so a client that joins the pages lists them twice |

### Gaps for the owner
I saw each of these. They follow the ticket or look deliberate, but each could hurt someone.

- **Strong matches that don't fit together.** Charles has two sons called Bo, born in 1852 and 1854,
  and Eva is the younger one's partner. The upload has Charles, confirmed, and one Bo, born in 1852,
  with his partner Eva. A request with 50 confirms the elder Bo, and also Eva, who was only suggested
  through the younger. The preview has no problem, though Eva would be both brothers' partner.
  Confirming Bo by hand takes her suggestion away. Two strong matches can also make a loop, but the
  preview shows that, and the commit is refused.
- **A third namesake's family isn't searched,** and NOTES.md omits that. Charles has three sons called Bo,
  all born in 1852. The first has a son Cy who died in 1950, and the third a Cy who died in 1940, as
  the upload's Cy did. With Charles confirmed, only the first Cy is suggested, at 25. A request with 20
  leaves Bo as a tie, and confirms that wrong Cy.
- **What counts as strong.** At 20, a child with no name, sex or dates is confirmed as a confirmed
  parent's only child. Withdraw that, and the next request confirms it again. If the upload has John
  and Jon, and the tree just John, John gets him and Jon is `left`, as the open question in NOTES.md says.
- **A change during a request for strong matches.** With 4,500 names of 60 words, a request takes 3.5 s.
  If the member confirms Ada meanwhile, it also confirms her mother, who wasn't suggested when it
  arrived. If unrelated grafts keep being committed, it gets 422 after 8 s and says to ask for less,
  which the member can't do.
- **A rejection ends at the graft.** Reject Ada as her look-alike, and commit. `/duplicates` lists the
  two, and they merge with no sign that the member had said they differ.
- **A merge of two people who can't be one.** Nils (male, 1840 to 1841) and Nora (female, 1950 to 2010)
  have no `problems` in a merge's preview. Only their facts are marked `in_conflict`, and a merge is final.
- **A lapse doesn't hold up a commit.** Two people of a submitted upload are confirmed as two Bos, who
  are then merged. The new review lists both as `lapsed`, but commits with nothing to accept. That adds
  two more Bos, who can never be merged with each other.
- **What a review doesn't notice.** As README.md says, there's no problem with a great-grandparent born
  50 years after their great-grandchild, or a grandparent born 500 years before their grandchild, if
  those between have no dates. Nor is there with a new child born in 1800, whose siblings were accepted
  as born in 1700 and 1900.

## 2027-01-08: third independent review, where the second didn't look

I read the code against the spec and the earlier tickets, and tried the built server: 30 kills at
random moments of a commit and its retry, damaged data files, a refused write to disk, low memory, two
servers on one folder, data saved by the first version, leaving in the middle of uploads, malformed
JSON, some 50 pairs of names in unusual forms, 25,000 rejections, one family with 564 sources, and a
connected tree of 500,000 people.

I compared the problems of 48,000 generated grafts and merges with a model of my own. In the
differences that I read, someone's own dates were impossible, or an accepted link failed for a new
reason, and I counted neither as a bug. In 873 grafts of truthful but vague and partial trees, no true
match was ruled out, and no problem was raised. I found no way to break the twelve rules in NOTES.md.

### Bugs, worst first
The first is fixed, and the other three aren't yet.

| Input | The right answer | What it did |
|-|-|-|
| Graft Mary Keld (female) and her undated child Ada, who get 1 and 2. Graft Mary, confirmed as 1, with children Ada (born 1800) and Bo (1870), who get 3 and 4, and accept `children_too_far_apart`. Preview and merge `[[2, 3]]`, which `/duplicates` lists | No problem, as when the two grafts come in the other order. NOTES.md says that one which the tree has among the same people, under any of their ids, isn't raised again | Raised `children_too_far_apart` for 2, 4 and 1, and refused the merge with 409 `has_problems` |
| Graft Per Keld and his child 민준 Keld (born 1850). Upload the same two, with 민준 in Unicode's decomposed form (U+1106 1175 11AB 110C 116E 11AB), and confirm Per. Or do that with カズオ, whose ズ is then U+30B9 3099 | The child is suggested at 75, is in `may_be` and is found by a search. The two forms are the same text and look the same, and those of Nguyễn or Андрей do count as one name | No suggestion, an empty `may_be` and no search result, so the child would be added again with no warning. Confirmed by hand, 민준 conflicts with 민준 |
| Graft Per Keld and his child 婷 Keld (born 1850). Upload Per and a child 婷婷 Keld (1850), confirm Per, and ask for strong matches at 50 | No suggestion, as for 婷丽. NOTES.md says that only Latin letters are compared by sound, and its rules for initials and for words of six letters don't apply | Suggested 婷 at 65, and confirmed her. A search for 婷婷, which goes by sound alone, also finds 婷 |
| Graft someone with the given name `?` and the surname Keld. Graft Ada Keld, confirmed as that person, and search for Ada | A card that says `Ada Keld`. A card has the oldest known value of each fact, and NOTES.md says that `?` counts as unknown | The card says `? Keld`, though the person's page has Ada |

### Gaps for the owner
I saw each of these. No rule forbids them, but each could hurt someone.

- **"Unknown" is taken for a name.** Per has Ada (female, 1850 to 1900), and an undated child called
  Unknown. The upload has Per, confirmed, and a daughter called Unknown, with Ada's dates. Only the
  undated child is suggested, at 60, and a request for strong matches confirms that one. With `?` for
  her name, she gets Ada.
- **A dismissed pair can be merged unawares.** Three people are look-alikes, and a moderator dismisses
  the first with the third. Merging the two pairs that `/duplicates` still lists makes all three one
  person, for good, with no sign of the dismissal in the preview.
- **More that a review doesn't notice,** and that README.md doesn't list. There's no problem with a life
  from 2850 to 2900, or with a mother's children born three months apart. A parent of unknown sex gets
  a father's limits even if the other parent is male, so one who was born in 1760 and died in June
  1849 passes for a child born in March 1850.
- **A data file that's cut short after a kill.** With half of state.1 gone, the server starts with 400
  of its 1,000 people, and logs only that 88 bytes were incomplete. That's the store's way. It does
  refuse to start if the file was cut after a clean stop, or has a changed byte. README.md says nothing
  of backups.
