# Reviews

## 2027-01-08: independent review

I read the code against the spec, and tried the built server: dates at the edge of each rule, names
in several alphabets, bad cursors and ids, a repeated commit, restarts, leaving while an upload is
submitted, 24 heavy reads at once, 7 MB uploads, and 13 grafts onto the same 5,000 people. I found
no way to make a loop, combine two of an upload's people, bring back a rejected match, lose a fact
or read someone else's upload.

### Bugs, worst first
All five are fixed, and the commits say how.

| Input | The right answer | What it did |
|-|-|-|
| A father matched with a boy who lived from 1845 to 1846, and an undated child. Or a parent born in 1900, of a child born `after 1800` who died in 1850 | `parent_too_young`, as no reading of the dates gives a parent of 10 | Suggested the match, and committed it with no problem |
| Molly and Mollie, Kate and Cate, or Lucy and Lucie | Spellings of each other, as Nelly and Nellie are | No suggestion or search result, and a conflict |
| 一郎 and 三郎, or Анна and Инна. Наталья and Наталия, or И. and Иван | The first two pairs differ, and the last two are alike, as they'd be in Latin letters | The opposite |
| Two addresses that differ only after their eighth word. One of them and its town | The first pair conflicts, and the second doesn't | The opposite |
| Ann, and Ann with a zero-width space | The same name | No suggestion or search result, and a conflict |

### Gaps for the owner
I tried each of these and left it as it is, since the spec doesn't settle it. The owner has since
answered the questions, and NOTES.md has today's rules.

- **The same upload twice.** With nobody confirmed, everyone is added again, `may_be` is empty and
  there's no problem to accept. Duplicates can never be merged.
- **Conflicting dates.** With sources that say 1850 and 1860, an upload's 1855 gets `births_agree`,
  beside two conflicts. A mother born in 1900, of a child born in 1860, stops being a problem once
  she's matched with someone born in 1750, though neither date allows the birth.
- **One link at a time.** No problem is raised for a grandparent born 50 years after their
  grandchild, if the parent has no dates, or for an undated mother of children born 150 years apart.
- **Long lives.** Living from 1700 to 1990 is no problem. A parent born in 1700 is too old for a child
  who died in 1990, until that child is given the birth `before 1980`.
- **Rough sounds.** John and Jane, China and Kenya, or York and New York aren't shown as conflicts.
  Since the fix for pet names, nor are Tom and Tim. Þórður and Thordur are. A search for Наталия
  misses Наталья, since only Latin letters have sounds.
- **An omitted link** still leads to suggestions, and still counts as a confirmed relative.
- **Moderators.** One can guess a `version`, as in `2.0.ID`, and commit without asking for the review.
  The last one can delete their account.
- **Size.** A commit rewrites all the records of its people. With the same 5,000 people and 7 MB in
  each upload, the eleventh commit held up other writes for 3 s, and the twelfth got 413, which no
  retry can cure. If both trees have 5,000 people whose names have 100 words, suggestions take 13 s.
  Anyone can join, and each member can keep 400 MiB of uploads in memory.
