import ./dismissals { Dismissals }
import ./facts { Facts, Field }
import ./family { Family, Listing }
import ./invented { add_source, confirming, family_of, tree_of }
import ./likely_pairs
import ./look_alike_model { Drawn, lines_of, look_alike }
import ./matches { Matches }
import ./plan
import ./state { Progress, Upload }
import ./suggestion_search

fn preview_of(tree: Tree, family: Family, matches: Matches) -> Preview {
  upload = Upload { title: "Bible", uploaded_at: Moment.epoch(), family: Frozen.of(family) }
  preview_graft(tree, Graft { id: "id", owner: "ann", upload, progress: Progress { matches } })
}

test "look-alikes follow the suggestions, with no repeats and five at most in all" {
  strangers =
    List.filled_by(6, i => "{i} | Ada | Keld | | 1850 | | {if i == 2 { "dad" } else { "" }}")
  tree = tree_of("dad\n{strangers.join("\n")}\nadda | Adda | Keld | | | | dad")
  family = family_of("dad\nada | Ada | Keld | | 1850 | | dad")
  var matches = confirming([(0, 1)])
  expect preview_of(tree, family, matches).added[0].may_be == [4, 8, 2, 3, 5]
  matches.reject(1, 4)
  matches.reject(1, 2)
  expect preview_of(tree, family, matches).added[0].may_be == [8, 3, 5, 6, 7]
}

test "one source has to give all three facts of a look-alike" {
  var tree = tree_of("ada | Ada | Keld | | 1850")
  add_source(edit tree, "ada | Ada | Vell | | 1860", [(0, 1)])
  family = family_of("""
    a | Ada  | Keld | | 1850
    b | Ada  | Vell | | 1860
    c | Ada  | Keld | | 1860
    d | Ad   | Akeld| | 1850
    e | Keld | Ada  | | 1850
    """)
  expect preview_of(tree, family, Matches()).added.map(it => it.may_be.size) == [1, 1, 0, 0, 0]
}

type Choice = Int where 0 <= it <= 6

fn with_dad(drawn: [Drawn]) -> Text { "dad\n" + lines_of(drawn, relative: "dad") }

test "may_be agrees with a plain search of every record in the shared tree" (
  first: [Drawn; 7],
  second: [Drawn; 7],
  uploaded: [Drawn; 7],
  confirmed: (Choice, Choice)?,
  rejected: List<(Choice, Choice)>,
) {
  var tree = tree_of(with_dad(first)), matches = confirming([(0, 1)])
  add_source(edit tree, with_dad(second), List.filled_by<(Size, Size)>(8, at => (at, at + 1)))
  if confirmed is some((mine, theirs)) { matches.confirm(mine + 1, theirs + 2) }
  for (mine, theirs) in rejected { matches.reject(mine + 1, theirs + 2) }

  family = family_of(with_dad(uploaded))
  found = suggestion_search.suggest(family, matches, tree, plan.plan_graft(family, matches, tree))
  for added in preview_of(tree, family, matches).added {
    position = family.position_of(added.person, "person")
    var expected = found.suggested.filter(it => it.position == position).map(it => it.shared)
    for (id, person) in tree.people.all().to_list() {
      if matches.rejected.has((position, id)) or matches.confirmed_as.has(id) { continue }
      if person.records.any(it => look_alike(family.people[position].facts, it.listing.facts)) {
        expected.push_unique(id)
      }
    }

    expect added.may_be == expected.first_items(5)
  }
}

// Each has a number for its letters and one for its sound, or 0 if it's unknown.
const spellings: [(Str, Int, Int)] = [
  ("John", 1, 1),
  ("JÖHN", 1, 1),
  ("Jane", 2, 1),
  ("J.", 3, 1),
  ("Paris", 4, 2),
  ("?", 0, 0),
  ("", 0, 0),
]

const name_fields: [Field] = [:given, :surname, :birth_place, :death_place]

fn spelled(choice: Choice) -> facts.Label? {
  written = spellings[choice].0
  if written.is_empty() { none } else { written }
}

// The dates differ, but never conflict.
fn family_spelled(choices: [Choice; 4]) -> Family {
  told = Facts {
    given: spelled(choices[0]),
    surname: spelled(choices[1]),
    born: invented.date("about 185{choices[0]}"),
    birth_place: spelled(choices[2]),
    death_place: spelled(choices[3]),
  }

  Family { people: [Listing { key: "key", facts: told }] }
}

test "each name or place that differs from a source's is shown once, as a conflict or a variant" (
  sources: [[Choice; 4]; 2],
  uploaded: [Choice; 4],
) {
  var tree = tree_of("key")
  matches = confirming([(0, 1)])
  for told in sources {
    _ = tree.graft(invented.source, plan.plan_graft(family_spelled(told), matches, tree).additions)
  }

  var alike = List<Conflict>(), unlike = List<Conflict>()
  for at, field in name_fields {
    for count, told in sources {
      (mine, theirs) = (spellings[uploaded[at]], spellings[told[at]])
      if mine.1 == 0 or theirs.1 == 0 or mine.1 == theirs.1 { continue }
      edit list = if mine.2 == theirs.2 { alike } else { unlike }
      list.push(Conflict { field, uploaded: mine.0, shared: theirs.0, source: count + 2 })
    }
  }

  confirmed = preview_of(tree, family_spelled(uploaded), matches).merged[0]
  expect confirmed.conflicts == unlike and confirmed.variants == alike
}

// The first four say that a name is unknown, and the rest are names.
const unknowns: [Str] = ["Unknown", "[UNK.]", "N.N.", "n. n.", "Unkel", "Ann", "Ann"]

// Dad and two children, with the same births in every source.
fn family_with(choices: [[Choice; 4]; 2], has_question_marks: Bool) -> Family {
  var family = family_of("dad\na | | | | 1850 | | dad\nb | | | | 1860")
  for at, chosen in choices {
    written = chosen[..].map(it => if has_question_marks and it < 4 { "?" } else { unknowns[it] })
    edit told = family.people[at + 1].facts
    told.given = written[0]
    told.surname = written[1]
    told.birth_place = written[2]
    told.death_place = written[3]
  }

  family
}

// All that's made of two uploads' names, before and after their children are confirmed.
fn judgments(shared: Family, uploaded: Family) -> List<Text> {
  var tree = Tree()
  _ = tree.graft(invented.source, plan.plan_graft(shared, Matches(), tree).additions)

  var found = List<Text>()
  for matches in [confirming([(0, 1)]), confirming([(0, 1), (1, 2), (2, 3)])] {
    planned = plan.plan_graft(uploaded, matches, tree)
    found.extend(
      suggestion_search.suggest(uploaded, matches, tree, planned).suggested.map(it => "{it.clues}")
    )
    shown = preview_of(tree, uploaded, matches)
    found.extend(shown.added.map(it => "may be {it.may_be}"))
    found.extend(shown.merged.map(it => "conflicts {it.conflicts}, variants {it.variants}"))

    var after = copy tree
    _ = after.graft(invented.source, planned.additions)
    found.push("duplicates {likely_pairs.find_pairs(after, Dismissals(), (0, 0), 9).pairs}")
    for person in after.people.all().values() {
      found.extend(cards.facts_of(person).map((field, told) => "{field} {told.in_conflict}"))
    }
  }

  found
}

test "a word for an unknown name or place counts just as a question mark does" (
  shared: [[Choice; 4]; 2],
  uploaded: [[Choice; 4]; 2],
) {
  expect judgments(family_with(shared, false), family_with(uploaded, false))
    == judgments(family_with(shared, true), family_with(uploaded, true))
}
