import ./groups { Groups }
import ./invented { add_source, confirming, cousins_thornquists, family_of, thornquists, tree_of }
import ./kin { Link }

pub fn problems_of(shared: Str, uploaded: Str, confirmed: [(Size, PersonId)]) -> List<Text> {
  tree = tree_of(shared)
  planned = plan.plan_graft(family_of(uploaded), confirming(confirmed), tree)
  find_problems(tree, planned).map(problem => "{problem.kind} {problem.people}")
}

test "a fully matched family has no problems" {
  confirmed: List<(Size, PersonId)> = [(0, 6), (1, 3), (2, 1), (3, 2), (4, 4)]
  expect problems_of(thornquists, cousins_thornquists, confirmed) == []
}

test "a father who is left unmatched would be a second one" {
  expect problems_of(thornquists, cousins_thornquists, [(0, 6)])
    == ["too_many_parents [6, 3, 5, 7]"]
}

test "an upload's own mistakes are found" {
  uploaded = """
    a | | | f | 1850 | 1840
    b | | | m | 1900 |      |     | c
    c | | | f | 1820 | 1890
    d | | |   | 1905 |      | b c
    """
  expect problems_of("x", uploaded, []) == [
    "died_before_born [2]",
    "never_alive_together [3, 4]",
    "parent_too_young [5, 3]",
    "parent_too_old [5, 4]",
  ]
}

test "matching a grandson to his grandfather's father makes a loop" {
  shared = "son | | | | | | father\nfather"
  uploaded = "son\ngrandson | | | | | | son"
  expect problems_of(shared, uploaded, [(0, 1), (1, 2)]) == ["own_ancestor [1, 2, 1]"]
}

test "matching a wife with a daughter of the same name makes partners of a parent and child" {
  shared = "man\ndaughter | | | | | | man"
  uploaded = "man\nwife | | | | | | | man"
  expect problems_of(shared, uploaded, [(0, 1), (1, 2)]) == ["partner_is_parent [1, 2]"]
}

test "matching a father with a brother of the same name who died as a baby is a problem" {
  shared = "baby | John | | m | 1845 | 1846"
  uploaded = "father | John | | m\nchild | | | | | | father"
  expect problems_of(shared, uploaded, [(0, 1)]) == ["parent_too_young [2, 1]"]
}

test "a new fact can contradict relatives whom only the shared tree has" {
  shared = """
    child  | | |   | 1850 |      | parent father
    parent | | |   |      |      |               | father
    father | | | m | 1820 | 1855
    """
  expect problems_of(shared, "parent | | | m | 1860", [(0, 2)])
    == ["never_alive_together [2, 3]", "too_many_parents [1, 2, 3]", "parent_too_young [1, 2]"]
}

test "a problem that the shared tree already has isn't raised again, unless it grows" {
  shared = """
    child | | |   | 1850 | 1849 | one two
    one   | | | m | 1849
    two   | | | m
    """

  // By their dates, each child died before the other was born, so ruling out keeps them apart.
  expect problems_of(shared, shared, [(0, 1), (1, 2), (2, 3)]) == ["not_one_person [1]"]
  expect problems_of(shared, shared, [(0, 1), (1, 2)])
    == ["not_one_person [1]", "too_many_parents [1, 2, 3, 4]"]
  expect problems_of(shared, shared.replace("1850 | 1849", "|"), [(0, 1), (1, 2), (2, 3)]) == []
}

test "a new date can contradict a grandchild, a grandparent or a sibling in the shared tree" {
  line = "g | | | | G\np | | | | | | g\nc | | | | C | | p"
  (old_child, late_grandparent) =
    (line.replace("G", "").replace("C", "1850"), line.replace("G", "1900").replace("C", ""))
  expect problems_of(old_child, "g | | | | 1900", [(0, 1)]) == ["grandparent_too_young [3, 2, 1]"]
  expect problems_of(late_grandparent, "c | | | | | 1850", [(0, 3)])
    == ["grandparent_too_young [3, 2, 1]"]

  siblings = "m | | | f\na | | | | 1900 | | m\nb | | | | | | m"
  expect problems_of(siblings, "b | | | | 1800", [(0, 3)]) == ["children_too_far_apart [3, 2, 1]"]
}

test "children who are too far apart are raised again only for two who weren't before" {
  shared = "m | | | f\na | | | | 1800 | | m\nb | | | | 1870 | | m"
  (born, expected) =
    each(("1830", ""), ("1800", ""), ("1870", ""), ("1900", "children_too_far_apart [2, 4, 1]"))
  expect problems_of(shared, "m\nc | | | | {born} | | m", [(0, 1)]).join("") == expected
  expect problems_of(shared, "a | | | | 1800-01-01", [(0, 2)]) == []
  expect problems_of(shared.replace("| f", "|"), "m | | | f", [(0, 1)])
    == ["children_too_far_apart [2, 3, 1]"]
}

test "a child whose own dates or link are wrong doesn't hide or invent a gap" {
  twins = "m | | | f\na | | | | 1900 | 1800 | m\nb | | | | 1900 | | m"
  expect problems_of("x", twins, []) == ["died_before_born [3]"]

  three = "m | | | f | after 1700\na | | | | 1600 | | m\nb | | | | 1800 | | m\nc | | | | 1870 | | m"
  expect problems_of("x", three, [])
    == ["parent_too_young [3, 2]", "children_too_far_apart [4, 5, 2]"]
}

test "a child who was born long before a sibling or long after is too far from them either way" {
  expect problems_of("a | | | | 1700", "a | | | | 1900 | | m\nb | | | | 1800 | | m\nm", [(0, 1)])
    == ["not_one_person [1]", "children_too_far_apart [1, 2, 3]"]
}

test "years are rounded in the family's favor, to the day" {
  (lines, last_good, first_bad) = each(
    ("a | | | | 1800-01-01 | DAY", "1925-04-06", "1925-04-07"),
    ("g | | | | 1800-01-01\np | | | | | | g\nc | | | | DAY | | p", "1819-12-28", "1819-12-27"),
    ("m | | | f\na | | | | 1800-01-01 | | m\nb | | | | DAY | | m", "1860-02-16", "1860-02-17"),
    ("p\na | | | | 1800-01-01 | | p\nb | | | | DAY | | p", "1890-03-10", "1890-03-11"),
  )

  expect problems_of("x", lines.replace("DAY", last_good), []) == []
  expect problems_of("x", lines.replace("DAY", first_bad), []).size == 1
}

test "an omitted link is part of no problem" {
  tree = tree_of("x")
  family = family_of("g | | | | 1900\np | | | | | | g\na | | | | 1800 | | p\nb | | | | 1950 | | p")
  expect find_problems(tree, plan.plan_graft(family, confirming([]), tree)).size == 2

  omitted = Set.of([Link { person: 2, relation: :parent, relative: 1 }])
  expect find_problems(tree, plan.plan_graft(family, confirming([]), tree, omitted)) == []
}

test "a graft sees a merged parent as one person" {
  var tree = tree_of("ada | | | | | | dad\ndad | | | m")
  add_source(edit tree, "ada | | | | | | dad\ndad | | | m", [(0, 1)])
  invented.merge(edit tree, [(2, 3)])
  family = family_of("ada | | | | | | mum\nmum | | | f")
  expect find_problems(tree, plan.plan_graft(family, confirming([(0, 1)]), tree)) == []
}

test "someone who would be their own grandparent is only a loop" {
  expect problems_of("x", "a | | | | 1900 | | b\nb | | | | | | a", []) == ["own_ancestor [2, 3, 2]"]
}

// Each of `sources` is grafted with nobody confirmed, so the ids are the line numbers of them all.
pub fn merge_problems(sources: [Str], pairs: [(PersonId, PersonId)]) -> List<Text> {
  var tree = Tree()
  for lines in sources { add_source(edit tree, lines, []) }
  groups = Groups.of(pairs)
  find_merge_problems(tree, tree.merged(groups), groups).map(it => "{it.kind} {it.people}")
}

test "a merge brings each kind of problem, with the ids that would remain" {
  (first, second, pairs, expected) = each<(Str, Str, List<(PersonId, PersonId)>, Str)>(
    ("a | | | | | | b\nb", "b | | | | | | a\na", [(1, 4), (2, 3)], "own_ancestor [1, 2, 1]"),
    ("a | | | | 1850", "a | | | | | 1840", [(1, 2)], "not_one_person [1]; died_before_born [1]"),
    ("a | | | | 1700", "a | | | | | 1990", [(1, 2)], "not_one_person [1]; lived_too_long [1]"),
    (
      "a | | | | | | b\nb | | | m",
      "a | | | | | | c\nc | | | m",
      [(1, 3)],
      "too_many_parents [1, 2, 4]",
    ),
    ("a | | | | 1850", "a\nb | | | | 1700 | | a", [(1, 2)], "parent_too_young [3, 1]"),
    ("a | | | | 1850", "a | | | | | | b\nb | | | | 1700", [(1, 2)], "parent_too_old [1, 3]"),
    ("a | | | | | 1840", "a\nb | | | | 1850 | | a", [(1, 2)], "parent_already_dead [3, 1]"),
    ("b | | | | 1850 | | | a\na", "a | | | | | 1840", [(2, 3)], "never_alive_together [2, 1]"),
    ("a | | | | | | b\nb", "a | | | | | | | b\nb", [(1, 3), (2, 4)], "partner_is_parent [1, 2]"),
    (
      "g | | | | 1900\np | | | | | | g",
      "p\nc | | | | 1850 | | p",
      [(2, 3)],
      "grandparent_too_young [4, 2, 1]",
    ),
    (
      "p\na | | | | 1950 | | p",
      "p\nb | | | | 1800 | | p",
      [(1, 3)],
      "children_too_far_apart [4, 2, 1]",
    ),
  )

  expect merge_problems([first, second], pairs).join("; ") == expected
}

test "a merge doesn't raise a problem that its people have under the ids that they lose" {
  lines = each(
    "a | | | | 1850 | 1840\nb\nc",
    "a | | | | | | b c\nb | | | m\nc | | | m",
    "a | | | | 1700 | | b\nb | | | | 1850\nc",
    "a | | | | 1850 | | | b\nb | | | | | 1840\nc",
    "a | | | | | | b | b\nb\nc",
    "a | | | | 1900\nb | | | | | | a\nc | | | | 1850 | | b",
    "a\nb | | | | 1950 | | a\nc | | | | 1800 | | a",
  )

  expect problems_of("x", lines, []).size == 1
  pairs = List.filled_by<(PersonId, PersonId)>(3, at => (3 - at, 4 + at))
  expect merge_problems(["x\ny\nz", lines], pairs[each(0..3)..]) == []
}

test "a merge raises too many parents again only if the child gains one" {
  fathers = "a | | | | | | b c\nb | | | m\nc | | | m"
  other = "a | | | | | | d\nd"
  expect merge_problems([fathers, other], [(1, 4), (3, 5)]) == []
  expect merge_problems([fathers, other], [(1, 4)]) == ["too_many_parents [1, 2, 3, 5]"]
}
