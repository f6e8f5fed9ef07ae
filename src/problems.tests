import ./invented { add_source, confirming, cousins_thornquists, family_of, thornquists, tree_of }
import ./objections

fn problems_of(shared: Str, uploaded: Str, confirmed: [(Size, PersonId)]) -> List<Text> {
  tree = tree_of(shared)
  planned = plan.plan_graft(family_of(uploaded), confirming(confirmed), tree)
  find_problems(tree, planned).map(problem => "{problem.kind} {problem.people}")
}

test "a fully matched family has no problems" {
  confirmed: List<(Size, PersonId)> = [(0, 6), (1, 3), (2, 1), (3, 2), (4, 4)]
  expect problems_of(thornquists, cousins_thornquists, confirmed) == []
}

test "a father who is left unmatched would be a second one" {
  expect problems_of(thornquists, cousins_thornquists, [(0, 6)])
    == ["too_many_parents [6, 3, 5, 7]"]
}

test "an upload's own mistakes are found" {
  uploaded = """
    a | | | f | 1850 | 1840
    b | | | m | 1900 |      |     | c
    c | | | f | 1820 | 1890
    d | | |   | 1905 |      | b c
    """
  expect problems_of("x", uploaded, []) == [
    "died_before_born [2]",
    "never_alive_together [3, 4]",
    "parent_too_young [5, 3]",
    "parent_too_old [5, 4]",
  ]
}

test "matching a grandson to his grandfather's father makes a loop" {
  shared = "son | | | | | | father\nfather"
  uploaded = "son\ngrandson | | | | | | son"
  expect problems_of(shared, uploaded, [(0, 1), (1, 2)]) == ["own_ancestor [1, 2, 1]"]
}

test "matching a wife with a daughter of the same name makes partners of a parent and child" {
  shared = "man\ndaughter | | | | | | man"
  uploaded = "man\nwife | | | | | | | man"
  expect problems_of(shared, uploaded, [(0, 1), (1, 2)]) == ["partner_is_parent [1, 2]"]
}

test "matching a father with a brother of the same name who died as a baby is a problem" {
  shared = "baby | John | | m | 1845 | 1846"
  uploaded = "father | John | | m\nchild | | | | | | father"
  expect problems_of(shared, uploaded, [(0, 1)]) == ["parent_too_young [2, 1]"]
}

test "a new fact can contradict relatives whom only the shared tree has" {
  shared = """
    child  | | |   | 1850 |      | parent father
    parent | | |   |      |      |               | father
    father | | | m | 1820 | 1855
    """
  expect problems_of(shared, "parent | | | m | 1860", [(0, 2)])
    == ["never_alive_together [2, 3]", "too_many_parents [1, 2, 3]", "parent_too_young [1, 2]"]
}

test "a problem that the shared tree already has isn't raised again, unless it grows" {
  shared = """
    child | | |   | 1850 | 1849 | one two
    one   | | | m | 1849
    two   | | | m
    """
  expect problems_of(shared, shared, [(0, 1), (1, 2), (2, 3)]) == []
  expect problems_of(shared, shared, [(0, 1), (1, 2)]) == ["too_many_parents [1, 2, 3, 4]"]
}

// What one source says of a life. Its years are multiples of 30, so that rounding decides nothing.
type Thirties = Int where 0 <= it <= 4
data Told { start: Thirties, is_late: Bool, length: Thirties }

fn Told.born(self) -> Int {
  1710 + 30 * @start + (if @is_late { 90 } else { 0 })
}

fn Told.died(self) -> Int { @born() + 30 * @length }
fn Told.line(self, key: Str) -> Text { "{key} | | | f | {@born()} | {@died()}" }

// Each source's birth, with each source's death that isn't before it.
fn lives(told: [Told]) -> List<(Int, Int)> {
  told.flat_map(a => told.map(b => (a.born(), b.died()))).filter(((born, died)) => born <= died)
}

// Whether one of the lives in `others` can be the mother, or else the partner, of one in `own`.
fn can_link(own: [(Int, Int)], others: [(Int, Int)], is_mother: Bool) -> Bool {
  own.any(((born, died)) => others.any(((other_born, other_died)) => {
    born <= other_died
      and if is_mother { 10 <= born - other_born <= 70 } else { other_born <= died }
  }))
}

test "a link is a problem, and rules a match out, just if no choice of the sources' dates allows it" (
  sources: [(Told, Told); 2],
) {
  is_mother = each(true, false)
  var tree = tree_of("a\nb")
  for (a, b) in sources {
    add_source(edit tree, "{a.line("a")}\n{b.line("b")}", [(0, 1), (1, 2)])
  }

  (own, others) = (lives(sources[..].map(it => it.0)), lives(sources[..].map(it => it.1)))
  family = family_of(if is_mother { "a | | | | | | b\nb" } else { "a | | | | | | | b\nb" })
  found = find_problems(tree, plan.plan_graft(family, confirming([(0, 1), (1, 2)]), tree))
  expect found.size == if can_link(own, others, is_mother) { 0 } else { 1 }

  planned = plan.plan_graft(family, confirming([(0, 1)]), tree)
  var overlay = Overlay(tree, planned)
  objection = objections.objection_to(edit overlay, planned.ids[1], 2)
  expect (objection is none) == can_link(own, others, is_mother)
}
