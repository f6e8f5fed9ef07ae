import ./invented { add_source, confirming, cousins_thornquists, family_of, thornquists, tree_of }
import ./groups { Groups }
import ./kin { Link }
import ./life { Life }
import ./objections

fn problems_of(shared: Str, uploaded: Str, confirmed: [(Size, PersonId)]) -> List<Text> {
  tree = tree_of(shared)
  planned = plan.plan_graft(family_of(uploaded), confirming(confirmed), tree)
  find_problems(tree, planned).map(problem => "{problem.kind} {problem.people}")
}

test "a fully matched family has no problems" {
  confirmed: List<(Size, PersonId)> = [(0, 6), (1, 3), (2, 1), (3, 2), (4, 4)]
  expect problems_of(thornquists, cousins_thornquists, confirmed) == []
}

test "a father who is left unmatched would be a second one" {
  expect problems_of(thornquists, cousins_thornquists, [(0, 6)])
    == ["too_many_parents [6, 3, 5, 7]"]
}

test "an upload's own mistakes are found" {
  uploaded = """
    a | | | f | 1850 | 1840
    b | | | m | 1900 |      |     | c
    c | | | f | 1820 | 1890
    d | | |   | 1905 |      | b c
    """
  expect problems_of("x", uploaded, []) == [
    "died_before_born [2]",
    "never_alive_together [3, 4]",
    "parent_too_young [5, 3]",
    "parent_too_old [5, 4]",
  ]
}

test "matching a grandson to his grandfather's father makes a loop" {
  shared = "son | | | | | | father\nfather"
  uploaded = "son\ngrandson | | | | | | son"
  expect problems_of(shared, uploaded, [(0, 1), (1, 2)]) == ["own_ancestor [1, 2, 1]"]
}

test "matching a wife with a daughter of the same name makes partners of a parent and child" {
  shared = "man\ndaughter | | | | | | man"
  uploaded = "man\nwife | | | | | | | man"
  expect problems_of(shared, uploaded, [(0, 1), (1, 2)]) == ["partner_is_parent [1, 2]"]
}

test "matching a father with a brother of the same name who died as a baby is a problem" {
  shared = "baby | John | | m | 1845 | 1846"
  uploaded = "father | John | | m\nchild | | | | | | father"
  expect problems_of(shared, uploaded, [(0, 1)]) == ["parent_too_young [2, 1]"]
}

test "a new fact can contradict relatives whom only the shared tree has" {
  shared = """
    child  | | |   | 1850 |      | parent father
    parent | | |   |      |      |               | father
    father | | | m | 1820 | 1855
    """
  expect problems_of(shared, "parent | | | m | 1860", [(0, 2)])
    == ["never_alive_together [2, 3]", "too_many_parents [1, 2, 3]", "parent_too_young [1, 2]"]
}

test "a problem that the shared tree already has isn't raised again, unless it grows" {
  shared = """
    child | | |   | 1850 | 1849 | one two
    one   | | | m | 1849
    two   | | | m
    """

  // By their dates, each child died before the other was born, so ruling out keeps them apart.
  expect problems_of(shared, shared, [(0, 1), (1, 2), (2, 3)]) == ["not_one_person [1]"]
  expect problems_of(shared, shared, [(0, 1), (1, 2)])
    == ["not_one_person [1]", "too_many_parents [1, 2, 3, 4]"]
  expect problems_of(shared, shared.replace("1850 | 1849", "|"), [(0, 1), (1, 2), (2, 3)]) == []
}

test "a new date can contradict a grandchild, a grandparent or a sibling in the shared tree" {
  line = "g | | | | G\np | | | | | | g\nc | | | | C | | p"
  (old_child, late_grandparent) =
    (line.replace("G", "").replace("C", "1850"), line.replace("G", "1900").replace("C", ""))
  expect problems_of(old_child, "g | | | | 1900", [(0, 1)]) == ["grandparent_too_young [3, 2, 1]"]
  expect problems_of(late_grandparent, "c | | | | | 1850", [(0, 3)])
    == ["grandparent_too_young [3, 2, 1]"]

  siblings = "m | | | f\na | | | | 1900 | | m\nb | | | | | | m"
  expect problems_of(siblings, "b | | | | 1800", [(0, 3)]) == ["children_too_far_apart [3, 2, 1]"]
}

test "children who are too far apart are raised again only for two who weren't before" {
  shared = "m | | | f\na | | | | 1800 | | m\nb | | | | 1870 | | m"
  (born, expected) =
    each(("1830", ""), ("1800", ""), ("1870", ""), ("1900", "children_too_far_apart [2, 4, 1]"))
  expect problems_of(shared, "m\nc | | | | {born} | | m", [(0, 1)]).join("") == expected
  expect problems_of(shared, "a | | | | 1800-01-01", [(0, 2)]) == []
  expect problems_of(shared.replace("| f", "|"), "m | | | f", [(0, 1)])
    == ["children_too_far_apart [2, 3, 1]"]
}

test "a child whose own dates or link are wrong doesn't hide or invent a gap" {
  twins = "m | | | f\na | | | | 1900 | 1800 | m\nb | | | | 1900 | | m"
  expect problems_of("x", twins, []) == ["died_before_born [3]"]

  three = "m | | | f | after 1700\na | | | | 1600 | | m\nb | | | | 1800 | | m\nc | | | | 1870 | | m"
  expect problems_of("x", three, [])
    == ["parent_too_young [3, 2]", "children_too_far_apart [4, 5, 2]"]
}

test "a child who was born long before a sibling or long after is too far from them either way" {
  expect problems_of("a | | | | 1700", "a | | | | 1900 | | m\nb | | | | 1800 | | m\nm", [(0, 1)])
    == ["not_one_person [1]", "children_too_far_apart [1, 2, 3]"]
}

test "years are rounded in the family's favor, to the day" {
  (lines, last_good, first_bad) = each(
    ("a | | | | 1800-01-01 | DAY", "1925-04-06", "1925-04-07"),
    ("g | | | | 1800-01-01\np | | | | | | g\nc | | | | DAY | | p", "1819-12-28", "1819-12-27"),
    ("m | | | f\na | | | | 1800-01-01 | | m\nb | | | | DAY | | m", "1860-02-16", "1860-02-17"),
    ("p\na | | | | 1800-01-01 | | p\nb | | | | DAY | | p", "1890-03-10", "1890-03-11"),
  )

  expect problems_of("x", lines.replace("DAY", last_good), []) == []
  expect problems_of("x", lines.replace("DAY", first_bad), []).size == 1
}

test "an omitted link is part of no problem" {
  tree = tree_of("x")
  family = family_of("g | | | | 1900\np | | | | | | g\na | | | | 1800 | | p\nb | | | | 1950 | | p")
  expect find_problems(tree, plan.plan_graft(family, confirming([]), tree)).size == 2

  omitted = Set.of([Link { person: 2, relation: :parent, relative: 1 }])
  expect find_problems(tree, plan.plan_graft(family, confirming([]), tree, omitted)) == []
}

test "a graft sees a merged parent as one person" {
  var tree = tree_of("ada | | | | | | dad\ndad | | | m")
  add_source(edit tree, "ada | | | | | | dad\ndad | | | m", [(0, 1)])
  invented.merge(edit tree, [(2, 3)])
  family = family_of("ada | | | | | | mum\nmum | | | f")
  expect find_problems(tree, plan.plan_graft(family, confirming([(0, 1)]), tree)) == []
}

test "someone who would be their own grandparent is only a loop" {
  expect problems_of("x", "a | | | | 1900 | | b\nb | | | | | | a", []) == ["own_ancestor [2, 3, 2]"]
}

// What one source says of a life. Its years are multiples of 30, so that rounding decides nothing.
type Thirties = Int where 0 <= it <= 4
data Told { start: Thirties, is_late: Bool, length: Thirties }

fn Told.born(self) -> Int {
  1710 + 30 * @start + (if @is_late { 90 } else { 0 })
}

fn Told.died(self) -> Int { @born() + 30 * @length }
fn Told.line(self, key: Str) -> Text { "{key} | | | f | {@born()} | {@died()}" }

// Each source's birth, with each source's death that isn't before it.
fn lives(told: [Told]) -> List<(Int, Int)> {
  told.flat_map(a => told.map(b => (a.born(), b.died()))).filter(((born, died)) => born <= died)
}

fn short_enough(all: [(Int, Int)]) -> List<(Int, Int)> {
  all.filter(((born, died)) => died - born <= 125)
}

// Whether one of the lives in `others` can be the mother, or else the partner, of one in `own`.
fn can_link(own: [(Int, Int)], others: [(Int, Int)], is_mother: Bool) -> Bool {
  own.any(((born, died)) => others.any(((other_born, other_died)) => {
    born <= other_died
      and if is_mother { 10 <= born - other_born <= 70 } else { other_born <= died }
  }))
}

test "a link is a problem, and rules a match out, just if no choice of the sources' dates allows it" (
  sources: [(Told, Told); 2],
) {
  is_mother = each(true, false)
  var tree = tree_of("a\nb")
  for (a, b) in sources {
    add_source(edit tree, "{a.line("a")}\n{b.line("b")}", [(0, 1), (1, 2)])
  }

  (own, others) = (lives(sources[..].map(it => it.0)), lives(sources[..].map(it => it.1)))
  family = family_of(if is_mother { "a | | | | | | b\nb" } else { "a | | | | | | | b\nb" })
  found = find_problems(tree, plan.plan_graft(family, confirming([(0, 1), (1, 2)]), tree))
  expect found.size
    == if can_link(short_enough(own), short_enough(others), is_mother) { 0 } else { 1 }

  // A life that's too long rules nothing out.
  planned = plan.plan_graft(family, confirming([(0, 1)]), tree)
  var overlay = Overlay(tree, planned)
  objection = objections.objection_to(edit overlay, planned.ids[1], 2)
  expect (objection is none) == can_link(own, others, is_mother)
}

// What two sources say of a birth. Its years are multiples of 8, so that rounding decides nothing.
type Eights = Int where 0 <= it <= 20
data Born { first: Eights?, second: Eights? }

fn Born.years(self) -> List<Int> { [@first, @second].filter_map(it => 1760 + 8 * try it) }

// The least that `measure` gives for any of their years, or none if one of the two has no birth.
fn least(a: Born, b: Born, measure: fn(Int, Int) -> Int) -> Int? {
  try a.years().flat_map(one => b.years().map(other => measure(one, other))).min()
}

fn can_be_child(child: Born, parent: Born, oldest: Int) -> Bool {
  least(child, parent, (a, b) => if 10 <= a - b <= oldest { 0 } else { 1 }) != 1
}

// The ids are 1 for a grandfather, 2 for his child, and 3 to 6 for that parent's children.
test "three generations have just the problems that a plain reading of their births finds" (
  born: [Born; 6],
) {
  (sex, oldest, widest) = each(("f", 70, 60), ("m", 100, 90), ("", 100, 90))
  everyone = List.filled_by<(Size, Size)>(6, at => (at, at + 1))
  var tree = tree_of("1\n2\n3\n4\n5\n6")
  for (at, id) in everyone {
    for year in born[at].years() { add_source(edit tree, "x | | | | {year}", [(0, id)]) }
  }

  lines =
    "1 | | | m\n2 | | | {sex} | | | 1" + [3, 4, 5, 6].map(id => "\n{id} | | | | | | 2").join("")
  planned = plan.plan_graft(family_of(lines), confirming(everyone), tree)
  found = find_problems(tree, planned)
  children = [3, 4, 5, 6].filter(id => can_be_child(born[id - 1], born[1], oldest))

  too_early = children.filter(id => {
    can_be_child(born[1], born[0], 100)
      and least(born[id - 1], born[0], (a, b) => if a - b >= 20 { 0 } else { 1 }) == 1
  })

  expect found.filter(it => it.kind is :grandparent_too_young).map(it => "{it.people}")
    == too_early.map(id => "[{id}, 2, 1]")

  gaps = children.flat_map(a => children.filter_map(b => years_apart(born[a - 1], born[b - 1])))
  apart = found.filter(it => it.kind is :children_too_far_apart)
  expect apart.size == if gaps.any(gap => gap > widest) { 1 } else { 0 }
  for problem in apart {
    [elder, younger, parent] = problem.people else panic("it names three people")
    expect parent == 2 and children.has(elder) and children.has(younger)
    expect years_apart(born[elder - 1], born[younger - 1]) == gaps.max()
    expect least(born[elder - 1], born[younger - 1], (a, b) => a - b) is some(lead) and lead < 0
  }

  // Once they're accepted, none is raised again.
  _ = tree.graft(invented.source, planned.additions)
  expect find_problems(tree, planned) == []
}

fn years_apart(one: Born, other: Born) -> Int? { least(one, other, (a, b) => (a - b).abs()) }

// How one source gives a true date, and the year that another source gives in conflict with it.
data Blur { wording: Wording, error: Eights? }
type Wording = unknown | day | year | about | before | after

fn Blur.true_date(self, year: Int) -> Text {
  match @wording {
    :unknown => ""
    :day => "{year}-06-15"
    :year => "{year}"
    :about => "about {year + 5}"
    :before => "before {year + 1}"
    :after => "after {year - 1}"
  }
}

fn Blur.wrong_date(self, year: Int) -> Text {
  years = 11 + 8 * (@error else return "")
  match @wording {
    :unknown => ""
    :day | :after => "{year - years}"
    :year | :about | :before => "{year + years}"
  }
}

type Reach = least | middling | most

fn Reach.between(self, low: Int, high: Int) -> Int { low + (high - low) * Int(self) / 2 }

test "a family that's within every limit has no problem, however vague or disputed its dates" (
  reach: [Reach; 7],
  blurs: [(Blur, Blur); 4],
) {
  mother = 1700 + reach[0].between(10, 100)
  elder = mother + reach[1].between(10, 70)
  younger = reach[2].between(elder, mother + 70)
  people: [(Str, Int, Int, Str)] = [
    ("grandfather | | | m", 1700, mother, ""),
    ("mother | | | f", mother, younger, "grandfather"),
    ("elder | | |", elder, elder, "mother"),
    ("younger | | |", younger, younger, "mother"),
  ]

  var right = "", wrong = ""
  for at, (start, born, last_seen, parent) in people {
    (birth, death) = blurs[at]
    died = reach[3 + at].between(last_seen, born + 125)
    right.add("{start} | {birth.true_date(born)} | {death.true_date(died)} | {parent}\n")
    wrong.add("{start} | {birth.wrong_date(born)} | {death.wrong_date(died)}\n")
  }

  // A wrong date may make someone two people, but that's all.
  (mistaken, real) = (family_of(wrong).people, family_of(right).people)
  never_met = [1, 2, 3, 4].filter(id => {
    Life.of([mistaken[id - 1].facts]).never_met(Life.of([real[id - 1].facts]))
  })

  expect problems_of(wrong, right, [(0, 1), (1, 2), (2, 3), (3, 4)])
    == never_met.map(id => "not_one_person [{id}]")
}

// Each of `sources` is grafted with nobody confirmed, so the ids are the line numbers of them all.
fn merge_problems(sources: [Str], pairs: [(PersonId, PersonId)]) -> List<Text> {
  var tree = Tree()
  for lines in sources { add_source(edit tree, lines, []) }
  groups = Groups.of(pairs)
  find_merge_problems(tree, tree.merged(groups), groups).map(it => "{it.kind} {it.people}")
}

test "a merge brings each kind of problem, with the ids that would remain" {
  (first, second, pairs, expected) = each<(Str, Str, List<(PersonId, PersonId)>, Str)>(
    ("a | | | | | | b\nb", "b | | | | | | a\na", [(1, 4), (2, 3)], "own_ancestor [1, 2, 1]"),
    ("a | | | | 1850", "a | | | | | 1840", [(1, 2)], "not_one_person [1]; died_before_born [1]"),
    ("a | | | | 1700", "a | | | | | 1990", [(1, 2)], "not_one_person [1]; lived_too_long [1]"),
    (
      "a | | | | | | b\nb | | | m",
      "a | | | | | | c\nc | | | m",
      [(1, 3)],
      "too_many_parents [1, 2, 4]",
    ),
    ("a | | | | 1850", "a\nb | | | | 1700 | | a", [(1, 2)], "parent_too_young [3, 1]"),
    ("a | | | | 1850", "a | | | | | | b\nb | | | | 1700", [(1, 2)], "parent_too_old [1, 3]"),
    ("a | | | | | 1840", "a\nb | | | | 1850 | | a", [(1, 2)], "parent_already_dead [3, 1]"),
    ("b | | | | 1850 | | | a\na", "a | | | | | 1840", [(2, 3)], "never_alive_together [2, 1]"),
    ("a | | | | | | b\nb", "a | | | | | | | b\nb", [(1, 3), (2, 4)], "partner_is_parent [1, 2]"),
    (
      "g | | | | 1900\np | | | | | | g",
      "p\nc | | | | 1850 | | p",
      [(2, 3)],
      "grandparent_too_young [4, 2, 1]",
    ),
    (
      "p\na | | | | 1950 | | p",
      "p\nb | | | | 1800 | | p",
      [(1, 3)],
      "children_too_far_apart [4, 2, 1]",
    ),
  )

  expect merge_problems([first, second], pairs).join("; ") == expected
}

test "a merge doesn't raise a problem that its people have under the ids that they lose" {
  lines = each(
    "a | | | | 1850 | 1840\nb\nc",
    "a | | | | | | b c\nb | | | m\nc | | | m",
    "a | | | | 1700 | | b\nb | | | | 1850\nc",
    "a | | | | 1850 | | | b\nb | | | | | 1840\nc",
    "a | | | | | | b | b\nb\nc",
    "a | | | | 1900\nb | | | | | | a\nc | | | | 1850 | | b",
    "a\nb | | | | 1950 | | a\nc | | | | 1800 | | a",
  )

  expect problems_of("x", lines, []).size == 1
  pairs = List.filled_by<(PersonId, PersonId)>(3, at => (3 - at, 4 + at))
  expect merge_problems(["x\ny\nz", lines], pairs[each(0..3)..]) == []
}

test "a merge raises too many parents again only if the child gains one" {
  fathers = "a | | | | | | b c\nb | | | m\nc | | | m"
  other = "a | | | | | | d\nd"
  expect merge_problems([fathers, other], [(1, 4), (3, 5)]) == []
  expect merge_problems([fathers, other], [(1, 4)]) == ["too_many_parents [1, 2, 3, 5]"]
}

// One of four people, whose parents and partner can only be later ones.
data Drawn { sex: Bool?, born: Eights?, died: Eights?, parents: [Bool; 3], has_partner: Bool }

// Without the `facts` or the `links`, as a source that says less would have them.
fn drawn_lines(drawn: [Drawn], has_facts: [Bool], has_links: [Bool]) -> Text {
  List
    .filled_by(4, at => {
      it = drawn[at]
      sex = it.sex.map(is_female => if is_female { "f" } else { "m" }) else ""

      // No two people share a year, so no two pairs of children tie for furthest apart.
      years = [it.born, it.died].map(year => year.map(n => "{1760 + 8 * n + at}") else "")
      parents =
        [1, 2, 3].filter(other => other > at and it.parents[other - 1]).map(other => "{other}")
      partner = if it.has_partner and at < 3 { "{at + 1}" } else { "" }
      facts = if has_facts[at] { "{sex} | {years.join(" | ")}" } else { "| |" }
      "{at} | | | {facts} | {if has_links[at] { "{parents.join(" ")} | {partner}" } else { "" }}"
    })
    .join("\n")
}

// A review only knows what the first tree has, and a merge also knows what the second has.
test "merging two trees raises what grafting one would, less the problems that it has by itself" (
  drawn: [Drawn; 4],
  has_facts: [Bool; 4],
  has_links: [Bool; 4],
) {
  first = drawn_lines(drawn, has_facts, has_links)
  second = drawn_lines(drawn, has_facts[..].map(has => not has), has_links[..].map(has => not has))
  confirmed = List.filled_by<(Size, PersonId)>(4, at => (at, at + 1))
  pairs = List.filled_by<(PersonId, PersonId)>(4, at => (at + 1, at + 5))

  found = Set.of(merge_problems([first, second], pairs).map(it => unordered(it)))
  one_way = Set.of(problems_of(first, second, confirmed).map(it => unordered(it)))
  other_way = Set.of(problems_of(second, first, confirmed).map(it => unordered(it)))
  expect found == one_way.intersection(other_way)
}

// The second source has the same family with less in it, and some of its people were confirmed.
test "merging in duplicates who say nothing new raises no problem again, in either order" (
  drawn: [Drawn; 4],
  has_facts: [Bool; 4],
  has_links: [Bool; 4],
  is_confirmed: [Bool; 4],
) {
  (full, less) =
    (drawn_lines(drawn, [true; 4], [true; 4]), drawn_lines(drawn, has_facts, has_links))
  (first, second) = each((full, less), (less, full))
  var tree = tree_of(first)
  confirmed = [0, 1, 2, 3].filter(at => is_confirmed[at]).map<(Size, PersonId)>(at => (at, at + 1))
  planned = plan.plan_graft(family_of(second), confirming(confirmed), tree)
  _ = tree.graft(invented.source, planned.additions)

  twice = [0, 1, 2, 3].filter(at => not is_confirmed[at])
  groups = Groups.of(twice.map<(PersonId, PersonId)>(at => (at + 1, planned.ids[at])))

  // Two copies of someone who died before their birth were never alive together.
  backward = twice.filter(at => {
    has_facts[at] and drawn[at].born is some(born) and drawn[at].died is some(died) and died < born
  })

  expect find_merge_problems(tree, tree.merged(groups), groups)
    == backward.map(at => Problem { kind: :not_one_person, people: [at + 1] })
}

// The order of a child's parents depends on which source came first.
fn unordered(problem: Str) -> List<u8> { problem.bytes.sorted() }

// What one source says of someone. Its years are multiples of 30, so that rounding decides nothing.
data Said { is_female: Bool?, born: Thirties?, died: Thirties? }

fn Said.birth(self) -> Int? { 1700 + 60 * try @born }
fn Said.death(self) -> Int? { 1760 + 90 * try @died }

fn Said.line(self) -> Text {
  sex = @is_female.map(it => if it { "f" } else { "m" }) else ""
  years = [@birth(), @death()].map(year => year.map(it => "{it}") else "")
  "x | | | {sex} | {years.join(" | ")}"
}

// The first and last years of each life that the sources allow. It's empty if they give no dates.
fn lifetimes(said: [Said]) -> List<(Int, Int)> {
  (births, deaths) = (said.filter_map(it => it.birth()), said.filter_map(it => it.death()))
  if deaths.is_empty() { return births.map(born => (born, born + 125)) }
  if births.is_empty() { return deaths.map(died => (died - 125, died)) }
  all = births.flat_map(born => deaths.map(died => (born, died)))
  in_order = all.filter(((born, died)) => born <= died)
  if in_order.is_empty() { all } else { in_order }
}

// The slow, plain way.
fn are_two_people(one: [Said], other: [Said]) -> Bool {
  sexes = [one, other].map(said => Set.of(said.filter_map(it => it.is_female)))
  if sexes.all(it => it.size == 1) and sexes[0] != sexes[1] { return true }

  (mine, theirs) = (lifetimes(one), lifetimes(other))
  not mine.is_empty()
    and not theirs.is_empty()
    and mine.all(a => theirs.all(b => a.1 < b.0 or b.1 < a.0))
}

// Each person has two sources, and the ids go in order.
fn tree_with(people: [[Said; 2]]) -> Tree {
  var tree = Tree()
  for at, said in people {
    add_source(edit tree, said[0].line(), [])
    add_source(edit tree, said[1].line(), [(0, at + 1)])
  }

  tree
}

fn called_not_one(found: [Problem]) -> List<List<PersonId>> {
  found.filter(it => it.kind is :not_one_person).map(it => it.people)
}

test "a graft warns just of those whose own facts would rule their match out" (
  shared: [Said; 2],
  uploaded: Said,
) {
  (tree, family) = (tree_with([shared]), family_of(uploaded.line()))
  are_two = are_two_people(shared, [uploaded])
  found = find_problems(tree, plan.plan_graft(family, confirming([(0, 1)]), tree))
  expect called_not_one(found) == if are_two { [[1]] } else { [] }

  unconfirmed = plan.plan_graft(family, confirming([]), tree)
  expect called_not_one(find_problems(tree, unconfirmed)) == []
  var overlay = Overlay(tree, unconfirmed)
  expect (objections.objection_to(edit overlay, 2, 1) is not none) == are_two
}

test "a merge warns once of each group that has two who can't be one" (people: [[Said; 2]; 5]) {
  (tree, groups) = (tree_with(people), Groups.of([(5, 3), (2, 4), (3, 1)]))
  expected = [[1, 3, 5][..], [2, 4]]
    .filter(
      ids => ids.any(a => ids.any(b => a < b and are_two_people(people[a - 1], people[b - 1])))
    )
    .map(ids => "[{ids[0]}]")
  expect called_not_one(find_merge_problems(tree, tree.merged(groups), groups)).map(it => "{it}")
    == expected
}
