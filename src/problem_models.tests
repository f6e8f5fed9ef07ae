// Compares the problems of drawn families with slow, plain models.
import ./facts { Sex }
import ./groups { Groups }
import ./invented { add_source, confirming, family_of, tree_of }
import ./life { Life }
import ./objections
import ./overlay { Overlay }
import ./plan
import ./problems { Problem, find_merge_problems, find_problems, merge_problems, problems_of }
import ./tree { PersonId, Tree }

// What one source says of someone, in years.
data Told { sex: Sex? = none, born: Int? = none, died: Int? = none }

fn Told.line(self, key: Str = "x") -> Text {
  sex = @sex.map(it => if it is :female { "f" } else { "m" }) else ""
  years = [@born, @died].map(year => year.map(it => "{it}") else "")
  "{key} | | | {sex} | {years.join(" | ")}"
}

// The tests draw a person's dates in steps of 8 or 30 years, so that rounding decides nothing.
type Step = Int where 0 <= it <= 20
data Drawn { sex: Sex?, born: Step?, died: Step? }

fn Drawn.told(self, step_years: Int = 8, first_year: Int = 1700) -> Told {
  Told {
    sex: @sex,
    born: @born.map(step => first_year + step_years * step),
    died: @died.map(step => first_year + step_years * step),
  }
}

// A woman with both dates, whose life is no problem by itself.
fn Drawn.whole_life(self) -> Told {
  born = 1710 + 30 * ((@born else 3) % 8)
  Told { sex: :female, born, died: born + 30 * ((@died else 2) % 5) }
}

// The first and last years of each life that the sources allow. It's empty if they give no dates.
fn lifetimes(told: [Told]) -> List<(Int, Int)> {
  (births, deaths) = (told.filter_map(it => it.born), told.filter_map(it => it.died))
  if deaths.is_empty() { return births.map(born => (born, born + 125)) }
  if births.is_empty() { return deaths.map(died => (died - 125, died)) }
  all = births.flat_map(born => deaths.map(died => (born, died)))
  in_order = all.filter(((born, died)) => born <= died)
  if in_order.is_empty() { all } else { in_order }
}

fn short_enough(all: [(Int, Int)]) -> List<(Int, Int)> {
  all.filter(((born, died)) => died - born <= 125)
}

// Whether one of the lives in `others` can be the mother, or else the partner, of one in `own`.
fn can_link(own: [(Int, Int)], others: [(Int, Int)], is_mother: Bool) -> Bool {
  own.any(((born, died)) => others.any(((other_born, other_died)) => {
    born <= other_died
      and if is_mother { 10 <= born - other_born <= 70 } else { other_born <= died }
  }))
}

test "a link is a problem, and rules a match out, just if no choice of the sources' dates allows it" (
  drawn: [(Drawn, Drawn); 2],
) {
  sources = drawn[..].map(((a, b)) => (a.whole_life(), b.whole_life()))
  is_mother = each(true, false)
  var tree = tree_of("a\nb")
  for (a, b) in sources {
    add_source(edit tree, "{a.line("a")}\n{b.line("b")}", [(0, 1), (1, 2)])
  }

  (own, others) = (lifetimes(sources.map(it => it.0)), lifetimes(sources.map(it => it.1)))
  family = family_of(if is_mother { "a | | | | | | b\nb" } else { "a | | | | | | | b\nb" })
  found = find_problems(tree, plan.plan_graft(family, confirming([(0, 1), (1, 2)]), tree))
  expect found.size
    == if can_link(short_enough(own), short_enough(others), is_mother) { 0 } else { 1 }

  // A life that's too long rules nothing out.
  planned = plan.plan_graft(family, confirming([(0, 1)]), tree)
  var overlay = Overlay.of_graft(tree, planned)
  objection = objections.objection_to(edit overlay, planned.ids[1], 2)
  expect (objection is none) == can_link(own, others, is_mother)
}

// The least that `measure` gives for any two people's years of birth, or none if one has no birth.
fn least(a: [Int], b: [Int], measure: fn(Int, Int) -> Int) -> Int? {
  try a.flat_map(one => b.map(other => measure(one, other))).min()
}

fn can_be_child(child: [Int], parent: [Int], oldest: Int) -> Bool {
  least(child, parent, (a, b) => if 10 <= a - b <= oldest { 0 } else { 1 }) != 1
}

// The ids are 1 for a grandfather, 2 for his child, and 3 to 6 for that parent's children.
test "three generations have just the problems that a plain reading of their births finds" (
  drawn: [[Drawn; 2]; 6],
) {
  born = drawn[..].map(sources => sources[..].filter_map(it => it.told().born))
  (sex, oldest, widest) = each(("f", 70, 60), ("m", 100, 90), ("", 100, 90))
  everyone = List.filled_by<(Size, Size)>(6, at => (at, at + 1))
  var tree = tree_of("1\n2\n3\n4\n5\n6")
  for (at, id) in everyone {
    for year in born[at] { add_source(edit tree, Told { born: year }.line(), [(0, id)]) }
  }

  lines =
    "1 | | | m\n2 | | | {sex} | | | 1" + [3, 4, 5, 6].map(id => "\n{id} | | | | | | 2").join("")
  planned = plan.plan_graft(family_of(lines), confirming(everyone), tree)
  found = find_problems(tree, planned)
  children = [3, 4, 5, 6].filter(id => can_be_child(born[id - 1], born[1], oldest))

  too_early = children.filter(id => {
    can_be_child(born[1], born[0], 100)
      and least(born[id - 1], born[0], (a, b) => if a - b >= 20 { 0 } else { 1 }) == 1
  })

  expect found.filter(it => it.kind is :grandparent_too_young).map(it => "{it.people}")
    == too_early.map(id => "[{id}, 2, 1]")

  gaps = children.flat_map(a => children.filter_map(b => years_apart(born[a - 1], born[b - 1])))
  apart = found.filter(it => it.kind is :children_too_far_apart)
  expect apart.size == if gaps.any(gap => gap > widest) { 1 } else { 0 }
  for problem in apart {
    [elder, younger, parent] = problem.people else panic("it names three people")
    expect parent == 2 and children.has(elder) and children.has(younger)
    expect years_apart(born[elder - 1], born[younger - 1]) == gaps.max()
    expect least(born[elder - 1], born[younger - 1], (a, b) => a - b) is some(lead) and lead < 0
  }

  // Once they're accepted, none is raised again.
  _ = tree.graft(invented.source, planned.additions)
  expect find_problems(tree, planned) == []
}

fn years_apart(one: [Int], other: [Int]) -> Int? { least(one, other, (a, b) => (a - b).abs()) }

// How one source gives a true date, and the year that another source gives in conflict with it.
data Blur { wording: Wording, error: Step? }
type Wording = unknown | day | year | about | before | after

fn Blur.true_date(self, year: Int) -> Text {
  match @wording {
    :unknown => ""
    :day => "{year}-06-15"
    :year => "{year}"
    :about => "about {year + 5}"
    :before => "before {year + 1}"
    :after => "after {year - 1}"
  }
}

fn Blur.wrong_date(self, year: Int) -> Text {
  years = 11 + 8 * (@error else return "")
  match @wording {
    :unknown => ""
    :day | :after => "{year - years}"
    :year | :about | :before => "{year + years}"
  }
}

type Reach = least | middling | most

fn Reach.between(self, low: Int, high: Int) -> Int { low + (high - low) * Int(self) / 2 }

test "a family that's within every limit has no problem, however vague or disputed its dates" (
  reach: [Reach; 7],
  blurs: [(Blur, Blur); 4],
) {
  mother = 1700 + reach[0].between(10, 100)
  elder = mother + reach[1].between(10, 70)
  younger = reach[2].between(elder, mother + 70)
  people: [(Str, Int, Int, Str)] = [
    ("grandfather | | | m", 1700, mother, ""),
    ("mother | | | f", mother, younger, "grandfather"),
    ("elder | | |", elder, elder, "mother"),
    ("younger | | |", younger, younger, "mother"),
  ]

  var right = "", wrong = ""
  for at, (start, born, last_seen, parent) in people {
    (birth, death) = blurs[at]
    died = reach[3 + at].between(last_seen, born + 125)
    right.add("{start} | {birth.true_date(born)} | {death.true_date(died)} | {parent}\n")
    wrong.add("{start} | {birth.wrong_date(born)} | {death.wrong_date(died)}\n")
  }

  // A wrong date may make someone two people, but that's all.
  (mistaken, real) = (family_of(wrong).people, family_of(right).people)
  never_met = [1, 2, 3, 4].filter(id => {
    Life.of([mistaken[id - 1].facts]).never_met(Life.of([real[id - 1].facts]))
  })

  expect problems_of(wrong, right, [(0, 1), (1, 2), (2, 3), (3, 4)])
    == never_met.map(id => "not_one_person [{id}]")
}

// Those of one of four people, whose parents and partner can only be later ones.
data Links { parents: [Bool; 3], has_partner: Bool }

// Without the `facts` or the `links`, as a source that says less would have them.
fn drawn_lines(drawn: [(Drawn, Links)], has_facts: [Bool], has_links: [Bool]) -> Text {
  List
    .filled_by(4, at => {
      (person, links) = drawn[at]

      // No two people share a year, so no two pairs of children tie for furthest apart.
      told = if has_facts[at] { person.told(first_year: 1700 + at) } else { Told {} }
      parents =
        [1, 2, 3].filter(other => other > at and links.parents[other - 1]).map(other => "{other}")
      partner = if links.has_partner and at < 3 { "{at + 1}" } else { "" }
      line = told.line("{at}")
      if has_links[at] { "{line} | {parents.join(" ")} | {partner}" } else { line }
    })
    .join("\n")
}

// A review only knows what the first tree has, and a merge also knows what the second has.
test "merging two trees raises what grafting one would, less the problems that it has by itself" (
  drawn: [(Drawn, Links); 4],
  has_facts: [Bool; 4],
  has_links: [Bool; 4],
) {
  first = drawn_lines(drawn, has_facts, has_links)
  second = drawn_lines(drawn, has_facts[..].map(has => not has), has_links[..].map(has => not has))
  confirmed = List.filled_by<(Size, PersonId)>(4, at => (at, at + 1))
  pairs = List.filled_by<(PersonId, PersonId)>(4, at => (at + 1, at + 5))

  found = Set.of(merge_problems([first, second], pairs).map(it => unordered(it)))
  one_way = Set.of(problems_of(first, second, confirmed).map(it => unordered(it)))
  other_way = Set.of(problems_of(second, first, confirmed).map(it => unordered(it)))
  expect found == one_way.intersection(other_way)
}

// The second source has the same family with less in it, and some of its people were confirmed.
test "merging in duplicates who say nothing new raises no problem again, in either order" (
  drawn: [(Drawn, Links); 4],
  has_facts: [Bool; 4],
  has_links: [Bool; 4],
  is_confirmed: [Bool; 4],
) {
  (full, less) =
    (drawn_lines(drawn, [true; 4], [true; 4]), drawn_lines(drawn, has_facts, has_links))
  (first, second) = each((full, less), (less, full))
  var tree = tree_of(first)
  confirmed = [0, 1, 2, 3].filter(at => is_confirmed[at]).map<(Size, PersonId)>(at => (at, at + 1))
  planned = plan.plan_graft(family_of(second), confirming(confirmed), tree)
  _ = tree.graft(invented.source, planned.additions)

  twice = [0, 1, 2, 3].filter(at => not is_confirmed[at])
  groups = Groups.of(twice.map<(PersonId, PersonId)>(at => (at + 1, planned.ids[at])))

  // Two copies of someone who died before their birth were never alive together.
  backward = twice.filter(at => {
    person = drawn[at].0
    has_facts[at] and person.born is some(born) and person.died is some(died) and died < born
  })

  expect find_merge_problems(tree, tree.merged(groups), groups)
    == backward.map(at => Problem { kind: :not_one_person, people: [at + 1] })
}

// The order of a child's parents depends on which source came first.
fn unordered(problem: Str) -> List<u8> { problem.bytes.sorted() }

// The slow, plain way.
fn are_two_people(one: [Told], other: [Told]) -> Bool {
  sexes = [one, other].map(told => Set.of(told.filter_map(it => it.sex)))
  if sexes.all(it => it.size == 1) and sexes[0] != sexes[1] { return true }

  (mine, theirs) = (lifetimes(one), lifetimes(other))
  not mine.is_empty()
    and not theirs.is_empty()
    and mine.all(a => theirs.all(b => a.1 < b.0 or b.1 < a.0))
}

// Each person has two sources, and the ids go in order.
fn tree_with(people: [List<Told>]) -> Tree {
  var tree = Tree()
  for at, told in people {
    add_source(edit tree, told[0].line(), [])
    add_source(edit tree, told[1].line(), [(0, at + 1)])
  }

  tree
}

fn called_not_one(found: [Problem]) -> List<List<PersonId>> {
  found.filter(it => it.kind is :not_one_person).map(it => it.people)
}

test "a graft warns just of those whose own facts would rule their match out" (
  sources: [Drawn; 2],
  drawn: Drawn,
) {
  step_years = each(8, 30)
  (shared, uploaded) = (sources[..].map(it => it.told(step_years)), drawn.told(step_years))
  (tree, family) = (tree_with([shared]), family_of(uploaded.line()))
  are_two = are_two_people(shared, [uploaded])
  found = find_problems(tree, plan.plan_graft(family, confirming([(0, 1)]), tree))
  expect called_not_one(found) == if are_two { [[1]] } else { [] }

  unconfirmed = plan.plan_graft(family, confirming([]), tree)
  expect called_not_one(find_problems(tree, unconfirmed)) == []
  var overlay = Overlay.of_graft(tree, unconfirmed)
  expect (objections.objection_to(edit overlay, 2, 1) is not none) == are_two
}

test "a merge warns once of each group that has two who can't be one" (drawn: [[Drawn; 2]; 5]) {
  step_years = each(8, 30)
  people = drawn[..].map(sources => sources[..].map(it => it.told(step_years)))
  (tree, groups) = (tree_with(people), Groups.of([(5, 3), (2, 4), (3, 1)]))
  expected = [[1, 3, 5][..], [2, 4]]
    .filter(
      ids => ids.any(a => ids.any(b => a < b and are_two_people(people[a - 1], people[b - 1])))
    )
    .map(ids => "[{ids[0]}]")
  expect called_not_one(find_merge_problems(tree, tree.merged(groups), groups)).map(it => "{it}")
    == expected
}
