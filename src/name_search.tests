import ./invented { tree_of }

fn name_of(written: Str) -> Name { Name.for_search(written) else panic("it has letters") }

fn search(tree: Tree, written: Str) -> List<PersonId> { find_people(tree, name_of(written), 0, 99) }

const words: [Str] = ["anne", "marie", "hans", "john", "wm", "bill", "molly", "paul"]
const gaps: [Str] = [" ", "-", "'", ""]

type Word = Int where 0 <= it <= 7
type Gap = Int where 0 <= it <= 3
type Drawn = List<(Word, Gap)> where 1 <= it.size <= 4

fn written(drawn: Drawn) -> Text {
  drawn.map(((word, gap)) => "{words[word]}{gaps[gap]}").join("")
}

test "a search finds those whom trying everyone would, from any id on" (
  people: [(Drawn, Drawn); 8],
  wanted: Drawn,
  after: Word,
  count: Word,
) {
  lines = List.filled_by(8, at => "{at} | {written(people[at].0)} | {written(people[at].1)}")
  (tree, name) = (tree_of(lines.join("\n")), name_of(written(wanted)))
  expected = tree.people.all().keys().filter(id => name.finds(tree.person(id).names_for_search()))
  expect search(tree, written(wanted)) == expected
  expect find_people(tree, name, after, count)
    == expected.filter(id => id > after).first_items(count)
}

test "a long name is found by any of its first eight words, with or without a later one" {
  gap = each(" ", "-", "'x-")
  eight = ["ab", "af", "ag", "ak", "al", "am", "an", "ap"].map(it => "{it}{gap}").join("")
  tree = tree_of("a | {eight} Rolf\nb | Ab Af Ag Ak Al Am An Ap")
  for word in eight.replace("'", "").replace("-", " ").words() {
    expect search(tree, word).has(1) and search(tree, "Rolf {word}") == [1]
  }

  expect search(tree, "Rolf") == []
}
