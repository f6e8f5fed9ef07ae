import text_search
import unicode
import ./search_keys
import ./sounds { formal_names }

fn likeness(a: Str, b: Str) -> Likeness? { (try Name.of(a)).likeness(try Name.of(b)) }

test "names are compared by letters, by sound and by word" {
  (a, b, expected) = each(
    ("Østerfell", "OSTERFELL", Likeness.same),
    ("Zoë O'Marrow", "zoe omarrow", :same),
    ("van Dyle", "Vandyle", :same),
    ("Ирина", "ирина", :same),
    ("Ann", "Ann\u{200b}", :same),
    ("\u{feff}Ann", "A\u{2060}n\u{200d}n", :same),
    ("Thornquist", "Tornqvist", :similar),
    ("Schmidt", "Smyth", :similar),
    ("Catherine", "Kathryn", :similar),
    ("Peggy", "Margarethe", :similar),
    ("Molly", "Mollie", :similar),
    ("Kate", "Cate", :similar),
    ("Eliza", "Elisa", :similar),
    ("Lucy", "Lucie", :similar),
    ("Marrowby", "Barrowby", :similar),
    ("Наталья", "Наталия", :similar),
    ("И.", "Иван", :similar),
    ("Анна", "Ана", :similar),
    ("婷婷", "婷", :similar),
    ("J. H.", "John Henry", :similar),
    ("Maria", "Anna Maria", :similar),
    ("Lindmere", "Lindmere, North Fells", :similar),
    ("J.H.", "John Henry", :similar),
    ("O'Brien", "Brien", :similar),
    ("O'Brien", "Olsen", :different),
    ("St Mary's", "Stockholm", :different),
    ("Anne-Marie", "Anne-Sophie", :different),
    ("Maria", "Marta", :different),
    ("Anna Maria", "Anna Sophia", :different),
    ("van Dyle", "van Berg", :different),
    ("Ward 1", "Ward 11", :different),
    ("Ирина", "Ольга", :different),
    ("Анна", "Инна", :different),
    ("李", "王", :different),
    ("林", "林田", :different),
    ("一郎", "三郎", :different),
    ("민준", "민중", :different),
  )

  expect likeness(a, b) == expected and likeness(b, a) == expected
}

test "the end of a long address counts" {
  church = "Church of St Mary the Virgin, High Street"
  expect likeness("{church}, Oxford", "{church}, Lindmere") == :different
  expect likeness("{church}, Lindmere, North Fells", "Lindmere") == :similar
}

expect Name.of("?") is none and Name.of("- -") is none and Name.of("\u{200b}") is none

test "only three words mean that a name is unknown, and only by themselves" {
  for written in ["Unknown", "[unknown]", "UNK.", "NN", "N.N.", "n. n."] {
    expect Name.of(written) is none and letters_of(written) is none
    expect Name.for_search(written) is not none
  }

  for written in ["N.", "NNN", "Unkel", "Unbekannt", "Unknown Smith", "Infant"] {
    expect Name.of(written) is not none
  }
}

// The slow, plain way. It may be empty, or a word for unknown.
fn plain_letters(written: Str) -> List<Char> {
  text_search.fold(written).char_list().filter(c => {
    not (c.is_space() or unicode.is_punctuation_or_symbol(c) or unicode.is_default_ignorable(c))
  })
}

test "a name's letters are the same by either way to them" (written: Text) {
  expect (Name.for_search(written)?.letters else []) == plain_letters(written)
  expect letters_of(written).map(it => it.char_list()) == Name.of(written)?.letters
}

test "likeness is mutual, and a name is the same as itself" (a: Text, b: Text) {
  expect likeness(a, b) == likeness(b, a)
  expect likeness(a, a) is some(:same) | none
}

// Every pet name, the names that they stand for, and some that are neither.
const given_names =
  formal_names.keys() + formal_names.values() + ["nelly", "lucy", "nancy", "carl", "rosa", "otto"]

test "a name is like itself in any spelling that doesn't change its sound" {
  (from, to) = each(
    ("y", "ie"),
    ("y", "ey"),
    ("y", "i"),
    ("ie", "y"),
    ("ll", "l"),
    ("n", "nn"),
    ("ta", "tha"),
    ("te", "the"),
    ("to", "tho"),
    ("ka", "ca"),
    ("z", "s"),
    ("w", "v"),
  )

  for name in given_names {
    respelled = name.replace(from, to)
    expect likeness(name, respelled) is some(:same | :similar)
  }
}

// Otherwise the index would hide someone from a search.
test "names that sound alike have the same search key" {
  names = (given_names + ["paul", "tim", "jane"]).filter_map(name => Name.of(name))
  for a in names {
    for b in names {
      if a.finds([b]) { expect search_keys.to_index(a) == search_keys.to_index(b) }
    }
  }
}

type Letter = Int where 0 <= it <= 3
type Spelling = List<Letter> where it.size <= 4

// These have no rule of spelling in Latin, and take one, two or three bytes each.
const alphabets = ["bgkl", "бгрт", "βγρλ", "աբշռ", "ⰱⰳⰽⰾ"]

test "two words are as alike in one alphabet as in another" (
  front: Spelling,
  one: Letter?,
  other: Letter?,
  back: Spelling,
) {
  found = alphabets[..].map(alphabet => {
    words = [one, other][..].map(middle => {
      letters = front + (middle.map(it => List.filled(1, it)) else []) + back
      letters.map(at => "{alphabet.char_list()[at]}").join("")
    })

    likeness(words[0], words[1])
  })

  expect found.all(it => it == found[0])
}

type WordCount = Int where 0 <= it <= 40  // With this many, a place is near its 200 bytes.

test "a word counts wherever it is in a place" (before: WordCount, after: WordCount) {
  (front, back) = ("x ".repeat(before), " y".repeat(after))
  (here, there) = ("{front}Lindmere{back}", "{front}Oxford{back}")
  expect likeness(here, there) == :different
  expect likeness(here, "Lyndmere") == :similar and likeness(there, "Lyndmere") == :different
}

// Each has another spelling, and none is like another part.
const parts: [(Str, Str)] = [
  ("anne", "ana"),
  ("marie", "maria"),
  ("hans", "hanz"),
  ("peter", "petter"),
  ("brien", "brian"),
  ("o", "o"),
]

const marks: [Str] = ["-", "'", "’", "\u{b4}", ".", "/", "\u{2010}", ".-"]

type Part = Int where 0 <= it <= 5
type Mark = Int where 0 <= it <= 7
type Pieces = List<(Part, Mark)> where 2 <= it.size <= 4

fn punctuated(pieces: Pieces) -> Text {
  pieces.map(((part, mark)) => "{parts[part].0}{marks[mark]}").join("")
}

fn respelled(pieces: Pieces, is_joined: Bool) -> Text {
  pieces.map(((part, _)) => parts[part].1).join(if is_joined { "" } else { " " })
}

fn is_found(wanted: Str, written: Str) -> Bool {
  Name.of(wanted) is some(one) and Name.of(written) is some(other) and one.finds([other])
}

test "punctuation is read as a space and as nothing, on either side" (
  first: Pieces,
  second: Pieces,
  are_joined: (Bool, Bool),
) {
  written = "{punctuated(first)} {punctuated(second)}"
  plain = "{respelled(second, are_joined.0)} {respelled(first, are_joined.1)}"
  expect is_found(plain, written) and is_found(written, plain)
  expect likeness(written, plain) is some(:same | :similar)

  for word in plain.words() {
    expect is_found(word, written) and likeness(word, written) == :similar
  }

  // Every part still has to be there.
  longer = "gulliver{marks[second[0].1]}{punctuated(first)}"
  expect not is_found(longer, plain) and likeness(longer, "{plain} wulfstan") == :different
}
