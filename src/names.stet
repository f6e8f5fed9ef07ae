// Comparing the names of people and places, which records spell in many ways.
import ./words { Letters, Word }

pub type Likeness = same | similar | different

// A name without its case, accents or punctuation. Two names are the same if their `letters` are.
pub type Name { letters: List<Char>, pub readonly words: List<Word> }

fn Name.new(unsplit: Letters) -> Name {
  (letters, words) = unsplit.split()
  Name { letters, words }
}

// Returns none if there's nothing to compare, as in "?" or "Unknown".
pub fn Name.of(written: Str) -> Name? { Name(try known_letters(written)) }

// A search takes any word for a name, even "Unknown", so this is none only if it has no letters.
pub fn Name.for_search(written: Str) -> Name? { Name(try Letters.of(written)) }

// The letters of `Name.of(written)`, without the work of sounding its words.
pub fn letters_of(written: Str) -> Text? { (try known_letters(written)).text }

fn known_letters(written: Str) -> Letters? {
  letters = try Letters.of(written)
  if letters.text is "unknown" | "unk" | "nn" { none } else { letters }
}

pub fn Name.spelling(self, word: Word) -> [Char] { @letters[word.start..word.end] }

// Two names are similar if each word of one is like a word of the other, as "J. Smyth" is with
// "John Henry Smith".
pub fn Name.likeness(self, other: Name) -> Likeness {
  if @letters == other.letters {
    :same
  } else if @is_within(other) or other.is_within(self) {
    :similar
  } else {
    :different
  }
}

fn Name.is_within(self, other: Name) -> Bool {
  @is_made_of(word => other.has_word_like(word, @spelling(word)))
}

// Whether a search for this finds someone who has these `names`.
pub fn Name.finds(self, names: [Name]) -> Bool {
  @is_made_of(word => names.any(name => name.words.any(it => word.sounds_like(it))))
}

// Whether words that pass can be put end to end to spell the whole name. Two words never overlap in
// part, so taking the longest loses nothing.
fn Name.is_made_of(self, passes: fn(Word) -> Bool) -> Bool {
  var reached = 0
  for word in @words {
    if word.start == reached and passes(word) { reached = word.end }
  }

  reached == @letters.size
}

fn Name.has_word_like(self, word: Word, spelling: [Char]) -> Bool {
  @words.any(it => {
    it.sounds_like(word)
      or ((it.is_initial or word.is_initial) and @letters[it.start] == spelling[0])
  })
    or (spelling.size >= shortest_with_a_slip
      and @words.any(it => is_slip_of_the_pen(@spelling(it), spelling)))
}

// One letter makes a short name into another, as with Maria and Marta.
const shortest_with_a_slip = 6

// Whether one letter was added, lost or changed.
fn is_slip_of_the_pen(a: [Char], b: [Char]) -> Bool {
  (shorter, longer) = (min(a.size, b.size), max(a.size, b.size))
  if shorter < shortest_with_a_slip or longer - shorter > 1 { return false }

  var front = 0, back = 0
  while front < shorter and a[front] == b[front] { front += 1 }
  while front + back < shorter and a[a.size - 1 - back] == b[b.size - 1 - back] { back += 1 }
  front + back >= longer - 1
}
