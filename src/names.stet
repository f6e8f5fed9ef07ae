// Comparing the names of people and places, which records spell in many ways.
import text_search
import unicode
import ./sounds

pub type Likeness = same | similar | different

// A name without its case, accents or punctuation. Two names are the same if their `letters` are.
// Its `words` may lie within each other, so "O'Brien-Lund" has OBrienLund, OBrien, O, Brien and
// Lund. They're in order of where they start, and then the longest is first.
pub type Name { letters: List<Char>, pub readonly words: List<Word> }

// Some of a name's letters. Suggestions keep thousands of names at once, so this is small.
pub data Word {
  start: u32,
  end: u32,
  sound: Text,
  sound_hash: u32,  // This tells most sounds apart, without reading them.
  formal: u8?,      // A pet name has the same one as the name that it stands for.
  is_usual: Bool,   // It's a word if all punctuation parts words, except for apostrophes.
  is_initial: Bool,
}

// Returns none if there's nothing to compare, as in "?" or "Unknown".
pub fn Name.of(written: Str) -> Name? {
  if letters_of(written) is none { none } else { Name.for_search(written) }
}

// The letters of `Name.of(written)`, without the work of sounding its words.
pub fn letters_of(written: Str) -> Text? {
  letters = unicode.split_where(fold(written), c => gap_of(c) is not none).join("")
  if letters is "" | "unknown" | "unk" | "nn" { none } else { letters }
}

// A search takes any word for a name, so this is none only if it has no letters.
pub fn Name.for_search(written: Str) -> Name? {
  var letters = List<Char>(), gaps = List<(Size, Gap)>()
  for c in fold(written).chars {
    if gap_of(c) is some(gap) { gaps.push((letters.size, gap)) } else { letters.push(c) }
  }

  if letters.is_empty() { return none }
  gaps.push((letters.size, :space))

  var words = List<Word>()
  for narrowest in [Gap.punctuation, :space, :apostrophe] {
    var start = 0
    for (end, gap) in gaps {
      if end == start or Int(gap) < Int(narrowest) { continue }
      if not words.any(it => it.start == start and it.end == end) {
        words.push(Word(letters, start, end, is_usual: narrowest is :punctuation))
      }

      start = end
    }
  }

  words.sort_by(word => (word.start, -Int(word.end)))
  Name { letters, words }
}

// Invisible characters come with pasted text.
fn fold(written: Str) -> Text {
  unicode.split_where(text_search.fold(written), c => unicode.is_default_ignorable(c)).join("")
}

// The narrowest is first.
type Gap = apostrophe | punctuation | space

// Returns none for a part of a word.
fn gap_of(c: Char) -> Gap? {
  if c.is_space() { return :space }
  if c is '\'' | '’' { return :apostrophe }
  if unicode.is_punctuation_or_symbol(c) { :punctuation } else { none }
}

fn Word.new(letters: [Char], start: Size, end: Size, is_usual: Bool) -> Word {
  var word = ""
  for c in letters[start..end] { word.push_char(c) }
  sound = sounds.sound_of(word)

  // The O of O'Brien is no initial, or Olsen would be a spelling of it. Nor is a wide character, as
  // in Chinese, which is a whole name or syllable.
  is_initial = is_usual
    and letters[start..end] is [only]
    and unicode.is_letter(only)
    and unicode.char_width(only) == 1

  var sound_hash: u32 = 0
  for byte in sound.bytes { sound_hash = (sound_hash *% 31) +% u32(byte) }
  formal = sounds.formal_name_of(word, sound)
  Word { start: u32(start), end: u32(end), sound, sound_hash, formal, is_usual, is_initial }
}

pub fn Name.spelling(self, word: Word) -> [Char] { @letters[word.start..word.end] }

// Two names are similar if each word of one is like a word of the other, as "J. Smyth" is with
// "John Henry Smith".
pub fn Name.likeness(self, other: Name) -> Likeness {
  if @letters == other.letters {
    :same
  } else if @is_within(other) or other.is_within(self) {
    :similar
  } else {
    :different
  }
}

fn Name.is_within(self, other: Name) -> Bool {
  @is_made_of(word => other.has_word_like(word, @spelling(word)))
}

// Whether a search for this finds someone who has these `names`.
pub fn Name.finds(self, names: [Name]) -> Bool {
  @is_made_of(word => names.any(name => name.words.any(it => word.sounds_like(it))))
}

// Whether words that pass can be put end to end to spell the whole name. Two words never overlap in
// part, so taking the longest loses nothing.
fn Name.is_made_of(self, passes: fn(Word) -> Bool) -> Bool {
  var reached = 0
  for word in @words {
    if word.start == reached and passes(word) { reached = word.end }
  }

  reached == @letters.size
}

fn Word.sounds_like(self, other: Word) -> Bool {
  (@sound_hash == other.sound_hash and @sound == other.sound)
    or (@formal is not none and @formal == other.formal)
}

fn Name.has_word_like(self, word: Word, spelling: [Char]) -> Bool {
  @words.any(it => {
    it.sounds_like(word)
      or ((it.is_initial or word.is_initial) and @letters[it.start] == spelling[0])
  })
    or (spelling.size >= shortest_with_a_slip
      and @words.any(it => is_slip_of_the_pen(@spelling(it), spelling)))
}

// One letter makes a short name into another, as with Maria and Marta.
const shortest_with_a_slip = 6

// Whether one letter was added, lost or changed.
fn is_slip_of_the_pen(a: [Char], b: [Char]) -> Bool {
  (shorter, longer) = (min(a.size, b.size), max(a.size, b.size))
  if shorter < shortest_with_a_slip or longer - shorter > 1 { return false }

  var front = 0, back = 0
  while front < shorter and a[front] == b[front] { front += 1 }
  while front + back < shorter and a[a.size - 1 - back] == b[b.size - 1 - back] { back += 1 }
  front + back >= longer - 1
}
