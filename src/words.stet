// Splitting a written name into its letters and its words.
import text_search
import unicode
import ./sounds

// A name without its case, accents, punctuation or invisible characters. Each of the `gaps` has the
// number of letters before it, and the last is at the end.
pub type Letters { pub readonly text: Text, gaps: List<(Size, Gap)> }

// The narrowest is first.
type Gap = apostrophe | punctuation | space

// Returns none if it has no letters.
pub fn Letters.of(written: Str) -> Letters? {
  var text = "", count = 0, gaps = List<(Size, Gap)>()
  for c in text_search.fold(written).chars {
    if unicode.is_default_ignorable(c) { continue }  // These come with pasted text.
    if gap_of(c) is some(gap) {
      gaps.push((count, gap))
    } else {
      text.push_char(c)
      count += 1
    }
  }

  if count == 0 { return none }
  gaps.push((count, :space))
  Letters { text, gaps }
}

// Returns none for a part of a word.
fn gap_of(c: Char) -> Gap? {
  if c.is_space() { return :space }
  if c is '\'' | '’' { return :apostrophe }
  if unicode.is_punctuation_or_symbol(c) { :punctuation } else { none }
}

// The ways to split a name, each with the narrowest gap that ends a word. A word that several of
// them give is kept from the first, so `main` has to come first for all of its words to be marked.
table Split | narrowest: Gap {
  main      | :punctuation  // "O'Brien-Lund" gives OBrien and Lund,
  coarse    | :space        // OBrienLund,
  fine      | :apostrophe   // or O, Brien and Lund.
}

// Returns the letters, and the words of every split as ranges of them. Words may lie within each
// other. They're in order of where they start, and then the longest is first.
pub fn Letters.split(self) -> (List<Char>, List<Word>) {
  var words = List<Word>()
  letters = @text.char_list()
  for split in Split.all {
    var start = 0
    for (end, gap) in @gaps {
      if end == start or Int(gap) < Int(split.narrowest) { continue }
      if not words.any(it => it.start == start and it.end == end) {
        words.push(Word(letters, start, end, is_in_main_split: split is :main))
      }

      start = end
    }
  }

  words.sort_by(word => (word.start, -Int(word.end)))
  (letters, words)
}

// Some of a name's letters. Suggestions keep thousands of names at once, so this is small.
pub data Word {
  start: u32,
  end: u32,
  sound: Text,
  sound_hash: u32,  // This tells most sounds apart, without reading them.
  formal: u8?,      // A pet name has the same one as the name that it stands for.
  is_in_main_split: Bool,
  is_initial: Bool,
}

fn Word.new(letters: [Char], start: Size, end: Size, is_in_main_split: Bool) -> Word {
  var word = ""
  for c in letters[start..end] { word.push_char(c) }
  sound = sounds.sound_of(word)

  // The O of O'Brien is no initial, or Olsen would be a spelling of it. Nor is a wide character, as
  // in Chinese, which is a whole name or syllable.
  is_initial = is_in_main_split
    and letters[start..end] is [only]
    and unicode.is_letter(only)
    and unicode.char_width(only) == 1

  var sound_hash: u32 = 0
  for byte in sound.bytes { sound_hash = (sound_hash *% 31) +% u32(byte) }
  formal = sounds.formal_name_of(word, sound)
  Word { start: u32(start), end: u32(end), sound, sound_hash, formal, is_in_main_split, is_initial }
}

pub fn Word.sounds_like(self, other: Word) -> Bool {
  (@sound_hash == other.sound_hash and @sound == other.sound)
    or (@formal is not none and @formal == other.formal)
}
