// Comparing the names of people and places, which records spell in many ways.
import text_search
import unicode

pub type Likeness = same | similar | different

// A name without its case, accents or punctuation. Two names are the same if their `letters` are.
// Its `words` may lie within each other, so "O'Brien-Lund" has OBrienLund, OBrien, O, Brien and
// Lund. They're in order of where they start, and then the longest is first.
pub type Name { letters: List<Char>, words: List<Word> }

// Some of a name's letters. Suggestions keep thousands of names at once, so this is small.
data Word {
  start: u32,
  end: u32,
  sound: Text,
  sound_hash: u32,  // This tells most sounds apart, without reading them.
  formal: u8?,      // The place in `formal_sounds` of its sound, or of the name that it stands for.
  is_usual: Bool,   // It's a word if all punctuation parts words, except for apostrophes.
  is_initial: Bool,
}

// Returns none if there's nothing to compare, as in "?" or "Unknown".
pub fn Name.of(written: Str) -> Name? {
  if letters_of(written) is none { none } else { Name.for_search(written) }
}

// The letters of `Name.of(written)`, without the work of sounding its words.
pub fn letters_of(written: Str) -> Text? {
  letters = unicode.split_where(fold(written), c => gap_of(c) is not none).join("")
  if letters is "" | "unknown" | "unk" | "nn" { none } else { letters }
}

// A search takes any word for a name, so this is none only if it has no letters.
pub fn Name.for_search(written: Str) -> Name? {
  var letters = List<Char>(), gaps = List<(Size, Gap)>()
  for c in fold(written).chars {
    if gap_of(c) is some(gap) { gaps.push((letters.size, gap)) } else { letters.push(c) }
  }

  if letters.is_empty() { return none }
  gaps.push((letters.size, :space))

  var words = List<Word>()
  for narrowest in [Gap.punctuation, :space, :apostrophe] {
    var start = 0
    for (end, gap) in gaps {
      if end == start or Int(gap) < Int(narrowest) { continue }
      if not words.any(it => it.start == start and it.end == end) {
        words.push(Word(letters, start, end, is_usual: narrowest is :punctuation))
      }

      start = end
    }
  }

  words.sort_by(word => (word.start, -Int(word.end)))
  Name { letters, words }
}

// Invisible characters come with pasted text.
fn fold(written: Str) -> Text {
  unicode.split_where(text_search.fold(written), c => unicode.is_default_ignorable(c)).join("")
}

// The narrowest is first.
type Gap = apostrophe | punctuation | space

// Returns none for a part of a word.
fn gap_of(c: Char) -> Gap? {
  if c.is_space() { return :space }
  if c is '\'' | '’' { return :apostrophe }
  if unicode.is_punctuation_or_symbol(c) { :punctuation } else { none }
}

fn Word.new(letters: [Char], start: Size, end: Size, is_usual: Bool) -> Word {
  var word = ""
  for c in letters[start..end] { word.push_char(c) }
  sound = sound_of(word)
  formal_sound = formal_names.get(word).map(formal => sound_of(formal)) else sound

  // The O of O'Brien is no initial, or Olsen would be a spelling of it. Nor is a wide character, as
  // in Chinese, which is a whole name or syllable.
  is_initial = is_usual
    and letters[start..end] is [only]
    and unicode.is_letter(only)
    and unicode.char_width(only) == 1

  var sound_hash: u32 = 0
  for byte in sound.bytes { sound_hash = (sound_hash *% 31) +% u32(byte) }
  formal = formal_sounds.find(formal_sound).map(at => u8(at))
  Word { start: u32(start), end: u32(end), sound, sound_hash, formal, is_usual, is_initial }
}

fn Name.spelling(self, word: Word) -> [Char] { @letters[word.start..word.end] }

// Two names are similar if each word of one is like a word of the other, as "J. Smyth" is with
// "John Henry Smith".
pub fn Name.likeness(self, other: Name) -> Likeness {
  if @letters == other.letters {
    :same
  } else if @is_within(other) or other.is_within(self) {
    :similar
  } else {
    :different
  }
}

fn Name.is_within(self, other: Name) -> Bool {
  @is_made_of(word => other.has_word_like(word, @spelling(word)))
}

// Whether a search for this finds someone who has these `names`.
pub fn Name.finds(self, names: [Name]) -> Bool {
  @is_made_of(word => names.any(name => name.words.any(it => word.sounds_like(it))))
}

// Whether words that pass can be put end to end to spell the whole name. Two words never overlap in
// part, so taking the longest loses nothing.
fn Name.is_made_of(self, passes: fn(Word) -> Bool) -> Bool {
  var reached = 0
  for word in @words {
    if word.start == reached and passes(word) { reached = word.end }
  }

  reached == @letters.size
}

// Other changes wait while a commit indexes its people, so a name has at most this many keys. Its
// usual words come first, and may take half of them.
const most_keys = 16

pub data Keys { kept: List<Text>, is_cut_short: Bool }

// The keys that someone with this name is found by.
pub fn Name.index_keys(self) -> Keys {
  var kept = List<read Word>(), is_cut_short = false
  for (is_usual, most) in [(true, most_keys / 2), (false, most_keys)] {
    for word in @words {
      if word.is_usual != is_usual or kept.any(it => @spelling(it) == @spelling(word)) { continue }
      if kept.size < most { kept.push(word) } else { is_cut_short = true }
    }
  }

  Keys { kept: kept.map(word => word.key()), is_cut_short }
}

pub fn Name.all_keys(self) -> Set<Text> { Set.of(@words.map(word => word.key())) }

// Whoever a search for this finds has a word with one of these keys, as they're those of every word
// that has some one letter. `count` says how many people have a key.
pub fn Name.rarest_keys(self, count: fn(Text) -> Int) -> List<Text> {
  choices = @words.map(word => {
    @words.filter(it => it.start <= word.start < it.end).map(it => it.key())
  })

  choices.min_by(keys => keys.sum(key => count(key))) else panic("a name has a word")
}

// Words that sound alike have the same key, but so do some that don't.
fn Word.key(self) -> Text { shared_keys.get(@sound) else @sound }

fn Word.sounds_like(self, other: Word) -> Bool {
  (@sound_hash == other.sound_hash and @sound == other.sound)
    or (@formal is not none and @formal == other.formal)
}

fn Name.has_word_like(self, word: Word, spelling: [Char]) -> Bool {
  @words.any(it => {
    it.sounds_like(word)
      or ((it.is_initial or word.is_initial) and @letters[it.start] == spelling[0])
  })
    or (spelling.size >= shortest_with_a_slip
      and @words.any(it => is_slip_of_the_pen(@spelling(it), spelling)))
}

// One letter makes a short name into another, as with Maria and Marta.
const shortest_with_a_slip = 6

// Whether one letter was added, lost or changed.
fn is_slip_of_the_pen(a: [Char], b: [Char]) -> Bool {
  (shorter, longer) = (min(a.size, b.size), max(a.size, b.size))
  if shorter < shortest_with_a_slip or longer - shorter > 1 { return false }

  var front = 0, back = 0
  while front < shorter and a[front] == b[front] { front += 1 }
  while front + back < shorter and a[a.size - 1 - back] == b[b.size - 1 - back] { back += 1 }
  front + back >= longer - 1
}

// These are applied in order.
const spellings: [(Str, Str)] = [
  ("sch", "s"),
  ("ph", "f"),
  ("qu", "kf"),
  ("ce", "se"),
  ("ci", "si"),
  ("cy", "si"),
  ("c", "k"),
  ("q", "k"),
  ("x", "ks"),
  ("z", "s"),
  ("v", "f"),
  ("w", "f"),
  ("d", "t"),
]

// A rough sound: the first letter and the consonants after it, with each sound spelled one way.
fn sound_of(word: Str) -> Text {
  var spelled = copy word
  for (from, to) in spellings {
    if spelled.contains(from) { spelled = spelled.replace(from, to) }
  }

  var sound = "", previous = ' '
  for c in spelled.chars {
    is_silent = c is 'a' | 'e' | 'i' | 'o' | 'u' | 'y' | 'h' or (c == previous and not c.is_digit())
    if sound.is_empty() or not is_silent { sound.push_char(c) }
    previous = c
  }

  sound
}

// Pet names, short forms and translations that don't sound like the name that they stand for.
const pet_names: [(Str, Str)] = [
  ("elizabeth", "bess beth betty eliz eliza lizzie"),
  ("william", "bill billy will wilhelm wm"),
  ("robert", "bob rob robt"),
  ("richard", "dick richd"),
  ("john", "hans jack johannes"),
  ("henry", "harry heinrich henrik"),
  ("james", "jas jim jimmy"),
  ("katherine", "kate katie kitty"),
  ("margaret", "greta maggie margt meg peggy"),
  ("mary", "molly polly"),
  ("edward", "edw ned ted"),
  ("sarah", "sally"),
  ("thomas", "tom thos"),
  ("charles", "chas"),
  ("george", "geo"),
  ("joseph", "jos"),
  ("samuel", "sam"),
]

const formal_names =
  Map.of_pairs(pet_names.flat_map(((formal, pets)) => pets.words().map(pet => (pet, formal))))

const formal_sounds = pet_names.map(((formal, _)) => sound_of(formal))

const shared_keys = keys_of_sounds()

// A pet name's sound has the key of its formal name's. Jas and Jos sound alike, so James and Joseph
// share one key too.
fn keys_of_sounds() -> Map<Text, Text> {
  var keys = Map<Text, Text>()
  for pet, formal in formal_names {
    from = keys.get(sound_of(pet)) else sound_of(pet)
    to = keys.get(sound_of(formal)) else sound_of(formal)
    for _, edit key in keys {
      if key == from { key = to }
    }

    keys[from] = to
  }

  keys
}
