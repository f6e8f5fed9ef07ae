// Comparing the names of people and places, which records spell in many ways.
import text_search
import unicode

pub type Likeness = same | similar | different

// A pet name's `formal_sound` is that of the name that it stands for. Any other word's is its own.
data Word { letters: List<Char>, sound: Text, formal_sound: Text, is_initial: Bool }

fn Word.new(word: Str) -> Word {
  (letters, sound) = (word.char_list(), sound_of(word))
  formal_sound = formal_names.get(word).map(formal => sound_of(formal)) else sound

  // A wide character, as in Chinese, is a whole name or syllable.
  is_initial = letters is [only] and unicode.is_letter(only) and unicode.char_width(only) == 1
  Word { letters, sound, formal_sound, is_initial }
}

// What's written between two spaces, in each way that it can be read as words. The first is the
// usual one, so "O'Brien-Lund" is "OBrien Lund", and then "OBrienLund" and "O Brien Lund".
type Run = List<List<Word>>

// Returns none if it has no letters.
fn read_run(written: Str) -> Run? {
  parts = words_between(written, c => not is_part_of_word(c))
  if parts.is_empty() { return none }
  if parts is [only] { return [[Word(only)]] }

  whole = Word(parts.join(""))
  if not written.chars.any(c => is_apostrophe(c)) { return [words_of(parts), [whole]] }

  pieces = words_between(written, c => not (is_part_of_word(c) or is_apostrophe(c)))
  usual = pieces.map(piece => letters_in(piece)).filter(word => not word.is_empty())

  // The O of O'Brien is no initial, or Olsen would be a spelling of it.
  var cut = words_of(parts)
  for edit word in cut { word.is_initial = false }
  [words_of(usual.map(word => word[..])), [whole], cut]
}

fn words_of(written: [Str]) -> List<Word> { Set.of(written).map(word => Word(word)) }

// A name without its case, accents or punctuation. Comparing two tries each pair of their words, so
// their `runs` have no repeats. Two names are the same if their `letters` are.
pub type Name { letters: Text, runs: List<Run> }

// Returns none if there's nothing to compare, as in "?" or "Unknown".
pub fn Name.of(written: Str) -> Name? {
  name = try Name.for_search(written)
  if means_unknown(name.letters) { none } else { name }
}

// A search takes any word for a name, so this is none only if it has no letters.
pub fn Name.for_search(written: Str) -> Name? {
  folded = fold(written)
  runs = Set.of(words_between(folded, c => c.is_space())).filter_map(run => read_run(run))
  if runs.is_empty() { return none }
  Name { letters: letters_in(folded), runs }
}

// The `letters` of `Name.of(written)`, without the work of sounding its words.
pub fn letters_of(written: Str) -> Text? {
  letters = letters_in(fold(written))
  if means_unknown(letters) { none } else { letters }
}

fn means_unknown(letters: Str) -> Bool { letters is "" | "unknown" | "unk" | "nn" }

// Invisible characters come with pasted text.
fn fold(written: Str) -> Text {
  unicode.split_where(text_search.fold(written), c => unicode.is_default_ignorable(c)).join("")
}

fn words_between(text: Str, is_gap: fn(Char) -> Bool) -> List<Str> {
  unicode.split_where(text, is_gap).filter(word => not word.is_empty())
}

fn letters_in(text: Str) -> Text {
  unicode.split_where(text, c => not is_part_of_word(c)).join("")
}

fn is_apostrophe(c: Char) -> Bool { c is '\'' | '’' }

fn is_part_of_word(c: Char) -> Bool { not (c.is_space() or unicode.is_punctuation_or_symbol(c)) }

// Two names are similar if each word of one is like a word of the other, as "J. Smyth" is with
// "John Henry Smith".
pub fn Name.likeness(self, other: Name) -> Likeness {
  if @letters == other.letters {
    :same
  } else if @is_within(other) or other.is_within(self) {
    :similar
  } else {
    :different
  }
}

fn Name.is_within(self, other: Name) -> Bool {
  @reads_as(word => other.has_word(it => word.is_like(it)))
}

// Whether a search for this finds someone who has these `names`.
pub fn Name.finds(self, names: [Name]) -> Bool {
  @reads_as(word => names.any(name => name.has_word(it => word.sounds_like(it))))
}

// Whether each run can be read so that all of its words pass.
fn Name.reads_as(self, passes: fn(Word) -> Bool) -> Bool {
  @runs.all(run => run.any(words => words.all(word => passes(word))))
}

fn Name.has_word(self, passes: fn(Word) -> Bool) -> Bool {
  @runs.any(run => run.any(words => words.any(word => passes(word))))
}

// Other changes wait while a commit indexes its people, so a name has at most this many keys. Its
// usual words come first, and may take half of them.
const most_keys = 16

pub data Keys { kept: List<Text>, is_cut_short: Bool }

// The keys that someone with this name is found by.
pub fn Name.index_keys(self) -> Keys {
  var kept = List<read Word>(), is_cut_short = false
  for (are_usual, most) in [(true, most_keys / 2), (false, most_keys)] {
    for run in @runs {
      for words in if are_usual { run[..1] } else { run[1..] } {
        for word in words {
          if kept.any(it => it.letters == word.letters) { continue }
          if kept.size < most { kept.push(word) } else { is_cut_short = true }
        }
      }
    }
  }

  Keys { kept: kept.map(word => word.key()), is_cut_short }
}

pub fn Name.all_keys(self) -> Set<Text> {
  Set.of(@runs.flat_map(run => run.flat_map(words => words.map(word => word.key()))))
}

// Whoever a search for this finds has a word with one of these keys. `count` says how many people
// have a key.
pub fn Name.rarest_keys(self, count: fn(Text) -> Int) -> List<Text> {
  choices = @runs.map(run => run.filter_map(words => {
    try words.map(word => word.key()).min_by(key => count(key))
  }))

  choices.min_by(keys => keys.sum(key => count(key))) else panic("a name has a word")
}

// Words that sound alike have the same key, but so do some that don't.
fn Word.key(self) -> Text { shared_keys.get(@sound) else @sound }

fn Word.sounds_like(self, other: Word) -> Bool {
  @sound == other.sound or @formal_sound == other.formal_sound
}

fn Word.is_like(self, other: Word) -> Bool {
  @sounds_like(other)
    or @is_initial_of(other)
    or other.is_initial_of(self)
    or is_slip_of_the_pen(@letters, other.letters)
}

fn Word.is_initial_of(self, other: Word) -> Bool {
  @is_initial and other.letters.first() == @letters.first()
}

// One letter makes a short name into another, as with Maria and Marta.
const shortest_with_a_slip = 6

// Whether one letter was added, lost or changed.
fn is_slip_of_the_pen(a: [Char], b: [Char]) -> Bool {
  (shorter, longer) = (min(a.size, b.size), max(a.size, b.size))
  if shorter < shortest_with_a_slip or longer - shorter > 1 { return false }

  var front = 0, back = 0
  while front < shorter and a[front] == b[front] { front += 1 }
  while front + back < shorter and a[a.size - 1 - back] == b[b.size - 1 - back] { back += 1 }
  front + back >= longer - 1
}

// These are applied in order.
const spellings: [(Str, Str)] = [
  ("sch", "s"),
  ("ph", "f"),
  ("qu", "kf"),
  ("ce", "se"),
  ("ci", "si"),
  ("cy", "si"),
  ("c", "k"),
  ("q", "k"),
  ("x", "ks"),
  ("z", "s"),
  ("v", "f"),
  ("w", "f"),
  ("d", "t"),
]

// A rough sound: the first letter and the consonants after it, with each sound spelled one way.
fn sound_of(word: Str) -> Text {
  var spelled = copy word
  for (from, to) in spellings {
    if spelled.contains(from) { spelled = spelled.replace(from, to) }
  }

  var sound = "", previous = ' '
  for c in spelled.chars {
    is_silent = c is 'a' | 'e' | 'i' | 'o' | 'u' | 'y' | 'h' or (c == previous and not c.is_digit())
    if sound.is_empty() or not is_silent { sound.push_char(c) }
    previous = c
  }

  sound
}

// Pet names, short forms and translations that don't sound like the name that they stand for.
const pet_names: [(Str, Str)] = [
  ("elizabeth", "bess beth betty eliz eliza lizzie"),
  ("william", "bill billy will wilhelm wm"),
  ("robert", "bob rob robt"),
  ("richard", "dick richd"),
  ("john", "hans jack johannes"),
  ("henry", "harry heinrich henrik"),
  ("james", "jas jim jimmy"),
  ("katherine", "kate katie kitty"),
  ("margaret", "greta maggie margt meg peggy"),
  ("mary", "molly polly"),
  ("edward", "edw ned ted"),
  ("sarah", "sally"),
  ("thomas", "tom thos"),
  ("charles", "chas"),
  ("george", "geo"),
  ("joseph", "jos"),
  ("samuel", "sam"),
]

const formal_names =
  Map.of_pairs(pet_names.flat_map(((formal, pets)) => pets.words().map(pet => (pet, formal))))

const shared_keys = keys_of_sounds()

// A pet name's sound has the key of its formal name's. Jas and Jos sound alike, so James and Joseph
// share one key too.
fn keys_of_sounds() -> Map<Text, Text> {
  var keys = Map<Text, Text>()
  for pet, formal in formal_names {
    from = keys.get(sound_of(pet)) else sound_of(pet)
    to = keys.get(sound_of(formal)) else sound_of(formal)
    for _, edit key in keys {
      if key == from { key = to }
    }

    keys[from] = to
  }

  keys
}
