// Comparing the names of people and places, which records spell in many ways.
import text_search
import unicode

pub type Likeness = same | similar | different

// A pet name's `formal_sound` is that of the name that it stands for. Any other word's is its own.
data Word { letters: List<Char>, sound: Text, formal_sound: Text }

fn Word.new(word: Str) -> Word {
  sound = sound_of(word)
  formal_sound = formal_names.get(word).map(formal => sound_of(formal)) else sound
  Word { letters: word.char_list(), sound, formal_sound }
}

// A name without its case, accents or punctuation. Comparing two tries each pair of their `words`,
// so those have no repeats. Two names are the same if their `letters` are.
pub type Name { pub readonly letters: Text, words: List<Word> }

// Returns none if there's nothing to compare, as in "?".
pub fn Name.of(written: Str) -> Name? {
  folded = unicode.split_where(text_search.fold(written), c => is_ignored(c)).join("")
  words =
    unicode.split_where(folded, c => not is_part_of_word(c)).filter(word => not word.is_empty())
  if words.is_empty() { return none }
  Name { letters: words.join(""), words: Set.of(words).map(word => Word(word)) }
}

// Apostrophes, and the invisible characters that come with pasted text.
fn is_ignored(c: Char) -> Bool { c is '\'' | '’' or unicode.is_default_ignorable(c) }

fn is_part_of_word(c: Char) -> Bool { not (c.is_space() or unicode.is_punctuation_or_symbol(c)) }

// Two names are similar if each word of one is like a word of the other, as "J. Smyth" is with
// "John Henry Smith".
pub fn Name.likeness(self, other: Name) -> Likeness {
  if @letters == other.letters {
    :same
  } else if @is_within(other) or other.is_within(self) {
    :similar
  } else {
    :different
  }
}

fn Name.is_within(self, other: Name) -> Bool {
  @words.all(word => other.words.any(candidate => word.is_like(candidate)))
}

// Whether a search for this finds someone who has these `names`.
pub fn Name.finds(self, names: [Name]) -> Bool {
  @words.all(word => names.any(name => name.words.any(it => word.sounds_like(it))))
}

// Other changes wait while a commit indexes its people, so a name has at most this many keys.
const most_keys = 8

// A key for each word. Words that sound alike have the same one, but so do some that don't.
pub fn Name.search_keys(self) -> List<Text> {
  @words.first_items(most_keys).map(word => formal_sounds.get(word.sound) else word.sound)
}

fn Word.sounds_like(self, other: Word) -> Bool {
  @sound == other.sound or @formal_sound == other.formal_sound
}

fn Word.is_like(self, other: Word) -> Bool {
  @sounds_like(other)
    or @is_initial_of(other)
    or other.is_initial_of(self)
    or is_slip_of_the_pen(@letters, other.letters)
}

fn Word.is_initial_of(self, other: Word) -> Bool {
  [initial] = @letters else return false

  // A wide character, as in Chinese, is a whole name or syllable.
  other.letters.first() == initial
    and unicode.is_letter(initial)
    and unicode.char_width(initial) == 1
}

// One letter makes a short name into another, as with Maria and Marta.
const shortest_with_a_slip = 6

// Whether one letter was added, lost or changed.
fn is_slip_of_the_pen(a: [Char], b: [Char]) -> Bool {
  (shorter, longer) = (min(a.size, b.size), max(a.size, b.size))
  if shorter < shortest_with_a_slip or longer - shorter > 1 { return false }

  var front = 0, back = 0
  while front < shorter and a[front] == b[front] { front += 1 }
  while front + back < shorter and a[a.size - 1 - back] == b[b.size - 1 - back] { back += 1 }
  front + back >= longer - 1
}

// These are applied in order.
const spellings: [(Str, Str)] = [
  ("sch", "s"),
  ("ph", "f"),
  ("qu", "kf"),
  ("ce", "se"),
  ("ci", "si"),
  ("cy", "si"),
  ("c", "k"),
  ("q", "k"),
  ("x", "ks"),
  ("z", "s"),
  ("v", "f"),
  ("w", "f"),
  ("d", "t"),
]

// A rough sound: the first letter and the consonants after it, with each sound spelled one way.
fn sound_of(word: Str) -> Text {
  var spelled = copy word
  for (from, to) in spellings {
    if spelled.contains(from) { spelled = spelled.replace(from, to) }
  }

  var sound = "", previous = ' '
  for c in spelled.chars {
    is_silent = c is 'a' | 'e' | 'i' | 'o' | 'u' | 'y' | 'h' or (c == previous and not c.is_digit())
    if sound.is_empty() or not is_silent { sound.push_char(c) }
    previous = c
  }

  sound
}

// Pet names and translations that don't sound like the name that they stand for.
const pet_names: [(Str, Str)] = [
  ("elizabeth", "bess beth betty eliza lizzie"),
  ("william", "bill billy will wilhelm wm"),
  ("robert", "bob rob"),
  ("richard", "dick"),
  ("john", "hans jack johannes"),
  ("henry", "harry heinrich henrik"),
  ("james", "jim jimmy"),
  ("katherine", "kate katie kitty"),
  ("margaret", "greta maggie meg peggy"),
  ("mary", "molly polly"),
  ("edward", "ned ted"),
  ("sarah", "sally"),
  ("thomas", "tom thos"),
]

const formal_names =
  Map.of_pairs(pet_names.flat_map(((formal, pets)) => pets.words().map(pet => (pet, formal))))

const formal_sounds =
  Map.of_pairs(formal_names.map((pet, formal) => (sound_of(pet), sound_of(formal))))
