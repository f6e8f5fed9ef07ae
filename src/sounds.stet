// How a word of a name sounds, and which pet names stand for which names.

// These are applied in order.
const spellings: [(Str, Str)] = [
  ("sch", "s"),
  ("ph", "f"),
  ("qu", "kf"),
  ("ce", "se"),
  ("ci", "si"),
  ("cy", "si"),
  ("c", "k"),
  ("q", "k"),
  ("x", "ks"),
  ("z", "s"),
  ("v", "f"),
  ("w", "f"),
  ("d", "t"),
]

// A rough sound: the first letter and the consonants after it, with each sound spelled one way.
pub fn sound_of(word: Str) -> Text {
  var spelled = copy word
  for (from, to) in spellings {
    if spelled.contains(from) { spelled = spelled.replace(from, to) }
  }

  var sound = "", previous = ' '
  for c in spelled.chars {
    is_silent = c is 'a' | 'e' | 'i' | 'o' | 'u' | 'y' | 'h' or (c == previous and not c.is_digit())
    if sound.is_empty() or not is_silent { sound.push_char(c) }
    previous = c
  }

  sound
}

// Pet names, short forms and translations that don't sound like the name that they stand for.
const pet_names: [(Str, Str)] = [
  ("elizabeth", "bess beth betty eliz eliza lizzie"),
  ("william", "bill billy will wilhelm wm"),
  ("robert", "bob rob robt"),
  ("richard", "dick richd"),
  ("john", "hans jack johannes"),
  ("henry", "harry heinrich henrik"),
  ("james", "jas jim jimmy"),
  ("katherine", "kate katie kitty"),
  ("margaret", "greta maggie margt meg peggy"),
  ("mary", "molly polly"),
  ("edward", "edw ned ted"),
  ("sarah", "sally"),
  ("thomas", "tom thos"),
  ("charles", "chas"),
  ("george", "geo"),
  ("joseph", "jos"),
  ("samuel", "sam"),
]

pub const formal_names =
  Map.of_pairs(pet_names.flat_map(((formal, pets)) => pets.words().map(pet => (pet, formal))))

const formal_sounds = pet_names.map(((formal, _)) => sound_of(formal))

// The place in `pet_names` of the name that this word stands for or sounds like, if there is one.
pub fn formal_name_of(word: Str, sound: Str) -> u8? {
  formal_sound = formal_names.get(word).map(formal => sound_of(formal)) else sound
  formal_sounds.find(formal_sound).map(at => u8(at))
}

// Words that sound alike have the same key, but so do some that don't.
pub fn key_of(sound: Str) -> Text { shared_keys.get(sound) else sound }

const shared_keys = keys_of_sounds()

// A pet name's sound has the key of its formal name's. Jas and Jos sound alike, so James and Joseph
// share one key too.
fn keys_of_sounds() -> Map<Text, Text> {
  var keys = Map<Text, Text>()
  for pet, formal in formal_names {
    from = keys.get(sound_of(pet)) else sound_of(pet)
    to = keys.get(sound_of(formal)) else sound_of(formal)
    for _, edit key in keys {
      if key == from { key = to }
    }

    keys[from] = to
  }

  keys
}
