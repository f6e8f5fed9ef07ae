// The keys by which a search finds people in the index of sounds.
import ./names { Name }
import ./sounds { key_of }
import ./words { Word }

// Other changes wait while a commit indexes its people, so a name has at most this many keys. The
// words of its main split come first, and may take half of them.
const most_keys = 16

pub data Keys { kept: List<Text>, is_cut_short: Bool }

// The keys that someone with this name is found by.
pub fn to_index(name: Name) -> Keys {
  var kept = List<read Word>(), is_cut_short = false
  for (is_in_main_split, most) in [(true, most_keys / 2), (false, most_keys)] {
    for word in name.words {
      if word.is_in_main_split != is_in_main_split
          or kept.any(it => name.spelling(it) == name.spelling(word)) {
        continue
      }

      if kept.size < most { kept.push(word) } else { is_cut_short = true }
    }
  }

  Keys { kept: kept.map(word => key_of(word.sound)), is_cut_short }
}

pub fn all_of(name: Name) -> Set<Text> { Set.of(name.words.map(word => key_of(word.sound))) }

// Whoever a search for `name` finds has a word with one of these keys, as they're those of every
// word that has some one letter. `count` says how many people have a key.
pub fn rarest_of(name: Name, count: fn(Text) -> Int) -> List<Text> {
  choices = name.words.map(word => {
    name.words.filter(it => it.start <= word.start < it.end).map(it => key_of(it.sound))
  })

  choices.min_by(keys => keys.sum(key => count(key))) else panic("a name has a word")
}
