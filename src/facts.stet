// What one source says about one person, apart from who their relatives are.
import json { Json }
import unicode
import ./dates { Date }

// A name, a place or a title, as someone wrote it.
pub type Label = Text
  where it.size <= 200 and not unicode.trim(it).is_empty(), "must be 1 to 200 bytes, and not blank"

pub type Sex = female | male

// Anything may be unknown.
pub data Facts is Json {
  given: Label? = none,
  surname: Label? = none,
  sex: Sex? = none,
  born: Date? = none,
  birth_place: Label? = none,
  died: Date? = none,
  death_place: Label? = none,
  citation: Label? = none,  // Where the member found this, such as a parish register.
}
