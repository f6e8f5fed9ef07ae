// What one source says about one person, apart from who their relatives are.
import json { Json }
import unicode
import ./dates { Date, Span }
import ./names { Likeness, Name }

// A name, a place or a title, as someone wrote it.
pub type Label = Text
  where it.size <= 200 and not unicode.trim(it).is_empty(), "must be 1 to 200 bytes, and not blank"

pub type Sex = female | male

// Anything may be unknown.
pub data Facts is Json {
  given: Label? = none,
  surname: Label? = none,
  sex: Sex? = none,
  born: Date? = none,
  birth_place: Label? = none,
  died: Date? = none,
  death_place: Label? = none,
  citation: Label? = none,  // Where the member found this, such as a parish register.
}

pub type Field = given | surname | sex | born | birth_place | died | death_place

// The fact as its source wrote it.
pub fn Facts.written(self, field: Field) -> Text? {
  match field {
    :given => try @given
    :surname => try @surname
    :sex => (try @sex).name
    :born => (try @born).written
    :birth_place => try @birth_place
    :died => (try @died).written
    :death_place => try @death_place
  }
}

// Whether the two can't both be right about `field`. An unknown fact conflicts with nothing, and
// nor does another spelling.
pub fn Facts.conflicts_with(self, other: Facts, field: Field) -> Bool {
  claim if field.is_date() { result == @shares_no_day(other, field) }

  match field {
    :sex => @sex is some(mine) and other.sex is some(theirs) and mine != theirs
    :born => @born is some(mine) and other.born is some(theirs) and mine.conflicts_with(theirs)
    :died => @died is some(mine) and other.died is some(theirs) and mine.conflicts_with(theirs)
    :given | :surname | :birth_place | :death_place => @likeness(other, field) == :different
  }
}

// Whether the two have a name or a place in different spellings.
pub fn Facts.varies_from(self, other: Facts, field: Field) -> Bool {
  match field {
    :sex | :born | :died => false
    :given | :surname | :birth_place | :death_place => @likeness(other, field) == :similar
  }
}

fn Facts.likeness(self, other: Facts, field: Field) -> Likeness? {
  (mine, theirs) = (try @written(field), try other.written(field))
  if mine == theirs { :same } else { (try Name.of(mine)).likeness(try Name.of(theirs)) }
}

pub spec fn Field.is_date(self) -> Bool { self is :born | :died }

// The days that a date could mean. It's none if it's unknown, or the field isn't a date.
pub fn Facts.span(self, field: Field) -> Span? {
  claim result
    == if field is :born { @born?.span } else if field is :died { @died?.span } else { none }

  match field {
    :born => @born?.span
    :died => @died?.span
    :given | :surname | :sex | :birth_place | :death_place => none
  }
}

// Whether both give this date, and there's no day that both could mean.
pub spec fn Facts.shares_no_day(self, other: Facts, field: Field) -> Bool {
  claim result == (@span(field) is some(a) and other.span(field) is some(b) and not a.overlaps(b))

  @span(field) is some(mine)
    and other.span(field) is some(theirs)
    and every day: Int { not (mine.covers(day) and theirs.covers(day)) }
}

pub spec fn Facts.shares_a_day(self, other: Facts, field: Field) -> Bool {
  @span(field) is some(mine) and other.span(field) is some(theirs) and mine.overlaps(theirs)
}

// The letters of the given name and the surname, if both are known. Look-alikes have the same.
pub fn Facts.name_letters(self) -> (Text, Text)? {
  (try names.letters_of(try @given), try names.letters_of(try @surname))
}

pub fn Facts.names_for_search(self) -> List<Name> {
  [Field.given, :surname].filter_map(field => try Name.for_search(try @written(field)))
}

pub fn Facts.full_name(self) -> Text { "{@given else "?"} {@surname else "?"}" }
