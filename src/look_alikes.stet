// The index of births, and its two lookups. Look-alikes have the same given name and surname, and
// births that share a day.
//
// A preview asks about up to 5,000 people at once, who may all have one name, so it reads each name
// once by `all_births`. A page of duplicates has a limit on its work, however many people have a
// name, so it uses `find`, which skips what it can and may stop early.
import server/store
import ./dates { Span }
import ./page_steps
import ./tree { Person, PersonId, SourceId, Tree }

// The letters of a given name and a surname, with a birth that one source gives for them.
pub type BirthKey = (Text, Text, Birth)

// `find` can stop between two blocks, and know that it has found every lower id.
pub const ids_per_block = 65_536

// A birth that `source` is the oldest to give with some name, for a person whose id is in `block`.
// It spans at most 2 to the power of `scale` days, so those that reach a day begin close to it. The
// index is sorted by these fields in turn, which `Wanted.skip_from` relies on.
pub data Birth { block: Int, scale: Int, first: Int, last: Int, source: Int }

pub Birth is Ordered

pub fn Birth.new(id: PersonId, born: Span, source: SourceId) -> Birth {
  Span { first, last } = born
  Birth { block: id / ids_per_block, scale: (last - first).bit_width(), first, last, source }
}

fn birth_in(row: store.IndexRow<BirthKey, PersonId, Person>) -> Birth {
  (_given, _surname, birth) = row.walk_key()
  birth
}

// Each birth that's given with this name, lowest id first.
pub fn all_births(tree: Tree, name: (Text, Text)) -> List<(PersonId, Span)> {
  births = tree.people.all_by(it => it.birth).under(name).map(row => {
    Birth { first, last, .. } = birth_in(row)
    (row.key(), Span { first, last })
  })

  births.sorted_by(((id, _)) => id)
}

// It leaves out a birth from one of `sources`, which are in order, and ids that aren't above
// `after`.
pub data Wanted { name: (Text, Text), born: Span, sources: [SourceId], after: PersonId }

// `ids` is in no order. If the search stopped early, it has all those up to `through`.
pub data Found { ids: List<PersonId> = [], through: PersonId? = none, steps: Int = 0 }

// Finds one person's look-alikes. Once it has taken over `most_steps`, it stops at the end of a
// block of ids.
pub fn find(tree: Tree, wanted: Wanted, most_steps: Int) -> Found {
  var found = Found {}, start: Birth? = first_of((wanted.after + 1) / ids_per_block, 0)
  while start is some(from) { start = found.read_from(tree, wanted, from, most_steps) }
  found
}

// Returns where to go on from, or none if that's all.
fn Found.read_from(edit self, tree: Tree, wanted: Wanted, from: Birth, most_steps: Int) -> Birth? {
  @steps += page_steps.to_seek
  (given, surname) = wanted.name
  for row in tree.people.all_by(it => it.birth).under(wanted.name).from((given, surname, from)) {
    @steps += page_steps.to_read_key
    birth = birth_in(row)
    if birth.block > from.block and @steps > most_steps {
      @through = birth.block * ids_per_block - 1
      return none
    }

    if wanted.skip_from(birth) is some(next) { return next }
    if row.key() > wanted.after { @ids.push(row.key()) }
  }

  none
}

// If this birth isn't wanted, returns the next that may be.
fn Wanted.skip_from(self, birth: Birth) -> Birth? {
  // It begins too late, and so do the rest of its scale.
  if birth.first > @born.last { return first_of(birth.block, birth.scale + 1) }

  // It begins so early that no birth of its scale could last until the wanted one.
  earliest = @born.first - (1 << birth.scale)
  if birth.first < earliest {
    return Birth { ..birth, first: earliest, last: earliest, source: 0 }
  }

  // It ends too soon, but a longer one that begins on the same day may not.
  if birth.last < @born.first { return Birth { ..birth, last: @born.first, source: 0 } }

  // It shares a day, but its source is left out, and may give this birth to thousands more.
  is_left_out = @sources.get(@sources.partition_point(it => it < birth.source)) == birth.source
  if is_left_out { Birth { ..birth, source: birth.source + 1 } } else { none }
}

fn first_of(block: Int, scale: Int) -> Birth {
  Birth { block, scale, first: dates.any_day.first, last: dates.any_day.first, source: 0 }
}
