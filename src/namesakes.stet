// Goes through those who have one name and a birth that shares a day with a given one, skipping
// over the rest of that name.
import ./dates { Span }
import ./tree { Birth, PersonId, SourceId, Tree, ids_per_block }

// It leaves out a birth from one of `sources`, which are in order, and ids that aren't above
// `after`.
pub data Wanted { name: (Text, Text), born: Span, sources: [SourceId], after: PersonId }

// `ids` is in no order. If the search stopped early, it has all those up to `through`.
pub data Found { ids: List<PersonId> = [], through: PersonId? = none, steps: Int = 0 }

// In the steps of src/likely_pairs.stet.
const steps_to_seek = 20
const steps_to_read_key = 5

// Once it has taken over `most_steps`, it stops at the end of a block of ids.
pub fn find(tree: Tree, wanted: Wanted, most_steps: Int) -> Found {
  var found = Found {}, start: Birth? = first_of((wanted.after + 1) / ids_per_block, 0)
  while start is some(from) { start = found.read_from(tree, wanted, from, most_steps) }
  found
}

// Returns where to go on from, or none if that's all.
fn Found.read_from(edit self, tree: Tree, wanted: Wanted, from: Birth, most_steps: Int) -> Birth? {
  @steps += steps_to_seek
  (given, surname) = wanted.name
  for row in tree.people.all_by(it => it.birth).under(wanted.name).from((given, surname, from)) {
    @steps += steps_to_read_key
    birth = row.walk_key().2
    if birth.block > from.block and @steps > most_steps {
      @through = birth.block * ids_per_block - 1
      return none
    }

    if wanted.skip_from(birth) is some(next) { return next }
    if row.key() > wanted.after { @ids.push(row.key()) }
  }

  none
}

// If this birth isn't wanted, returns the next that may be.
fn Wanted.skip_from(self, birth: Birth) -> Birth? {
  earliest = @born.first - (1 << birth.scale)
  if birth.first > @born.last { return first_of(birth.block, birth.scale + 1) }
  if birth.first < earliest {
    return Birth { ..birth, first: earliest, last: earliest, source: 0 }
  }

  if birth.last < @born.first { return Birth { ..birth, last: @born.first, source: 0 } }

  is_left_out = @sources.get(@sources.partition_point(it => it < birth.source)) == birth.source
  if is_left_out { Birth { ..birth, source: birth.source + 1 } } else { none }
}

fn first_of(block: Int, scale: Int) -> Birth {
  Birth { block, scale, first: dates.any_day.first, last: dates.any_day.first, source: 0 }
}
