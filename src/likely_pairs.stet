// Finds the pairs of people in the shared tree who may be one person.
import ./dates { Span }
import ./dismissals { Dismissals }
import ./facts { Sex }
import ./kin { Kin, Relation }
import ./look_alikes { Wanted }
import ./page_steps
import ./paging { PageSize }
import ./tree { PersonId, Record, SourceId, Tree }

// The lower id is first.
pub type IdPair = (PersonId, PersonId)

// `next` is where the following page begins, or none if this is the last.
pub data Page { pairs: List<IdPair>, next: IdPair? }

// The pairs that come `after` that one, in order. The page ends at `limit` pairs, or soon after
// `most_steps`, which bounds its time and its memory. It always gets further than `after`.
pub fn find_pairs(
  tree: Tree,
  dismissals: Dismissals,
  after: IdPair,
  limit: PageSize,
  most_steps: Size = page_steps.most,
) -> Page {
  var search = Search { tree, most_steps }, pairs = List<IdPair>()
  for row in tree.people.all().from(after.0) {
    id = row.key()
    if search.steps > most_steps { return Page { pairs, next: (id, id) } }

    candidates = search.candidates(id, if id == after.0 { max(id, after.1) } else { id })
    others = candidates.in_order()
    dismissed = if others.is_empty() { Set() } else { dismissals.others_for(tree, id) }
    search.steps += dismissed.size * page_steps.to_read_row

    // Gathering them is done again for each page, so it mustn't use up the steps for trying them.
    last_step = search.steps + most_steps
    for other in others {
      if not dismissed.has(other) and search.is_pair(id, other, candidates.look_alikes.has(other)) {
        if pairs.size == limit { return Page { pairs, next: pairs.last() } }
        pairs.push((id, other))
      }

      if search.steps > last_step { return Page { pairs, next: (id, other) } }
    }

    if candidates.through is some(last) { return Page { pairs, next: (id, last) } }
  }

  Page { pairs, next: none }
}

// Everything that a search reads, with its cache and the steps that it has taken.
type Search {
  tree: read Tree,
  most_steps: Size,
  steps: Int = 0,
  outlines: Map<PersonId, Frozen<Outline>> = Map(),
}

fn Search.records(edit self, id: PersonId) -> List<Record> {
  records = @tree.person(id).records
  for record in records { @steps += page_steps.to_read_record(record.listing) }
  records
}

// What any of a person's sources says.
data Outline { sources: List<SourceId>, sexes: List<Sex>, births: List<Span>, kin: Kin }

fn Search.outline(edit self, id: PersonId) -> Frozen<Outline> {
  if @outlines.get(id) is some(known) { return known }

  records = @records(id)
  outline = Frozen.of(Outline {
    sources: records.map(record => record.source),
    sexes: Set.of(records.filter_map(record => record.listing.facts.sex)).keys(),
    births: Set.of(records.filter_map(record => record.listing.facts.span(:born))).keys(),
    kin: @tree.kin_in(records.map(record => record.listing)),
  })

  @outlines[id] = outline
  outline
}

// Each list is in order.
fn have_one_in_common(mine: [SourceId], theirs: [SourceId]) -> Bool {
  var at = 0
  for source in mine {
    while at < theirs.size and theirs[at] < source { at += 1 }
    if theirs.get(at) == source { return true }
  }

  false
}

// Those who may be one person's duplicates. If `through` is given, later ids are still to be found.
data Candidates {
  relatives: Set<PersonId> = Set(),    // a parent, a partner or a child of the same person
  look_alikes: Set<PersonId> = Set(),  // with the same names and a birth that shares a day
  through: PersonId? = none,
}

fn Candidates.in_order(self) -> List<PersonId> {
  @relatives.union(@look_alikes).keys().filter(id => id <= (@through else id)).sorted()
}

// They all have ids above `after`.
fn Search.candidates(edit self, id: PersonId, after: PersonId) -> Candidates {
  own = @outline(id)
  var found = Candidates {}
  for relation in Relation.all {
    for relative in own.kin.of(relation) {
      between = @outline(relative)
      for other in between.kin.of(relation.inverse()) {
        @steps += page_steps.to_follow_link
        if other > after { found.relatives.add(other) }
      }
    }
  }

  told = @records(id).filter_map(record => {
    born = try record.listing.facts.span(:born)
    (try record.listing.facts.name_letters(), born)
  })

  for (name, born) in Set.of(told) {
    wanted = Wanted { name, born, sources: own.sources, after }
    alike = look_alikes.find(@tree, wanted, @most_steps - @steps)
    @steps += alike.steps
    found.look_alikes.extend(alike.ids)
    if alike.through is some(last) { found.through = min(last, found.through else last) }
  }

  found
}

fn Search.is_pair(edit self, id: PersonId, other: PersonId, looks_alike: Bool) -> Bool {
  (mine, theirs) = (@outline(id), @outline(other))
  @steps += page_steps.to_compare(
    sources: mine.sources.size + theirs.sources.size,
    pairs_of_births: mine.births.size * theirs.births.size,
  )
  not have_one_in_common(mine.sources, theirs.sources) and (looks_alike or mine.could_be(theirs))
}

// Relatives who may be one person could have been born within this many days of each other.
const near_in_days = 730

fn Outline.could_be(self, other: Outline) -> Bool {
  (@sexes.is_empty() or other.sexes.is_empty() or @sexes.any(sex => other.sexes.has(sex)))
    and (@births.is_empty()
      or other.births.is_empty()
      or @births.any(a => other.births.any(b => a.days_from(b) <= near_in_days)))
}
