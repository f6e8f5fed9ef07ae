// Finds the pairs of people in the shared tree who may be one person.
import ./dates { Span }
import ./dismissals { Dismissals }
import ./facts { Sex }
import ./kin { Kin, Relation }
import ./look_alikes
import ./tree { PersonId, SourceId, Tree }

// The lower id is first.
pub type IdPair = (PersonId, PersonId)

// The first `count` pairs that come `after` that one, in order.
pub fn find_pairs(tree: Tree, dismissals: Dismissals, after: IdPair, count: Size) -> List<IdPair> {
  var search = Search { tree }, found = List<IdPair>()
  for row in tree.people.all().from(after.0) {
    id = row.key()
    var others = search.look_alikes_of(id)
    others.add_all(search.like_relatives_of(id))
    if others.is_empty() { continue }
    for other in others.difference(dismissals.others_for(tree, id)).keys().sorted() {
      if found.size == count { return found }
      if (id, other) > after { found.push((id, other)) }
    }

    if found.size == count { break }
  }

  found
}

// Everything that a search reads, with its caches.
type Search {
  tree: read Tree,
  outlines: Map<PersonId, Frozen<Outline>> = Map(),
  namesakes: Map<(Text, Text), Namesakes> = Map(),
}

// What any of a person's sources says.
data Outline { sources: List<SourceId>, sexes: List<Sex>, births: List<Span>, kin: Kin }

fn Search.outline(edit self, id: PersonId) -> Frozen<Outline> {
  if @outlines.get(id) is some(known) { return known }

  records = @tree.person(id).records
  outline = Frozen.of(Outline {
    sources: records.map(record => record.source),
    sexes: Set.of(records.filter_map(record => record.listing.facts.sex)).keys(),
    births: Set.of(records.filter_map(record => record.listing.facts.span(:born))).keys(),
    kin: @tree.kin_in(records.map(record => record.listing)),
  })

  @outlines[id] = outline
  outline
}

// Each list is in order.
fn have_one_in_common(mine: [SourceId], theirs: [SourceId]) -> Bool {
  var at = 0
  for source in mine {
    while at < theirs.size and theirs[at] < source { at += 1 }
    if theirs.get(at) == source { return true }
  }

  false
}

// Those with a higher id who are a parent, a partner or a child of the same person, and could be
// this one.
fn Search.like_relatives_of(edit self, id: PersonId) -> Set<PersonId> {
  own = @outline(id)
  var found = Set<PersonId>()
  for relation in Relation.all {
    for relative in own.kin.of(relation) {
      between = @outline(relative)
      for other in between.kin.of(relation.inverse()) {
        if other > id and own.could_be(@outline(other)) { found.add(other) }
      }
    }
  }

  found
}

// In days.
const widest_gap = 730

fn Outline.could_be(self, other: Outline) -> Bool {
  not have_one_in_common(@sources, other.sources)
    and (@sexes.is_empty() or other.sexes.is_empty() or @sexes.any(sex => other.sexes.has(sex)))
    and (@births.is_empty()
      or other.births.is_empty()
      or @births.any(a => other.births.any(b => are_near(a, b))))
}

fn are_near(a: Span, b: Span) -> Bool { max(a.first - b.last, b.first - a.last) <= widest_gap }

// Thousands of people may have one name. They're kept apart by their list of sources, and then in
// order of birth, so that those who share a source or share no day needn't be tried one by one.
type Namesakes = Map<List<SourceId>, List<Namesake>>

// `reach` is the last day of this birth, or of any that's earlier in its list.
data Namesake { id: PersonId, birth: Span, reach: Int }

// Those with a higher id and no source in common, for whom one source gives the same names as one
// of this person's does, and a birth that shares a day.
fn Search.look_alikes_of(edit self, id: PersonId) -> Set<PersonId> {
  var births = Map<(Text, Text), List<Span>>()
  for record in @tree.person(id).records {
    born = record.listing.facts.span(:born) else continue
    name = record.listing.facts.name_letters() else continue
    births.get_or_insert(name, []).push_unique(born)
  }

  own = @outline(id)
  var found = Set<PersonId>()
  for name, spans in births {
    if not @namesakes.has(name) { @load_namesakes(name) }
    for sources, namesakes in @namesakes[name] {
      if have_one_in_common(own.sources, sources) { continue }
      for born in spans {
        for it in namesakes[namesakes.partition_point(earlier => earlier.reach < born.first)..] {
          if it.birth.first > born.last { break }
          if it.id > id and it.birth.overlaps(born) { found.add(it.id) }
        }
      }
    }
  }

  found
}

fn Search.load_namesakes(edit self, name: (Text, Text)) {
  var namesakes = Namesakes()
  for (id, birth) in look_alikes.births_of(@tree, name).sorted_by(((_, birth)) => birth.first) {
    edit listed = namesakes.get_or_insert(@outline(id).sources, [])
    reach = max(birth.last, listed.last()?.reach else birth.last)
    listed.push(Namesake { id, birth, reach })
  }

  @namesakes[name] = namesakes
}
