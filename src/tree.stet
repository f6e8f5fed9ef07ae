// The shared tree. Other modules can read its tables, but `Tree.graft` and `Tree.merged` are the
// only ways to change them.
part tree_merges

import server/store
import ./dates { Span }
import ./facts { Facts, Field, Label }
import ./family { Listing }
import ./groups { Groups }
import ./kin { Kin, Relation }
import ./look_alikes { Birth, BirthKey }
import ./names { Name }
import ./search_keys

pub type PersonId = Size
pub type SourceId = Size

// An upload that was grafted. It outlasts the upload, and its member's account.
pub data Source { title: Label, contributor: Text, moderator: Text, grafted_at: Moment }

// All that one source says about a person. The numbers in its `kin` are ids as they were at its
// graft. A merge edits no record, so read them through `Tree.current`.
pub data Record { source: SourceId, listing: Listing }

// A person is the records of every source that has them, side by side and oldest first.
pub data Person { records: List<Record> }

// Whether two of their sources give this date with no day in common.
pub spec fn Person.is_disputed(self, field: Field) -> Bool {
  any one in @records {
    any other in @records { one.listing.facts.shares_no_day(other.listing.facts, field) }
  }
}

// The given names and surnames in all of their sources.
pub fn Person.names_for_search(self) -> List<Name> {
  @records.flat_map(record => record.listing.facts.names_for_search())
}

// A key of one of a person's words, and whether they have too many words to give each a key.
pub type SoundKey = (Text, Bool)

pub data PersonIndexes { sound: store.Index<SoundKey>, birth: store.Index<BirthKey> }

pub PersonIndexes is store.Indexes<PersonId, Person> {
  fn add_keys(edit self, id: PersonId, person: Person) {
    var sounds = Set<Text>(), births = Map<((Text, Text), Span), SourceId>(), is_cut_short = false
    for record in person.records {
      facts = record.listing.facts
      for keys in facts.names_for_search().map(name => search_keys.to_index(name)) {
        sounds.extend(keys.kept)
        if keys.is_cut_short { is_cut_short = true }
      }

      if facts.born is some(born) and facts.name_letters() is some(name) {
        _ = births.get_or_insert((name, born.span), record.source)
      }
    }

    for key in sounds { @sound.add((key, is_cut_short)) }
    for ((given, surname), born), source in births {
      @birth.add((given, surname, Birth(id, born, source)))
    }
  }
}

// An id that was given up. The tree's `merge`th merge made it part of `into`, who is now `current`.
pub data Former { merge: Size, into: PersonId, current: PersonId }

pub data FormerIndexes { current: store.Index<PersonId> }

pub FormerIndexes is store.Indexes<PersonId, Former> {
  fn add_keys(edit self, _id: PersonId, former: Former) { @current.add(former.current) }
}

// What a graft says about each of its people, whether they're in the tree already or not.
pub type Additions = Map<PersonId, Listing>

pub type Tree {
  pub readonly people: store.Table<PersonId, Person, store.InMemory, PersonIndexes> = store.Table(),
  pub readonly sources: store.Table<SourceId, Source> = store.Table(),
  pub readonly last_id: PersonId = 0,
  pub readonly former: store.Table<PersonId, Former, store.InMemory, FormerIndexes> = store.Table(),
  pub readonly merges: Size = 0,
}

pub Tree is store.Tables { may edit }

pub fn Tree.new() -> Tree { Tree {} }

// How many times it has changed.
pub fn Tree.revision(self) -> Int { @sources.size() + @merges }

// The id that someone has now. One that was never given is returned as it is.
pub fn Tree.current(self, id: PersonId) -> PersonId { @former.get(id)?.current else id }

// Lowest first.
pub fn Tree.former_ids(self, id: PersonId) -> List<PersonId> {
  claim every other: PersonId { result.has(other) == (@former.row(other)?.current == id) }

  @former.all_with_key(it => it.current, id).keys()
}

// The relatives that any of these listings gives, each once and by their current id.
pub fn Tree.kin_in(self, listings: [Listing]) -> Kin {
  var kin = Kin {}
  for relation in Relation.all {
    links = Set.of(listings.flat_map(listing => listing.kin.of(relation)))
    kin.of(relation) = Set.of(links.map(link => @current(link))).keys()
  }

  kin
}

// For the current id of a link or a match.
pub fn Tree.person(self, id: PersonId) -> Person {
  @people.get(id) else panic("nobody is removed from the shared tree")
}

// Each person in `line` is a child of the next, and the last is the first again.
pub data OwnAncestor { line: List<PersonId> }

pub spec fn Tree.records(self, id: PersonId) -> [Record] {
  if @people.row(id) is some(person) { person.records } else { [] }
}

pub spec fn Tree.has_given(self, id: PersonId) -> Bool {
  @people.row(id) is not none or @former.row(id) is not none
}

// What each source says about this person.
pub spec fn Tree.told(self, id: PersonId) -> [Facts] {
  @records(id).map(record => record.listing.facts)
}

// Whether any source says so.
spec fn Tree.has_parent(self, child: PersonId, parent: PersonId) -> Bool {
  any record in @records(child) { @is_among(parent, record.listing.kin.parents) }
}

spec fn Tree.is_among(self, id: PersonId, links: [PersonId]) -> Bool {
  any link in links { @current(link) == id }
}

pub spec fn Tree.is_loop(self, line: [PersonId]) -> Bool {
  line.size > 1
    and line[0] == line[line.size - 1]
    and every i in 1..line.size { @has_parent(line[i - 1], line[i]) }
}

spec fn Tree.has_no_later_id(self) -> Bool {
  every id: PersonId { id <= @last_id or @people.row(id) is none }
}

spec fn Tree.has_every_source(self) -> Bool {
  every id: PersonId {
    every record in @records(id) { @sources.row(record.source) is not none }
  }
}

// A former id is nobody's own, won't be given again, and leads straight to someone.
spec fn Tree.has_sound_former_ids(self) -> Bool {
  every id: PersonId {
    if @former.row(id) is some(former) {
      id <= @last_id and @people.row(id) is none and @people.row(former.current) is not none
    }
  }
}

// Nobody is their own ancestor, every fact has its source, and the ids to come are nobody's.
pub spec fn Tree.is_sound(self) -> Bool {
  @has_every_source()
    and @has_no_later_id()
    and @has_sound_former_ids()
    and every line: [PersonId] { not @is_loop(line) }
}

// Adds a record to each person in `additions`, and returns the id of their source.
pub fn Tree.graft(edit self, take source: Source, additions: Additions) -> SourceId {
  require additions.all((id, _) => not @former.has(id))
  claim identical(@former, old @former) and @merges == old @merges

  // Nobody becomes their own ancestor.
  claim every line: [PersonId] {
    if @is_loop(line) { (old self).is_loop(line) }
  }

  // Everyone keeps all their records, and gains just the one that the graft has for them.
  claim if succeeds {
    every id: PersonId { @has_gained(old self, additions, result, id) }
  }

  claim if succeeds {
    @sources.row(result) == old source
      and (old @sources).row(result) is none
      and @sources.differs_only_at(old @sources, result)
      and result == (old @sources).size() + 1
  }

  // It's refused only for a line of parents that would really be a loop.
  claim if fails OwnAncestor { line } { (old self).is_loop_with(additions, line) }
  claim if fails { identical(self, old self) }

  // An id above `last_id` is nobody's, so a new person is never merged by accident.
  claim if (old self).has_no_later_id() { @has_no_later_id() }
  claim if (old self).is_sound() { @is_sound() }

  if @loop_with(additions) is some(line) { fail OwnAncestor { line } }

  source_id = @sources.size() + 1
  @sources.insert(source_id, source)
  for id, listing in additions {
    invariant if (old self).has_no_later_id() { @has_no_later_id() }
    invariant every other: PersonId {
      if _rest.has(other) {
        identical(@people.row(other), (old @people).row(other))
      } else {
        @has_gained(old self, additions, source_id, other)
      }
    }

    var person = @people.get(id) else Person { records: [] }
    person.records.push(Record { source: source_id, listing })
    @people.put(id, person)
    @last_id = max(@last_id, id)
  }

  prove every child: PersonId {
    every parent: PersonId {
      @has_parent(child, parent) == (old self).has_parent_with(additions, child, parent)
    }
  }

  prove every line: [PersonId] {
    if @is_loop(line) { (old self).is_loop_with(additions, line) }
  }

  source_id
}

spec fn Tree.has_gained(
  self,
  earlier: Tree,
  additions: Additions,
  source: SourceId,
  id: PersonId,
) -> Bool {
  match additions.get(id) {
    some(listing) => @records(id) == earlier.records(id) + [Record { source, listing }]
    none => identical(@people.row(id), earlier.people.row(id))
  }
}

// Returns a line of parents that would make someone their own ancestor after this graft, if there
// is one.
pub fn Tree.loop_with(self, additions: Additions) -> List<PersonId>? {
  claim never panics
  claim if result is some(line) { @is_loop_with(additions, line) }
  claim if result is none {
    every line: [PersonId] {
      if @is_loop_with(additions, line) {
        every id in line { not additions.has(id) }
      }
    }
  }

  @loop_above(additions.keys(), additions)
}

// Returns a loop that one of these people is in or descends from. It only visits their ancestors,
// each of them once.
pub fn Tree.loop_above(self, ids: [PersonId], additions: Additions = Map()) -> List<PersonId>? {
  claim never panics
  claim if result is some(line) { @is_loop_with(additions, line) }
  claim if result is none {
    every line: [PersonId] {
      if @is_loop_with(additions, line) {
        every id in line { not ids.has(id) }
      }
    }
  }

  // A person is given a rank once all of their parents have a lower one.
  var ranks = Map<PersonId, Size>(), started = Set<PersonId>()
  for done, start in ids {
    invariant @is_ranking(additions, ranks)
    invariant every id in ids[..done] { ranks.has(id) }
    invariant every id in started { ranks.has(id) }

    var line: List<PersonId> = [start]
    spec earlier = ranks
    while not ranks.has(start) {
      invariant @is_ranking(additions, ranks)
      invariant every id, _ in earlier { ranks.has(id) }
      invariant every i in 1..line.size { @has_parent_with(additions, line[i - 1], line[i]) }
      invariant ranks.has(start) or line.first() == start
      invariant every id in started { ranks.has(id) or (line.has(id) and not ranks.has(start)) }
      invariant every i in 1..line.size { line[i] != start and started.has(start) }

      child = line.last() else panic("the start is on the line until it has a rank")
      started.add(child)
      parents = @parents_with(additions, child)
      if parents.first_where(parent => not ranks.has(parent)) is some(parent) {
        if started.has(parent) {
          at = line.find(parent) else panic("whoever is started and has no rank is on the line")
          return line[at..] + [parent]
        }

        line.push(parent)
      } else {
        if not ranks.has(child) { ranks[child] = ranks.size }
        _ = line.pop()
      }
    }
  }

  prove every line: [PersonId] {
    if @is_loop_with(additions, line) {
      every id in line { not ranks.has(id) }
    }
  } by {
    nobody_in_a_loop_has_a_rank(self, additions, ranks, line)
  }

  none
}

fn Tree.parents_with(self, additions: Additions, child: PersonId) -> List<PersonId> {
  claim every parent: PersonId {
    result.has(parent) == @has_parent_with(additions, child, parent)
  }

  known = @people.read(child, person => person.records.flat_map(it => it.listing.kin.parents))
  links = (known else []) + (additions.get(child)?.kin.parents else [])
  links.map(link => @current(link))
}

spec fn Tree.has_parent_with(
  self,
  additions: Additions,
  child: PersonId,
  parent: PersonId,
) -> Bool {
  @has_parent(child, parent)
    or (additions.get(child) is some(listing) and @is_among(parent, listing.kin.parents))
}

pub spec fn Tree.is_loop_with(self, additions: Additions, line: [PersonId]) -> Bool {
  line.size > 1
    and line[0] == line[line.size - 1]
    and every i in 1..line.size { @has_parent_with(additions, line[i - 1], line[i]) }
}

spec fn Tree.is_ranking(self, additions: Additions, ranks: Map<PersonId, Size>) -> Bool {
  every child, rank in ranks {
    rank < ranks.size and every parent: PersonId {
      if @has_parent_with(additions, child, parent) { ranks.has(parent) and ranks[parent] < rank }
    }
  }
}

// Ranks fall along a line of parents, so it can't come back to where it was.
proof fn nobody_in_a_loop_has_a_rank(
  tree: Tree,
  additions: Additions,
  ranks: Map<PersonId, Size>,
  line: [PersonId],
) {
  require tree.is_ranking(additions, ranks)
  claim if tree.is_loop_with(additions, line) {
    every id in line { not ranks.has(id) }
  }

  if tree.is_loop_with(additions, line) {
    last = line.size - 1
    if line.find_where(id => ranks.has(id)) is some(ranked) {
      if ranked < last { ranks_fall(tree, additions, ranks, line, ranked, last) }

      // The last is also the first, so it has a rank, which is lower than itself.
      ranks_fall(tree, additions, ranks, line, 0, last)
    }
  }
}

proof fn ranks_fall(
  tree: Tree,
  additions: Additions,
  ranks: Map<PersonId, Size>,
  line: [PersonId],
  from: Int,
  to: Int,
) {
  require tree.is_ranking(additions, ranks), tree.is_loop_with(additions, line)
  require 0 <= from < to < line.size, ranks.has(line[from])
  claim ranks.has(line[to]) and ranks[line[to]] < ranks[line[from]]

  if from < to - 1 { ranks_fall(tree, additions, ranks, line, from, to - 1) }
}
