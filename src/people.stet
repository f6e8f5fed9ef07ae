// The routes that read the shared tree, which every member may see.
import error
import json { Json }
import server/http { Request, SignedIn }
import server/verbs { Verbs }
import ./dates { Date, Span }
import ./facts { Facts, Field, Label }
import ./kin { Relation }
import ./name_search
import ./names { Name }
import ./state { database }
import ./tree { Person, PersonId, SourceId, Tree }

pub fn add_routes(edit router: http.Router<Text>) {
  router.read("GET /people", search)
  router.read("GET /people/:id", show)
}

// Enough to recognize someone in a list. Each fact is from the oldest source that has it.
pub data Card is Json { id: PersonId, name: Text, born: Date?, died: Date? }

pub fn card(id: PersonId, person: Person) -> Card {
  var facts = Facts {}
  for record in person.records {
    told = record.listing.facts
    facts.given = facts.given else told.given
    facts.surname = facts.surname else told.surname
    facts.born = facts.born else told.born
    facts.died = facts.died else told.died
  }

  Card { id, name: facts.full_name(), born: facts.born, died: facts.died }
}

pub type PageSize = Int where 1 <= it <= 200

data Search is http.Query { name: Label? = none, from: Text = "", limit: PageSize = 50 }
data Found is Json { people: List<Card>, next: Text? }

// Finds whoever has a name that sounds like each word, in any of their sources.
fn search(_: SignedIn<Text>, request: Request, wanted: Search) -> Found {
  database.read(request, state => {
    written = wanted.name else {
      page =
        state.tree.people.all().page(wanted.from, wanted.limit, (id, person) => card(id, person))
      return Found { people: page.items, next: page.next }
    }

    name = error.check_field("name", Name.for_search(written), "has no letters")

    // A cursor is the last id of the page before. Anything else gets the first page.
    found = name_search.find_people(state.tree, name, read_id(wanted.from) else 0, wanted.limit + 1)
    shown = found.first_items(wanted.limit)
    Found {
      people: shown.map(id => card(id, state.tree.person(id))),
      next: if found.size > shown.size { shown.last().map(id => "{id}") } else { none },
    }
  })
}

pub fn read_id(text: Str) -> PersonId? { PersonId.of(try text.to_int()) }

pub data Told is Json { value: Text, sources: List<SourceId> }
pub data SideBySide is Json { in_conflict: Bool, values: List<Told> }
data Relative is Json { person: Card, sources: List<SourceId> }

data Citation is Json {
  source: SourceId,
  title: Text,
  grafted_at: Moment,
  key: Text,
  citation: Label?,
}

data PersonReply is Json {
  id: PersonId,
  former_ids: List<PersonId>,
  facts: Map<Text, SideBySide>,
  parents: List<Relative>,
  partners: List<Relative>,
  children: List<Relative>,
  sources: List<Citation>,
}

fn show(_: SignedIn<Text>, request: Request, id: PersonId) -> PersonReply {
  database.read(request, state => describe(state.tree, state.tree.current(id)))
}

fn describe(tree: Tree, id: PersonId) -> PersonReply {
  claim if succeeds {
    tree.people.row(id) is some(stored)
      and (result.facts.get("born")?.in_conflict else false) == stored.is_disputed(:born)
      and (result.facts.get("died")?.in_conflict else false) == stored.is_disputed(:died)
  }

  person = error.found(tree.people.get(id))
  PersonReply {
    id,
    former_ids: tree.former_ids(id),
    facts: facts_of(person),
    parents: relatives(tree, person, :parent),
    partners: relatives(tree, person, :partner),
    children: relatives(tree, person, :child),
    sources: citations(tree, person),
  }
}

pub fn facts_of(person: Person) -> Map<Text, SideBySide> {
  var facts = Map<Text, SideBySide>()
  for field in Field.all {
    if side_by_side(person, field) is some(told) { facts[field.name] = told }
  }

  facts
}

// Returns none if no source has this fact.
fn side_by_side(person: Person, field: Field) -> SideBySide? {
  claim if field.is_date() {
    (result?.in_conflict else false) == person.is_disputed(field)
  }

  var values = List<Told>()
  for record in person.records {
    value = record.listing.facts.written(field) else continue
    if values.find_where(told => told.value == value) is some(at) {
      values[at].sources.push(record.source)
    } else {
      values.push(Told { value, sources: [record.source] })
    }
  }

  if values.is_empty() { return none }
  SideBySide { in_conflict: is_in_conflict(person, field), values }
}

fn is_in_conflict(person: Person, field: Field) -> Bool {
  claim if field.is_date() { result == person.is_disputed(field) }

  // Many sources may say the same, so each version is compared just once.
  var tellers = Map<(Text?, Span?), Facts>()
  for done, record in person.records {
    invariant every (_, span), teller in tellers {
      teller.span(field) == span and any it in person.records { it.listing.facts == teller }
    }

    invariant every it in person.records[..done] {
      any (_, span), _ in tellers { span == it.listing.facts.span(field) }
    }

    facts = record.listing.facts
    version = (facts.written(field), facts.span(field))
    if not tellers.has(version) { tellers[version] = facts }
  }

  tellers.any((_, a) => tellers.any((_, b) => a.conflicts_with(b, field)))
}

fn relatives(tree: Tree, person: Person, relation: Relation) -> List<Relative> {
  var sources = Map<PersonId, List<SourceId>>()
  for record in person.records {
    for link in record.listing.kin.of(relation) {
      sources.get_or_insert(tree.current(link), []).push(record.source)
    }
  }

  sources.map((id, told_by) => Relative { person: card(id, tree.person(id)), sources: told_by })
}

fn citations(tree: Tree, person: Person) -> List<Citation> {
  person.records.map(record => {
    source = tree.sources.get(record.source) else panic("a record's source is kept")
    Citation {
      source: record.source,
      title: source.title,
      grafted_at: source.grafted_at,
      key: record.listing.key,
      citation: record.listing.facts.citation,
    }
  })
}
