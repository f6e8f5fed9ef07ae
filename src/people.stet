// The routes that read the shared tree, which every member may see.
import error
import json { Json }
import server/http { Request, SignedIn }
import server/verbs { Verbs }
import ./cards { Card, SideBySide, card, facts_of }
import ./facts { Label }
import ./kin { Relation }
import ./name_search
import ./names { Name }
import ./paging { PageSize, read_id }
import ./state { database }
import ./tree { Person, PersonId, SourceId, Tree }

pub fn add_routes(edit router: http.Router<Text>) {
  router.read("GET /people", search)
  router.read("GET /people/:id", show)
}

data Search is http.Query { name: Label? = none, from: Text = "", limit: PageSize = 50 }
data Found is Json { people: List<Card>, next: Text? }

// Finds whoever has a name that sounds like each word, in any of their sources.
fn search(_: SignedIn<Text>, request: Request, wanted: Search) -> Found {
  database.read(request, state => {
    written = wanted.name else {
      page =
        state.tree.people.all().page(wanted.from, wanted.limit, (id, person) => card(id, person))
      return Found { people: page.items, next: page.next }
    }

    name = error.check_field("name", Name.for_search(written), "has no letters")

    // A cursor is the last id of the page before. Anything else gets the first page.
    found = name_search.find_people(state.tree, name, read_id(wanted.from) else 0, wanted.limit + 1)
    shown = found.first_items(wanted.limit)
    Found {
      people: shown.map(id => card(id, state.tree.person(id))),
      next: if found.size > shown.size { shown.last().map(id => "{id}") } else { none },
    }
  })
}

data Relative is Json { person: Card, sources: List<SourceId> }

data Citation is Json {
  source: SourceId,
  title: Text,
  grafted_at: Moment,
  key: Text,
  citation: Label?,
}

data PersonReply is Json {
  id: PersonId,
  former_ids: List<PersonId>,
  facts: Map<Text, SideBySide>,
  parents: List<Relative>,
  partners: List<Relative>,
  children: List<Relative>,
  sources: List<Citation>,
}

fn show(_: SignedIn<Text>, request: Request, id: PersonId) -> PersonReply {
  database.read(request, state => describe(state.tree, state.tree.current(id)))
}

fn describe(tree: Tree, id: PersonId) -> PersonReply {
  claim if succeeds {
    tree.people.row(id) is some(stored)
      and (result.facts.get("born")?.in_conflict else false) == stored.is_disputed(:born)
      and (result.facts.get("died")?.in_conflict else false) == stored.is_disputed(:died)
  }

  person = error.found(tree.people.get(id))
  PersonReply {
    id,
    former_ids: tree.former_ids(id),
    facts: facts_of(person),
    parents: relatives(tree, person, :parent),
    partners: relatives(tree, person, :partner),
    children: relatives(tree, person, :child),
    sources: citations(tree, person),
  }
}

fn relatives(tree: Tree, person: Person, relation: Relation) -> List<Relative> {
  var sources = Map<PersonId, List<SourceId>>()
  for record in person.records {
    for link in record.listing.kin.of(relation) {
      sources.get_or_insert(tree.current(link), []).push(record.source)
    }
  }

  sources.map((id, told_by) => Relative { person: card(id, tree.person(id)), sources: told_by })
}

fn citations(tree: Tree, person: Person) -> List<Citation> {
  person.records.map(record => {
    source = tree.sources.get(record.source) else panic("a record's source is kept")
    Citation {
      source: record.source,
      title: source.title,
      grafted_at: source.grafted_at,
      key: record.listing.key,
      citation: record.listing.facts.citation,
    }
  })
}
