// How replies show someone in the shared tree: by a short card, or with all their facts side by
// side.
import json { Json }
import ./dates { Date, Span }
import ./facts { Facts, Field }
import ./tree { Person, PersonId, SourceId }

// Enough to recognize someone in a list. Each fact is from the oldest source that has it.
pub data Card is Json { id: PersonId, name: Text, born: Date?, died: Date? }

pub fn card(id: PersonId, person: Person) -> Card {
  var facts = Facts {}
  for record in person.records {
    told = record.listing.facts
    facts.given = facts.given else told.given
    facts.surname = facts.surname else told.surname
    facts.born = facts.born else told.born
    facts.died = facts.died else told.died
  }

  Card { id, name: facts.full_name(), born: facts.born, died: facts.died }
}

pub data Told is Json { value: Text, sources: List<SourceId> }
pub data SideBySide is Json { in_conflict: Bool, values: List<Told> }

pub fn facts_of(person: Person) -> Map<Text, SideBySide> {
  var facts = Map<Text, SideBySide>()
  for field in Field.all {
    if side_by_side(person, field) is some(told) { facts[field.name] = told }
  }

  facts
}

// Returns none if no source has this fact.
fn side_by_side(person: Person, field: Field) -> SideBySide? {
  claim if field.is_date() {
    (result?.in_conflict else false) == person.is_disputed(field)
  }

  var values = List<Told>()
  for record in person.records {
    value = record.listing.facts.written(field) else continue
    if values.find_where(told => told.value == value) is some(at) {
      values[at].sources.push(record.source)
    } else {
      values.push(Told { value, sources: [record.source] })
    }
  }

  if values.is_empty() { return none }
  SideBySide { in_conflict: is_in_conflict(person, field), values }
}

fn is_in_conflict(person: Person, field: Field) -> Bool {
  claim if field.is_date() { result == person.is_disputed(field) }

  // Many sources may say the same, so each version is compared just once.
  var tellers = Map<(Text?, Span?), Facts>()
  for done, record in person.records {
    invariant every (_, span), teller in tellers {
      teller.span(field) == span and any it in person.records { it.listing.facts == teller }
    }

    invariant every it in person.records[..done] {
      any (_, span), _ in tellers { span == it.listing.facts.span(field) }
    }

    facts = record.listing.facts
    version = (facts.written(field), facts.span(field))
    if not tellers.has(version) { tellers[version] = facts }
  }

  tellers.any((_, a) => tellers.any((_, b) => a.conflicts_with(b, field)))
}
