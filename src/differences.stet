// Where an uploaded person's facts differ from those of someone in the shared tree.
import json { Json }
import ./facts { Facts, Field }
import ./tree { Person, Record, SourceId }

pub data Conflict is Json { field: Field, uploaded: Text, shared: Text, source: SourceId }

// Whether the dates in `shown` are just those of `records` that share no day with the upload's.
pub spec fn has_right_dates(shown: [Conflict], uploaded: Facts, records: [Record]) -> Bool {
  are_real(shown, uploaded, records)
    and has_all(shown, uploaded, records, :born)
    and has_all(shown, uploaded, records, :died)
}

spec fn are_real(shown: [Conflict], uploaded: Facts, records: [Record]) -> Bool {
  every conflict in shown {
    if conflict.field.is_date() {
      any record in records { conflict.is_between(uploaded, record) }
    }
  }
}

spec fn has_all(shown: [Conflict], uploaded: Facts, records: [Record], field: Field) -> Bool {
  every record in records {
    if uploaded.shares_no_day(record.listing.facts, field) {
      any conflict in shown {
        conflict.field == field and conflict.is_between(uploaded, record)
      }
    }
  }
}

spec fn Conflict.is_between(self, uploaded: Facts, record: Record) -> Bool {
  uploaded.shares_no_day(record.listing.facts, @field)
    and uploaded.written(@field) == @uploaded
    and record.listing.facts.written(@field) == @shared
    and record.source == @source
}

pub fn conflicts(uploaded: Facts, person: Person) -> List<Conflict> {
  claim has_right_dates(result, uploaded, person.records)

  var found = List<Conflict>()
  for at, field in Field.all {
    value = uploaded.written(field) else continue
    for count, record in person.records {
      invariant are_real(found, uploaded, person.records)
      invariant every done in Field.all[..at] { has_all(found, uploaded, person.records, done) }
      invariant has_all(found, uploaded, person.records[..count], field)

      shared = record.listing.facts.written(field) else continue
      if uploaded.conflicts_with(record.listing.facts, field) {
        found.push(Conflict { field, uploaded: value, shared, source: record.source })
      }
    }
  }

  found
}

// The rules of spelling are rough, so what they let pass is shown too.
pub fn variants(uploaded: Facts, person: Person) -> List<Conflict> {
  Field.all.flat_map(field => person.records.filter_map(record => {
    told = record.listing.facts
    if not uploaded.varies_from(told, field) { return none }
    Conflict {
      field,
      uploaded: try uploaded.written(field),
      shared: try told.written(field),
      source: record.source,
    }
  }))
}
