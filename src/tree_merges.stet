// Making groups of people in the shared tree into one person each.
part of tree

pub spec fn Tree.has_source(self, id: PersonId, source: SourceId) -> Bool {
  any record in @records(id) { record.source == source }
}

// The `source` has both of these people, who are in one group.
pub data ListedSeparately { one: PersonId, other: PersonId, source: SourceId }

pub spec fn Tree.forbids(self, groups: Groups, it: ListedSeparately) -> Bool {
  it.one != it.other
    and groups.remaining(it.one) == groups.remaining(it.other)
    and @has_source(it.one, it.source)
    and @has_source(it.other, it.source)
}

// Whether `records` has just those of the group whose lowest id is `id`.
spec fn Tree.is_gathered(self, groups: Groups, id: PersonId, records: [Record]) -> Bool {
  every record: Record {
    records.has(record) == any member: PersonId {
      groups.remaining(member) == id and @records(member).has(record)
    }
  }
}

// Whether this is `earlier` with each group as one person, and nothing else changed.
pub spec fn Tree.is_merge_of(self, earlier: Tree, groups: Groups) -> Bool {
  identical(@sources, earlier.sources)
    and @last_id == earlier.last_id
    and @merges == earlier.merges + 1
    and (every id: PersonId { are_joined(@people.row(id), earlier, groups, id) })
    and every id: PersonId { @former.row(id) == earlier.former_after(groups, id) }
}

spec fn are_joined(row: Person?, earlier: Tree, groups: Groups, id: PersonId) -> Bool {
  if groups.ids.has(id) {
    row is some(person) and earlier.is_gathered(groups, id, person.records)
  } else if groups.into.has(id) {
    row is none
  } else {
    identical(row, earlier.people.row(id))
  }
}

spec fn Tree.former_after(self, groups: Groups, id: PersonId) -> Former? {
  if groups.into.get(id) is some(into) { return Former { merge: @merges + 1, into, current: into } }
  former = try @former.row(id)
  Former { ..former, current: groups.remaining(former.current) }
}

pub spec fn Tree.has_all(self, groups: Groups) -> Bool {
  every id: PersonId {
    if groups.ids.has(id) or groups.into.has(id) {
      @people.row(id) is not none and @former.row(id) is none
    }
  }
}

// The tree as it would be with each group as one person, even if that makes a loop.
pub fn Tree.merged(self, groups: Groups) -> Tree {
  require groups.members().all(id => @people.has(id) and not @former.has(id))
  claim if succeeds { result.is_merge_of(self, groups) }
  claim if succeeds {
    every it: ListedSeparately { not @forbids(groups, it) }
  }

  claim if fails ListedSeparately(it) { @forbids(groups, it) }

  @check_sources(groups)
  var after = copy self
  after.merges += 1
  gathered = @gathered(groups)
  for id, records in gathered {
    invariant every it: PersonId {
      if gathered.has(it) and not _rest.has(it) {
        after.people.row(it) is some(person) and @is_gathered(groups, it, person.records)
      } else {
        identical(after.people.row(it), @people.row(it))
      }
    }

    after.people.put(id, Person { records: records.sorted_by(record => record.source) })
  }

  spec joined = after.people
  for other, _ in groups.into {
    invariant every it: PersonId {
      if groups.into.has(it) and not _rest.has(it) {
        after.people.row(it) is none
      } else {
        identical(after.people.row(it), joined.row(it))
      }
    }

    after.people.remove(other)
  }

  moved = @moved_ids(groups)
  for id, former in moved {
    invariant every it: PersonId {
      after.former.row(it)
        == if moved.has(it) and not _rest.has(it) { moved.get(it) } else { @former.row(it) }
    }

    after.former.put(id, former)
  }

  prove every id: PersonId { are_joined(after.people.row(id), self, groups, id) }
  prove every id: PersonId { after.former.row(id) == @former_after(groups, id) }
  after
}

// Everyone in this tree who is the person `id` in `merged`.
pub fn Tree.joined_as(self, id: PersonId, merged: Tree) -> List<PersonId> {
  claim every earlier: PersonId {
    result.has(earlier)
      == (@people.row(earlier) is not none
        and (earlier == id or merged.former.row(earlier)?.current == id))
  }

  ([id] + merged.former_ids(id)).filter(earlier => @people.has(earlier))
}

fn Tree.check_sources(self, groups: Groups) {
  claim if succeeds {
    every it: ListedSeparately { not @forbids(groups, it) }
  }

  claim if fails ListedSeparately(it) { @forbids(groups, it) }

  // Who each source has in each group.
  var listed = Map<(PersonId, SourceId), PersonId>()
  members = groups.members()
  for done, member in members {
    invariant every (id, source), one in listed {
      groups.remaining(one) == id and @has_source(one, source)
    }

    invariant every one in members[..done] {
      every record in @records(one) { listed.get((groups.remaining(one), record.source)) == one }
    }

    spec earlier = listed
    records = @person(member).records
    for at, record in records {
      invariant every (id, source), one in listed {
        groups.remaining(one) == id and @has_source(one, source)
      }

      invariant every key, one in earlier { listed.get(key) == one }
      invariant every it in records[..at] {
        listed.get((groups.remaining(member), it.source)) == member
      }

      key = (groups.remaining(member), record.source)
      if listed.get(key) is some(one) and one != member {
        fail ListedSeparately { one, other: member, source: record.source }
      }

      listed[key] = member
    }
  }

  prove every it: ListedSeparately {
    if @forbids(groups, it) {
      members.has(it.one)
        and members.has(it.other)
        and listed.get((groups.remaining(it.one), it.source)) == it.one
        and listed.get((groups.remaining(it.other), it.source)) == it.other
    }
  }
}

// All the records of each group.
fn Tree.gathered(self, groups: Groups) -> Map<PersonId, List<Record>> {
  claim every id: PersonId { result.has(id) == groups.ids.has(id) }
  claim every id, records in result { @is_gathered(groups, id, records) }

  var gathered = Map<PersonId, List<Record>>()
  for done, id in groups.ids {
    invariant every it: PersonId { gathered.has(it) == groups.ids[..done].has(it) }

    gathered[id] = @person(id).records
  }

  for other, id in groups.into {
    invariant every it: PersonId { gathered.has(it) == groups.ids.has(it) }
    invariant every it, records in gathered {
      every record in records {
        any member: PersonId {
          groups.remaining(member) == it and @records(member).has(record)
        }
      }
    }

    invariant every member: PersonId {
      if gathered.get(groups.remaining(member)) is some(records) and not _rest.has(member) {
        every record in @records(member) { records.has(record) }
      }
    }

    gathered[id].append(@person(other).records)
  }

  gathered
}

// The ids that the groups give up, and those that their people gave up before.
fn Tree.moved_ids(self, groups: Groups) -> Map<PersonId, Former> {
  proved require @has_all(groups)
  claim every id: PersonId {
    (result.get(id) else @former.row(id)) == @former_after(groups, id)
  }

  var moved = Map<PersonId, Former>()
  for other, into in groups.into {
    invariant every id, former in moved { @former_after(groups, id) == former }
    invariant every id: PersonId {
      if groups.into.has(@current(id)) and not _rest.has(@current(id)) { moved.has(id) }
    }

    spec earlier = moved
    moved[other] = Former { merge: @merges + 1, into, current: into }
    ids = @former_ids(other)
    for done, id in ids {
      invariant every it, former in moved { @former_after(groups, it) == former }
      invariant moved.has(other) and every it, _ in earlier { moved.has(it) }
      invariant every it in ids[..done] { moved.has(it) }

      former = @former.get(id) else panic("the index has just the table's rows")
      moved[id] = Former { ..former, current: into }
    }
  }

  moved
}

// Whether every id still finds its person, who has all the records that they had.
pub spec fn Tree.keeps_everyone_in(self, earlier: Tree) -> Bool {
  every id: PersonId {
    @current(id) == @current(earlier.current(id))
      and every record in earlier.records(earlier.current(id)) {
        @records(@current(id)).has(record)
      }
  }
}

pub proof fn a_merge_keeps_the_tree_sound(before: Tree, groups: Groups, after: Tree) {
  require before.has_all(groups), after.is_merge_of(before, groups)
  require every line: [PersonId] {
    if after.is_loop(line) {
      every id in line { not groups.ids.has(id) }
    }
  }

  claim every id: PersonId { after.current(id) == groups.remaining(before.current(id)) }
  claim every line: [PersonId] {
    if after.is_loop(line) { before.is_loop(line) }
  }

  claim if before.is_sound() { after.is_sound() and after.keeps_everyone_in(before) }
  claim every id: PersonId {
    if before.former.row(id) is none {
      every record in before.records(id) { after.records(after.current(id)).has(record) }
    }
  }
}
