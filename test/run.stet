// Makes the largest grafts and merges with the built server, over real sockets and files.
//
// It runs in an empty folder, with the program's path in PROGRAM, a free port in PORT, and its
// address in URL.
import exec
import json { Json }
import unix
import web
import ./client { Added, Card, Duplicates, Entry, Problem, Summary }
import ./client { graft, log_in, most_people, review, start, upload }

data Pair is Json { person: Text, shared: Int }
data StrongMatches is Json { confirmed: List<Pair>, left: List<Text> }
data Page is Json { total: Int }
data Preview is Json { added: List<Added> }
data People is Json { people: List<Card>, next: Text? }
data Proposal is Json { pairs: List<(Int, Int)> }
data MergePreview is Json { version: Text }
data Decision is Json { pairs: List<(Int, Int)>, version: Text }
data Merged is Json { merged: List<Card> }
data Citation is Json { title: Text }
data Person is Json { id: Int, sources: List<Citation> }

fn confirm(api: web.Client, id: Str, person: Str, shared: Int) {
  _ = api.post_json<Summary>("/uploads/{id}/confirmations", json.encode(Pair { person, shared }))
}

fn confirm_strong(api: web.Client, id: Str, min_score: Int) -> StrongMatches {
  body = json.object().put("min_score", min_score).finish()
  api.post_json<StrongMatches>("/uploads/{id}/strong-matches", body)
}

// Strangers who all look alike, and are uploaded twice. The shared tree has to be empty.
fn graft_duplicates(api: web.Client) {
  people = List.filled_by(most_people, i => Entry { key: "{i}", born: "1850", parents: [] })
  _ = graft(api, upload(api, "Smiths", people))
  id = upload(api, "Smiths again", people)
  for added in [api.get_json<Preview>("/uploads/{id}/preview").added, review(api, id).added] {
    if added.count(it => it.may_be == [1, 2, 3, 4, 5]) != most_people {
      panic("the wrong look-alikes")
    }
  }

  _ = api.request("/uploads/{id}/submission", web.Request { method: "DELETE" })
  _ = graft(api, id)
}

// Those two uploads make 25 million pairs, and one merge leaves none.
fn merge_duplicates(api: web.Client) {
  first = api.get_json<Duplicates>("/duplicates?limit=2").pairs.map(((a, b)) => "{a.id}+{b.id}")
  if first != ["1+5001", "1+5002"] { panic("the wrong duplicates") }

  pairs = List.filled_by<(Int, Int)>(most_people, i => (i + 1, i + 1 + most_people))
  version = api.post_json<MergePreview>("/merges/preview", json.encode(Proposal { pairs })).version
  merged = api.post_json<Merged>("/merges", json.encode(Decision { pairs, version })).merged
  if merged.size != most_people { panic("the wrong number of groups") }

  var count = 0, cursor: Text? = ""
  while cursor is some(from) {
    page = api.get_json<People>("/people?limit=200&from={from}")
    for card in page.people {
      if api.get_json<Person>("/people/{card.id}").sources.size != 2 { panic("a source is lost") }
    }

    count += page.people.size
    cursor = page.next
  }

  if count != most_people { panic("the wrong number of people") }
  left = api.get_json<Duplicates>("/duplicates")
  if not left.pairs.is_empty() or left.next is not none { panic("a merged pair is still listed") }
}

// Couples with 100 children each, who all look alike, so that there are half a million pairs to
// weigh. Returns the id of someone who was merged.
fn graft_large_families(api: web.Client) -> Int {
  people = List.filled_by(most_people, i => {
    father = i / 102 * 102
    Entry { key: "{i}", parents: if i - father < 2 { [] } else { ["{father}", "{father + 1}"] } }
  })

  ids = graft(api, upload(api, "First", people))
  (id, spare) = (upload(api, "Second", people), upload(api, "Spare", people))
  for father in 0..most_people by 102 {
    for it in [id, spare] { confirm(api, it, "{father}", ids["{father}"]) }
  }

  // Each of the 4,900 children has five suggestions, and each of their 49 mothers has one.
  total = api.get_json<Page>("/uploads/{id}/suggestions").total
  if total != 4_900 * 5 + 49 { panic("the wrong number of suggestions") }

  strong = confirm_strong(api, spare, 20)
  if strong.confirmed.size != 49 or strong.left.size != 4_900 { panic("the wrong strong matches") }
  if graft(api, id)["0"] != ids["0"] { panic("a confirmed person wasn't merged") }
  ids["0"]
}

// Each father is suggested through his son, so the suggestions fill many pages.
fn confirm_many_fathers(api: web.Client) {
  keld = Entry { key: "", surname: "Keld", sex: "male", birth_place: none, parents: [] }
  var people = List<Entry>()
  for i in 0..most_people / 2 {
    people.push(Entry { ..keld, key: "h{i}", given: "Hugh", born: "1790" })
    people.push(Entry { ..keld, key: "c{i}", given: "Charles", born: "1820", parents: ["h{i}"] })
  }

  ids = graft(api, upload(api, "Kelds", people))
  id = upload(api, "Kelds again", people)
  var fathers = List<Pair>()
  for Entry { key, parents, .. } in people {
    if parents.is_empty() {
      fathers.push(Pair { person: key, shared: ids[key] })
    } else {
      confirm(api, id, key, ids[key])
    }
  }

  if confirm_strong(api, id, 75) != (StrongMatches { confirmed: fathers, left: [] }) {
    panic("a father wasn't confirmed as himself")
  }
}

// One line of 5,000 generations, and then an upload that ties its two ends together.
fn find_longest_loop(api: web.Client) {
  line = List.filled_by(most_people, i => {
    Entry { key: "{i}", parents: if i == 0 { [] } else { ["{i - 1}"] } }
  })

  ids = graft(api, upload(api, "Line", line))
  ends = [Entry { key: "youngest", parents: [] }, Entry { key: "oldest", parents: ["youngest"] }]
  id = upload(api, "Ends", ends)
  confirm(api, id, "oldest", ids["0"])
  confirm(api, id, "youngest", ids["{most_people - 1}"])
  if not review(api, id).problems.has(Problem { kind: "own_ancestor" }) {
    panic("the loop wasn't found")
  }
}

// Families in which 100 children have four vaguely dated parents, whose own four were born too
// late. Everyone has the longest names, and each problem repeats three people's.
fn find_most_young_grandparents(api: web.Client) {
  (families, name) = (most_people / 108, "x".repeat(200))
  people = List.filled_by(families * 108, i => {
    (first, rank) = (i / 108 * 108, i % 108)
    parents = if rank < 8 { first } else { first + 4 }
    Entry {
      key: i.zero_pad(64),
      given: name,
      surname: name,
      born: if rank < 4 { "1900" } else if rank < 8 { "after 1000" } else { "1850" },
      parents: if rank < 4 { [] } else { List.filled_by(4, at => (parents + at).zero_pad(64)) },
    }
  })

  problems = review(api, upload(api, "Grandparents", people)).problems
  if problems.count(it => it.kind == "grandparent_too_young") != families * 100 * 16 {
    panic("the wrong number of young grandparents")
  }
}

fn main() {
  var server = start()
  api = log_in()
  graft_duplicates(api)
  merge_duplicates(api)
  merged = graft_large_families(api)
  confirm_many_fathers(api)
  find_longest_loop(api)
  find_most_young_grandparents(api)

  // The grafts and the merge are really on the disk.
  _ = exec.stop(server, :kill, 0s)
  server = start()
  titles = api.get_json<Person>("/people/{merged}").sources.map(source => source.title)
  if titles != ["First", "Second"] { panic("a graft is lost") }
  if api.get_json<Person>("/people/5001").id != 1 { panic("the merge is lost") }

  // On Windows, :term is a kill.
  stopped = exec.stop(server, :term, 10s)
  if stopped is not :exited(0) and Process.system() is not :windows {
    panic("the server didn't stop cleanly")
  }
}
