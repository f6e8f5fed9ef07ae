// The moderators' routes for people who are in the shared tree twice.
import error
import json { Json }
import server/http { Request, Response, Staff }
import server/verbs { Verbs }
import ./approvals { Approval, Refusal }
import ./cards { Card, card }
import ./groups { Groups }
import ./likely_pairs { IdPair }
import ./mentions { memory_for_problems }
import ./merges { MergedGroup }
import ./paging { PageQuery, read_id }
import ./state { database }
import ./tree { ListedSeparately, PersonId, Tree }

pub fn add_routes(edit router: http.Router<Text>) {
  router.write("POST /duplicates/dismissals", dismiss)
  router.with(http.Options { cpu: 5s }, group => { group.read("GET /duplicates", list) })

  router.with(http.Options { max_body: 1 << 20, cpu: 5s, memory: memory_for_problems }, group => {
    group.read("POST /merges/preview", show_preview)
    group.write("POST /merges", merge)
  })
}

data Found is Json { pairs: List<(Card, Card)>, next: Text? }

fn list(_: Staff<Text>, request: Request, wanted: PageQuery) -> Found {
  database.read(request, state => {
    tree = state.tree

    // As with the other lists, anything that isn't a cursor gets the first page.
    after = read_cursor(wanted.from) else (0, 0)
    page = likely_pairs.find_pairs(tree, state.dismissals, after, wanted.limit)
    Found {
      pairs: page.pairs.map(((a, b)) => (card(a, tree.person(a)), card(b, tree.person(b)))),
      next: page.next.map(((a, b)) => "{a}-{b}"),
    }
  })
}

// A cursor is the two ids that the page before got as far as.
fn read_cursor(cursor: Str) -> IdPair? {
  (one, other) = cursor.cut('-')
  (try read_id(one), try read_id(try other))
}

data Dismissal is Json { people: (PersonId, PersonId) }

fn dismiss(moderator: Staff<Text>, request: Request, dismissal: Dismissal) -> Response {
  database.write(request, moderator, (state, tx) => {
    (one, other) = two_people(state.tree, dismissal.people, "people")
    state.dismissals.add(one, other, tx.now)
    http.empty(204)
  })
}

type Pairs = List<(PersonId, PersonId)> where 1 <= it.size <= 5_000, "must have 1 to 5000 pairs"

data Proposal is Json { pairs: Pairs }

fn show_preview(_: Staff<Text>, request: Request, proposal: Proposal) -> Response {
  database.read(request, state => {
    groups = groups_of(state.tree, proposal.pairs)
    http.json_of(200, merges.preview_merge(state.tree, groups) catch it {
      fail explain_separate(it)
    })
  })
}

data Decision is Json { pairs: Pairs, version: Text, accept_problems: Bool = false }
data Committed is Json { merged: List<MergedGroup> }

fn merge(moderator: Staff<Text>, request: Request, decision: Decision) -> Response {
  database.write(request, moderator, (state, _) => {
    // It merges by the approval that the request has.
    claim before merges.commit(_, _, given) {
      given.version == decision.version and given.accept_problems == decision.accept_problems
    }

    groups = groups_of(state.tree, decision.pairs)
    approval = Approval { version: decision.version, accept_problems: decision.accept_problems }
    merges.commit(edit state.tree, groups, approval) catch refused {
      match refused {
        ListedSeparately(refusal) => fail explain_separate(refusal)
        Refusal(refusal) => fail approvals.explain(refusal, "merge")
      }
    }

    http.json_of(200, Committed { merged: merges.describe(state.tree, groups) })
  })
}

fn explain_separate(refusal: ListedSeparately) -> error.Error {
  error.conflict(
    "source {refusal.source} lists {refusal.one} and {refusal.other} separately",
    "listed_separately",
  )
}

fn groups_of(tree: Tree, pairs: Pairs) -> Groups {
  Groups.of(List.filled_by(pairs.size, at => two_people(tree, pairs[at], "pairs[{at}]")))
}

// Returns their current ids. `field` is where the request gave the pair.
fn two_people(tree: Tree, pair: (PersonId, PersonId), field: Str) -> (PersonId, PersonId) {
  (one, other) = (tree.current(pair.0), tree.current(pair.1))
  if not tree.people.has(one) or not tree.people.has(other) {
    fail error.with_field(error.bad_request("names someone who isn't in the shared tree"), field)
  }

  if one == other {
    fail error.with_field(error.bad_request("is one person already"), field)
  }

  (one, other)
}
