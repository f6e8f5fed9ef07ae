// The route by which a member confirms all of their strong suggestions at once.
import error
import json { Json }
import server/http { Request, Response, SignedIn }
import server/verbs { Verbs }
import ./access { Graft }
import ./commits
import ./family { Key }
import ./matches { Matches }
import ./preview { Pair }
import ./state { database, State }
import ./strong { Choice, Offer }
import ./suggest
import ./tree { Tree }
import ./uploads

pub fn add_routes(edit router: http.Router<Text>) {
  // This is the longest that a member can hold up other writers. A read may go on past it.
  router.with(http.Options { cpu: 1s }, group => {
    group.write("POST /uploads/:id/strong-matches", confirm_strong)
  })
}

type MinScore = Int where 20 <= it <= 1_000

data Wanted is Json { min_score: MinScore }
data Report is Json { confirmed: List<Pair>, left: List<Key> }

// Finding the suggestions can take seconds, and every other writer would wait for that in a change.
// So it's done beforehand, unless they go stale twice running.
fn confirm_strong(caller: SignedIn<Text>, request: Request, id: Str, wanted: Wanted) -> Response {
  attempt(caller, request, id, wanted.min_score, is_last: false) catch error.Error {
    code: "stale_proposal",
    ..,
  } {
    attempt(caller, request, id, wanted.min_score, is_last: true)
  }
}

fn attempt(
  caller: SignedIn<Text>,
  request: Request,
  id: Str,
  min_score: MinScore,
  is_last: Bool,
) -> Response {
  proposal = database.read(request, state => propose(state, caller, id, min_score))
  database.write(request, caller, (state, tx) => {
    var graft = access.own_graft(state, access.writer_for(tx), id)
    uploads.check_is_matching(graft)
    fresh = fresh_choice(proposal, commits.version_of(state, graft))
    if fresh is none and not is_last {
      tx.rollback()  // so that this request may write again
      fail error.conflict("the suggestions have changed", "stale_proposal")
    }

    choice = fresh else choose(state.tree, graft, min_score)
    if not choice.chosen.is_empty() {
      confirm_all(edit graft.progress.matches, choice.chosen)
      graft.save(edit state)
    }

    http.json_of(200, report(state.tree, graft, choice))
  })
}

// `version` names the upload and the shared tree that the choice was made from.
data Proposal { version: Text, choice: Choice }

// Returns none for a request that will be refused. Refusing is left to the write, where a repeated
// idempotency key still gets its first reply.
fn propose(state: State, caller: SignedIn<Text>, id: Str, min_score: MinScore) -> Proposal? {
  graft = access.own_graft(state, access.viewer_for(caller), id) catch _ { return none }
  if graft.progress.stage is not :matching { return none }
  Proposal {
    version: commits.version_of(state, graft),
    choice: choose(state.tree, graft, min_score),
  }
}

fn choose(tree: Tree, graft: Graft, min_score: MinScore) -> Choice {
  found = suggest.suggest(graft.upload.family, graft.progress.matches, tree, graft.plan(tree))
  strong.choose(found.suggested, min_score)
}

fn fresh_choice(proposal: Proposal?, version: Str) -> Choice? {
  if proposal?.version == version { proposal?.choice } else { none }
}

fn confirm_all(edit matches: Matches, chosen: [Offer]) {
  for offer in chosen {
    matches.confirm(offer.position, offer.shared) catch _ {
      panic("a fresh choice clashes with no decision")
    }
  }
}

fn report(tree: Tree, graft: Graft, choice: Choice) -> Report {
  family = graft.upload.family
  Report {
    confirmed: choice.chosen.map(it => Pair(tree, family, it.position, it.shared)),
    left: choice.left.map(position => family.people[position].key),
  }
}
