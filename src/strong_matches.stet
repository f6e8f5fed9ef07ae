// The route by which a member confirms all of their strong suggestions at once.
import error
import json { Json }
import server/http { Request, Response, SignedIn }
import server/verbs { Verbs }
import ./access { Graft }
import ./commits
import ./family { Key }
import ./matches { Matches }
import ./preview { Pair }
import ./state { database, State }
import ./strong { Choice, Offer }
import ./suggest
import ./tree { Tree }
import ./uploads

pub fn add_routes(edit router: http.Router<Text>) {
  router.with(http.Options { cpu: 5s }, group => {
    group.write("POST /uploads/:id/strong-matches", confirm_strong)
  })
}

type MinScore = Int where 20 <= it <= 1_000

data Wanted is Json { min_score: MinScore }
data Report is Json { confirmed: List<Pair>, left: List<Key> }

// Finding the suggestions can take seconds, and every other writer would wait for that in a change.
// So they're found first, and found again if they've gone stale. The request's time limit bounds
// the loop.
fn confirm_strong(caller: SignedIn<Text>, request: Request, id: Str, wanted: Wanted) -> Response {
  loop {
    proposal = database.read(request, state => propose(state, caller, id, wanted.min_score))
    return save(caller, request, id, proposal) catch error.Error { code: "stale_proposal", .. } {
      continue
    }
  }
}

// `version` names the upload and the shared tree that the choice was made from.
data Proposal { version: Text, choice: Choice }

// Returns none for a request that will be refused. Refusing is left to the write, where a repeated
// idempotency key still gets its first reply.
fn propose(state: State, caller: SignedIn<Text>, id: Str, min_score: MinScore) -> Proposal? {
  graft = access.own_graft(state, access.viewer_for(caller), id) catch _ { return none }
  if graft.progress.stage is not :matching { return none }

  plan = graft.plan(state.tree)
  found = suggest.suggest(graft.upload.family, graft.progress.matches, state.tree, plan)
  Proposal {
    version: commits.version_of(state, graft),
    choice: strong.choose(found.suggested, min_score),
  }
}

fn save(caller: SignedIn<Text>, request: Request, id: Str, proposal: Proposal?) -> Response {
  database.write(request, caller, (state, tx) => {
    var graft = access.own_graft(state, access.writer_for(tx), id)
    uploads.check_is_matching(graft)
    choice = fresh_choice(proposal, commits.version_of(state, graft)) else {
      tx.rollback()  // so that this request may write again
      fail error.conflict("the suggestions have changed", "stale_proposal")
    }

    if not choice.chosen.is_empty() {
      confirm_all(edit graft.progress.matches, choice.chosen)
      graft.save(edit state)
    }

    http.json_of(200, report(state.tree, graft, choice))
  })
}

fn fresh_choice(proposal: Proposal?, version: Str) -> Choice? {
  if proposal?.version == version { proposal?.choice } else { none }
}

fn confirm_all(edit matches: Matches, chosen: [Offer]) {
  for offer in chosen {
    matches.confirm(offer.position, offer.shared) catch _ {
      panic("a fresh choice clashes with no decision")
    }
  }
}

fn report(tree: Tree, graft: Graft, choice: Choice) -> Report {
  family = graft.upload.family
  Report {
    confirmed: choice.chosen.map(it => Pair(tree, family, it.position, it.shared)),
    left: choice.left.map(position => family.people[position].key),
  }
}
