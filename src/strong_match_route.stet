// The route by which a member confirms all of their strong suggestions at once.
import error
import json { Json }
import server/http { Request, Response, SignedIn }
import server/verbs { Verbs }
import ./access { Graft }
import ./commits
import ./family { Key }
import ./matches { Matches }
import ./mentions { Pair }
import ./state { database, State }
import ./strong_match_choice { Choice, Offer }
import ./suggestion_search
import ./tree { Tree }
import ./uploads

pub fn add_routes(edit router: http.Router<Text>) {
  // This is the longest that a member can hold up other writers. A read may go on past it.
  router.with(http.Options { cpu: 1s }, group => {
    group.write("POST /uploads/:id/strong-matches", confirm_strong)
  })
}

type MinScore = Int where 20 <= it <= 1_000

data Wanted is Json { min_score: MinScore }
data Report is Json { confirmed: List<Pair>, left: List<Key> }

// Finding the suggestions can take seconds, and every other writer would wait for that in a change.
// So it's done beforehand, unless they go stale twice running.
fn confirm_strong(caller: SignedIn<Text>, request: Request, id: Str, wanted: Wanted) -> Response {
  attempt(caller, request, id, wanted.min_score, is_last: false) catch error.Error {
    code: "stale_proposal",
    ..,
  } {
    attempt(caller, request, id, wanted.min_score, is_last: true)
  }
}

fn attempt(
  caller: SignedIn<Text>,
  request: Request,
  id: Str,
  min_score: MinScore,
  is_last: Bool,
) -> Response {
  proposal = database.read(request, state => propose(state, caller, id, min_score))
  database.write(request, caller, (state, tx) => {
    claim if succeeds {
      (old state).progress_of(id) is some(was)
        and state.progress_of(id) is some(now)
        and (identical(now, was) or keeps_decisions(was.matches.following(state.tree), now.matches))
    }

    var graft = access.own_graft(state, access.writer_for(tx), id)
    uploads.check_is_matching(graft)
    fresh = fresh_choice(proposal, commits.version_of(state, graft))
    if fresh is none and not is_last {
      tx.rollback()  // so that this request may write again
      fail error.conflict("the suggestions have changed", "stale_proposal")
    }

    choice = fresh else choose(state.tree, graft, min_score)
    if not choice.chosen.is_empty() {
      confirm_all(edit graft.progress.matches, state.tree, choice.chosen)
      graft.save(edit state)
    }

    http.json_of(200, report(state.tree, graft, choice))
  })
}

// `version` names the upload and the shared tree that the choice was made from.
data Proposal { version: Text, choice: Choice }

// Returns none for a request that will be refused. Refusing is left to the write, where a repeated
// idempotency key still gets its first reply.
fn propose(state: State, caller: SignedIn<Text>, id: Str, min_score: MinScore) -> Proposal? {
  graft = access.own_graft(state, access.viewer_for(caller), id) catch _ { return none }
  if graft.progress.stage is not :matching { return none }
  Proposal {
    version: commits.version_of(state, graft),
    choice: choose(state.tree, graft, min_score),
  }
}

fn choose(tree: Tree, graft: Graft, min_score: MinScore) -> Choice {
  found =
    suggestion_search.suggest(graft.upload.family, graft.progress.matches, tree, graft.plan(tree))
  strong_match_choice.choose(found.suggested, min_score)
}

fn fresh_choice(proposal: Proposal?, version: Str) -> Choice? {
  if proposal?.version == version { proposal?.choice } else { none }
}

fn confirm_all(edit matches: Matches, tree: Tree, chosen: [Offer]) {
  claim only_confirms(old matches, matches, chosen)
  claim if (old matches).are_real(tree) { matches.are_real(tree) }

  for done, offer in chosen {
    invariant only_confirms(old matches, matches, chosen[..done])
    invariant if (old matches).are_real(tree) { matches.are_real(tree) }

    if not tree.people.has(offer.shared) { panic("a suggestion is in the shared tree") }
    matches.confirm(offer.position, offer.shared) catch _ {
      panic("a fresh choice clashes with no decision")
    }
  }
}

spec fn keeps_decisions(before: Matches, after: Matches) -> Bool {
  identical(after.rejected, before.rejected)
    and every position, id in before.confirmed { after.confirmed.get(position) == id }
}

// Every earlier decision stands, and the new confirmations are just those that were chosen.
spec fn only_confirms(before: Matches, after: Matches, chosen: [Offer]) -> Bool {
  are_added = every offer in chosen { after.confirmed.get(offer.position) == offer.shared }
  has_no_others = every position, id in after.confirmed {
    before.confirmed.has(position)
      or any offer in chosen { offer.position == position and offer.shared == id }
  }

  keeps_decisions(before, after) and are_added and has_no_others
}

fn report(tree: Tree, graft: Graft, choice: Choice) -> Report {
  family = graft.upload.family
  Report {
    confirmed: choice.chosen.map(it => Pair(tree, family, it.position, it.shared)),
    left: choice.left.map(position => family.people[position].key),
  }
}
