// The routes by which a member decides who in their upload is who in the shared tree.
import error
import json { Json }
import server/http { Request, Response, SignedIn }
import server/verbs { Verbs }
import ./access { Graft }
import ./matches { Position, Refusal }
import ./mentions { Pair, memory_for_problems }
import ./preview
import ./state { database, Progress, State }
import ./suggestion_pages { Kind, Page, Wanted }
import ./tree { PersonId }
import ./uploads

pub fn add_routes(edit router: http.Router<Text>) {
  router.read("GET /uploads/:id/matches", show_matches)
  router.write("POST /uploads/:id/confirmations", confirm)
  router.write("DELETE /uploads/:id/confirmations/:shared", withdraw)
  router.write("POST /uploads/:id/rejections", reject)
  router.with(http.Options { cpu: 5s }, group => {
    group.read("GET /uploads/:id/suggestions", show_suggestions)
    group.read("GET /uploads/:id/ruled-out", show_ruled_out)
  })

  router.with(http.Options { cpu: 5s, memory: memory_for_problems }, group => {
    group.read("GET /uploads/:id/preview", show_preview)
  })
}

// `grafted` has everyone's id in the shared tree, once the graft is committed.
data MatchesReply is Json {
  confirmed: List<Pair>,
  rejected: List<Pair>,
  lapsed: List<Pair>,
  grafted: List<Pair>?,
}

fn show_matches(caller: SignedIn<Text>, request: Request, id: Str) -> MatchesReply {
  database.read(request, state => {
    graft = access.own_graft(state, access.viewer_for(caller), id)
    (tree, family, matches) = (state.tree, graft.upload.family, graft.progress.matches)
    MatchesReply {
      confirmed: matches.confirmed.map((at, shared) => Pair(tree, family, at, shared)),
      rejected: matches.rejections_in(tree).map(((at, shared)) => Pair(tree, family, at, shared)),
      lapsed: mentions.lapsed_pairs(tree, graft),
      grafted: if graft.progress.stage is :grafted(outcome) {
        List.filled_by(family.people.size, at => Pair(tree, family, at, outcome.ids[at]))
      } else {
        none
      },
    }
  })
}

fn show_suggestions(caller: SignedIn<Text>, request: Request, id: Str, wanted: Wanted) -> Page {
  read_page(caller, request, id, :suggested, wanted)
}

fn show_ruled_out(caller: SignedIn<Text>, request: Request, id: Str, wanted: Wanted) -> Page {
  read_page(caller, request, id, :ruled_out, wanted)
}

fn read_page(
  caller: SignedIn<Text>,
  request: Request,
  id: Str,
  kind: Kind,
  wanted: Wanted,
) -> Page {
  database.read(request, state => {
    claim if succeeds {
      access.stored_graft(state, id) is some(graft)
        and result.has_none_now_rejected(graft, state.tree)
        and result.has_right_dates(graft, state.tree)
    }

    suggestion_pages.find_page(state.tree, pending_graft(state, caller, id), kind, wanted)
  })
}

fn show_preview(caller: SignedIn<Text>, request: Request, id: Str) -> Response {
  database.read(request, state => {
    http.json_of(200, preview.preview_graft(state.tree, pending_graft(state, caller, id)))
  })
}

fn pending_graft(state: State, caller: SignedIn<Text>, id: Str) -> Graft {
  graft = access.own_graft(state, access.viewer_for(caller), id)
  uploads.check_is_not_grafted(graft)
  graft
}

fn confirm(caller: SignedIn<Text>, request: Request, id: Str, pair: Pair) -> Response {
  database.write(request, caller, (state, tx) => {
    var graft = access.own_graft(state, access.writer_for(tx), id)
    uploads.check_is_matching(graft)
    (position, shared) = check_pair(state, graft, pair)
    graft.progress.matches.confirm(position, shared) catch refusal { fail explain(refusal) }
    graft.save(edit state)
    http.json_of(200, uploads.summary(state.tree, graft))
  })
}

fn explain(refusal: Refusal) -> error.Error {
  match refusal {
    :was_rejected => error.conflict("this match was rejected", "was_rejected")
    :person_is_matched => error.conflict("this person has another match", "person_is_matched")
    :match_is_taken => error.conflict("that is someone else in this upload", "match_is_taken")
  }
}

fn withdraw(caller: SignedIn<Text>, request: Request, id: Str, shared: PersonId) -> Response {
  database.write(request, caller, (state, tx) => {
    var graft = access.own_graft(state, access.writer_for(tx), id)
    uploads.check_is_matching(graft)
    position = error.found(graft.progress.matches.confirmed_as.get(state.tree.current(shared)))
    graft.progress.matches.withdraw(position)
    graft.save(edit state)
    http.json_of(200, uploads.summary(state.tree, graft))
  })
}

fn reject(caller: SignedIn<Text>, request: Request, id: Str, pair: Pair) -> Response {
  database.write(request, caller, (state, tx) => {
    claim if succeeds {
      access.stored_graft(state, id) is some(saved)
        and saved.has_rejected(pair.person, state.tree.current(pair.shared))
    }

    var graft = access.own_graft(state, access.writer_for(tx), id)
    uploads.check_is_matching(graft)
    record_rejection(state, edit graft, pair)
    graft.save(edit state)
    http.json_of(200, uploads.summary(state.tree, graft))
  })
}

const max_rejections = 25_000

pub fn record_rejection(state: State, edit graft: Graft, pair: Pair) {
  claim if succeeds {
    graft.has_rejected(pair.person, state.tree.current(pair.shared))
  }

  // Only the matches change, and no earlier rejection is forgotten.
  claim identical(graft, Graft {
    ..old graft,
    progress: Progress { ..(old graft).progress, matches: graft.progress.matches },
  })

  claim if state.progress_of(graft.id) is some(stored)
      and (old graft).progress.matches.follows(stored.matches, state.tree) {
    graft.progress.matches.follows(stored.matches, state.tree)
  }

  (position, shared) = check_pair(state, graft, pair)
  graft.progress.matches.reject(position, shared)
  if graft.progress.matches.rejected.size > max_rejections {
    fail error.conflict("an upload can have {max_rejections} rejections", "too_many_rejections")
  }
}

// Checks that both people exist, and returns the position of one and the current id of the other.
fn check_pair(state: State, graft: Graft, pair: Pair) -> (Position, PersonId) {
  position = graft.upload.family.position_of(pair.person, "person")
  shared = state.tree.current(pair.shared)
  if not state.tree.people.has(shared) {
    fail error.with_field(error.bad_request("isn't in the shared tree"), "shared")
  }

  (position, shared)
}
