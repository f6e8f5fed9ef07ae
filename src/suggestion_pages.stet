// The pages of suggested and of ruled-out matches, as clients are sent them.
import json { Json }
import server/http
import ./access { Graft }
import ./cards { Card }
import ./differences { Conflict }
import ./evidence { Clue }
import ./family { Key, Listing }
import ./kin { Relation }
import ./mentions { Mention, mention }
import ./paging { PageSize }
import ./plan { Plan }
import ./suggestion_search { Candidate, are_right }
import ./tree { PersonId, Tree }

data Reason is Json { clue: Clue, points: Int }

// The two are both a `relation` of this pair.
data Via is Json { relation: Relation, person: Key, shared: PersonId }

// `by` is the confirmed person who rules it out, if that's down to one.
data RuledOut is Json { why: Text, by: Mention? }

data Suggestion is Json {
  person: Key,
  name: Text,
  shared: Card,
  score: Int,
  steps: Int,
  via: Via,
  reasons: List<Reason>,
  conflicts: List<Conflict>,
  ruled_out: RuledOut?,
}

pub data Wanted is http.Query { person: Key? = none, offset: Size = 0, limit: PageSize = 50 }
pub data Page is Json { total: Int, matches: List<Suggestion> }

// `State.rules` proves that a stored upload's keys are distinct.
pub spec fn Page.has_no_rejected(self, graft: Graft) -> Bool {
  if graft.upload.family.has_distinct_keys() {
    every it in @matches { not graft.has_rejected(it.person, it.shared.id) }
  }
}

// The same for an upload as it's stored, whose rejections may be of former ids.
pub spec fn Page.has_none_now_rejected(self, stored: Graft, tree: Tree) -> Bool {
  if stored.upload.family.has_distinct_keys() {
    every it in @matches {
      every id: PersonId {
        if stored.has_rejected(it.person, id) { tree.current(id) != it.shared.id }
      }
    }
  }
}

pub spec fn Page.has_right_dates(self, graft: Graft, tree: Tree) -> Bool {
  every it in @matches {
    any listing in graft.upload.family.people { it.has_right_dates(listing, tree) }
  }
}

spec fn Suggestion.has_right_dates(self, listing: Listing, tree: Tree) -> Bool {
  @person == listing.key
    and differences.has_right_dates(@conflicts, listing.facts, tree.records(@shared.id))
    and evidence.are_dates_fair(
      @reasons.map(reason => reason.clue),
      listing.facts,
      tree.told(@shared.id),
    )
}

pub type Kind = suggested | ruled_out

pub fn find_page(tree: Tree, graft: Graft, kind: Kind, wanted: Wanted) -> Page {
  claim if succeeds {
    result.has_no_rejected(graft) and result.has_right_dates(graft, tree)
  }

  plan = graft.plan(tree)
  found = suggestion_search.suggest(graft.upload.family, graft.progress.matches, tree, plan)
  candidates = match kind {
    :suggested => take found.suggested
    :ruled_out => take found.ruled_out
  }

  page_of(tree, graft, plan, candidates, wanted)
}

fn page_of(
  tree: Tree,
  graft: Graft,
  plan: Plan,
  take candidates: List<Candidate>,
  wanted: Wanted,
) -> Page {
  proved require are_right(candidates, graft.upload.family, graft.progress.matches, tree)
  claim if succeeds {
    result.has_no_rejected(graft) and result.has_right_dates(graft, tree)
  }

  if wanted.person is some(key) {
    position = graft.upload.family.position_of(key, "person")
    candidates.retain(candidate => candidate.position == position)
  }

  shown = candidates[min(wanted.offset, candidates.size)..].first_items(wanted.limit)
  Page {
    total: candidates.size,
    matches: shown.map(candidate => describe(tree, graft, plan, candidate)),
  }
}

fn describe(tree: Tree, graft: Graft, plan: Plan, candidate: Candidate) -> Suggestion {
  proved require are_right([candidate], graft.upload.family, graft.progress.matches, tree)
  claim result.shared.id == candidate.shared
  claim graft.upload.family.people.get(candidate.position) is some(listed)
    and result.has_right_dates(listed, tree)

  listings = graft.upload.family.people
  (listing, person) = (listings[candidate.position], tree.person(candidate.shared))
  lead = candidate.lead
  reasons = reasons_from(candidate.clues)
  Suggestion {
    person: listing.key,
    name: listing.facts.full_name(),
    shared: cards.card(candidate.shared, person),
    score: candidate.score,
    steps: candidate.steps,
    via: Via { relation: lead.relation, person: listings[lead.position].key, shared: lead.shared },
    reasons,
    conflicts: differences.conflicts(listing.facts, person),
    ruled_out: candidate.objection.map(objection => match objection {
      :match_is_taken => {
        RuledOut { why: "match_is_taken", by: mention(tree, plan, candidate.shared) }
      }
      :different_sex => RuledOut { why: "different_sex", by: none }
      :impossible(kind, relative) => {
        RuledOut { why: kind.name, by: relative.map(id => mention(tree, plan, id)) }
      }
    }),
  }
}

// A clue that came up several times is one reason.
fn reasons_from(clues: [Clue]) -> List<Reason> {
  claim every clue: Clue {
    result.map(reason => reason.clue).has(clue) == clues.has(clue)
  }

  var points = Map<Clue, Int>()
  for done, clue in clues {
    invariant every seen: Clue { points.has(seen) == clues[..done].has(seen) }

    points.get_or_insert(clue, 0) += clue.points
  }

  points.map((clue, total) => Reason { clue, points: total })
}
