// Proposes matches outward from the confirmed ones. Nothing here is stored, so the suggestions
// always follow the latest decisions and the shared tree as it is now.
import ./evidence { Clue, Traits }
import ./family { Family }
import ./kin { Relation }
import ./matches { Matches, Position }
import ./objections { Objection }
import ./overlay { Overlay }
import ./plan { Plan }
import ./tree { PersonId, Tree }

// Three steps reach a great-grandparent, an aunt or a nephew.
const most_steps = 3

// One confirmed relative is enough, or a similar given name, if nothing speaks against it.
const least_score = 20

// For each person of the upload, how many candidates are kept, and how many are followed further.
const most_kept = 5
const most_followed = 2

// How a candidate was reached: they're a `relation` of this pair, on both sides.
pub data Lead { position: Position, shared: PersonId, relation: Relation }

pub data Candidate {
  position: Position,
  shared: PersonId,
  score: Int,
  clues: List<Clue>,
  steps: Int,  // from the nearest confirmed person
  lead: Lead,
  objection: Objection? = none,
}

// Each list has the best first. `ruled_out` has those who'd be suggested but for an objection.
pub data Findings { suggested: List<Candidate>, ruled_out: List<Candidate> }

// Everything that a search reads, with its caches.
type Search {
  family: read Family,
  matches: read Matches,
  plan: read Plan,
  overlay: Overlay,
  rejected_for: Map<Position, List<PersonId>>,
  shared_traits: Map<PersonId, Traits> = Map(),
  reported: Set<(Position, PersonId)> = Set(),
}
  claim every id, traits in @shared_traits { traits.life.sums_up(@overlay.tree.told(id)) }

spec fn Search.reads(self, family: Family, matches: Matches, tree: Tree) -> Bool {
  identical(@family, family) and identical(@matches, matches) and identical(@overlay.tree, tree)
}

pub fn suggest(family: Family, matches: Matches, tree: Tree, plan: Plan) -> Findings {
  require matches.confirmed.all((position, _) => position < family.people.size)
  claim are_right(result.suggested, family, matches, tree)
  claim are_right(result.ruled_out, family, matches, tree)

  var rejected_for = Map<Position, List<PersonId>>()
  for (position, shared) in matches.rejected {
    rejected_for.get_or_insert(position, []).push(shared)
  }

  var search = Search { family, matches, plan, overlay: Overlay.of_graft(tree, plan), rejected_for }
  var suggested = List<Candidate>(), ruled_out = List<Candidate>()
  var frontier = matches.confirmed.map((position, id) => (position, id))
  for steps in 1..=most_steps {
    invariant search.reads(family, matches, tree)
    invariant are_right(suggested, family, matches, tree)
    invariant are_right(ruled_out, family, matches, tree)

    var next = List<(Position, PersonId)>()
    for position, leads in leads_from(family, matches, frontier) {
      found = search.sift(search.candidates(position, leads, steps))
      next.append(found.suggested.first_items(most_followed).map(it => (position, it.shared)))
      suggested.extend(found.suggested)
      ruled_out.extend(found.ruled_out)
    }

    frontier = next
  }

  Findings { suggested: best_of(suggested), ruled_out: best_of(ruled_out) }
}

// None of them was rejected, and their dates were compared as ranges.
pub spec fn are_right(
  candidates: [Candidate],
  family: Family,
  matches: Matches,
  tree: Tree,
) -> Bool {
  every candidate in candidates {
    not matches.rejected.has((candidate.position, candidate.shared))
      and family.people.get(candidate.position) is some(listing)
      and evidence.are_dates_fair(candidate.clues, listing.facts, tree.told(candidate.shared))
  }
}

// The ways to reach each unconfirmed person who is next to one of these pairs.
fn leads_from(
  family: Family,
  matches: Matches,
  pairs: [(Position, PersonId)],
) -> Map<Position, List<Lead>> {
  var leads = Map<Position, List<Lead>>()
  for (position, shared) in pairs.sorted() {
    for relation in Relation.all {
      for relative in family.people[position].kin.of(relation) {
        if matches.confirmed.has(relative) { continue }
        leads.get_or_insert(relative, []).push(Lead { position, shared, relation })
      }
    }
  }

  leads
}

// Those whom `leads` reach in the shared tree, and who are enough like this person, best first.
fn Search.candidates(edit self, position: Position, leads: [Lead], steps: Int) -> List<Candidate> {
  claim @reads(old @family, old @matches, old @overlay.tree)
  claim are_right(result, @family, @matches, @overlay.tree)

  own = Traits.of([@family.people[position].facts])
  var found = List<Candidate>(), tried = Set<PersonId>()
  for lead in leads {
    invariant are_right(found, @family, @matches, @overlay.tree)

    from = @overlay.profile(:shared, lead.shared)
    for shared in from.kin.of(lead.relation) {
      if not tried.add(shared) or @reported.has((position, shared)) { continue }
      if @matches.rejected.has((position, shared)) { continue }
      clues = @fact_clues(own, shared) + @family_clues(position, shared)
      proof evidence.clues_are_fair(
        clues,
        own,
        @family.people[position].facts,
        @shared_traits[shared],
        @overlay.tree.told(shared),
      )
      score = clues.sum(clue => clue.points)
      if score >= least_score {
        found.push(Candidate { position, shared, score, clues, steps, lead })
      }
    }
  }

  found.sort_by(candidate => candidate.rank())
  found
}

// Goes down one person's candidates until it has enough that nothing rules out.
fn Search.sift(edit self, take candidates: List<Candidate>) -> Findings {
  proved require are_right(candidates, @family, @matches, @overlay.tree)
  claim @reads(old @family, old @matches, old @overlay.tree)
  claim are_right(result.suggested, @family, @matches, @overlay.tree)
  claim are_right(result.ruled_out, @family, @matches, @overlay.tree)

  var suggested = List<Candidate>(), ruled_out = List<Candidate>()
  for candidate in take candidates {
    if suggested.size == most_kept { break }

    own = @plan.ids[candidate.position]
    objection = objections.objection_to(edit @overlay, own, candidate.shared)
    if objection is not none and ruled_out.size == most_kept { continue }

    @reported.add((candidate.position, candidate.shared))
    if objection is none {
      suggested.push(candidate)
    } else {
      ruled_out.push(Candidate { ..candidate, objection })
    }
  }

  Findings { suggested, ruled_out }
}

fn Search.fact_clues(edit self, own: Traits, shared: PersonId) -> List<Clue> {
  claim @reads(old @family, old @matches, old @overlay.tree)
  claim @shared_traits.get(shared) is some(traits) and result == own.clues(traits)

  if not @shared_traits.has(shared) {
    told = @overlay.listings(:shared, shared).map(listing => listing.facts)
    @shared_traits[shared] = Traits.of(told)
  }

  own.clues(@shared_traits[shared])
}

table relative_clue(relation: Relation, is_confirmed: Bool) -> Clue {
  :parent  | true  => :confirmed_parent
  :partner | true  => :confirmed_partner
  :child   | true  => :confirmed_child
  :parent  | false => :rejected_parent
  :partner | false => :rejected_partner
  :child   | false => :rejected_child
}

// Each confirmed relative that the two have in common counts. Rejections count once for each kind
// of relative, and only until the relative is confirmed as someone else, since sorting out a large
// family takes many.
fn Search.family_clues(edit self, position: Position, shared: PersonId) -> List<Clue> {
  claim @reads(old @family, old @matches, old @overlay.tree)
    and identical(@shared_traits, old @shared_traits)
  claim every clue in result {
    clue is :confirmed_parent | :confirmed_partner | :confirmed_child | :rejected_parent
      | :rejected_partner | :rejected_child
  }

  var clues = List<Clue>()
  profile = @overlay.profile(:shared, shared)
  for relation in Relation.all {
    theirs = profile.kin.of(relation)
    if theirs.is_empty() { continue }

    var has_rejection = false
    for relative in @family.people[position].kin.of(relation) {
      if @matches.confirmed.get(relative) is some(id) {
        if theirs.has(id) { clues.push(relative_clue(relation, true)) }
      } else if not has_rejection and @rejected_for.get(relative) is some(ids) {
        has_rejection = ids.any(id => theirs.has(id))
      }
    }

    if has_rejection { clues.push(relative_clue(relation, false)) }
  }

  clues
}

fn Candidate.rank(self) -> (Int, Int, Position, PersonId) { (-@score, @steps, @position, @shared) }

fn best_of(take candidates: List<Candidate>) -> List<Candidate> {
  claim every candidate in result { (old candidates).has(candidate) }

  var best = List<Candidate>(), counts = Map<Position, Int>()
  for candidate in take candidates.sorted_by(it => it.rank()) {
    counts.increment(candidate.position)
    if counts[candidate.position] <= most_kept { best.push(candidate) }
  }

  best
}
