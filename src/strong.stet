// Which of an upload's suggestions are strong enough, and clear enough, to confirm all at once.
import ./matches { Position }
import ./suggest { Candidate }
import ./tree { PersonId }

// A suggestion without its reasons.
pub data Offer { position: Position, shared: PersonId, score: Int }

// Both are in the upload's order. `left` has everyone else who has a strong suggestion.
pub data Choice { chosen: List<Offer>, left: List<Position> }

pub fn choose(suggested: [Candidate], min_score: Int) -> Choice {
  offers = suggested
    .filter(it => it.score >= min_score)
    .map(it => Offer { position: it.position, shared: it.shared, score: it.score })

  // Two people may have the same best suggestion, but they can't both be that person.
  chosen = clear_winners(clear_winners(offers, :same_person), :same_match)
  decided = Set.of(chosen.map(it => it.position))
  left = Set.of(offers.map(it => it.position)).difference(decided)
  Choice { chosen: chosen.sorted_by(it => it.position), left: left.keys().sorted() }
}

// What makes two offers rivals.
type Rivalry = same_person | same_match

fn Offer.contest(self, rivalry: Rivalry) -> Size {
  match rivalry {
    :same_person => @position
    :same_match => @shared
  }
}

// The offers that score more than all of their rivals.
fn clear_winners(offers: [Offer], rivalry: Rivalry) -> List<Offer> {
  var leaders = Map<Size, Offer>(), tied = Set<Size>()
  for offer in offers {
    contest = offer.contest(rivalry)
    if leaders.get(contest) is some(leader) and leader.score >= offer.score {
      if leader.score == offer.score and leader != offer { tied.add(contest) }
    } else {
      leaders[contest] = offer
      _ = tied.swap_remove(contest)
    }
  }

  leaders.values().filter(leader => not tied.has(leader.contest(rivalry)))
}
