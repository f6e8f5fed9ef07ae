// Which of an upload's suggestions are strong enough, and clear enough, to confirm all at once.
import ./matches { Position }
import ./suggestion_search { Candidate }
import ./tree { PersonId }

// A suggestion without its reasons.
pub data Offer { position: Position, shared: PersonId, score: Int }

fn Offer.of(candidate: Candidate) -> Offer {
  Offer { position: candidate.position, shared: candidate.shared, score: candidate.score }
}

// Both are in the upload's order. `left` has everyone else who has a strong suggestion.
pub data Choice { chosen: List<Offer>, left: List<Position> }

pub fn choose(suggested: [Candidate], min_score: Int) -> Choice {
  // Nothing is chosen that wasn't suggested, at this score or above.
  claim every offer in result.chosen {
    offer.score >= min_score and any it in suggested { offer == Offer.of(it) }
  }

  // Nobody gets two matches, and no two people get the same one.
  claim every one in result.chosen {
    every other in result.chosen {
      one == other or (one.position != other.position and one.shared != other.shared)
    }
  }

  // A strong suggestion is chosen just if it's that person's clear best, and scores more than
  // anyone else's clear best of the same match.
  claim every it in suggested {
    result.chosen.has(Offer.of(it))
      == (it.score >= min_score and is_clear_best(it, suggested) and every rival in suggested {
        if rival.shared == it.shared
            and rival.position != it.position
            and is_clear_best(rival, suggested) {
          rival.score < it.score
        }
      })
  }

  claim every position: Position {
    result.left.has(position)
      == (suggested.any(it => it.position == position and it.score >= min_score)
        and result.chosen.all(it => it.position != position))
  }

  offers = suggested.filter(it => it.score >= min_score).map(it => Offer.of(it))
  prove every it in suggested { offers.has(Offer.of(it)) == (it.score >= min_score) }
  prove every offer in offers {
    any it in suggested { offer == Offer.of(it) }
  }

  best = clear_winners(offers, :same_person)
  prove every it in suggested {
    best.has(Offer.of(it)) == (it.score >= min_score and is_clear_best(it, suggested))
  }

  // Two people may have the same best suggestion, but they can't both be that person.
  chosen = clear_winners(best, :same_match)
  prove every offer in best {
    chosen.has(offer) or any rival in suggested {
      rival.shared == offer.shared
        and rival.position != offer.position
        and is_clear_best(rival, suggested)
        and rival.score >= offer.score
    }
  }

  decided = Set.of(chosen.map(it => it.position))
  left = Set.of(offers.map(it => it.position)).difference(decided)
  spec unsorted = chosen
  in_order = chosen.sorted_by(it => it.position)
  prove every offer: Offer { in_order.has(offer) == unsorted.has(offer) }
  prove every offer in offers {
    left.has(offer.position) or any it in in_order { it.position == offer.position }
  }

  Choice { chosen: in_order, left: left.keys().sorted() }
}

spec fn is_clear_best(candidate: Candidate, suggested: [Candidate]) -> Bool {
  every other in suggested {
    other.position != candidate.position
      or other.score < candidate.score
      or Offer.of(other) == Offer.of(candidate)
  }
}

// What makes two offers rivals.
type Rivalry = same_person | same_match

fn Offer.contest(self, rivalry: Rivalry) -> Size {
  match rivalry {
    :same_person => @position
    :same_match => @shared
  }
}

// The offers that score more than all of their rivals.
fn clear_winners(offers: [Offer], rivalry: Rivalry) -> List<Offer> {
  claim every offer: Offer {
    result.has(offer)
      == (offers.has(offer) and every other in offers {
        other == offer
          or other.contest(rivalry) != offer.contest(rivalry)
          or other.score < offer.score
      })
  }

  var leaders = Map<Size, Offer>(), tied = Set<Size>()
  for done, offer in offers {
    invariant every seen in offers[..done] {
      leaders.get(seen.contest(rivalry)) is some(leader) and leader.score >= seen.score
    }

    invariant every key, leader in leaders {
      offers[..done].has(leader)
        and leader.contest(rivalry) == key
        and tied.has(key) == any seen in offers[..done] {
          seen != leader and seen.contest(rivalry) == key and seen.score == leader.score
        }
    }

    contest = offer.contest(rivalry)
    if leaders.get(contest) is some(leader) and leader.score >= offer.score {
      if leader.score == offer.score and leader != offer { tied.add(contest) }
    } else {
      leaders[contest] = offer
      _ = tied.swap_remove(contest)
    }
  }

  leaders.values().filter(leader => not tied.has(leader.contest(rivalry)))
}
