// Why two people who look alike can't be one, given who has been confirmed.
import ./kin { Relation }
import ./overlay { Overlay, Side }
import ./readings { Impossibility }
import ./tree { PersonId }

pub type Objection =
  | match_is_taken
  | different_sex
  | impossible(kind: Impossibility, confirmed_relative: PersonId?)

// `own` is the id that the plan gives an unconfirmed person, and `shared` is their candidate.
pub fn objection_to(edit overlay: Overlay, own: PersonId, shared: PersonId) -> Objection? {
  if overlay.is_confirmed(shared) { return :match_is_taken }

  (mine, theirs) = (overlay.profile(:upload, own).life, overlay.profile(:shared, shared).life)
  if mine.differs_in_sex(theirs) { return :different_sex }

  // Families often gave a dead child's name to the next.
  if mine.never_met(theirs) { return :impossible(:never_alive_together, none) }

  if misfit(edit overlay, own, :shared, shared) is some(objection) { return objection }
  if misfit(edit overlay, shared, :upload, own) is some(objection) { return objection }
  if descends_from(edit overlay, own, shared) or descends_from(edit overlay, shared, own) {
    return :impossible(:own_ancestor, none)
  }

  none
}

// A match would give `receiver` the confirmed relatives of `giver`. This finds one who doesn't fit
// what the receiver's side says. Unconfirmed relatives prove nothing, as they may yet be merged.
fn misfit(edit overlay: Overlay, giver: PersonId, side: Side, receiver: PersonId) -> Objection? {
  (given, known) = (overlay.profile(:afterwards, giver), overlay.profile(side, receiver))
  for relation in Relation.all {
    for relative in given.kin.of(relation) {
      if not overlay.is_confirmed(relative) or known.kin.of(relation).has(relative) { continue }
      if known.kin.mixes_partner_and_parent(relation, relative) {
        return :impossible(:partner_is_parent, relative)
      }

      reasons =
        known.life.impossibilities_at_any_age(relation, overlay.profile(:afterwards, relative).life)
      if reasons is [kind, ..] { return :impossible(kind, relative) }

      parents = match relation {
        :parent => copy known.kin.parents + [relative]
        :child => overlay.profile(side, relative).kin.parents + [receiver]
        :partner => continue
      }

      if overlay.are_too_many_parents(:afterwards, parents) {
        return :impossible(:too_many_parents, relative)
      }
    }
  }

  none
}

// This runs for every candidate, so it leaves longer loops for the review to find.
const generations_searched = 6

fn descends_from(edit overlay: Overlay, person: PersonId, ancestor: PersonId) -> Bool {
  var generation = Set.of([person])
  for _ in 0..generations_searched {
    var parents = Set<PersonId>()
    for child in generation {
      parents.extend(overlay.profile(:afterwards, child).kin.parents)
    }

    if parents.has(ancestor) { return true }
    generation = parents
  }

  false
}
