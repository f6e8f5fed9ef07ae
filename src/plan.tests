import ./invented { cousins_thornquists, family_of, thornquists, tree_of }

test "confirmed people keep their match's id, and the rest get the next ones" {
  var matches = Matches()
  matches.confirm(0, 6)
  matches.confirm(2, 1)
  plan = plan_graft(family_of(cousins_thornquists), matches, tree_of(thornquists))

  expect plan.ids == [6, 7, 1, 8, 9, 10, 11]
  expect plan.additions.size == 7
  expect plan.additions[7].kin == Kin { parents: [1, 8], children: [6] }
  expect plan.additions[1].kin == Kin { partners: [8], children: [7, 9, 10] }
}

test "every link is grafted from both of its ends, unless it's omitted from either" (
  picks: List<u8>,
) {
  family = family_of(cousins_thornquists)
  var links = List<Link>()
  for person, listing in family.people {
    for relation in Relation.all {
      links.append(listing.kin.of(relation).map(relative => Link { person, relation, relative }))
    }
  }

  omitted = Set.of(picks.map(pick => links[Int(pick) % links.size]))
  plan = plan_graft(family, invented.confirming([(1, 3)]), tree_of(thornquists), omitted)
  for link in links {
    is_omitted =
      omitted.any(it => Set.of([it.person, it.relative]) == Set.of([link.person, link.relative]))
    relatives = plan.additions[plan.ids[link.person]].kin.of(link.relation)
    expect relatives.has(plan.ids[link.relative]) == not is_omitted
  }
}
