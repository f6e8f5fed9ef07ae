import ./invented { cousins_thornquists, family_of, thornquists, tree_of }

test "confirmed people keep their match's id, and the rest get the next ones" {
  var matches = Matches()
  matches.confirm(0, 6)
  matches.confirm(2, 1)
  plan = plan_graft(family_of(cousins_thornquists), matches, tree_of(thornquists))

  expect plan.ids == [6, 7, 1, 8, 9, 10, 11]
  expect plan.additions.size == 7
  expect plan.additions[7].kin == Kin { parents: [1, 8], children: [6] }
  expect plan.additions[1].kin == Kin { partners: [8], children: [7, 9, 10] }
}
