import ./invented { date }

// The dates of several sources are joined by " or ".
fn life(sex: Sex?, born: Str, died: Str) -> Life {
  births = born.split_text(" or ").map(text => Facts { sex, born: dates.Date.read(text) })
  Life.of(births + died.split_text(" or ").map(text => Facts { died: dates.Date.read(text) }))
}

fn Life.impossibility(self, relation: Relation, relative: Life) -> Impossibility? {
  try @impossibilities(relation, relative).first()
}

test "a parent is impossible only if no reading of the dates allows them" {
  (parent, child, expected) = each<(Life, Life, Impossibility?)>(
    (life(:female, "1842", ""), life(none, "1850", ""), :parent_too_young),
    (life(:female, "1840", ""), life(none, "1850", ""), none),
    (life(:female, "about 1845", ""), life(none, "1850", ""), none),
    (life(:female, "1775", ""), life(none, "1850", ""), :parent_too_old),
    (life(:male, "1775", ""), life(none, "1850", ""), none),
    (life(none, "1745", ""), life(none, "1850", ""), :parent_too_old),
    (life(:female, "", "1850-03-14"), life(none, "1850-03-14", ""), none),
    (life(:female, "", "1850-03-13"), life(none, "1850-03-14", ""), :parent_already_dead),
    (life(:male, "", "1849-07"), life(none, "1850-03-14", ""), none),
    (life(:male, "", "1848"), life(none, "1850-03-14", ""), :parent_already_dead),
    (life(none, "1850", ""), life(none, "", "1800"), :parent_too_young),
    (life(none, "", "1990"), life(none, "1700", ""), :parent_too_young),
    (life(none, "", ""), life(none, "0000", ""), none),
    (life(none, "", ""), life(none, "9999", ""), none),
  )

  expect child.impossibility(:parent, parent) == expected
  expect parent.impossibility(:child, child) == expected
}

test "a death shows that a parent was too young, whether it's the child's or their own" {
  (parent, child) = each(
    (life(none, "1900", ""), life(none, "after 1800", "1850")),
    (life(none, "1840", ""), life(none, "about 1850", "1846")),
    (life(:male, "1845", "1846"), life(none, "", "")),
    (life(:female, "1845", "1850"), life(none, "about 1852", "")),
  )

  expect child.impossibility(:parent, parent) == :parent_too_young
}

test "partners were alive at the same time" {
  earlier = life(none, "1800", "1850")
  expect earlier.impossibility(:partner, life(none, "1850", "")) is none
  expect earlier.impossibility(:partner, life(none, "1851", "")) == :never_alive_together
  expect life(none, "1851", "").impossibility(:partner, earlier) == :never_alive_together
}

test "only the days that a source gives can allow a link" {
  child = life(none, "1860", "")
  expect child.impossibilities(:parent, life(:female, "1750 or 1900", ""))
    == [:parent_too_old, :parent_too_young]
  expect child.impossibilities(:parent, life(:female, "1750 or 1900 or 1830", "")) == []
  expect child.impossibilities(:parent, life(:female, "", "1800 or 2000"))
    == [:parent_already_dead, :parent_too_young]
  expect life(none, "1600 or 1900", "").never_met(life(none, "1760", "1800"))
}

test "a birth after the death excuses no link" {
  expect life(none, "1810 or 1850", "1840").impossibilities(:parent, life(none, "1820", ""))
    == [:parent_too_young]
}

expect life(none, "1850", "1849").flaws() == [:died_before_born]
expect life(none, "about 1850", "1849").flaws() == []
expect life(none, "1700 or 1900", "1850").flaws() == [:lived_too_long, :died_before_born]
expect life(none, "1850 or 1840", "1849").flaws() == []

expect are_too_many_parents([:male, :male]) and are_too_many_parents([none, none, none])
expect not are_too_many_parents([:male, :female]) and not are_too_many_parents([none, none])

test "dates that agree narrow each other, and those that conflict leave all of them open" {
  expect life(none, "after 1800 or 1850", "").births == [date("1850").span]

  disputed =
    Life.of([Facts { born: date("1855"), sex: :male }, Facts { born: date("1850"), sex: :female }])

  expect disputed.births == [date("1855").span, date("1850").span]
  expect disputed.sex is none and disputed.deaths == []
}
