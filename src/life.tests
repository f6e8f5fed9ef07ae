import ./invented { date }

fn life(sex: Sex?, born: Str, died: Str) -> Life {
  Life { sex, born: dates.Date.read(born)?.span, died: dates.Date.read(died)?.span }
}

test "a parent is impossible only if no reading of the dates allows them" {
  (parent, child, expected) = each<(Life, Life, Impossibility?)>(
    (life(:female, "1842", ""), life(none, "1850", ""), :parent_too_young),
    (life(:female, "1840", ""), life(none, "1850", ""), none),
    (life(:female, "about 1845", ""), life(none, "1850", ""), none),
    (life(:female, "1775", ""), life(none, "1850", ""), :parent_too_old),
    (life(:male, "1775", ""), life(none, "1850", ""), none),
    (life(none, "1745", ""), life(none, "1850", ""), :parent_too_old),
    (life(:female, "", "1850-03-14"), life(none, "1850-03-14", ""), none),
    (life(:female, "", "1850-03-13"), life(none, "1850-03-14", ""), :parent_already_dead),
    (life(:male, "", "1849-07"), life(none, "1850-03-14", ""), none),
    (life(:male, "", "1848"), life(none, "1850-03-14", ""), :parent_already_dead),
    (life(none, "1850", ""), life(none, "", "1800"), :parent_too_young),
    (life(none, "", "1990"), life(none, "1700", ""), :parent_too_young),
    (life(none, "", ""), life(none, "0000", ""), none),
    (life(none, "", ""), life(none, "9999", ""), none),
  )

  expect child.impossibility(:parent, parent) == expected
  expect parent.impossibility(:child, child) == expected
}

test "a death shows that a parent was too young, whether it's the child's or their own" {
  (parent, child) = each(
    (life(none, "1900", ""), life(none, "after 1800", "1850")),
    (life(none, "1840", ""), life(none, "about 1850", "1846")),
    (life(:male, "1845", "1846"), life(none, "", "")),
    (life(:female, "1845", "1850"), life(none, "about 1852", "")),
  )

  expect child.impossibility(:parent, parent) == :parent_too_young
}

test "partners were alive at the same time" {
  earlier = life(none, "1800", "1850")
  expect earlier.impossibility(:partner, life(none, "1850", "")) is none
  expect earlier.impossibility(:partner, life(none, "1851", "")) == :never_alive_together
  expect life(none, "1851", "").impossibility(:partner, earlier) == :never_alive_together
}

expect life(none, "1850", "1849").died_before_born()
expect not life(none, "about 1850", "1849").died_before_born()

expect are_too_many_parents([:male, :male]) and are_too_many_parents([none, none, none])
expect not are_too_many_parents([:male, :female]) and not are_too_many_parents([none, none])

test "dates that agree narrow each other, and those that conflict leave all of them open" {
  born = Life.of([Facts { born: date("after 1800") }, Facts { born: date("1850") }, Facts {}]).born
  expect born == date("1850").span

  disputed =
    Life.of([Facts { born: date("1855"), sex: :male }, Facts { born: date("1850"), sex: :female }])

  expect disputed == Life { born: date("between 1850 and 1855").span }
}
