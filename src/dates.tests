import ./invented { date }

fn day(text: Str) -> time.DayNumber {
  (time.Date.parse(text) else panic("that's a day")).day_number()
}

test "each way of writing a date stands for a range of days" {
  (written, first, last) = each(
    ("1850-03-14", "1850-03-14", "1850-03-14"),
    ("1852-02", "1852-02-01", "1852-02-29"),
    ("1850", "1850-01-01", "1850-12-31"),
    ("about 1850", "1845-01-01", "1855-12-31"),
    ("ABT  1850-02", "1849-08-01", "1850-08-31"),
    ("c. 1850-03-14", "1850-02-14", "1850-04-14"),
    ("about 0002", "0000-01-01", "0007-12-31"),
    ("about 9999", "9994-01-01", "9999-12-31"),
    ("before 1850", "0000-01-01", "1849-12-31"),
    ("after 1850-03", "1850-04-01", "9999-12-31"),
    ("between 1850 and 1855-06", "1850-01-01", "1855-06-30"),
  )

  expect date(written).span == Span { first: day(first), last: day(last) }
  expect "{date(written)}" == written
}

test "text that means no day isn't a date" {
  text = each(
    "",
    "about",
    "185",
    "18500",
    "-1850",
    "1850-13",
    "1851-02-29",
    "spring 1850",
    "before 0000",
    "after 9999",
    "between 1855 and 1850",
    "1850 1851",
  )
  expect Date.read(text) is none
}

test "a date has up to 64 bytes" {
  expect Date.read("1850".pad_start(64))?.span == date("1850").span
  expect Date.read("1850".pad_start(65)) is none
}

test "dates conflict only when they can't overlap" {
  (a, b, conflict) = each(
    ("about 1850", "1855-12-31", false),
    ("about 1850", "1856-01-01", true),
    ("about 1850", "about 1860", false),
    ("about 1850", "about 1861", true),
    ("1850", "1850-12", false),
    ("1850", "1851", true),
    ("before 1850", "1850", true),
    ("before 1851", "after 1849", false),
  )

  expect date(a).conflicts_with(date(b)) == conflict
  expect date(b).conflicts_with(date(a)) == conflict
}

test "any date is read or refused without a panic" (qualifier: u8, day: time.Date, rest: Text) {
  words = ["", "about", "before", "after", "between 1850 and"]
  text = "{words[qualifier % 5]} {day}{rest}"
  expect (Date.read(text)?.written else text) == text
}

test "an approximate date never conflicts with the day that it's about" (exact: time.Date) {
  for near in ["{exact}", "{exact.year_month()}", exact.year.zero_pad(4)] {
    expect not date("about {near}").conflicts_with(date("{exact}"))
  }
}
