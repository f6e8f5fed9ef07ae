// Which days a date's words mean, as NOTES.md has it. Only the claims in src/dates.stet use this.
part of dates

// A year, a month or a day, as one word names it.
spec data Named { year: Int, month: Int? = none, day: Int? = none }

spec fn named_by(word: [u8]) -> Named? {
  if time.Date.parse(word) is some(it) {
    return Named { year: it.year, month: it.month, day: it.day }
  }

  if time.YearMonth.parse(word) is some(it) { return Named { year: it.year, month: it.month } }
  if word.size == 4 and every c in word { '0' <= c <= '9' } {
    Named { year: try parsed_int(word) }
  } else {
    none
  }
}

// Negative if `day` is before it, 0 if it's within it, and positive if it's after.
spec fn Named.place_of(self, day: time.Date) -> Int {
  if day.year != @year { return day.year - @year }
  month = @month else return 0
  if day.month != month { day.month - month } else { day.day - (@day else day.day) }
}

// Within 5 years of a year, 6 months of a month, or a month of a day.
spec fn Named.is_near(self, day: time.Date) -> Bool {
  month = @month else return -5 <= day.year - @year <= 5
  months = (day.year - @year) * 12 + day.month - month
  exact = @day else return -6 <= months <= 6
  months == 0
    or (months == -1 and day.day >= min(exact, time.days_in_month(day.year, day.month)))
    or (months == 1 and day.day <= exact)
}

spec fn can_mean(words: [[u8]], day: time.Date) -> Bool {
  match words {
    [word] => named_by(word) is some(it) and it.place_of(day) == 0
    ["about" | "abt" | "circa" | "c.", word] => named_by(word) is some(it) and it.is_near(day)
    ["before" | "bef", word] => named_by(word) is some(it) and it.place_of(day) < 0
    ["after" | "aft", word] => named_by(word) is some(it) and it.place_of(day) > 0
    ["between" | "bet", from, "and", to] => {
      named_by(from) is some(start)
        and start.place_of(day) >= 0
        and named_by(to) is some(end)
        and end.place_of(day) <= 0
    }
    else => false
  }
}

spec fn Period.is_named(self, named: Named) -> Bool {
  @first.year == named.year
    and @last.year == named.year
    and @first.month == (named.month else 1)
    and @last.month == (named.month else 12)
    and @first.day == (named.day else 1)
    and @last.day == (named.day else time.days_in_month(@last.year, @last.month))
    and match @precision {
      :year => named.month is none and named.day is none
      :month => named.month is not none and named.day is none
      :day => named.month is not none and named.day is not none
    }
}

spec fn is_in_order(a: time.Date, b: time.Date) -> Bool {
  (a.year, a.month, a.day) <= (b.year, b.month, b.day)
}
