// Dates as genealogists write them, each of which stands for a range of days.
part date_meanings

import time

// The days from `first` to `last`, including both.
pub data Span { first: time.DayNumber, last: time.DayNumber } where first <= last

pub spec fn Span.covers(self, day: Int) -> Bool { @first <= day <= @last }

pub fn Span.overlaps(self, other: Span) -> Bool {
  claim result == any day: Int { @covers(day) and other.covers(day) }

  spec later_start = max(@first, other.first)
  prove if @first <= other.last and other.first <= @last {
    @covers(later_start) and other.covers(later_start)
  }

  @first <= other.last and other.first <= @last
}

// Like a Span, but it's worked out from dates, so it may begin before the calendar does.
pub data Window { first: Int, last: Int }

// The fewest days from one of its days to one of the other's. It's 0 or less if they share a day.
pub fn Window.days_from(self, other: Window) -> Int {
  max(@first - other.last, other.first - @last)
}

pub fn Span.days_from(self, other: Span) -> Int { @window().days_from(other.window()) }

fn Span.window(self) -> Window { Window { first: @first, last: @last } }

// A date keeps its words, so that it's shown as its source gave it.
pub data Date { written: Text, span: Span }

pub Date is Shown {
  fn text(self) -> Text { @written }
}

pub Date is FromText {
  misfit = "must be like 1850, 1850-03-14, about 1850, before 1850 or between 1850 and 1855"
  fn read(text: Str) -> Date? {
    claim result?.span == span_of(text) and (result?.written else text) == text

    Date { written: text, span: try span_of(text) }
  }
}

pub fn Date.conflicts_with(self, other: Date) -> Bool {
  claim result == every day: Int { not (@span.covers(day) and other.span.covers(day)) }

  not @span.overlaps(other.span)
}

// How exactly a date is given, and how far either way "about" widens it.
table Precision | months_of_doubt: Int {
  year          | 60
  month         | 6
  day           | 1
}

data Period { first: time.Date, last: time.Date, precision: Precision }

const calendar_start = time.Date { year: 0, month: 1, day: 1 }
const calendar_end = time.Date { year: 9999, month: 12, day: 31 }

pub const any_day = Span { first: calendar_start.day_number(), last: calendar_end.day_number() }

const longest_date = 64

fn span_of(text: Str) -> Span? {
  // The span has just the days that the words can mean, so it's none only if they mean no day.
  claim if text.size <= longest_date {
    every day: time.Date {
      (result is some(span) and span.covers(day.day_number()))
        == can_mean(text.lower_ascii().word_list(), day)
    }
  }

  if text.size > longest_date { return none }
  lowered = text.lower_ascii()
  match lowered.words().list() {
    [exact] => {
      period = try period_of(exact)
      span_between(period.first, period.last)
    }
    ["about" | "abt" | "circa" | "c.", near] => {
      period = try period_of(near)
      doubt = period.precision.months_of_doubt
      first = period.first.plus_months(-doubt) else calendar_start
      last = period.last.plus_months(doubt) else calendar_end
      span_between(
        first,
        if period.precision is :day { last } else { last.year_month().last_day() },
      )
    }
    ["before" | "bef", limit] => {
      span_between(calendar_start, try (try period_of(limit)).first.plus_days(-1))
    }
    ["after" | "aft", limit] => {
      span_between(try (try period_of(limit)).last.plus_days(1), calendar_end)
    }
    ["between" | "bet", from, "and", to] => {
      span_between((try period_of(from)).first, (try period_of(to)).last)
    }
    else => none
  }
}

fn span_between(first: time.Date, last: time.Date) -> Span? {
  claim every day: time.Date {
    (result is some(span) and span.covers(day.day_number()))
      == (is_in_order(first, day) and is_in_order(day, last))
  }

  (first_day, last_day) = (first.day_number(), last.day_number())
  if first_day <= last_day { Span { first: first_day, last: last_day } } else { none }
}

// Reads 1850, 1850-03 or 1850-03-14.
fn period_of(word: Str) -> Period? {
  claim if named_by(word) is some(named) {
    result is some(period) and period.is_named(named)
  } else {
    result is none
  }

  if time.Date.parse(word) is some(day) { return Period { first: day, last: day, precision: :day } }
  if time.YearMonth.parse(word) is some(month) {
    return Period { first: month.first_day(), last: month.last_day(), precision: :month }
  }

  Period {
    first: try time.Date.parse("{word}-01-01"),
    last: try time.Date.parse("{word}-12-31"),
    precision: :year,
  }
}
