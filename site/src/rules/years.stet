// Financial years. Each is named for the calendar year in which it ends.
import time { Date, YearMonth }

// `end` is the last month of the year that's being priced. Every other year ends in that month too.
pub fn year_of(date: Date, end: YearMonth) -> Int {
  spec months_before_end = (result - date.year) * 12 + end.month - date.month
  claim 0 <= months_before_end < 12

  if date.month <= end.month { date.year } else { date.year + 1 }
}

pub fn is_in_priced_year(date: Date, end: YearMonth) -> Bool { year_of(date, end) == end.year }

// Counts from 0, for the first month of the financial year.
pub fn month_of(date: Date, end: YearMonth) -> Int {
  claim 0 <= result < 12

  (Int(date.month) - end.month + 11) % 12
}

pub fn label(year: Int, end: YearMonth) -> Text {
  if end.month == 12 { "{year}" } else { "FY{year}" }
}

test "a year that ends in June begins on the first of July" {
  june = YearMonth { year: 2025, month: 6 }
  first_day = Date { year: 2024, month: 7, day: 1 }
  last_day = Date { year: 2025, month: 6, day: 30 }
  expect is_in_priced_year(first_day, june) and month_of(first_day, june) == 0
  expect is_in_priced_year(last_day, june) and month_of(last_day, june) == 11
  expect year_of(Date { year: 2024, month: 6, day: 30 }, june) == 2024
  expect year_of(Date { year: 2025, month: 7, day: 1 }, june) == 2026
  expect label(2025, june) == "FY2025"
}
