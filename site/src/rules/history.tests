import ./fixtures { books_of, entry, evidence_on, request }
import ./ledger { Entry }

fn history_of(entries: [Entry], set_aside: [Text] = [], routine: [Text] = []) -> History {
  books = books_of(entries)
  mine = request(1, 1, ["CLAIMED"])
  History(
    evidence_on(mine, books),
    Weights { set_aside: Set.of(set_aside), routine: Set.of(routine) },
    books,
    periods(books),
  )
}

fn three_years() -> List<Entry> {
  [
    entry("LAST", "2026-03-31", 40),
    entry("CLAIMED", "2025-05-01", 500),
    entry("BESIDE", "2025-05-20", 7),
    entry("BACK", "2026-01-05", -90),
    entry("FIRST", "2024-04-30", 60),
    entry("RENT", "2023-07-01", 9_000, vendor: "Landlord", account: "Rent"),
  ]
}

test "the years are in order, and the first and last may be short" {
  found = history_of(three_years())
  expect found.years.map(it => (it.period.year, it.period.months))
    == [(2023, 6), (2024, 12), (2025, 12), (2026, 3)]
  expect found.years[2].by_month[4] == Totals { claimed: 500, similar: 7, reversed: 0 }
  expect found.years[3].totals == Totals { claimed: 0, similar: 40, reversed: 90 }
  expect (found.years_with_similar, found.other_years, found.other_months) == (2, 3, 21)
  expect found.usual().without_routine == 57
}

test "an entry that's set aside isn't counted" {
  found = history_of(three_years(), set_aside: ["FIRST", "BACK"])
  expect (found.years_with_similar, found.similar_total) == (1, 40)
  expect found.years[3].totals.reversed == 0
}

test "routine costs are added up apart from the rest, unless they're set aside" {
  found = history_of(three_years(), routine: ["FIRST", "BESIDE"])
  expect (found.years_with_similar, found.similar_total, found.routine_total) == (1, 40, 60)
  expect found.usual() == Spending { without_routine: 23, with_routine: 57 }
  expect found.years[2].totals.similar == 0
  expect history_of(three_years(), set_aside: ["FIRST"], routine: ["FIRST"]).routine_total == 0
}

test "a few other months aren't scaled up to a year" {
  expect history_of([entry("CLAIMED", "2025-05-01", 5), entry("NEXT", "2026-01-09", 5)])
      .usual().without_routine
    == 5
  expect history_of([]).usual().without_routine == 0
}

test "a year with just a tenth of the priced year's entries isn't thin" {
  (count, thin) = each((10, 0), (11, 1))
  priced = List.filled_by(count, at => entry("E{at}", "2025-12-01", 5))
  expect history_of(priced + [entry("OLD", "2024-01-01", 5)]).thin_years.size == thin
}

test "no year is thin if the priced year has no entries" {
  expect history_of([entry("OLD", "2024-01-01", 5)]).thin_years.is_empty()
}

type AnyYear = Int where 2023 <= it <= 2026
type AnyMonth = Int where 1 <= it <= 12

table Volume | count: Int {
  one        | 1
  two        | 2
  ten        | 10
  twenty     | 20
  many       | 120
}

// Entries of one day, for $12 each.
data Batch { year: AnyYear, month: AnyMonth, volume: Volume, is_similar: Bool }
type Batches = List<Batch> where it.size <= 5

test "a usual year has every other year's similar costs, and the months of those that aren't thin" (
  others: Batches,
) {
  batches = others + [Batch { year: 2025, month: 5, volume: :twenty, is_similar: true }]
  var entries = List<Entry>()
  for at, batch in batches {
    for number in 0..batch.volume.count {
      reference = if at == others.size and number == 0 { "CLAIMED" } else { "E{at}-{number}" }
      name = if batch.is_similar { "Acme" } else { "Landlord" }
      date = "{batch.year}-{batch.month.zero_pad(2)}-01"
      entries.push(entry(reference, date, 12, vendor: name, account: name))
    }
  }

  (priced_entries, priced_months) = entries_and_months(2025, batches)
  var months = 0, thin = List<Int>()
  for year in [2023, 2024, 2026] {
    (count, length) = entries_and_months(year, batches)
    if count == 0 { continue }
    if 10 * count * priced_months >= priced_entries * length {
      months += length
    } else {
      thin.push(year)
    }
  }

  similar = batches.filter(it => it.year != 2025 and it.is_similar).sum(it => it.volume.count) * 12
  found = history_of(entries)
  expect found.thin_years == thin
  expect (found.other_months, found.similar_total.units) == (months, similar * 100)
  expect found.usual().without_routine.units == (similar * 24 / max(months, 12) + 1) / 2 * 100
}

// A year's months are those from the ledger's first to its last.
fn entries_and_months(year: Int, batches: [Batch]) -> (Int, Int) {
  var months = 0
  for month in 1..=12 {
    has_begun = batches.any(it => (it.year, Int(it.month)) <= (year, month))
    goes_on = batches.any(it => (it.year, Int(it.month)) >= (year, month))
    if has_begun and goes_on { months += 1 }
  }

  (batches.filter(it => it.year == year).sum(it => it.volume.count), months)
}
