import ./evidence { gather }
import ./fixtures { books_of, entry, request }

fn history_of(entries: [Entry], set_aside: [Text] = []) -> History {
  books = books_of(entries)
  mine = request(1, 1, ["CLAIMED"])
  History(gather(mine, [mine], books), Set.of(set_aside), books, periods(books))
}

fn three_years() -> List<Entry> {
  [
    entry("LAST", "2026-03-31", 40),
    entry("CLAIMED", "2025-05-01", 500),
    entry("BESIDE", "2025-05-20", 7),
    entry("BACK", "2026-01-05", -90),
    entry("FIRST", "2024-04-30", 60),
    entry("RENT", "2023-07-01", 9_000, vendor: "Landlord", account: "Rent"),
  ]
}

test "the years are in order, and the first and last may be short" {
  found = history_of(three_years())
  expect found.years.map(it => (it.period.year, it.period.months))
    == [(2023, 6), (2024, 12), (2025, 12), (2026, 3)]
  expect found.years[2].by_month[4] == Totals { claimed: 500, similar: 7, reversed: 0 }
  expect found.years[3].totals == Totals { claimed: 0, similar: 40, reversed: 90 }
  expect (found.years_with_similar, found.other_years, found.other_months) == (2, 3, 21)
  expect found.usual() == 57
}

test "an entry that's set aside isn't counted" {
  found = history_of(three_years(), set_aside: ["FIRST", "BACK"])
  expect (found.years_with_similar, found.similar_total) == (1, 40)
  expect found.years[3].totals.reversed == 0
}

test "a few other months aren't scaled up to a year" {
  expect history_of([entry("CLAIMED", "2025-05-01", 5), entry("NEXT", "2026-01-09", 5)]).usual()
    == 5
  expect history_of([]).usual() == 0
}
