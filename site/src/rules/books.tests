import ./fixtures { books_of, entry }

test "only a cost of the priced year has anything booked" {
  books = books_of([
    entry("A", "2025-01-01", 100),
    entry("B", "2024-12-31", 200),
    entry("C", "2026-01-01", 300),
    entry("D", "2025-06-01", -50),
  ])
  expect ["A", "B", "C", "D", "MISSING"].map(it => books.booked(it)) == [100, 0, 0, 0, 0]
}

test "a credit that names a cost reduces it, if they're both in the priced year" {
  books = books_of([
    entry("A-1", "2025-03-01", 100),
    entry("R-1", "2025-04-01", -30, memo: "Refund (a-1), see #A-1."),
    entry("R-2", "2026-01-01", -60, memo: "Refund of A-1"),
  ])
  expect books.booked("A-1") == 70
}

test "a credit that names two costs is taken off once" {
  books = books_of([
    entry("A", "2025-03-01", 100),
    entry("B", "2025-03-01", 100),
    entry("R", "2025-04-01", -130, memo: "Reverses A, B"),
  ])
  expect (books.booked("A"), books.booked("B")) == (0, 70)
}

test "a reference that's in an unrelated memo by chance reduces nothing" {
  books = books_of([
    entry("2025", "2025-03-01", 100),
    entry("R", "2025-04-01", -30, vendor: "Gas Co", account: "Utilities", memo: "Rebate for 2025"),
  ])
  expect books.booked("2025") == 100
}
