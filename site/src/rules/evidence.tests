import ./fixtures { books_of, entry, request }

fn gather_alone(mine: Request, books: Books) -> Evidence { gather(mine, [mine], books) }

fn gather_for(others: List<Entry>) -> Evidence {
  claimed =
    entry("CLAIMED", "2025-06-01", 1_000, vendor: "Hale & Finch LLP", memo: "Patent lawsuit fees")
  gather_alone(request(1, 1_000, ["CLAIMED", "GONE"]), books_of([claimed] + others))
}

fn describe(matches: [Match]) -> List<Text> {
  matches.map(found => "{found.entry.reference}: {found.reason}")
}

test "a cost is similar by its vendor, its account and one more thing, two words or its kind" {
  evidence = gather_for([
    entry("A", "2024-12-31", 5, vendor: "HALE AND FINCH", account: "Other"),
    entry("B", "2023-01-01", 5, memo: "Lawsuits"),
    entry("C", "2026-01-01", 500),
    entry("D", "2022-01-01", 2_000),
    entry("E", "2022-01-01", 5, account: "Other", memo: "Lawsuit over a patent"),
    entry("F", "2022-01-01", 5, account: "Other", memo: "Litigation"),
    entry("SMALL", "2024-01-01", 499.99, memo: "Fees"),
    entry("LARGE", "2024-01-01", 2_000.01),
    entry("ONE-WORD", "2024-01-01", 1_000, account: "Other", memo: "Patent, patents"),
  ])
  expect describe(evidence.recurrences) == [
    "A: Same vendor",
    "B: Same account and wording",
    "C: Same account and size",
    "D: Same account and size",
    "E: Same wording",
    "F: Same kind of cost",
  ]
  expect evidence.missing == ["GONE"]
}

test "a similar cost in the priced year isn't a recurrence" {
  evidence = gather_for([entry("A", "2025-01-01", 900)])
  expect evidence.recurrences.is_empty()
  expect describe(evidence.neighbors) == ["A: Same account and size"]
}

test "blank vendors and accounts aren't alike" {
  books =
    books_of(["2025", "2024"].map(year => entry(year, "{year}-01-01", 5, vendor: "", account: " ")))
  expect gather_alone(request(1, 5, ["2025"]), books).recurrences.is_empty()
}

test "a claim that cites nothing is matched by its title" {
  books = books_of([entry("A", "2024-01-01", 5, memo: "Roof repair")])
  evidence = gather_alone(request(1, 5, [], title: "Repairs to the roof"), books)
  expect describe(evidence.recurrences) == ["A: Same wording"]
}

test "a reversal is a credit that names a cited cost, or a similar one that comes later" {
  evidence = gather_for([
    entry("BEFORE", "2025-05-31", -10, vendor: "Hale & Finch"),
    entry("SAME-DAY", "2025-06-01", -10, vendor: "Hale & Finch"),
    entry("NAMING", "2026-02-01", -10, memo: "Release of CLAIMED"),
    entry("UNRELATED", "2026-02-01", -1_000, account: "Rent"),
  ])
  expect describe(evidence.reversals.map(it => it.found))
    == ["SAME-DAY: Same vendor", "NAMING: Names CLAIMED"]
  expect evidence.recurrences.is_empty()
}

test "a shortened list keeps the largest entries, in order of date" {
  entries = [entry("A", "2024-01-01", 9), entry("B", "2023-01-01", 1), entry("C", "2022-01-01", -5)]
  matches = entries.map(it => Match { entry: it, reason: "" })
  expect largest(matches, 2).map(it => it.reference) == ["C", "A"]
}
