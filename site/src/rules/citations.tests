import ./fixtures { books_of, entry, request }

test "a cited reference is either an entry or missing" {
  mine = request(1, 1_000, ["CLAIMED", "GONE"])
  books = books_of([entry("CLAIMED", "2025-06-01", 1_000), entry("OTHER", "2025-06-01", 5)])
  citations = Citations(mine, [mine], books)
  expect citations.entries.map(it => it.reference) == ["CLAIMED"] and citations.missing == ["GONE"]
}
