import ./fixtures { books_of, entry, evidence_on, request }

fn kept(matches: [Match], count: Size, set_aside: [Text] = [], routine: [Text] = []) -> List<Text> {
  shortlist(matches, Weights { set_aside: Set.of(set_aside), routine: Set.of(routine) }, count)
    .map(it => it.reference)
}

test "a shortened list keeps the largest entries, in order of date" {
  entries = [entry("A", "2024-01-01", 9), entry("B", "2023-01-01", 1), entry("C", "2022-01-01", -5)]
  matches = entries.map(it => Match { entry: it, reason: "" })
  expect kept(matches, 2) == ["C", "A"]
  expect kept(matches, 2, set_aside: ["A", "C"]) == ["B", "A"]
  expect kept(matches, 3, set_aside: ["C"], routine: ["A", "C"]) == ["B", "A", "C"]
}

test "a credit keeps its place if part of it counts, and a naming one is listed in any case" {
  books = books_of([
    entry("CLAIMED", "2025-06-01", 1_000, vendor: "Hale & Finch LLP"),
    entry("NAMING", "2026-01-01", -9_000, memo: "Release of CLAIMED"),
    entry("PART", "2025-07-01", -1_001, vendor: "Hale & Finch", memo: "Refund of CLAIMED"),
    entry("ASIDE", "2025-06-01", -5_000, vendor: "Hale & Finch"),
    entry("SMALL", "2025-08-01", -1, vendor: "Hale & Finch"),
    entry("SMALLER", "2025-08-01", -0.01, vendor: "Hale & Finch"),
  ])
  reversals = evidence_on(request(1, 1_000, ["CLAIMED"]), books).reversals
  listed = shortlist_or_naming(reversals, Set.of(["NAMING", "PART", "ASIDE"]), 2)
  expect listed.map(it => it.reference) == ["PART", "SMALL", "NAMING"]
}
