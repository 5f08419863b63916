import ./fixtures { books_of, entry, evidence_on, request }
import ./ledger { Entry }
import ./money { Positive }
import ./settlement { Ruling, settle }

fn advice_for(mine: Request, entries: [Entry], usual: Money, other: [Text] = []) -> Advice {
  books = books_of(entries)
  rulings: Map<Int, Ruling> = Map.of_pairs([(2, Map.of(other, it => (it, Positive(1))))])
  others = settle(books, [request(2, 9, other)], rulings)
  evidence = evidence_on(mine, books, others: [request(2, 9, other)])
  spending = Spending { without_routine: usual, with_routine: usual }
  advise(mine, evidence, spending, Weights { set_aside: Set(), routine: Set() }, books, others)
}

test "each deduction is made once" {
  entries = [
    entry("A", "2025-02-01", 1_000),
    entry("SHARED", "2025-03-01", 200),
    entry("SAME-YEAR", "2025-04-01", -30, memo: "Refund on A"),
    entry("NEXT-YEAR", "2026-04-01", -4, memo: "Refund on A"),
  ]
  expect advice_for(request(1, 1_500, ["A", "SHARED"]), entries, 100, other: ["SHARED"]) == Advice {
    unbooked: 330,
    taken: 200,
    ceiling: 970,
    off_original: 0,
    absorbed: 0,
    reversed: 4,
    borne: 0,
    recurring: 100,
    below_usual: 0,
    supported: 866,
  }
}

test "the usual cost isn't taken off if the profit already bears it" {
  entries = [entry("A", "2025-02-01", 1_000), entry("ROUTINE", "2025-03-01", 70)]
  expect advice_for(request(1, 1_000, ["A"]), entries, 100).recurring == 30
  expect advice_for(request(1, 980, ["A"]), entries, 100).recurring == 10
  expect advice_for(request(1, 900, ["A"]), entries, 100).recurring == 0
  expect advice_for(request(1, 1_000, ["A"]), entries, 100, other: ["ROUTINE"]).recurring == 100
}

test "a cited cost that another claim has added back doesn't bear the usual cost" {
  entries = [entry("A", "2025-02-01", 100), entry("SHARED", "2025-03-01", 100)]
  mine = request(1, 100, ["A", "SHARED"])
  expect advice_for(mine, entries, 100).supported == 100
  expect advice_for(mine, entries, 100, other: ["SHARED"]).supported == 0
}

test "a claim below the usual cost has no support" {
  expect advice_for(request(1, 50, ["A"]), [entry("A", "2025-02-01", 50)], 100).supported == 0
}

test "a cited cost that another claim has added back doesn't bear a reversal" {
  entries = [
    entry("A", "2025-02-01", 100),
    entry("SHARED", "2025-03-01", 100),
    entry("NEXT-YEAR", "2026-04-01", -30, memo: "Refund on A"),
  ]
  mine = request(1, 100, ["A", "SHARED"])
  expect advice_for(mine, entries, 0).supported == 100
  expect advice_for(mine, entries, 0, other: ["SHARED"]).supported == 70
}
