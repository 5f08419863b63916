import ./fixtures { books_of, entry, request }
import ./settlement { settle, total }

test "the ceiling is what was booked, less each credit once" {
  books = books_of([
    entry("A", "2025-02-01", 100),
    entry("OLD", "2024-02-01", 1_000),
    entry("NAMING", "2025-03-01", -10, memo: "Credit on A"),
    entry("LOOSE", "2025-03-01", -5),
  ])
  expect ceiling(request(1, 999, ["A", "OLD", "MISSING"]), books, []) == 90
  expect ceiling(request(1, 999, ["A", "NAMING", "LOOSE"]), books, []) == 85
  expect ceiling(request(1, 60, ["A"]), books, []) == 60
  expect ceiling(request(1, 60, ["LOOSE"]), books, []) == 0
}

test "an expense that another claim cites is used last" {
  books = books_of([entry("SHARED", "2025-02-01", 100), entry("OWN", "2025-03-01", 50)])
  others = settle(books, [request(2, 100, ["SHARED"])], Map())
  mine = request(1, 150, ["SHARED", "OWN"])
  expect spread(50, mine, books, others)?.keys() == ["OWN"]
  expect spread(60, mine, books, others)?.get("SHARED") == 10
  expect spread(150.01, mine, books, others) is none
  expect spread(-1, mine, books, others) is none
}

test "a cited credit uses up a claim's own expenses, so that the amount reaches a shared one" {
  books = books_of([
    entry("SHARED", "2025-02-01", 100), entry("OWN", "2025-03-01", 50),
    entry("R", "2025-04-01", -20),
  ])
  others = settle(books, [request(2, 100, ["SHARED"])], Map())
  mine = request(1, 150, ["SHARED", "OWN", "R"])
  expect spread(30, mine, books, others)?.keys() == ["OWN"]
  expect spread(50, mine, books, others)?.get("SHARED") == 20
}

type Which = Int where 0 <= it <= 2
data Decision { which: Which, amount: u8 }

// Each pair of these claims shares an expense.
test "a ruling stands for its exact amount, and never changes another" (decisions: List<Decision>) {
  books = books_of([
    entry("A", "2025-02-01", 100),
    entry("B", "2025-03-01", 50),
    entry("C", "2025-04-01", 70),
    entry("R", "2025-05-01", -20),
  ])
  requests = [
    request(0, 120, ["A", "B"]),
    request(1, 200, ["B", "C", "R"]),
    request(2, 200, ["C", "A"]),
  ]
  var rulings = Map<Int, Ruling>(), expected: List<Money> = [0, 0, 0]
  for decision in decisions {
    others = settle(books, requests, rulings).filter(it => it.request.id != decision.which)
    mine = requests[decision.which]
    amount = min(Money.units(Int(decision.amount) * 100), ceiling(mine, books, others))
    rulings[mine.id] = spread(amount, mine, books, others) else panic("it's within the ceiling")
    expected[mine.id] = amount

    outcomes = settle(books, requests, rulings)
    expect outcomes.map(it => it.allowed()) == expected
    expect outcomes.all(it => it.standing != :lapsed)
    expect expected.sum() <= 220
  }
}

type Dollars = Int where 1 <= it <= 10
data Saved { which: Which, cost: Which, dollars: Dollars }

test "whatever was saved, no claim counts for more than its ceiling" (saved: List<Saved>) {
  costs: List<Text> = ["A", "B", "C"]
  books = books_of(costs.map(it => entry(it, "2025-02-01", 10)) + [entry("R", "2025-05-01", -6)])
  requests = List.filled_by(3, id => request(id, 99, costs + ["R"]))
  var rulings = Map<Int, Ruling>()
  for part in saved {
    rulings.get_or_insert(part.which, Map())[costs[part.cost]] = Money.units(part.dollars * 100)
    outcomes = settle(books, requests, rulings)
    for outcome in outcomes {
      others = outcomes.filter(it => it.request.id != outcome.request.id)
      expect outcome.allowed() <= ceiling(outcome.request, books, others)
    }
  }
}
