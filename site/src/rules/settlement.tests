import ./fixtures { books_of, entry, request }

fn two_costs() -> Books {
  books_of([entry("A", "2025-02-01", 100), entry("B", "2025-03-01", 50)])
}

fn ruling_of(reference: Str, amount: Positive) -> Ruling {
  var ruling = Map<Text, Positive>()
  ruling[reference] = amount
  ruling
}

test "of two rulings on one expense, the second lapses even if there's room for both" {
  rulings = Map.of_pairs([(1, ruling_of("A", 30)), (2, ruling_of("A", 30))])
  outcomes = settle(two_costs(), [request(1, 30, ["A"]), request(2, 30, ["A"])], rulings)
  expect outcomes.map(it => (it.standing, it.allowed())) == [(:decided, 30), (:lapsed, 0)]
}

test "a ruling lapses if it's for too much, or for an expense that wasn't cited" {
  rulings =
    Map.of_pairs([(1, ruling_of("A", 100.01)), (2, ruling_of("B", 41)), (3, ruling_of("B", 1))])
  requests = [request(1, 500, ["A", "B"]), request(2, 40, ["B"]), request(3, 40, ["A"])]
  expect settle(two_costs(), requests, rulings).all(it => it.standing == :lapsed)
}

test "a claim with no ruling is open, and one with an empty ruling is decided" {
  rulings = Map.of_pairs([(2, Map<Text, Positive>())])
  outcomes = settle(two_costs(), [request(1, 5, ["A"]), request(2, 5, ["GONE"])], rulings)
  expect outcomes.map(it => it.standing) == [:open, :decided]
}

// Each claim adds back its own cost of 10, and needs the next one's to bear the credit that it
// cites. `cost_after_last` is the one that the last claim needs.
fn settle_chain(cost_after_last: Str) -> List<Standing> {
  costs = ["A", "B", "C", "SPARE"].map(it => entry(it, "2025-02-01", 10))
  books = books_of(costs + [entry("R", "2025-05-01", -6)])
  requests = [
    request(1, 99, ["A", "B", "R"]),
    request(2, 99, ["B", "C", "R"]),
    request(3, 99, ["C", cost_after_last, "R"]),
  ]
  rulings = Map.of(requests, it => (it.id, ruling_of(it.references.keys()[0], 10)))
  settle(books, requests, rulings).map(it => it.standing)
}

test "a ruling stands if the one that put it over its limit has lapsed too" {
  expect settle_chain("SPARE") == [:decided, :lapsed, :decided]
}

test "of three rulings that each put another over its limit, only one can stand" {
  expect settle_chain("A") == [:lapsed, :lapsed, :decided]
}
