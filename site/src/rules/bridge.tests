import ./fixtures { books_of, entry, request }
import ./money { Positive }

fn example() -> Bridge {
  books = books_of([entry("A", "2025-02-01", 100), entry("B", "2025-03-01", 50)])
  requests = [
    request(1, 100, ["A"]),
    request(2, 70, ["A"]),
    request(3, 50, ["B"]),
    request(4, 9, []),
  ]
  rulings: Map<Int, Ruling> = Map.of_pairs([
    (1, Map.of_pairs([("A", Positive(60.01))])),
    (3, Map.of_pairs([("B", Positive(0.01))])),
    (4, Map()),
  ])
  Bridge(-10, books, requests, rulings, [])
}

test "what was asked is allowed, refused or undecided" {
  bridge = example()
  expect bridge.steps.map(step => step.after) == [50.01, 50.01, 50.02, 50.02]
  expect (bridge.allowed(), bridge.refused(), bridge.undecided()) == (60.02, 98.98, 70)
  expect (bridge.defensible, bridge.sellers_figure()) == (50.02, 219)
}

test "the steps' prices add up to the final price, at any multiple" (multiple: Multiple) {
  bridge = example()
  effects = bridge.steps.sum(step => step.price_effect(multiple))
  expect price_of(bridge.reported, multiple) + effects == price_of(bridge.defensible, multiple)
}
