// The walk from the profit that was reported to the one that can be defended, a claim at a time.
import ./books { Books }
import ./money { Amount, Money, Multiple, price_of }
import ./requests { Request }
import ./settlement { Outcome, Ruling, is_backed, keeps_rules, settle }

// `before` and `after` are the running profit.
pub data Step { outcome: Outcome, before: Money, after: Money }

pub type Bridge {
  pub readonly reported: Money,
  pub readonly steps: List<Step>,
  pub readonly defensible: Money,
}
  // Reported profit plus the allowed adjustments equals the final figure exactly.
  claim @defensible == @reported + @steps.sum(step => step.outcome.allowed())
  // Each step starts where the last one ended, and rises by what was allowed.
  claim every step in @steps { step.after == step.before + step.outcome.allowed() }
  claim every i, step in @steps {
    step.before == if i == 0 { @reported } else { @steps[i - 1].after }
  }
  claim @defensible == if @steps.is_empty() { @reported } else { @steps[@steps.size - 1].after }

pub fn Bridge.new(
  reported: Amount,
  books: Books,
  requests: [Request],
  rulings: Map<Int, Ruling>,
  sent_back: [Int],
) -> Bridge {
  claim result.reported == reported and result.steps.size == requests.size
  claim every i, step in result.steps { identical(step.outcome.request, requests[i]) }
  claim identical(result.outcomes(), settle(books, requests, rulings, sent_back))
  claim keeps_rules(result.outcomes(), books)
  claim every step in result.steps { is_backed(step.outcome, books) }

  // The buyer never ends up paying on more profit than the seller asked for.
  claim reported <= result.defensible <= result.sellers_figure()

  outcomes = settle(books, requests, rulings, sent_back)
  var steps = List<Step>(), profit: Money = reported
  for at, outcome in outcomes {
    invariant identical(steps.map(step => step.outcome), outcomes[..at])

    after = profit + outcome.allowed()
    steps.push(Step { outcome, before: profit, after })
    profit = after
  }

  Bridge { reported, steps, defensible: profit }
}

pub fn Bridge.outcomes(self) -> List<Outcome> { @steps.map(step => step.outcome) }

pub fn Bridge.outcomes_except(self, id: Int) -> List<Outcome> {
  @outcomes().filter(outcome => outcome.request.id != id)
}

pub fn Bridge.asked(self) -> Money { @steps.sum(step => Money(step.outcome.request.asked)) }

pub fn Bridge.allowed(self) -> Money {
  claim result == @steps.sum(step => step.outcome.allowed())

  @defensible - @reported
}

pub fn Bridge.refused(self) -> Money { @steps.sum(step => step.refused()) }
pub fn Bridge.undecided(self) -> Money { @asked() - @allowed() - @refused() }
pub fn Bridge.sellers_figure(self) -> Money { @reported + @asked() }

pub fn Step.is_decided(self) -> Bool { @outcome.standing == :decided }

pub fn Step.refused(self) -> Money {
  if @is_decided() { @outcome.request.asked - @outcome.allowed() } else { 0 }
}

// This is a difference of two prices, so that the steps still add up after rounding.
pub fn Step.price_effect(self, multiple: Multiple) -> Money {
  price_of(@after, multiple) - price_of(@before, multiple)
}

// The steps' prices add up to the final price, to the cent.
pub proof fn prices_add_up(bridge: Bridge, multiple: Multiple) {
  require every step in bridge.steps { step.price_effect(multiple) returns _ }
  claim price_of(bridge.reported, multiple) + bridge.steps.sum(step => step.price_effect(multiple))
    == price_of(bridge.defensible, multiple)

  prices_add_up_to(bridge, multiple, bridge.steps.size)
}

proof fn prices_add_up_to(bridge: Bridge, multiple: Multiple, count: Int) {
  require 0 <= count <= bridge.steps.size
  require every step in bridge.steps { step.price_effect(multiple) returns _ }
  claim price_of(bridge.reported, multiple)
      + bridge.steps[..count].sum(step => step.price_effect(multiple))
    == price_of(if count == 0 { bridge.reported } else { bridge.steps[count - 1].after }, multiple)

  if count > 0 { prices_add_up_to(bridge, multiple, count - 1) }
}
