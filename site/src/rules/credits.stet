// Takes each credit off the costs that it names, as far as they go.
import time { YearMonth }
import ./ledger { Entry, Ledger }
import ./likeness { is_same_name }
import ./mentions
import ./money { Money }
import ./years

// The part of a credit that came off one cost. It's zero if either was already used up.
pub data Refund { cost: Text, amount: Money }

pub type Credit {
  pub readonly entry: Entry,
  // The costs whose references are in its memo.
  pub readonly named: List<Entry>,
  // There's one for each of those whose limit it lowers.
  pub readonly refunds: List<Refund>,
}
  // No more comes off its costs than came back.
  claim @refunds.sum(refund => refund.amount) <= -@entry.amount
  claim every refund in @refunds { refund.amount >= 0 }

pub type Credits { pub readonly by_reference: Map<Text, Credit>, refunded: Map<Text, Money> }
  claim every _, amount in @refunded { amount >= 0 }
  claim every reference, credit in @by_reference { credit.entry.reference == reference }
  // What's been taken off a cost is the sum of its refunds.
  claim every cost: Text {
    @taken_off(cost) == refunded_by(@by_reference.values(), cost)
  }

pub fn Credits.taken_off(self, cost: Str) -> Money { @refunded.get(cost) else 0 }

pub spec fn refunded_by(credits: [Credit], cost: Str) -> Money {
  credits.sum(credit => part_for(cost, credit.refunds))
}

pub spec fn part_for(cost: Str, refunds: [Refund]) -> Money {
  refunds.sum(refund => if refund.cost == cost { refund.amount } else { 0 })
}

// How much these credits took off each cost, by its reference.
pub fn add_up_refunds(credits: [Credit]) -> Map<Text, Money> {
  claim every cost: Text { (result.get(cost) else 0) == refunded_by(credits, cost) }

  var by_cost = Map<Text, Money>()
  for at, credit in credits {
    invariant every cost: Text {
      (by_cost.get(cost) else 0) == refunded_by(credits[..at], cost)
    }

    for i, refund in credit.refunds {
      invariant every cost: Text {
        (by_cost.get(cost) else 0)
          == refunded_by(credits[..at], cost) + part_for(cost, credit.refunds[..i])
      }

      by_cost.get_or_insert(refund.cost, 0) += refund.amount
    }
  }

  by_cost
}

// The credits go in the ledger's order, and each is used up on its costs in the order that it names
// them.
pub fn Credits.new(ledger: Ledger, year_end: YearMonth) -> Credits {
  spec credits = result.by_reference.values()

  // It has every credit of the ledger, in order, and nothing else.
  claim credits.map(it => it.entry) == ledger.entries.values().filter(it => it.amount < 0)
  claim every reference, entry in ledger.entries {
    if entry.amount < 0 {
      result.by_reference.get(reference) is some(it) and it.entry == entry
    }
  }

  claim every reference, credit in result.by_reference {
    ledger.entries.get(reference) == credit.entry and credit.entry.amount < 0
  }

  claim every _, credit in result.by_reference {
    credit.named == mentions.named_by(credit.entry, ledger)
  }

  claim every at, credit in credits { is_used_in_order(credit, credits[..at], year_end) }

  // A credit has money left over only if nothing is left of the costs that it lowers.
  claim every credit in credits {
    every cost in credit.lowered(year_end) {
      credit.is_used_up() or result.taken_off(cost.reference) >= cost.amount
    }
  }

  // Money comes only off costs of the priced year, and no more than each cost.
  claim result.is_within(ledger, year_end)

  var by_reference = Map<Text, Credit>(), refunded = Map<Text, Money>()
  index = mentions.Index(ledger)
  entries = ledger.entries.values().filter(it => it.amount < 0)
  for at, entry in entries {
    invariant by_reference.values().map(it => it.entry) == entries[..at]
    invariant by_reference.keys() == entries[..at].map(it => it.reference)
    invariant every cost: Text {
      (refunded.get(cost) else 0) == refunded_by(by_reference.values(), cost)
    }

    invariant every i, credit in by_reference.values() {
      is_used_in_order(credit, by_reference.values()[..i], year_end)
    }

    invariant every credit in by_reference.values() {
      every cost in credit.lowered(year_end) {
        credit.is_used_up() or (refunded.get(cost.reference) else 0) >= cost.amount
      }
    }

    invariant is_within_costs(refunded, ledger, year_end)

    prove not by_reference.has(entry.reference)
    named = mentions.costs_in(entry, ledger, index)
    by_reference[entry.reference] = use_up(
      entry,
      named,
      year_end,
      edit refunded,
      proof_only(by_reference.values()),
      proof_only(ledger),
    )
  }

  Credits { by_reference, refunded }
}

// README.md's rule for which of the costs that a credit names have their limits lowered.
pub spec fn Credit.lowered(self, year_end: YearMonth) -> [Entry] {
  @named.filter(cost => must_lower(@entry, cost, year_end))
}

spec fn must_lower(credit: Entry, cost: Entry, year_end: YearMonth) -> Bool {
  if years.year_of(credit.date, year_end) != year_end.year { return false }
  if years.year_of(cost.date, year_end) != year_end.year { return false }
  if mentions.is_distinctive(cost) { return true }
  is_same_name(cost.vendor, credit.vendor) or is_same_name(cost.account, credit.account)
}

pub spec fn Credit.is_used_up(self) -> Bool { @refunds.sum(it => it.amount) == -@entry.amount }

// Each refund is what's left of the credit or what's left of the cost, whichever is less.
spec fn is_used_in_order(credit: Credit, earlier: [Credit], year_end: YearMonth) -> Bool {
  opaque
  costs = credit.lowered(year_end)
  credit.refunds.size == costs.size and every at, cost in costs {
    is_next_refund(credit.refunds[at], credit.entry, cost, credit.refunds[..at], earlier)
  }
}

spec fn is_next_refund(
  refund: Refund,
  credit: Entry,
  cost: Entry,
  before: [Refund],
  earlier: [Credit],
) -> Bool {
  of_credit = -credit.amount - before.sum(it => it.amount)
  of_cost = cost.amount - refunded_by(earlier, cost.reference) - part_for(cost.reference, before)
  refund.cost == cost.reference and refund.amount == min(of_credit, max(of_cost, 0))
}

pub spec fn Credits.is_within(self, ledger: Ledger, year_end: YearMonth) -> Bool {
  is_within_costs(@refunded, ledger, year_end)
}

spec fn is_within_costs(refunded: Map<Text, Money>, ledger: Ledger, year_end: YearMonth) -> Bool {
  every reference, amount in refunded {
    ledger.entries.get(reference) is some(cost)
      and years.is_in_priced_year(cost.date, year_end)
      and amount <= cost.amount
  }
}

// Takes one credit off its costs. `refunded` has what the `earlier` credits took off each.
fn use_up(
  entry: Entry,
  named: [Entry],
  year_end: YearMonth,
  edit refunded: Map<Text, Money>,
  earlier: ProofOnly<List<Credit>>,
  ledger: ProofOnly<Ledger>,
) -> Credit {
  require entry.amount < 0
  proved require every _, amount in refunded { amount >= 0 }
  proved require every cost: Text { (refunded.get(cost) else 0) == refunded_by(earlier, cost) }
  proved require every cost in named {
    ledger.entries.get(cost.reference) == cost and cost.amount > 0
  }

  proved require is_within_costs(refunded, ledger, year_end)

  claim identical(result.entry, entry) and identical(result.named, named)
  claim every _, amount in refunded { amount >= 0 }
  claim every cost: Text {
    (refunded.get(cost) else 0) == refunded_by(earlier, cost) + part_for(cost, result.refunds)
  }

  claim every cost: Text {
    (refunded.get(cost) else 0) >= ((old refunded).get(cost) else 0)
  }

  claim is_within_costs(refunded, ledger, year_end)

  claim is_used_in_order(result, earlier, year_end)
  claim every cost in result.lowered(year_end) {
    result.is_used_up() or (refunded.get(cost.reference) else 0) >= cost.amount
  }

  costs = named.filter(cost => lowers_limit(entry, cost, year_end))
  prove identical(costs, named.filter(cost => must_lower(entry, cost, year_end)))
  var refunds = List<Refund>(), left: Money = -entry.amount
  for at, cost in costs {
    invariant left >= 0 and refunds.sum(refund => refund.amount) + left == -entry.amount
    invariant refunds.size == at
    invariant every it: Text {
      (refunded.get(it) else 0) == refunded_by(earlier, it) + part_for(it, refunds)
    }

    invariant every i in 0..at {
      is_next_refund(refunds[i], entry, costs[i], refunds[..i], earlier)
    }

    invariant left == 0
      or every it in costs[..at] { (refunded.get(it.reference) else 0) >= it.amount }

    so_far = refunded.get(cost.reference) else 0
    amount = min(left, max(cost.amount - so_far, 0))
    refunds.push(Refund { cost: cost.reference, amount })
    refunded[cost.reference] = so_far + amount
    left -= amount
  }

  Credit { entry, named, refunds }
}

// This is for a cost that the credit names.
fn lowers_limit(credit: Entry, cost: Entry, year_end: YearMonth) -> Bool {
  years.is_in_priced_year(credit.date, year_end)
    and years.is_in_priced_year(cost.date, year_end)
    and (mentions.is_distinctive(cost)
      or is_same_name(cost.vendor, credit.vendor)
      or is_same_name(cost.account, credit.account))
}
