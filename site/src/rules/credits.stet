// Takes each credit off the costs that it names, as far as they go.
import time { YearMonth }
import ./ledger { Entry, Ledger }
import ./likeness { is_same_name }
import ./mentions
import ./money { Money }
import ./years

// The part of a credit that came off one cost. It's zero if either was already used up.
pub data Refund { cost: Text, amount: Money }

pub type Credit {
  pub readonly entry: Entry,
  // The costs whose references are in its memo.
  pub readonly named: List<Entry>,
  // There's one for each of those whose limit it lowers.
  pub readonly refunds: List<Refund>,
}
  // No more comes off its costs than came back.
  claim @refunds.sum(refund => refund.amount) <= -@entry.amount
  claim every refund in @refunds { refund.amount >= 0 }

pub type Credits {
  pub readonly by_reference: Map<Text, Credit>,
  // The sum of each cost's refunds.
  refunded: Map<Text, Money>,
}
  claim every _, amount in @refunded { amount >= 0 }

// The credits go in the ledger's order, and each is used up on its costs in the order that it names
// them.
pub fn Credits.new(ledger: Ledger, year_end: YearMonth) -> Credits {
  var by_reference = Map<Text, Credit>(), refunded = Map<Text, Money>()
  longest = mentions.longest_reference(ledger)
  for reference, entry in ledger.entries {
    if entry.amount >= 0 { continue }

    named = mentions.costs_in(entry.memo, ledger, longest)
    var refunds = List<Refund>(), left: Money = -entry.amount
    for cost in named {
      invariant left >= 0 and refunds.sum(refund => refund.amount) + left == -entry.amount

      if not lowers_limit(entry, cost, year_end) { continue }
      so_far = refunded.get(cost.reference) else 0
      amount = min(left, max(cost.amount - so_far, 0))
      refunds.push(Refund { cost: cost.reference, amount })
      refunded[cost.reference] = so_far + amount
      left -= amount
    }

    by_reference[reference] = Credit { entry, named, refunds }
  }

  Credits { by_reference, refunded }
}

pub fn Credits.taken_off(self, cost: Str) -> Money { @refunded.get(cost) else 0 }

// This is for a cost that the credit names.
fn lowers_limit(credit: Entry, cost: Entry, year_end: YearMonth) -> Bool {
  years.is_in_priced_year(credit.date, year_end)
    and years.is_in_priced_year(cost.date, year_end)
    and (mentions.is_distinctive(cost.reference)
      or is_same_name(cost.vendor, credit.vendor)
      or is_same_name(cost.account, credit.account))
}
