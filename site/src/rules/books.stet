// A ledger as seen from the year that's being priced, which says how much each expense really took
// out of that year's profit.
import time { YearMonth }
import ./ledger { Entry, Ledger }
import ./likeness { Line, is_same_name }
import ./mentions
import ./money { Money }
import ./years

pub type Books {
  pub readonly ledger: Ledger,
  pub readonly year_end: YearMonth,
  pub readonly lines: List<Line>,
  // The costs that each credit names.
  named: Map<Text, List<Entry>>,
  // How much of each cost was credited back within the priced year.
  refunds: Map<Text, Money>,
}
  claim @lines.map(line => line.entry) == @ledger.entries.values()
  claim every _, refund in @refunds { refund >= 0 }

pub fn Books.new(take ledger: Ledger, year_end: YearMonth) -> Books {
  claim identical(result.ledger, ledger) and result.year_end == year_end

  named = mentions.costs_by_credit(ledger)
  refunds = find_refunds(ledger, named, year_end)
  lines = ledger.entries.values().map(entry => Line(entry))
  Books { ledger, year_end, lines, named, refunds }
}

pub fn Books.year_of(self, entry: Entry) -> Int { years.year_of(entry.date, @year_end) }

pub fn Books.is_priced(self, entry: Entry) -> Bool {
  years.is_in_priced_year(entry.date, @year_end)
}

// The most that can ever be added back for an entry.
pub fn Books.booked(self, reference: Str) -> Money {
  claim result >= 0
  claim if result > 0 {
    @ledger.entries.get(reference) is some(entry) and @is_priced(entry) and result <= entry.amount
  }

  entry = @ledger.entries.get(reference) else return 0
  if not @is_priced(entry) { return 0 }
  max(entry.amount - (@refunds.get(reference) else 0), 0)
}

// The costs whose references are in a credit's memo.
pub fn Books.costs_named_by(self, credit: Entry) -> [Entry] { @named.get(credit.reference) else [] }

// The costs from which this credit has already been taken off in `booked`.
pub fn Books.refunded_by(self, credit: Entry) -> List<Entry> {
  @costs_named_by(credit).filter(cost => comes_off(credit, cost, @year_end))
}

// Whether a credit lowers the limit of a cost that it names.
fn comes_off(credit: Entry, cost: Entry, year_end: YearMonth) -> Bool {
  years.is_in_priced_year(credit.date, year_end)
    and years.is_in_priced_year(cost.date, year_end)
    and (mentions.is_distinctive(cost.reference)
      or is_same_name(cost.vendor, credit.vendor)
      or is_same_name(cost.account, credit.account))
}

// A credit that names several costs is used up on them in the order that it names them.
fn find_refunds(
  ledger: Ledger,
  named: Map<Text, List<Entry>>,
  year_end: YearMonth,
) -> Map<Text, Money> {
  claim every _, refund in result { refund >= 0 }

  var refunds = Map<Text, Money>()
  for reference, costs in named {
    credit = ledger.entries[reference]
    var left: Money = -credit.amount
    for cost in costs {
      if not comes_off(credit, cost, year_end) { continue }
      so_far = refunds.get(cost.reference) else 0
      part = min(left, cost.amount - so_far)
      if part <= 0 { continue }
      refunds[cost.reference] = so_far + part
      left -= part
    }
  }

  refunds
}
