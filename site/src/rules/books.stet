// A ledger as seen from the year that's being priced, which says how much each expense really took
// out of that year's profit.
import time { YearMonth }
import ./ledger { Entry, Ledger }
import ./likeness { Line }
import ./money { Money }
import ./years

pub type Books {
  pub readonly ledger: Ledger,
  pub readonly year_end: YearMonth,
  pub readonly lines: List<Line>,
  // How much of each cost was credited back within the priced year.
  refunds: Map<Text, Money>,
}
  claim @lines.map(line => line.entry) == @ledger.entries.values()
  claim every _, refund in @refunds { refund >= 0 }

pub fn Books.new(take ledger: Ledger, year_end: YearMonth) -> Books {
  claim identical(result.ledger, ledger) and result.year_end == year_end

  refunds = find_refunds(ledger, year_end)
  lines = ledger.entries.values().map(entry => Line(entry))
  Books { ledger, year_end, lines, refunds }
}

pub fn Books.year_of(self, entry: Entry) -> Int { years.year_of(entry.date, @year_end) }

pub fn Books.is_priced(self, entry: Entry) -> Bool {
  years.is_in_priced_year(entry.date, @year_end)
}

// The most that can ever be added back for an entry.
pub fn Books.booked(self, reference: Str) -> Money {
  claim result >= 0
  claim if result > 0 {
    @ledger.entries.get(reference) is some(entry) and @is_priced(entry) and result <= entry.amount
  }

  entry = @ledger.entries.get(reference) else return 0
  if not @is_priced(entry) { return 0 }
  max(entry.amount - (@refunds.get(reference) else 0), 0)
}

// The costs from which this credit has already been taken off in `booked`.
pub fn Books.refunded_by(self, credit: Entry) -> List<Entry> {
  costs_refunded_by(credit, @ledger, @year_end)
}

// The costs whose references are in a credit's memo. They have to share its vendor or its account
// too, since a reference such as 2025 can be in a memo by chance.
pub fn costs_named_by(credit: Entry, ledger: Ledger) -> List<Entry> {
  separators = ascii_set(" \t\r\n,;:()[]\"'")
  var costs = List<Entry>()
  for word in credit.memo.upper_ascii().split_in(separators) {
    bare = word.trim_chars(ascii_set("#."))
    cost = ledger.entries.get(word) else ledger.entries.get(bare) else continue
    is_related = is_same(cost.vendor, credit.vendor) or is_same(cost.account, credit.account)
    if cost.amount > 0 and is_related and not costs.has(cost) { costs.push(cost) }
  }

  costs
}

fn is_same(name: Str, other: Str) -> Bool {
  not name.is_blank() and name.equals_no_case_ascii(other)
}

fn costs_refunded_by(credit: Entry, ledger: Ledger, year_end: YearMonth) -> List<Entry> {
  if credit.amount >= 0 or not years.is_in_priced_year(credit.date, year_end) { return [] }
  costs_named_by(credit, ledger).filter(cost => years.is_in_priced_year(cost.date, year_end))
}

// A credit that names several costs is used up on them in the order that it names them.
fn find_refunds(ledger: Ledger, year_end: YearMonth) -> Map<Text, Money> {
  claim every _, refund in result { refund >= 0 }

  var refunds = Map<Text, Money>()
  for _, credit in ledger.entries {
    var left: Money = -credit.amount
    for cost in costs_refunded_by(credit, ledger, year_end) {
      so_far = refunds.get(cost.reference) else 0
      part = min(left, cost.amount - so_far)
      if part <= 0 { continue }
      refunds[cost.reference] = so_far + part
      left -= part
    }
  }

  refunds
}
