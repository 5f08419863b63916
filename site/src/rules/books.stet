// A ledger as seen from the year that's being priced, which says how much each expense really took
// out of that year's profit.
import time { YearMonth }
import ./bills { Bills }
import ./credits { Credits }
import ./ledger { Entry, Ledger }
import ./likeness { Line }
import ./mentions
import ./money { Money }
import ./moves { is_offset_credit, offset_credits }
import ./years

pub type Books {
  pub readonly ledger: Ledger,
  pub readonly year_end: YearMonth,
  pub readonly lines: List<Line>,
  pub readonly bills: Bills,
  pub readonly credits: Credits,
  pub readonly offset_credits: List<Line>,
}
  claim @lines.map(line => line.entry) == @ledger.entries.values()
  claim identical(@bills, Bills(@ledger))
  // No credit is left out of the record.
  claim every reference: Text {
    if @ledger.entries.get(reference) is some(entry) and entry.amount < 0 {
      @credits.by_reference.get(reference) is some(credit) and credit.entry == entry
    } else {
      not @credits.by_reference.has(reference)
    }
  }
  claim every line in @lines {
    if @credits.by_reference.get(line.entry.reference) is some(credit) {
      line.entry.amount < 0
        and credit.entry == line.entry
        and credit.named == mentions.named_by(line.entry, @ledger)
    } else {
      line.entry.amount >= 0
    }
  }
  claim @credits.is_within(@ledger, @year_end)
  // So all that Credits.new claims is true of this ledger.
  claim identical(@credits, Credits(@ledger, @year_end))
  claim identical(@offset_credits, @lines.filter(it => is_offset_credit(it.entry, @lines)))

pub fn Books.new(take ledger: Ledger, year_end: YearMonth) -> Books {
  claim identical(result.ledger, ledger) and result.year_end == year_end

  bills = Bills(ledger)
  credits = Credits(ledger, year_end)
  lines = ledger.entries.values().map(entry => Line(entry))
  Books { ledger, year_end, offset_credits: offset_credits(lines), lines, bills, credits }
}

pub fn Books.line(self, reference: Str) -> Line? {
  claim if result is some(line) {
    @ledger.entries.get(reference) == line.entry
  } else {
    not @ledger.entries.has(reference)
  }

  @lines[try @ledger.entries.position(reference)]
}

pub fn Books.year_of(self, entry: Entry) -> Int { years.year_of(entry.date, @year_end) }

// The entry's financial year, and its month of that year.
pub fn Books.month_of(self, entry: Entry) -> (Int, Int) {
  (@year_of(entry), years.month_of(entry.date, @year_end))
}

pub fn Books.is_priced(self, entry: Entry) -> Bool {
  years.is_in_priced_year(entry.date, @year_end)
}

// What the ledger says that an entry took out of the priced year's profit, before any credits.
pub spec fn Books.priced_amount(self, reference: Str) -> Money {
  if @ledger.entries.get(reference) is some(entry) and @year_of(entry) == @year_end.year {
    entry.amount
  } else {
    0
  }
}

pub spec fn Books.exact_booked(self, reference: Str) -> Money {
  max(@priced_amount(reference), 0) - @credits.taken_off(reference)
}

// The most that can ever be added back for an entry.
pub fn Books.booked(self, reference: Str) -> Money {
  claim result >= 0
  claim if result > 0 {
    @ledger.entries.get(reference) is some(entry) and @is_priced(entry) and result <= entry.amount
  }

  claim result == @exact_booked(reference)

  entry = @ledger.entries.get(reference) else return 0
  if not @is_priced(entry) { return 0 }
  max(entry.amount - @credits.taken_off(reference), 0)
}
