// A claim's evidence added up by year and by month, and what it says a usual year costs.
import ./books { Books }
import ./evidence { Evidence, Match }
import ./ledger { Entry }
import ./money { Money }
import ./years

// A year that has entries. Only the ledger's first and last can have fewer than twelve months.
pub data Period { year: Int, months: Int }

// `reversed` is a positive sum.
pub data Totals { claimed: Money, similar: Money, reversed: Money }

pub data Year { key period: Period, totals: Totals, by_month: List<Totals> }

pub data History {
  years: List<Year>,
  // These leave out the priced year.
  other_years: Int,
  other_months: Int,
  years_with_similar: Int,
  similar_total: Money,
}

pub fn periods(books: Books) -> List<Period> {
  dates = books.lines.map(line => line.entry.date)
  first = dates.min() else return []
  last = dates.max() else return []
  end = books.year_end
  found = Set.of(dates.map(date => years.year_of(date, end))).into_list().sorted()
  found.map(year => {
    from = if year == years.year_of(first, end) { years.month_of(first, end) } else { 0 }
    to = if year == years.year_of(last, end) { years.month_of(last, end) } else { 11 }
    Period { year, months: to - from + 1 }
  })
}

// `set_aside` has the references of the entries that the analyst has judged to be unrelated.
pub fn History.new(
  evidence: Evidence,
  set_aside: Set<Text>,
  books: Books,
  periods: [Period],
) -> History {
  counted = Counted {
    claimed: evidence.cited.filter(entry => entry.amount > 0 and books.is_priced(entry)),
    similar: counted_entries(evidence.recurrences + evidence.neighbors, set_aside),
    reversed: counted_entries(evidence.reversals, set_aside),
  }

  all_years = periods.map(period => add_up_year(period, counted, books))
  others = all_years.filter(year => year.period.year != books.year_end.year)
  History {
    years: all_years,
    other_years: others.size,
    other_months: others.sum(year => year.period.months),
    years_with_similar: others.count(year => year.totals.similar > 0),
    similar_total: others.sum(year => year.totals.similar),
  }
}

// The other years' similar costs for each twelve months, to a whole unit of money. A few months
// aren't scaled up, since what was paid in them may be paid only once a year.
pub fn History.usual(self) -> Money {
  yearly = @similar_total.mul_div(12, max(@other_months, 12), :half_up)
  yearly?.round(0, :half_up) else panic("it's no more than the total")
}

pub fn counted_entries(matches: [Match], set_aside: Set<Text>) -> List<Entry> {
  matches.map(found => found.entry).filter(entry => not set_aside.has(entry.reference))
}

data Counted { claimed: List<Entry>, similar: List<Entry>, reversed: List<Entry> }

fn Counted.totals_where(self, is_included: fn(Entry) -> Bool) -> Totals {
  Totals {
    claimed: sum_where(@claimed, is_included),
    similar: sum_where(@similar, is_included),
    reversed: -sum_where(@reversed, is_included),
  }
}

fn sum_where(entries: [Entry], is_included: fn(Entry) -> Bool) -> Money {
  entries.sum(entry => if is_included(entry) { Money(entry.amount) } else { 0 })
}

fn add_up_year(period: Period, counted: Counted, books: Books) -> Year {
  Year {
    period,
    totals: counted.totals_where(entry => books.year_of(entry) == period.year),
    by_month: List.filled_by(12, month => counted.totals_where(entry => {
      books.year_of(entry) == period.year and years.month_of(entry.date, books.year_end) == month
    })),
  }
}
