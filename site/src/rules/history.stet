// A claim's evidence added up by year and by month, and what it says a usual year costs.
import ./books { Books }
import ./evidence { Evidence }
import ./money { Money }
import ./weights { Spending, Weights }
import ./years

// A year that has entries. Only the ledger's first and last can have fewer than twelve months.
pub data Period { year: Int, months: Int, entries: Int }

// `reversed` is a positive sum.
pub data Totals { claimed: Money = 0, similar: Money = 0, reversed: Money = 0 }

pub fn Totals.spent(self) -> Money { @claimed + @similar }

pub data Year { key period: Period, totals: Totals, by_month: List<Totals> }

pub data History {
  years: List<Year>,
  // These leave out the priced year.
  other_years: Int,
  thin_years: List<Int>,
  // This also leaves out the thin years.
  other_months: Int,
  years_with_similar: Int,
  similar_total: Money,
  // The other years' routine costs, which are in none of the other figures.
  routine_total: Money,
}

pub fn periods(books: Books) -> List<Period> {
  dates = books.lines.map(line => line.entry.date)
  first = dates.min() else return []
  last = dates.max() else return []
  end = books.year_end
  by_year = dates.group_by(date => years.year_of(date, end))
  by_year.keys().sorted().map(year => {
    from = if year == years.year_of(first, end) { years.month_of(first, end) } else { 0 }
    to = if year == years.year_of(last, end) { years.month_of(last, end) } else { 11 }
    Period { year, months: to - from + 1, entries: by_year[year].size }
  })
}

// With fewer than a tenth as many entries a month as the priced year, it's likely to be a few stray
// rows, and not that year's books.
fn Period.is_thin(self, priced: Period?) -> Bool {
  priced is some(it) and @entries * it.months * 10 < it.entries * @months
}

pub fn History.new(
  evidence: Evidence,
  weights: Weights,
  books: Books,
  periods: [Period],
) -> History {
  spec counted = evidence.recurrences.filter(it => not weights.set_aside.has(it.entry.reference))
  claim result.similar_total
    == counted.filter(it => not weights.routine.has(it.entry.reference)).sum(it => it.entry.amount)
  claim result.similar_total + result.routine_total == counted.sum(it => it.entry.amount)
  claim result.other_months == months_to_average(periods, books.year_end.year)

  by_month = add_up_months(evidence, weights, books)
  all_years = periods.map(period => add_up_year(period, by_month))
  others = all_years.filter(year => year.period.year != books.year_end.year)
  priced = periods.first_where(period => period.year == books.year_end.year)
  spent = weights.add_up(evidence.recurrences, cost => cost.amount)
  History {
    years: all_years,
    other_years: others.size,
    thin_years: periods.filter(period => period.is_thin(priced)).map(period => period.year),
    other_months: months_to_average(periods, books.year_end.year),
    years_with_similar: others.count(year => year.totals.similar > 0),
    similar_total: spent.without_routine,
    routine_total: spent.with_routine - spent.without_routine,
  }
}

fn months_to_average(periods: [Period], priced_year: Int) -> Int {
  priced = periods.first_where(period => period.year == priced_year)
  periods.filter(it => it.year != priced_year and not it.is_thin(priced)).sum(it => it.months)
}

// What similar costs come to in a usual year.
pub fn History.usual(self) -> Spending {
  Spending {
    without_routine: @per_year(@similar_total),
    with_routine: @per_year(@similar_total + @routine_total),
  }
}

// The other years' total for each twelve months, to a whole unit of money. A few months aren't
// scaled up, since what was paid in them may be paid only once a year.
fn History.per_year(self, total: Money) -> Money {
  yearly = total.mul_div(12, max(@other_months, 12), :half_up)
  yearly?.round(0, :half_up) else panic("it's no more than the total")
}

// Whether the similar costs that count in other years are all routine, and there are some.
pub fn History.has_only_routine(self) -> Bool { @years_with_similar == 0 and @routine_total > 0 }

// The top of the chart's scale. All that the chart draws fits under it.
pub fn History.tallest(self) -> Money {
  claim result >= @usual().without_routine
    and every year in @years { result >= year.totals.spent() }

  max(@years.map(year => year.totals.spent()).max() else 0, @usual().without_routine)
}

// The keys are a year and a month of it.
fn add_up_months(evidence: Evidence, weights: Weights, books: Books) -> Map<(Int, Int), Totals> {
  var months = Map<(Int, Int), Totals>()
  for entry in evidence.traced_entries {
    if entry.amount <= 0 or not books.is_priced(entry) { continue }
    months.get_or_insert(books.month_of(entry), Totals {}).claimed += entry.amount
  }

  for matches in [evidence.recurrences[..], evidence.neighbors[..]] {
    for found in matches {
      if weights.weigh(found.entry) != :counted { continue }
      months.get_or_insert(books.month_of(found.entry), Totals {}).similar += found.entry.amount
    }
  }

  for reversal in evidence.reversals {
    entry = reversal.found.entry
    counted = -entry.amount - reversal.split.elsewhere - reversal.part_set_aside(weights.set_aside)
    months.get_or_insert(books.month_of(entry), Totals {}).reversed += counted
  }

  months
}

fn add_up_year(period: Period, months: Map<(Int, Int), Totals>) -> Year {
  by_month = List.filled_by(12, month => months.get((period.year, month)) else Totals {})
  totals = Totals {
    claimed: by_month.sum(month => month.claimed),
    similar: by_month.sum(month => month.similar),
    reversed: by_month.sum(month => month.reversed),
  }

  Year { period, totals, by_month }
}
