import time { YearMonth }
import ./fixtures { books_of, entry, evidence_on, request }
import ./money { Amount }

// One cost on the 28th of each of `count` months, from `month` of `year` on.
fn monthly(
  year: Int,
  month: Int,
  count: Size,
  memo: Str = "Payroll",
  account: Str = "Wages",
  amount: Amount = 100,
) -> List<Entry> {
  List.filled_by(count, at => {
    date = "{year + (month - 1 + at) / 12}-{((month - 1 + at) % 12 + 1).zero_pad(2)}-28"
    entry("{account} {memo} {date}", date, amount, account: account, memo: memo)
  })
}

// The claim cites a cost with this memo. All the entries have one vendor, so all are similar.
fn groups_for(others: [Entry], memo: Str = "Severance", title: Str = "") -> List<Group> {
  books =
    books_of([entry("CLAIMED", "2025-09-30", 90, account: "Exceptional", memo: memo)] + others)
  mine = request(1, 90, ["CLAIMED"], title: title)
  Grouping(mine, evidence_on(mine, books), books).groups
}

fn marks(groups: [Group]) -> List<(Mark, Int)> {
  groups.map(group => (group.id.mark, Int(group.references.size)))
}

test "a group has one account and one set of telling words, whoever was paid" {
  groups = groups_for(
    [
      entry("A", "2024-03-01", 50, account: "Repairs & Upkeep", memo: "Storm roof, March 2024"),
      entry("B", "2023-03-01", 40, vendor: "", account: "REPAIRS AND UPKEEP", memo: "Roofs: storm"),
      entry("MORE-WORDS", "2024-03-01", 4, account: "Repairs & Upkeep", memo: "Storm roof tiles"),
      entry("ELSEWHERE", "2024-03-01", 3, account: "Rent", memo: "Storm roof"),
      entry("BLANK", "2024-03-01", 2, account: "", memo: "Storm roof"),
      entry("SPACE", "2025-03-01", 900, account: " ", memo: "Storm roof"),
    ],
    memo: "Flood",
  )
  expect groups.map(it => it.references)
    == [["A", "B"], ["MORE-WORDS"], ["ELSEWHERE"], ["BLANK", "SPACE"]]
  expect groups[0].earliest.memo == "Roofs: storm"
  expect groups[3].by_year == Map.of_pairs([(2024, Money.units(200)), (2025, Money.units(90_000))])
}

test "a routine group has six months of the priced year, and six of one other year" {
  expect marks(groups_for(monthly(2024, 7, 12))) == [(:routine, 12)]
  expect marks(groups_for(monthly(2025, 7, 12))) == [(:routine, 12)]
  expect marks(groups_for(monthly(2024, 1, 17))) == [(:plain, 17)]
  expect marks(groups_for(monthly(2024, 8, 22))) == [(:plain, 22)]
  expect marks(groups_for(monthly(2023, 1, 24))) == [(:plain, 24)]
  twice_a_month = monthly(2024, 8, 17) + monthly(2024, 8, 17, memo: "Payrolls")
  expect marks(groups_for(twice_a_month)) == [(:plain, 34)]
}

test "the months are those of the financial year" {
  (first_month, mark) = each((1, Mark.routine), (7, Mark.plain))
  calendar = books_of([entry("CLAIMED", "2025-05-01", 90)] + monthly(2024, first_month, 12))
  books = Books(calendar.ledger, YearMonth { year: 2025, month: 6 })
  mine = request(1, 90, ["CLAIMED"])
  expect marks(Grouping(mine, evidence_on(mine, books), books).groups) == [(mark, 12)]
}

test "spending that's worded like a cited cost, or is of the claim's kind, is never routine" {
  payroll = monthly(2024, 1, 24)
  expect marks(groups_for(payroll, memo: "Special payrolls, May")) == [(:plain, 24)]
  expect marks(groups_for(payroll, memo: "Payroll bonus", title: "Payroll")) == [(:routine, 24)]
  expect marks(groups_for(monthly(2024, 1, 24, memo: "Fee"), memo: "")) == [(:plain, 24)]

  layoffs = monthly(2024, 1, 24, memo: "Layoff pay")
  expect marks(groups_for(layoffs)) == [(:plain, 24)]
  expect marks(groups_for(layoffs, memo: "Bonus", title: "Restructuring")) == [(:plain, 24)]
  expect marks(groups_for(layoffs, memo: "Flood")) == [(:routine, 24)]
}

test "each routine group's unusually large costs are a group of their own" {
  large = monthly(2024, 1, 2, amount: 200.01) + monthly(2023, 1, 1, account: "Temps", amount: 900)
  usual = monthly(2024, 3, 4, amount: 200) + monthly(2025, 1, 6)
  groups = groups_for(large + usual + monthly(2024, 1, 24, account: "Temps"))
  expect marks(groups)
    == [(:unusually_large, 1), (:unusually_large, 2), (:routine, 24), (:routine, 10)]
}

// Spellings with the same number go together. These tables say what's true of each choice, so the
// expected answers owe nothing to the code.
table Account | spelling: Str | number: Int {
  wages       | "Wages"       | 1
  shouted     | "THE WAGES"   | 1
  blank       | ""            | 0
}

table Memo  | spelling: Str        | number: Int | is_layoff: Bool {
  payroll   | "Staff payroll"      | 1           | false
  reordered | "Payrolls: STAFF, 7" | 1           | false
  layoff    | "Layoffs"            | 2           | true
  severance | "Severance"          | 3           | true
  untelling | "Monthly fee"        | 0           | false
}

table Length | months: Int {
  one        | 1
  five       | 5
  six        | 6
  seven      | 7
}

type AnyYear = Int where 2024 <= it <= 2026
type Dollars = Int where 1 <= it <= 5

// A cost in each of a year's first months, which may be paid in the priced year too.
data Run {
  account: Account,
  memo: Memo,
  year: AnyYear,
  length: Length,
  dollars: Dollars,
  goes_on: Bool,
}

type Runs = List<Run> where it.size <= 5

data Cost { reference: Text, account: Account, memo: Memo, year: Int, month: Int, dollars: Int }

fn costs_of(runs: [Run]) -> List<Cost> {
  var costs = List<Cost>()
  for run in runs {
    (account, memo) = (run.account, run.memo)
    for month in 1..=run.length.months {
      cost = Cost { reference: "E{costs.size}", account, memo, year: run.year, month, dollars: 2 }
      costs.push(Cost { ..cost, dollars: run.dollars })
      if run.goes_on {
        costs.push(Cost { ..cost, reference: "E{costs.size}", year: 2025 })
      }
    }
  }

  costs
}

fn Cost.goes_with(self, other: Cost) -> Bool {
  @account.number == other.account.number and @memo.number == other.memo.number
}

// README.md's rule for routine spending, for one cost at a time.
fn expected_mark(cost: Cost, costs: [Cost], cited: Memo) -> Mark {
  if cited.number == cost.memo.number or (cited.is_layoff and cost.memo.is_layoff) { return :plain }
  fellows = costs.filter(it => it.goes_with(cost))
  busy_years = [2024, 2025, 2026].filter(year => {
    Set.of(fellows.filter(it => it.year == year).map(it => it.month)).size >= 6
  })

  if not busy_years.has(2025) or busy_years.size < 2 { return :plain }
  is_usual = fellows.any(it => it.year == 2025 and cost.dollars <= 2 * it.dollars)
  if is_usual { :routine } else { :unusually_large }
}

test "each similar cost is in just the group that the rule gives, and the groups are in order" (
  runs: Runs,
  cited: Memo,
) {
  costs = costs_of(runs)
  entries = costs.map(
    it => entry(
      it.reference,
      "{it.year}-0{it.month}-01",
      Money.units(it.dollars * 100),
      account: it.account.spelling,
      memo: it.memo.spelling,
    )
  )
  groups = groups_for(entries, memo: cited.spelling)
  marked = costs.map(it => (it, expected_mark(it, costs, cited)))
  for (cost, mark) in marked {
    fellows = marked.filter(it => it.0.goes_with(cost) and it.1 == mark).map(it => it.0)
    homes = groups.filter(it => it.references.has(cost.reference))
    expect homes.map(it => it.id.mark) == [mark]
    expect homes[0].references.sorted() == fellows.map(it => it.reference).sorted()
    expect homes[0].earliest.reference == fellows.min_by(it => (it.year, it.month))?.reference
    total = homes[0].by_year.get(cost.year)?.units
    expect total == fellows.filter(it => it.year == cost.year).sum(it => it.dollars) * 100
  }

  expect groups.sum(it => it.references.size) == costs.size
  places = groups.map(group => {
    others = costs.filter(it => it.year != 2025 and group.references.has(it.reference))
    (group.id.mark == :routine, -others.sum(it => it.dollars), group.earliest.date)
  })

  expect places == places.sorted()
}
