// Compares the limits with a plain reading of README.md's rule for moves.
import ./dossier { Dossier, assess }
import ./fixtures { books_of, entry, request }
import ./inquiry { Inquiry, Search }
import ./money { Money, Positive }
import ./review { Review, Terms }

// Spellings with the same number are the same account, and 0 is none.
table Account | spelling: Str        | number: Int {
  repairs     | "Repairs & Upkeep"   | 1
  shouted     | "REPAIRS AND UPKEEP" | 1
  exceptional | "Exceptional"        | 2
  blank       | ""                   | 0
}

table Day   | text: Str    | is_priced: Bool {
  last_year | "2024-12-31" | false
  march     | "2025-03-10" | true
  december  | "2025-12-31" | true
}

table Figure    | dollars: Int {
  cost          | 2
  credit        | -2
  larger_cost   | 3
  larger_credit | -3
}

type Which = Int where 0 <= it <= 1
type Place = Int where 0 <= it <= 5
data Row { day: Day, account: Account, figure: Figure, citers: Set<Which>, names: Place? }
type Rows = List<Row> where it.size <= 5

fn Row.shares_account(self, other: Row) -> Bool {
  @account.number != 0 and @account.number == other.account.number
}

fn comes_off_claim(credit: Row, id: Which, rows: [Row]) -> Bool {
  if credit.figure.dollars > 0 or not credit.day.is_priced { return false }
  costs = rows.filter(row => row.day.is_priced and row.figure.dollars == -credit.figure.dollars)
  costs.any(it => it.day == credit.day and not it.shares_account(credit) and it.citers.size > 0)
    and costs.any(
      it => it.day.text <= credit.day.text and it.shares_account(credit) and it.citers.has(id)
    )
}

fn dossiers_of(rows: [Row], asked: Positive = 99) -> List<Dossier> {
  var entries = List<Entry>(), cited: List<List<Text>> = [[], []]
  for at, row in rows {
    entries.push(
      entry(
        "E-{at}",
        row.day.text,
        Money.units(row.figure.dollars * 100),
        vendor: "",
        account: row.account.spelling,
        memo: row.names.map(place => "E-{place}") else "",
      )
    )
    for id in row.citers { cited[id].push("E-{at}") }
  }

  requests = List.filled_by(2, id => request(id, asked, cited[id]))
  assess(Inquiry(Search(Frozen.of(books_of(entries)), requests), Map()), 0, Map(), []).dossiers
}

// The first three rows are a move and its original, with one thing changed.
fn with_near_move(original: Row, credit: Row, cost: Row, change: Int, rest: [Row]) -> List<Row> {
  drawn = [original, credit, cost]
  var rows: List<Row> = [
    Row { ..original, day: :march, account: :repairs, figure: :cost },
    Row { ..credit, day: :december, account: :shouted, figure: :credit },
    Row { ..cost, day: :december, account: :exceptional, figure: :cost },
  ]
  at = change % 3
  match change / 3 {
    0 => rows[at].day = drawn[at].day
    1 => rows[at].account = drawn[at].account
    else => rows[at].figure = drawn[at].figure
  }

  rows + rest
}

test "a move's credit comes off a claim just as if it were cited, and only once" (
  original: Row,
  credit: Row,
  cost: Row,
  rest: Rows,
) {
  rows = with_near_move(original, credit, cost, each(0..9), rest)
  dossiers = dossiers_of(rows)
  for id in [Which(0), Which(1)] {
    var as_cited = copy rows
    for edit row in as_cited {
      if comes_off_claim(row, id, rows) { row.citers.add(id) }
    }

    expect dossiers[id].advice == dossiers_of(as_cited)[id].advice

    unnamed = dossiers_of(rows.map(row => Row { ..row, names: none }))
    sum = as_cited.filter(it => it.day.is_priced and it.citers.has(id)).sum(it => it.figure.dollars)
    expect unnamed[id].advice.ceiling.units == max(sum, 0) * 100
  }
}

// The places of the originals that a claim leaves out, and then of those that these leave out.
fn uncited_originals(id: Which, rows: [Row]) -> List<Int> {
  var found = List<Int>()
  for credit in rows {
    if credit.figure.dollars > 0 or not credit.day.is_priced { continue }
    var is_cited_move = false, is_original_cited = false
    var latest: Int? = none
    for at, cost in rows {
      if not cost.day.is_priced or cost.figure.dollars != -credit.figure.dollars { continue }
      if not cost.shares_account(credit) {
        if cost.day == credit.day and cost.citers.has(id) { is_cited_move = true }
      } else if cost.day.text <= credit.day.text {
        if cost.citers.has(id) { is_original_cited = true }
        if not (latest is some(other) and rows[other].day.text > cost.day.text) { latest = at }
      }
    }

    if is_cited_move and not is_original_cited and latest is some(at) { found.push(at) }
  }

  if found.is_empty() { [] } else { found + uncited_originals(id, also_citing(id, found, rows)) }
}

fn also_citing(id: Which, places: [Int], rows: [Row]) -> List<Row> {
  var changed = rows.list()
  for at in places { changed[at].citers.add(id) }
  changed
}

type Asked = Int where 1 <= it <= 6

test "leaving a move's original uncited changes no evidence, and no suggestion within the limit" (
  original: Row,
  credit: Row,
  cost: Row,
  rest: Rows,
  dollars: Asked,
) {
  usual = Row { day: :last_year, account: :repairs, figure: :cost, citers: Set(), names: none }
  rows = with_near_move(Row { ..original, citers: Set() }, credit, cost, each(0..9), rest + [usual])
  asked = Positive(Money.units(dollars * 100))
  dossiers = dossiers_of(rows, asked: asked)
  for id in [Which(0), Which(1)] {
    originals = uncited_originals(id, rows)
    (mine, cited) = (dossiers[id], dossiers_of(also_citing(id, originals, rows), asked: asked)[id])
    expect mine.evidence.recurrences == cited.evidence.recurrences
    expect mine.evidence.neighbors == cited.evidence.neighbors
    expect mine.evidence.reversals == cited.evidence.reversals
    expect mine.evidence.early_credits == cited.evidence.early_credits
    expect mine.history == cited.history and mine.grouping.value == cited.grouping.value
    expect mine.advice.supported == min(cited.advice.supported, mine.advice.ceiling)

    in_profit = dossiers.flat_map(it => it.evidence.neighbors).map(it => it.entry.reference)
    expect not originals.any(at => in_profit.has("E-{at}"))
  }
}

// Three costs of $2 were paid, and two of them were then moved.
table Booking | date: Str    | account: Str  | dollars: Int | paid: Int {
  first       | "2025-03-01" | "Repairs"     | 2            | 1
  first_out   | "2025-11-30" | "Repairs"     | -2           | 0
  first_in    | "2025-11-30" | "Exceptional" | 2            | 1
  second      | "2025-03-01" | "Legal"       | 2            | 2
  second_out  | "2025-12-31" | "Legal"       | -2           | 0
  second_in   | "2025-12-31" | "Exceptional" | 2            | 2
  third       | "2025-03-01" | "Systems"     | 2            | 3
}

type Claimant = Int where 0 <= it <= 2
type Dollars = Int where 0 <= it <= 6

type Step =
  | cite(Claimant, Set<Booking>)
  | allow_most(Claimant)
  | allow(Claimant, Dollars)
  | reopen(Claimant)

fn take_steps(steps: [Step]) {
  books = books_of(
    Booking.all.map(
      it => entry(it.name, it.date, Money.units(it.dollars * 100), account: it.account)
    )
  )
  terms = Terms { company: "", reported: 0, multiple: 1, year_end: books.year_end, currency: :usd }
  var review = Review { terms, requests: List.filled_by(3, id => request(id, 99, [])) }
  for step in steps {
    match step {
      :cite(id, bookings) => review.put(request(id, 99, bookings.keys().map(it => Text(it.name))))
      :allow_most(id) => for dollars in 0..=10 {
        review.allow(id, Money.units(dollars * 100), books)
      }
      :allow(id, dollars) => review.allow(id, Money.units(dollars * 100), books)
      :reopen(id) => review.reopen(id, books)
    }

    cited =
      Booking.all.filter(booking => review.requests.any(it => it.references.has(booking.name)))
    paid = [1, 2, 3].count(number => cited.any(it => it.paid == number))
    expect review.outcomes(books).sum(it => it.allowed()).units <= paid * 200
  }
}

test "however claims are edited and decided, a moved cost raises the profit only once" (
  steps: List<Step>,
) {
  take_steps(steps)
}

test "that holds whatever two claims were allowed before a third cited the journals" {
  set_time_limit(120s)
  choices: List<Booking> = [:third, :first, :second, :first_out]
  var citations: List<Set<Booking>> = [Set()]
  for choice in choices {
    citations = citations + citations.map(it => Set.of(it.keys() + [choice]))
  }

  for mine in citations {
    for theirs in citations {
      for (my_dollars, their_dollars) in [(1, 2), (2, 2), (4, 2)] {
        take_steps([
          :cite(0, mine),
          :cite(1, theirs),
          :allow(0, my_dollars),
          :allow(1, their_dollars),
          :cite(2, Set.of([Booking.first_in, :second_in])),
          :allow(2, 4),
        ])
      }
    }
  }
}
