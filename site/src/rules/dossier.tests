// Tries the rules about credits together, from a ledger to the figures that the analyst sees. The
// tables say what's true of each choice, so the expected answers owe nothing to the code.
import ./fixtures { books_of, dollars, entry, request }
import ./inquiry { Search }
import ./ledger { Entry }

fn dossier_of(mine: Request, entries: [Entry], set_aside: [Text] = []) -> Dossier {
  search = Search(Frozen.of(books_of(entries)), [mine])
  inquiry = Inquiry(search, Map.of_pairs([(mine.id, Set.of(set_aside))]))
  assess(inquiry, 0, Map(), []).dossiers[0]
}

table Reference | spelling: Str  | has_letter_and_digit: Bool {
  usual         | "AP-7"         | true
  spaced        | "INV 1042"     | true
  slashed       | "BILL/2025/07" | true
  bracketed     | "JE7(B)"       | true
  cyrillic      | "СЧ-7"         | true
  number        | "1042"         | false
  hashed        | "#1042"        | false
  dashed        | "25-07"        | false
  word          | "DOCK"         | false
}

// The cost was paid to Brandt Builders, from Repairs & Upkeep, on 2025-03-10.
table Payer    | vendor: Str             | account: Str         | is_related: Bool {
  insurer      | "Granite Mutual"        | "Recoveries"         | false
  journal      | ""                      | ""                   | false
  same_vendor  | "BRANDT BUILDERS, Inc." | "Refunds"            | true
  same_account | ""                      | "repairs and upkeep" | true
}

table Timing  | date: Str    | is_priced: Bool {
  year_before | "2024-12-31" | false
  earlier     | "2025-01-01" | true
  later       | "2025-12-31" | true
  year_after  | "2026-01-01" | false
}

// The star stands for the reference.
const wordings: List<Text> = [
  "*",
  "Payout for *.",
  "Payout (*), final",
  "Payout for “*”",
  "Payout—*—final",
  "Payout\u{a0}*",
  "*’s payout",
  "Rev-*",
  "Inv#*",
  "Ref.*/PO-3",
]

test "a credit that names a cited cost is listed, and lowers what the rule says" {
  (reference, payer, timing) = (each(Reference.all), each(Payer.all), each(Timing.all))
  (cost_year, wording) = (each(2024, 2025), each(wordings))
  entries = [
    entry(
      reference.spelling,
      "{cost_year}-03-10",
      200,
      vendor: "Brandt Builders",
      account: "Repairs & Upkeep",
    ),
    entry("OTHER", "2025-03-10", 1_000),
    entry(
      "CR-1",
      timing.date,
      -30,
      vendor: payer.vendor,
      account: payer.account,
      memo: wording.replace("*", reference.spelling.lower_ascii()),
    ),
  ]
  mine = request(1, 9_999, [reference.spelling, "OTHER"])
  booked: Money = if cost_year == 2025 { 1_200 } else { 1_000 }
  usual_year: Money = if cost_year == 2025 { 0 } else { 200 }
  lowers_limit =
    cost_year == 2025 and timing.is_priced and (reference.has_letter_and_digit or payer.is_related)
  limit = if lowers_limit { booked - 30 } else { booked }

  counted = dossier_of(mine, entries)
  expect counted.evidence.reversals.map(it => it.found.reason) == ["Names {reference.spelling}"]
  expect (counted.advice.ceiling, counted.advice.supported) == (limit, booked - 30 - usual_year)

  set_aside = dossier_of(mine, entries, set_aside: ["CR-1"])
  expect (set_aside.advice.ceiling, set_aside.advice.supported) == (limit, limit - usual_year)
}

test "splitting a cost into a bill's lines changes nothing that a credit does to its claim" {
  (reference, payer, timing) = (each(Reference.all), each(Payer.all), each(Timing.all))
  credit = entry(
    "CR-1",
    timing.date,
    -130,
    vendor: payer.vendor,
    account: payer.account,
    memo: "Payout for {reference.spelling.lower_ascii()}",
  )
  lowers_limit = timing.is_priced and (reference.has_letter_and_digit or payer.is_related)
  cost = entry(reference.spelling, "2025-03-10", 100, vendor: "Brandt Builders")
  line = Entry { ..cost, account: "Repairs & Upkeep" }
  mine = request(1, 200, ["{reference.spelling}#1", "{reference.spelling}#2"])

  dossier = dossier_of(mine, [line, line, credit])
  expect dossier.evidence.reversals.map(it => it.kind) == [:naming]
  expect dossier.advice.ceiling == if lowers_limit { 70 } else { 200 }
  expect dossier.advice.supported == 70
}

// They're all of the priced year, from Acme.
table Cost | reference: Str | dollars: Int {
  small    | "AP-1"         | 3
  large    | "AP-2"         | 20
  bare     | "1042"         | 8
}

type Dollars = Int where 1 <= it <= 15

data Credit {
  dollars: Dollars,
  names: List<Cost>,
  is_priced: Bool,
  // Whether it comes before the costs, if it's of the priced year.
  is_early: Bool,
  is_from_acme: Bool,
  is_cited: Bool,
  is_set_aside: Bool,
}

type Credits = List<Credit> where it.size <= 4
type Asked = Int where 1 <= it <= 40

// Returns the limit, the suggestion if there's no usual year, and what's really left of the costs
// that aren't cited. Each dollar of each credit goes to just one place.
fn follow_dollars(cited: [Cost], credits: [Credit]) -> (Int, Int, Int) {
  var room = Cost.all.map(cost => cost.dollars)
  var limit = Cost.all.filter(cost => cited.has(cost)).sum(cost => cost.dollars), doubted = 0
  var uncited = room.sum() - limit
  for credit in credits {
    lowered =
      credit.names.filter(cost => credit.is_priced and (cost != :bare or credit.is_from_acme))
    is_early = credit.is_priced and credit.is_early
    is_reversal =
      (credit.is_from_acme and not is_early) or credit.names.any(cost => cited.has(cost))
    for _ in 0..credit.dollars {
      target = lowered.first_where(cost => room[Int(cost)] > 0)
      if target is some(cost) { room[Int(cost)] -= 1 }

      if (credit.is_cited and credit.is_priced) or cited.any(cost => target == cost) {
        limit -= 1
      } else if target is not none {
        uncited -= 1
      } else if is_reversal and not credit.is_set_aside {
        doubted += 1
      } else if is_early and credit.is_from_acme and not credit.is_set_aside {
        uncited -= 1
      }
    }
  }

  (max(limit, 0), max(limit - doubted, 0), max(uncited, 0))
}

// `usual` is what Acme was paid in the year before.
fn advice_on(costs: Set<Cost>, credits: [Credit], asked: Int, usual: Int = 0) -> Advice {
  var entries = Cost.all.map(cost => entry(cost.reference, "2025-03-01", dollars(cost.dollars)))
  if usual > 0 { entries.push(entry("USUAL", "2024-01-01", dollars(usual))) }
  var cited = costs.keys().map(cost => Text(cost.reference)), set_aside = List<Text>()
  for at, credit in credits {
    entries.push(
      entry(
        "CR-{at}",
        if credit.is_priced {
          if credit.is_early { "2025-02-01" } else { "2025-08-01" }
        } else {
          "2026-02-01"
        },
        dollars(-credit.dollars),
        vendor: if credit.is_from_acme { "Acme" } else { "" },
        account: "",
        memo: credit.names.map(cost => cost.reference).join(", "),
      )
    )
    if credit.is_cited { cited.push("CR-{at}") }
    if credit.is_set_aside { set_aside.push("CR-{at}") }
  }

  dossier_of(request(1, dollars(asked), cited), entries, set_aside: set_aside).advice
}

test "no dollar of a credit is lost, or comes off a claim twice" (
  costs: Set<Cost>,
  credits: Credits,
  asked: Asked,
) {
  (limit, suggestion, _) = follow_dollars(costs.keys(), credits)
  for most in [Int(asked), 999] {
    advice = advice_on(costs, credits, most)
    expect advice.ceiling == dollars(min(limit, most))
    expect advice.supported == dollars(min(suggestion, most))
  }
}

type Usual = Int where 0 <= it <= 31

test "a credit never takes more than its amount off a limit or a suggestion" (
  costs: Set<Cost>,
  drawn: Credits,
  asked: Asked,
  usual: Usual,
) {
  credits = drawn.map(it => Credit { ..it, is_priced: true })
  for at, credit in credits {
    before = advice_on(costs, credits[..at], asked, usual: usual)
    after = advice_on(costs, credits[..at + 1], asked, usual: usual)
    expect 0 <= before.ceiling - after.ceiling <= dollars(credit.dollars)
    expect 0 <= before.supported - after.supported <= dollars(credit.dollars)
  }
}

test "whatever the credits name, a usual year is left of what the vendor was paid in all" (
  costs: Set<Cost>,
  drawn: Credits,
  asked: Asked,
  usual: Usual,
) {
  credits = drawn.map(it => Credit {
    ..it,
    is_priced: true,
    is_early: false,
    is_from_acme: true,
    is_set_aside: false,
  })

  paid = Cost.all.sum(it => it.dollars) - credits.sum(it => Int(it.dollars))
  if_one_time = advice_on(costs, credits, asked).supported
  expect advice_on(costs, credits, asked, usual: usual).supported
    == dollars(paid - usual).clamp(0, if_one_time)
}

// A long list of names nearly always has a cited cost, so the shorter ones are tried too.
test "only what's really left of the uncited costs bears a usual year" (
  drawn: Credits,
  asked: Asked,
  usual: Usual,
) {
  (cited, most_names) = (each(Cost.all), each(0, 1, 3))
  credits =
    drawn.map(it => Credit { ..it, is_priced: true, names: it.names.first_items(most_names) })
  (limit, if_one_time, uncited) = follow_dollars([cited], credits)
  advice = advice_on(Set.of([cited]), credits, asked, usual: usual)
  expect advice.ceiling == dollars(min(limit, asked))
  expect advice.supported == dollars((if_one_time - max(usual - uncited, 0)).clamp(0, asked))
}

type CitedCosts = List<Set<Cost>> where it.size <= 4

test "each claim has its own cited entries, and one overlap for each claim that shares any" (
  citations: CitedCosts,
) {
  books = books_of(Cost.all.map(cost => entry(cost.reference, "2025-03-01", dollars(cost.dollars))))
  cited = citations.map(costs => costs.keys().map(cost => Text(cost.reference)))

  // The ids run backward, so that none can be taken for a place in the queue.
  requests = List.filled_by(cited.size, at => request(3 - at, 99, cited[at]))
  inquiry = Inquiry(Search(Frozen.of(books), requests), Map())
  for at, dossier in assess(inquiry, 0, Map(), []).dossiers {
    var expected = List<(Int, List<Text>)>()
    for other, theirs in cited {
      shared = cited[at].filter(reference => theirs.has(reference))
      if other != at and not shared.is_empty() { expected.push((3 - other, shared)) }
    }

    expect dossier.citations.entries.map(it => it.reference) == cited[at]
    expect dossier.overlaps.map(it => (it.id, it.shared)) == expected
  }
}

// What's paid in each of a year's first six months, in twelves of dollars, so that no average is
// rounded. Payroll is routine, since no run is more than twice another.
type Pay = Int where 2 <= it <= 4
type Twelves = Int where 0 <= it <= 20
data Wages { pay: Pay, severance: Twelves, is_pay_aside: Bool, is_severance_aside: Bool }

fn Wages.counted_pay(self) -> Int {
  if @is_pay_aside { 0 } else { Int(@pay) * 6 * 12 }
}

fn Wages.counted_severance(self) -> Int {
  if @is_severance_aside { 0 } else { Int(@severance) * 12 }
}

test "the suggestion is the lower of the figures with routine spending and without it" (
  first: Wages,
  second: Wages,
  priced: Wages,
  unclaimed: Twelves,
  refunded: Twelves,
  released: Twelves,
) {
  var entries =
    [entry("CLAIMED", "2025-01-02", dollars(240 + unclaimed * 12), memo: "Severance")].list()
  entries.push(entry("BACK", "2025-12-31", dollars(Int(refunded) * -12)))
  entries.push(entry("EARLY", "2025-01-01", dollars(Int(released) * -12)))
  var set_aside = List<Text>(), payroll = List<Text>()
  for (year, spending) in [(2023, first), (2024, second), (2025, priced)] {
    severance = dollars(Int(spending.severance) * 12)
    entries.push(entry("S-{year}", "{year}-01-01", severance, memo: "Severance"))
    if spending.is_severance_aside { set_aside.push("S-{year}") }
    for month in 1..=6 {
      reference = "P-{year}-{month}"
      entries.push(
        entry(reference, "{year}-0{month}-28", dollars(spending.pay * 12), memo: "Payroll")
      )
      payroll.push(reference)
      if spending.is_pay_aside { set_aside.push(reference) }
    }
  }

  // The claim is for $240, and what's left in the profit has to cover the refund and a usual year.
  spare = (Int(unclaimed) - refunded) * 12
  usual = (first.counted_severance() + second.counted_severance()) / 2
  usual_pay = (first.counted_pay() + second.counted_pay()) / 2
  severance_left = max(priced.counted_severance() - released * 12, 0)
  all_left = max(priced.counted_severance() + priced.counted_pay() - released * 12, 0)
  most = min(240, 240 + spare)
  without_routine = (240 + spare + severance_left - usual).clamp(0, most)
  with_routine = (240 + spare + all_left - usual - usual_pay).clamp(0, most)

  mine = request(1, 240, ["CLAIMED"])
  advice = dossier_of(mine, entries, set_aside: set_aside).advice
  expect advice.supported == dollars(min(with_routine, without_routine))
  expect advice.recurring == dollars(most - without_routine)
  expect advice.borne == dollars(min(usual, severance_left + max(spare, 0)))
  expect dossier_of(mine, entries, set_aside: set_aside + payroll).advice.supported
    == dollars(without_routine)
}
