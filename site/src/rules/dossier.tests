// Tries the rules about credits together, from a ledger to the figures that the analyst sees. The
// tables say what's true of each choice, so the expected answers owe nothing to the code.
import ./evidence { gather }
import ./fixtures { books_of, entry, request }
import ./history { periods }
import ./ledger { Entry }

fn dossier_of(mine: Request, entries: [Entry], set_aside: [Text] = []) -> Dossier {
  books = books_of(entries)
  bridge = Bridge(0, books, [mine], Map())
  found = Frozen.of(gather(mine, [mine], books))
  Dossier(bridge.steps[0], Inquiry(found, Set.of(set_aside), books, periods(books)), bridge, books)
}

table Reference | spelling: Str  | has_letter_and_digit: Bool {
  usual         | "AP-7"         | true
  spaced        | "INV 1042"     | true
  slashed       | "BILL/2025/07" | true
  bracketed     | "JE7(B)"       | true
  cyrillic      | "СЧ-7"         | true
  number        | "1042"         | false
  hashed        | "#1042"        | false
  dashed        | "25-07"        | false
  word          | "DOCK"         | false
}

// The cost was paid to Brandt Builders, from Repairs & Upkeep, on 2025-03-10.
table Payer    | vendor: Str             | account: Str         | is_related: Bool {
  insurer      | "Granite Mutual"        | "Recoveries"         | false
  journal      | ""                      | ""                   | false
  same_vendor  | "BRANDT BUILDERS, Inc." | "Refunds"            | true
  same_account | ""                      | "repairs and upkeep" | true
}

table Timing  | date: Str    | is_priced: Bool {
  year_before | "2024-12-31" | false
  earlier     | "2025-01-01" | true
  later       | "2025-12-31" | true
  year_after  | "2026-01-01" | false
}

// The star stands for the reference.
const wordings: List<Text> = [
  "*",
  "Payout for *.",
  "Payout (*), final",
  "Payout for “*”",
  "Payout—*—final",
  "Payout\u{a0}*",
  "*’s payout",
  "Rev-*",
  "Inv#*",
  "Ref.*/PO-3",
]

test "a credit that names a cited cost is listed, and lowers what the rule says" {
  (reference, payer, timing) = (each(Reference.all), each(Payer.all), each(Timing.all))
  (cost_year, wording) = (each(2024, 2025), each(wordings))
  entries = [
    entry(
      reference.spelling,
      "{cost_year}-03-10",
      200,
      vendor: "Brandt Builders",
      account: "Repairs & Upkeep",
    ),
    entry("OTHER", "2025-03-10", 1_000),
    entry(
      "CR-1",
      timing.date,
      -30,
      vendor: payer.vendor,
      account: payer.account,
      memo: wording.replace("*", reference.spelling.lower_ascii()),
    ),
  ]
  mine = request(1, 9_999, [reference.spelling, "OTHER"])
  booked: Money = if cost_year == 2025 { 1_200 } else { 1_000 }
  usual_year: Money = if cost_year == 2025 { 0 } else { 200 }
  lowers_limit =
    cost_year == 2025 and timing.is_priced and (reference.has_letter_and_digit or payer.is_related)
  limit = if lowers_limit { booked - 30 } else { booked }

  counted = dossier_of(mine, entries)
  expect counted.evidence.reversals.map(it => it.reason) == ["Names {reference.spelling}"]
  expect (counted.advice.ceiling, counted.advice.supported) == (limit, booked - 30 - usual_year)

  set_aside = dossier_of(mine, entries, set_aside: ["CR-1"])
  expect (set_aside.advice.ceiling, set_aside.advice.supported) == (limit, limit - usual_year)
}
