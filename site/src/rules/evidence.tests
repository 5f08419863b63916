import ./fixtures { books_of, entry, evidence_on, request }

fn gather_for(others: List<Entry>) -> Evidence {
  claimed =
    entry("CLAIMED", "2025-06-01", 1_000, vendor: "Hale & Finch LLP", memo: "Patent lawsuit fees")
  evidence_on(request(1, 1_000, ["CLAIMED", "GONE"]), books_of([claimed] + others))
}

fn describe(matches: [Match]) -> List<Text> {
  matches.map(found => "{found.entry.reference}: {found.reason}")
}

test "a cost is similar by its vendor, its account and one more thing, two words or its kind" {
  evidence = gather_for([
    entry("A", "2024-12-31", 5, vendor: "HALE AND FINCH", account: "Other"),
    entry("B", "2023-01-01", 5, memo: "Lawsuits"),
    entry("C", "2026-01-01", 500),
    entry("D", "2022-01-01", 2_000),
    entry("E", "2022-01-01", 5, account: "Other", memo: "Lawsuit over a patent"),
    entry("F", "2022-01-01", 5, account: "Other", memo: "Litigation"),
    entry("SMALL", "2024-01-01", 499.99, memo: "Fees"),
    entry("LARGE", "2024-01-01", 2_000.01),
    entry("ONE-WORD", "2024-01-01", 1_000, account: "Other", memo: "Patent, patents"),
  ])
  expect describe(evidence.recurrences) == [
    "A: Same vendor",
    "B: Same account and wording",
    "C: Same account and size",
    "D: Same account and size",
    "E: Same wording",
    "F: Same kind of cost",
  ]
}

test "a similar cost in the priced year isn't a recurrence" {
  evidence = gather_for([entry("A", "2025-01-01", 900)])
  expect evidence.recurrences.is_empty()
  expect describe(evidence.neighbors) == ["A: Same account and size"]
}

test "blank vendors and accounts aren't alike" {
  books =
    books_of(["2025", "2024"].map(year => entry(year, "{year}-01-01", 5, vendor: "", account: " ")))
  expect evidence_on(request(1, 5, ["2025"]), books).recurrences.is_empty()
}

test "a claim that cites nothing is matched by its title" {
  books = books_of([entry("A", "2024-01-01", 5, memo: "Roof repair")])
  evidence = evidence_on(request(1, 5, [], title: "Repairs to the roof"), books)
  expect describe(evidence.recurrences) == ["A: Same wording"]
}

test "a reversal is a credit that names a cited cost, or a similar one that comes later" {
  evidence = gather_for([
    entry("BEFORE", "2025-05-31", -10, vendor: "Hale & Finch"),
    entry("SAME-DAY", "2025-06-01", -10, vendor: "Hale & Finch"),
    entry("NAMING", "2026-02-01", -10, memo: "Release of CLAIMED"),
    entry("UNRELATED", "2026-02-01", -1_000, account: "Rent"),
  ])
  expect describe(evidence.reversals.map(it => it.found))
    == ["SAME-DAY: Same vendor", "NAMING: Names CLAIMED"]
  expect evidence.recurrences.is_empty()
}

// Spellings with the same number are the same name, and 0 is blank. These tables say what's true of
// each choice, so the expected answers owe nothing to the code.
table Name | spelling: Str        | number: Int {
  blank    | " "                  | 0
  firm     | "Hale & Finch, LLP"  | 1
  shouted  | "THE HALE AND FINCH" | 1
  partner  | "Hale"               | 2
  accented | "Café Nord Ltd."     | 3
  plain    | "cafe-nord"          | 3
  foreign  | "東京電力"           | 4
}

// Spellings with the same number are the same telling word, and 0 tells nothing.
table Word   | spelling: Str | number: Int | topic: Int {
  common     | "One-time"    | 0           | 0
  dated      | "March 2025"  | 0           | 0
  roof       | "roof"        | 1           | 0
  roofs      | "ROOFS,"      | 1           | 0
  patent     | "(patent)"    | 2           | 0
  lawsuit    | "Lawsuits"    | 3           | 1
  litigation | "litigation"  | 4           | 1
  write_off  | "write-off"   | 5           | 2
  impairment | "Impairment"  | 6           | 2
}

type Words = List<Word> where it.size <= 3
type Dollars = Int where -5 <= it <= 5
type Year = Int where 2024 <= it <= 2026
type Day = Int where 1 <= it <= 2
type Citer = nobody | me | another

data Row {
  year: Year,
  day: Day,
  vendor: Name,
  account: Name,
  memo: Words,
  dollars: Dollars,
  citer: Citer,
}

type Rows = List<Row> where it.size <= 8

fn Row.date(self) -> Text { "{@year}-06-0{@day}" }
fn Name.is_same(self, other: Name) -> Bool { @number != 0 and @number == other.number }
fn text_of(words: [Word]) -> Text { words.map(word => word.spelling).join(" ") }

// README.md's test of likeness, with the first reason that applies.
fn why_similar(row: Row, title: [Word], cited: [Row]) -> Text? {
  own = title + cited.flat_map(it => it.memo)
  numbers = Set.of(row.memo.map(word => word.number)).into_list()
  in_common = numbers.count(number => number != 0 and own.any(word => word.number == number))
  sizes = cited.filter(it => it.account.is_same(row.account)).map(it => it.dollars.abs())
  size = row.dollars.abs()
  if cited.any(it => it.vendor.is_same(row.vendor)) { return "Same vendor" }
  if not sizes.is_empty() and in_common >= 1 { return "Same account and wording" }
  if sizes.any(it => max(it, size) <= 2 * min(it, size)) { return "Same account and size" }
  if in_common >= 2 { return "Same wording" }
  if row.memo.any(word => word.topic != 0 and own.any(it => it.topic == word.topic)) {
    return "Same kind of cost"
  }

  none
}

test "each similar cost and credit is listed once, with its reason" (title: Words, rows: Rows) {
  var entries = List<Entry>(), mine = List<Text>(), theirs = List<Text>()
  for at, row in rows {
    amount = Money.units(row.dollars * 100)
    entries.push(
      entry(
        "E{at}",
        row.date(),
        amount,
        vendor: row.vendor.spelling,
        account: row.account.spelling,
        memo: text_of(row.memo),
      )
    )
    if row.citer == :me { mine.push("E{at}") }
    if row.citer == :another { theirs.push("E{at}") }
  }

  cited = rows.filter(row => row.citer == :me)
  var recurrences = List<Text>(), neighbors = List<Text>(), reversals = List<Text>()
  var early_credits = List<Text>()
  for at, row in rows {
    is_cited_cost = row.citer == :me and row.dollars > 0
    reason: Text = if is_cited_cost {
      "Cited by the seller"
    } else {
      why_similar(row, title, cited) else continue
    }

    line = "E{at}: {reason}"
    if row.dollars > 0 and row.year != 2025 { recurrences.push(line) }
    if row.dollars > 0 and row.year == 2025 and row.citer == :nobody { neighbors.push(line) }
    if row.dollars < 0 and cited.any(it => it.dollars > 0 and it.date() <= row.date()) {
      reversals.push(line)
    } else if row.dollars < 0 and row.year == 2025 and cited.any(it => it.dollars > 0) {
      early_credits.push(line)
    }
  }

  queue = [request(1, 9, mine, title: text_of(title)), request(2, 9, theirs)]
  evidence = evidence_on(queue[0], books_of(entries), others: queue[1..])
  expect describe(evidence.recurrences) == recurrences
  expect describe(evidence.neighbors) == neighbors
  expect describe(evidence.reversals.map(it => it.found)) == reversals
  expect describe(evidence.early_credits.map(it => it.found)) == early_credits
}
