import ../ledgers { ledger_csv, ledger_heading }

fn describe(file: LedgerFile) -> List<Text> {
  file.ledger.entries.map(
    (_, it) => "{it.reference}|{it.date}|{it.account}|{it.vendor}|{it.memo}|{it.amount}"
  )
}

fn ledger_problems(text: Str) -> List<Text> {
  _ = read_ledger(text, :month_first, keeps_repeats: true) catch e { return e.problems }
  []
}

test "an export with a title, debits and credits, and a total is read" {
  text = """
    \u{feff}Acme GmbH;;;;;;
    Date;Num;Name;Description;Category;Debit;Credit
    31.01.2025; a-1 ;Hale;Advice;Legal;1.200,50;
    01.02.2025;a-2;Hale;Refund;Legal;;200
    ;;;;;;
    Total;;;;;1.200,50;200
    """
  file = read_ledger(text, :month_first)
  expect describe(file)
    == ["A-1|2025-01-31|Legal|Hale|Advice|1200.50", "A-2|2025-02-01|Legal|Hale|Refund|-200.00"]
  expect not file.is_order_in_doubt
}

test "dates that could go either way are read as asked, and flagged" {
  file = read_ledger(ledger_csv(["A,03/04/2025,,,,1"]), :day_first)
  expect describe(file) == ["A|2025-04-03||||1.00"] and file.is_order_in_doubt
  expect not read_ledger(ledger_csv(["A,2025-03-04,,,,1"]), :day_first).is_order_in_doubt
}

test "every bad row is named, and the file is refused" {
  rows = "A,2025-01-01,,,,1\na,2025-01-02,,,,1\n,2025-01-01,,,,1\nB,soon,,,,1\nC,2025-01-01,,,,\nD,2025-01-01,,,,1,200"
  expect ledger_problems(ledger_csv([rows])) == [
    "Line 3 uses the reference A a second time.",
    "Line 4 has no reference.",
    "Line 5 has “soon” where a date should be.",
    "Line 6 has “” where an amount should be.",
    "Line 7 has more cells than the header. Is there a comma outside quotes?",
  ]
}

test "rows with one reference and date are a bill's lines, however those are written" {
  rows = """
    B-1,2025-03-10,Legal,Hale,Suit,80
    R-1,2025-03-10,Rent,Landlord,Rent,1
    b-1 ,03/10/2025,Travel,Air Co,Flights,-5
    """
  expect describe(read_ledger(ledger_csv([rows]), :month_first)) == [
    "B-1#1|2025-03-10|Legal|Hale|Suit|80.00",
    "R-1|2025-03-10|Rent|Landlord|Rent|1.00",
    "B-1#2|2025-03-10|Travel|Air Co|Flights|-5.00",
  ]
}

test "a row can't have the name of another bill's line" {
  bill = "B-1,2025-03-10,,,,1\nB-1,2025-03-10,,,,2\n"
  clash = "b-1#2,2025-03-10,,,,3\n".repeat(each(1, 2))
  reason = "uses the reference B-1#2, which names a line of another bill."
  expect ledger_problems(ledger_csv([bill + clash])) == ["Line 4 {reason}"]
  expect ledger_problems(ledger_csv([clash + bill])) == ["Line 2 {reason}"]
}

// The last two are what the first one's second line, and its own first, would be called.
table Number | text: Str {
  bill       | "B-1"
  longer     | "B-11"
  like_line  | "B-1#2"
  twice      | "B-1#2#1"
}

data BillRow { number: Number, is_late: Bool, dollars: i8 }

test "each row is one entry, or else the file is refused for a date or a name" (
  first: BillRow,
  rest: List<BillRow>,
  has_one_date: Bool,
) {
  rows = ([first] + rest.first_items(12)).map(row => BillRow {
    ..row,
    is_late: row.is_late and not has_one_date,
  })

  var text = ledger_csv([]), expected = List<Text>()
  var misdated = List<Text>(), line_names = List<Text>()
  for at, row in rows {
    date = if row.is_late { "2025-03-11" } else { "2025-03-10" }
    text.add("{row.number.text},{date},Account {at},Vendor {at},Memo {at},{row.dollars}\n")
    alike = rows.filter(it => it.number == row.number)
    if row.is_late != alike[0].is_late {
      misdated.push("Line {at + 2} uses the reference {row.number.text} a second time.")
    }

    var name = Text(row.number.text)
    if alike.size > 1 {
      name.add("#{rows[..at + 1].count(it => it.number == row.number)}")
      line_names.push(name)
    }

    expected.push("{name}|{date}|Account {at}|Vendor {at}|Memo {at}|{row.dollars}.00")
  }

  if not misdated.is_empty() {
    expect ledger_problems(text) == misdated
  } else if rows.find_where(it => line_names.has(it.number.text)) is some(at) {
    expect ledger_problems(text) == [
      "Line {at + 2} uses the reference {rows[at].number.text}, which names a line of another bill.",
    ]
  } else {
    expect describe(read_ledger(text, :month_first)) == expected
  }
}

test "a payment to TotalEnergies that has no date isn't taken for the file's total" {
  text = """
    Vendor,Reference,Date,Account,Memo,Amount
    TotalEnergies,A,,Fuel,Diesel,900
    Hale,B,2025-01-01,Legal,Advice,5
    """
  expect ledger_problems(text) == ["Line 2 has “” where a date should be."]
}

test "a debit that's split at its comma, or cut off, is refused" {
  text = """
    Reference,Date,Account,Vendor,Memo,Debit,Credit
    A,2025-01-01,Legal,Hale,Advice,1,200,
    B,2025-01-01,Legal,Hale,Advice,900,
    C,2025-01-01,Legal,Ha
    """
  expect ledger_problems(text) == [
    "Line 2 has more cells than the header. Is there a comma outside quotes?",
    "Line 4 has neither a debit nor a credit.",
  ]
}

test "a file that isn't a ledger is refused" {
  expect ledger_problems("") == ["The file is empty."]
  expect ledger_problems(ledger_csv([])) == ["The file has a header, but no rows."]
  expect ledger_problems("Ref,Date,Account,Vendor,Memo\nA,2025-01-01,,,")
    == ["There's no column named “amount”. These names would do too: debit, net."]
}

test "no text makes the reader panic" (text: Text) { _ = ledger_problems(ledger_csv([text])) }

test "a space of any kind around a cell is dropped" {
  space = each(" ", "\t", "\u{a0}", "\u{202f}", "\u{feff}")
  text = """
    {ledger_heading}*
    *AP-7*,2025-01-01*,Legal,*,Advice,5
    *,*
    *Total,,,,,5
    """
  expect describe(read_ledger(text.replace("*", space), :month_first))
    == ["AP-7|2025-01-01|Legal||Advice|5.00"]
}

// The ways in which exports lay out the same books. `first` is the column that they begin with.
type Amounts = signed | signed_then_notes | debits_and_credits
type First = Int where 0 <= it <= 4
data Layout { amounts: Amounts, first: First, ends_in_comma: Bool, has_total: Bool }

table Vendor | label: Str {
  hale       | "Hale"
  total      | "Total"
  energies   | "TotalEnergies"
}

type Slip = nothing | no_date | no_reference | no_amount | unquoted_comma | cut_short

fn Layout.line(self, words: [Text], amount: [Text]) -> Text {
  (words[@first..] + words[..@first] + amount).join(",")
}

fn Layout.row(self, words: [Text], amount: Str) -> Text {
  rest = (if @amounts == :signed { "" } else { "," }) + if @ends_in_comma { "," } else { "" }
  @line(words, ["{amount}{rest}"])
}

// Its second entry is for 1,200, and has the slip.
fn Layout.write(self, vendor: Vendor, slip: Slip) -> Text {
  headings = match @amounts {
    :signed => "Amount"
    :signed_then_notes => "Amount,Notes"
    :debits_and_credits => "Debit,Credit"
  }

  words: List<Text> = [
    if slip == :no_reference { "" } else { "B" },
    if slip == :no_date { "" } else { "2025-01-02" },
    "Total rewards",
    vendor.label,
    "Total for May",
  ]
  var lines: List<Text> = [
    @line(["Reference", "Date", "Account", "Vendor", "Memo"], [headings]),
    @row(["A", "2025-01-01", "Legal", "Hale", "Advice"], "5"),
    match slip {
      :cut_short => @line(words, [])
      :no_amount => @row(words, "")
      :unquoted_comma => @row(words, "1,200")
      else => @row(words, `"1,200"`)
    },
  ]
  if @has_total {
    lines.push(@row(List.filled_by(5, at => if at == @first { "Total" } else { "" }), "1205"))
  }

  lines.join("\n")
}

test "in any layout, each row is read as it was meant, or else its line is named" (
  layout: Layout,
  vendor: Vendor,
  slip: Slip,
) {
  text = layout.write(vendor, slip)
  if slip == :nothing {
    expect describe(read_ledger(text, :month_first)) == [
      "A|2025-01-01|Legal|Hale|Advice|5.00",
      "B|2025-01-02|Total rewards|{vendor.label}|Total for May|1200.00",
    ]
  } else {
    expect ledger_problems(text).map(problem => problem.first_bytes(7)) == ["Line 3 "]
  }
}

table Mark | spelling: Str | sign: Int {
  dr       | "Dr"          | 1
  d        | "D"           | 1
  debit    | "Debit"       | 1
  cr       | "Cr"          | -1
  c        | "C"           | -1
  credit   | "Credit"      | -1
  blank    | ""            | 0
  both     | "Dr/Cr"       | 0
  dotted   | "Cr."         | 0
  longer   | "Deposit"     | 0
}

table Figure | spelling: Str | is_negative: Bool {
  plain      | "5"           | false
  minus      | "-5"          | true
  brackets   | "(5.00)"      | true
}

type Letters = as_is | capitals | small

fn Letters.spell(self, text: Str) -> Text {
  match self {
    :as_is => text
    :capitals => text.upper_ascii()
    :small => text.lower_ascii()
  }
}

test "each marked row is a cost or a credit as its mark says, or else its line is named" (
  rows: List<(Figure, Mark)>,
  letters: Letters,
) {
  heading = letters.spell(each("Dr/Cr", "Cr/Dr", "D/C", "Debit/Credit"))
  var lines: List<Text> = ["Ref,Date,Account,Vendor,Memo,{heading},Amount", "A,2025-01-01,,,,Dr,0"]
  var amounts: List<Int> = [0], refused = List<Text>()
  for at, (figure, mark) in rows {
    lines.push("E{at},2025-01-01,,,,{letters.spell(mark.spelling)},{figure.spelling}")
    amounts.push(mark.sign * 500)
    if mark.sign == 0 or (mark.sign == 1 and figure.is_negative) { refused.push("{at + 3}") }
  }

  text = "{lines.join("\n")}\nTotal,,,,,,5"
  expect ledger_problems(text).map(problem => Text(problem.words().list()[1])) == refused
  if refused.is_empty() {
    expect read_ledger(text, :month_first).ledger.entries.map((_, it) => it.amount.units) == amounts
  }
}

test "beside debits and credits, a column of marks is ignored" {
  text =
    "Ref,Date,Account,Vendor,Memo,Debit,Credit,Dr/Cr\nA,2025-01-01,,,,5,,Cr\nB,2025-01-01,,,,,5,"
  expect describe(read_ledger(text, :month_first))
    == ["A|2025-01-01||||5.00", "B|2025-01-01||||-5.00"]
}

// Each choice but the first changes one cell, or only how the row is written.
table Twin     | row: Str                                    | number: Int {
  invoice      | "AP-7,2025-03-10,Legal,Hale,Suit,100,"      | 1
  quoted       | `"AP-7", 2025-03-10 ,Legal,Hale,Suit,100,`  | 1
  cut_short    | "AP-7,2025-03-10,Legal,Hale,Suit,100"       | 1
  other_bill   | "AP-8,2025-03-10,Legal,Hale,Suit,100,"      | 2
  other_vendor | "AP-7,2025-03-10,Legal,Finch,Suit,100,"     | 3
  other_memo   | "AP-7,2025-03-10,Legal,Hale,suit,100,"      | 4
  other_amount | "AP-7,2025-03-10,Legal,Hale,Suit,-100,"     | 5
  other_note   | "AP-7,2025-03-10,Legal,Hale,Suit,100,Again" | 6
}

fn file_of(rows: [Twin]) -> Text {
  "Ref,Date,Account,Vendor,Memo,Amount,Notes\n{rows.map(it => it.row).join("\n")}\nTotal\nTotal"
}

test "unless it's asked for, no row is in the ledger twice, and no other is left out" (
  first: Twin,
  rest: List<Twin>,
) {
  rows = [first] + rest.first_items(8)
  var distinct = List<Twin>(), repeats = List<Int>()
  for at, row in rows {
    if distinct.any(it => it.number == row.number) {
      repeats.push(at + 2)
    } else {
      distinct.push(row)
    }
  }

  file = read_ledger(file_of(rows), :month_first)
  expect file.ledger.entries.size == distinct.size and file.repeats == repeats
  expect file.ledger == read_ledger(file_of(distinct), :month_first).ledger
  expect read_ledger(file_of(rows), :month_first, keeps_repeats: true).ledger.entries.size
    == rows.size
}
