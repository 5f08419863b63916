// Reads the two files that a deal begins with: the ledger and the seller's claims.
import time { Date }
import unicode
import ../rules/bills
import ../rules/ledger { Entry, Ledger }
import ../rules/money { Amount, Money, Positive }
import ../rules/requests { Request, have_own_ids }
import ./cells { DateOrder, DecimalMark, read_amount, read_date }
import ./sheet { BadRow, Column, Row, Sheet, Unreadable }

const reference_column = Column {
  names: ["reference", "ref", "id", "entry", "entry id", "transaction id", "num"],
  is_required: true,
}

const date_column = Column {
  names: ["date", "posting date", "transaction date"],
  is_required: true,
}

const cost_column = Column { names: ["amount", "debit", "net"], is_required: true }
const debit_column = Column { names: ["debit"] }
const credit_column = Column { names: ["credit"] }
const side_column = Column { names: ["dr/cr", "cr/dr", "d/c", "debit/credit"] }

const account_column = Column {
  names: ["account", "account name", "gl account", "category"],
  is_required: true,
}

const vendor_column = Column {
  names: ["vendor", "supplier", "payee", "name", "contact"],
  is_required: true,
}

const memo_column = Column {
  names: ["memo", "description", "memo/description", "details", "narrative"],
  is_required: true,
}

// `is_order_in_doubt` says that the dates could be read either way, and were read as asked.
// `repeats` has the lines whose rows are the same as an earlier one in every cell.
pub data LedgerFile { ledger: Ledger, is_order_in_doubt: Bool, repeats: List<Int> }

pub fn read_ledger(text: Str, preferred: DateOrder, keeps_repeats: Bool = false) -> LedgerFile {
  sheet = Sheet.read(text, [
    reference_column,
    date_column,
    account_column,
    vendor_column,
    memo_column,
    cost_column,
  ])
  dates = Set.of(sheet.rows.map(row => sheet.cell(row, date_column))).into_list()
  (order, is_order_in_doubt) = choose_order(dates, preferred)
  mark = sheet.decimal_mark([cost_column, credit_column])

  var rows = List<Entry>(), line_numbers = List<Int>(), first_dates = Map<Text, Date>()
  var seen = Set<List<Text>>(), repeats = List<Int>()
  sheet.read_each(row => {
    if is_total(sheet, row) { return }
    entry = read_entry(sheet, row, order, mark)
    if first_dates.get_or_insert(entry.reference, entry.date) != entry.date {
      fail BadRow { reason: "uses the reference {entry.reference} a second time" }
    }

    if not seen.add(row.filled_cells()) {
      repeats.push(row.line)
      if not keeps_repeats { return }
    }

    rows.push(entry)
    line_numbers.push(row.line)
  })

  if rows.is_empty() { fail Unreadable { problems: ["The file has no entries."] } }
  ledger = bills.ledger_of(rows) catch taken {
    (line, reference) = (line_numbers[taken.at], rows[taken.at].reference)
    fail Unreadable {
      problems: ["Line {line} uses the reference {reference}, which names a line of another bill."],
    }
  }

  LedgerFile { ledger, is_order_in_doubt, repeats }
}

fn choose_order(dates: [Text], preferred: DateOrder) -> (DateOrder, Bool) {
  month_first = dates.filter_map(cell => read_date(cell, :month_first))
  day_first = dates.filter_map(cell => read_date(cell, :day_first))
  if month_first.size == day_first.size { return (preferred, month_first != day_first) }
  (if month_first.size > day_first.size { :month_first } else { :day_first }, false)
}

// A total has nothing but its label and its amounts, since a vendor's name can begin the same way.
fn is_total(sheet: Sheet, row: Row) -> Bool {
  label = row.cells.first_where(cell => not cell.is_empty()) else return false
  label.lower_ascii().starts_with("total")
    and [reference_column, date_column, account_column, vendor_column, memo_column]
      .map(column => sheet.cell(row, column))
      .all(cell => cell.is_empty() or cell == label)
}

fn read_entry(sheet: Sheet, row: Row, order: DateOrder, mark: DecimalMark) -> Entry {
  reference = sheet.cell(row, reference_column).upper_ascii()
  if reference.is_empty() { fail BadRow { reason: "has no reference" } }
  day = sheet.cell(row, date_column)
  Entry {
    reference,
    date: read_date(day, order) else fail BadRow { reason: "has “{day}” where a date should be" },
    account: sheet.cell(row, account_column),
    vendor: sheet.cell(row, vendor_column),
    memo: sheet.cell(row, memo_column),
    amount: read_cost(sheet, row, mark),
  }
}

// A ledger has either one column of amounts, which are signed or marked, or debits and credits.
fn read_cost(sheet: Sheet, row: Row, mark: DecimalMark) -> Amount {
  if not sheet.has(debit_column) or not sheet.has(credit_column) {
    amount = amount_in(sheet.cell(row, cost_column), mark)
    return if sheet.has(side_column) {
      on_side(amount, sheet.cell(row, side_column))
    } else {
      amount
    }
  }

  (debit, credit) = (sheet.cell(row, debit_column), sheet.cell(row, credit_column))
  if debit.is_empty() and credit.is_empty() {
    fail BadRow { reason: "has neither a debit nor a credit" }
  }

  Amount.of(amount_or_zero(debit, mark) - amount_or_zero(credit, mark).abs())
    else fail BadRow { reason: "has an amount that's too large" }
}

// A negative debit could be a cost or a credit, depending on who kept the books.
fn on_side(amount: Amount, side: Str) -> Amount {
  match side.lower_ascii() {
    "cr" | "c" | "credit" => -amount.abs()
    "dr" | "d" | "debit" if amount >= 0 => amount
    "dr" | "d" | "debit" => fail BadRow { reason: "has a negative amount that's marked as a debit" }
    else => fail BadRow { reason: "has “{side}” where Dr or Cr should be" }
  }
}

fn amount_or_zero(cell: Str, mark: DecimalMark) -> Amount {
  if cell is "" | "-" { 0 } else { amount_in(cell, mark) }
}

fn amount_in(cell: Str, mark: DecimalMark) -> Amount {
  read_amount(cell, mark: mark)
    else fail BadRow { reason: "has “{cell}” where an amount should be" }
}

const title_column = Column {
  names: ["claim", "title", "adjustment", "add-back", "description"],
  is_required: true,
}

const asked_column = Column { names: ["amount", "claimed", "amount claimed"], is_required: true }

const cited_column = Column {
  names: ["entries", "references", "reference", "refs", "ref"],
  is_required: true,
}

const reason_column = Column { names: ["reason", "rationale", "explanation", "notes"] }

pub fn read_requests(text: Str) -> List<Request> {
  claim if succeeds { have_own_ids(result) }

  sheet = Sheet.read(text, [title_column, asked_column, cited_column])
  mark = sheet.decimal_mark([asked_column])

  var requests = List<Request>()
  sheet.read_each(row => {
    invariant every at, it in requests { it.id == at + 1 }

    title = sheet.cell(row, title_column)
    references = split_references(sheet.cell(row, cited_column))
    if references.is_empty() and is_total_of(requests, sheet, row, mark) { return }
    if title.is_empty() { fail BadRow { reason: "has no title for its claim" } }
    asked = Positive.of(amount_in(sheet.cell(row, asked_column), mark))
      else fail BadRow { reason: "claims an amount that isn't above zero" }
    requests.push(Request {
      id: requests.size + 1,
      title,
      reason: sheet.cell(row, reason_column),
      asked,
      references,
    })
  })

  requests
}

// A claim's title can begin like a total, as in "Total loss of van", so then its amount decides.
fn is_total_of(above: [Request], sheet: Sheet, row: Row, mark: DecimalMark) -> Bool {
  title = sheet.cell(row, title_column)
  if title.lower_ascii() is "total" | "totals" { return true }
  label = if title.is_empty() { row.cells.join(" ") } else { title }
  first_word(label).lower_ascii() is "total" | "totals"
    and read_amount(sheet.cell(row, asked_column), mark: mark) is some(amount)
    and amount == above.sum(request => Money(request.asked))
}

fn first_word(text: Str) -> Str {
  (_, rest) = unicode.split_prefix_where(text, char => not unicode.is_word_char(char))
  unicode.split_prefix_where(rest, unicode.is_word_char).0
}

fn split_references(cell: Str) -> Set<Text> {
  parts = cell.split_in(ascii_set(";,|\n")).map(part => unicode.trim(part).upper_ascii())
  Set.of(parts.filter(part => not part.is_empty()))
}
