// Reads the ledger from a CSV file.
import time { Date }
import ../rules/bills
import ../rules/ledger { Entry, Ledger }
import ../rules/money { Amount }
import ./cells { DateOrder, DecimalMark, read_date }
import ./sheet { BadRow, Column, Row, Sheet, Unreadable, amount_in }

const reference_column = Column {
  names: ["reference", "ref", "id", "entry", "entry id", "transaction id", "num"],
  is_required: true,
}

const date_column = Column {
  names: ["date", "posting date", "transaction date"],
  is_required: true,
}

const cost_column = Column { names: ["amount", "debit", "net"], is_required: true }
const debit_column = Column { names: ["debit"] }
const credit_column = Column { names: ["credit"] }
const side_column = Column { names: ["dr/cr", "cr/dr", "d/c", "debit/credit"] }

const account_column = Column {
  names: ["account", "account name", "gl account", "category"],
  is_required: true,
}

const vendor_column = Column {
  names: ["vendor", "supplier", "payee", "name", "contact"],
  is_required: true,
}

const memo_column = Column {
  names: ["memo", "description", "memo/description", "details", "narrative"],
  is_required: true,
}

// `is_order_in_doubt` says that the dates could be read either way, and were read as asked.
// `repeats` has the lines whose rows are the same as an earlier one in every cell.
pub data LedgerFile { ledger: Ledger, is_order_in_doubt: Bool, repeats: List<Int> }

pub fn read_ledger(text: Str, preferred: DateOrder, keeps_repeats: Bool = false) -> LedgerFile {
  sheet = Sheet.read(text, [
    reference_column,
    date_column,
    account_column,
    vendor_column,
    memo_column,
    cost_column,
  ])
  (order, is_order_in_doubt) = choose_order(sheet, preferred)
  rows = read_rows(sheet, order)
  (firsts, repeats) = split_repeats(rows)
  ledger = ledger_of(if keeps_repeats { rows } else { firsts })
  LedgerFile { ledger, is_order_in_doubt, repeats }
}

data ReadRow { entry: Entry, source: Row }

// Every row but the totals.
fn read_rows(sheet: Sheet, order: DateOrder) -> List<ReadRow> {
  mark = sheet.decimal_mark([cost_column, credit_column])
  var rows = List<ReadRow>(), first_dates = Map<Text, Date>()
  sheet.read_each(row => {
    if is_total(sheet, row) { return }
    entry = read_entry(sheet, row, order, mark)
    check_date(entry, edit first_dates)
    rows.push(ReadRow { entry, source: row })
  })

  rows
}

// A reference has only one date. This is checked as each row is read, so that a file's problems are
// all named at once, in order.
fn check_date(entry: Entry, edit first_dates: Map<Text, Date>) {
  if first_dates.get_or_insert(entry.reference, entry.date) != entry.date {
    fail BadRow { reason: "uses the reference {entry.reference} a second time" }
  }
}

// Returns the rows that repeat no earlier one, and the lines of the rest.
fn split_repeats(rows: [ReadRow]) -> (List<ReadRow>, List<Int>) {
  var seen = Set<List<Text>>(), firsts = List<ReadRow>(), repeats = List<Int>()
  for row in rows {
    if seen.add(row.source.filled_cells()) {
      firsts.push(row)
    } else {
      repeats.push(row.source.line)
    }
  }

  (firsts, repeats)
}

fn ledger_of(rows: [ReadRow]) -> Ledger {
  if rows.is_empty() { fail Unreadable { problems: ["The file has no entries."] } }
  bills.ledger_of(rows.map(row => row.entry)) catch taken {
    (line, reference) = (rows[taken.at].source.line, rows[taken.at].entry.reference)
    fail Unreadable {
      problems: ["Line {line} uses the reference {reference}, which names a line of another bill."],
    }
  }
}

// Also returns whether the dates could be read either way.
fn choose_order(sheet: Sheet, preferred: DateOrder) -> (DateOrder, Bool) {
  dates = Set.of(sheet.rows.map(row => sheet.cell(row, date_column))).into_list()
  month_first = dates.filter_map(cell => read_date(cell, :month_first))
  day_first = dates.filter_map(cell => read_date(cell, :day_first))
  if month_first.size == day_first.size { return (preferred, month_first != day_first) }
  (if month_first.size > day_first.size { :month_first } else { :day_first }, false)
}

// A total has nothing but its label and its amounts, since a vendor's name can begin the same way.
fn is_total(sheet: Sheet, row: Row) -> Bool {
  label = row.cells.first_where(cell => not cell.is_empty()) else return false
  label.lower_ascii().starts_with("total")
    and [reference_column, date_column, account_column, vendor_column, memo_column]
      .map(column => sheet.cell(row, column))
      .all(cell => cell.is_empty() or cell == label)
}

fn read_entry(sheet: Sheet, row: Row, order: DateOrder, mark: DecimalMark) -> Entry {
  reference = sheet.cell(row, reference_column).upper_ascii()
  if reference.is_empty() { fail BadRow { reason: "has no reference" } }
  day = sheet.cell(row, date_column)
  Entry {
    reference,
    date: read_date(day, order) else fail BadRow { reason: "has “{day}” where a date should be" },
    account: sheet.cell(row, account_column),
    vendor: sheet.cell(row, vendor_column),
    memo: sheet.cell(row, memo_column),
    amount: read_cost(sheet, row, mark),
  }
}

// A ledger has either one column of amounts, which are signed or marked, or debits and credits.
fn read_cost(sheet: Sheet, row: Row, mark: DecimalMark) -> Amount {
  if not sheet.has(debit_column) or not sheet.has(credit_column) {
    amount = amount_in(sheet.cell(row, cost_column), mark)
    return if sheet.has(side_column) {
      on_side(amount, sheet.cell(row, side_column))
    } else {
      amount
    }
  }

  (debit, credit) = (sheet.cell(row, debit_column), sheet.cell(row, credit_column))
  if debit.is_empty() and credit.is_empty() {
    fail BadRow { reason: "has neither a debit nor a credit" }
  }

  Amount.of(amount_or_zero(debit, mark) - amount_or_zero(credit, mark).abs())
    else fail BadRow { reason: "has an amount that's too large" }
}

// A negative debit could be a cost or a credit, depending on who kept the books.
fn on_side(amount: Amount, side: Str) -> Amount {
  match side.lower_ascii() {
    "cr" | "c" | "credit" => -amount.abs()
    "dr" | "d" | "debit" if amount >= 0 => amount
    "dr" | "d" | "debit" => fail BadRow { reason: "has a negative amount that's marked as a debit" }
    else => fail BadRow { reason: "has “{side}” where Dr or Cr should be" }
  }
}

fn amount_or_zero(cell: Str, mark: DecimalMark) -> Amount {
  if cell is "" | "-" { 0 } else { amount_in(cell, mark) }
}
