// Reads amounts and dates as spreadsheets write them, and refuses any that are in doubt.
import time { Date }
import ../rules/money { Amount, Money }

pub type DecimalMark = point | comma
pub type DateOrder = month_first | day_first

// Money has at most two decimals, so a comma that's followed by one or two last digits is the mark.
pub fn guess_mark(cells: [Text]) -> DecimalMark {
  has_decimal_comma = cells.any(cell => {
    after = bare_number(cell).cut_last(',').1 else return false
    1 <= after.size <= 2 and is_digits(after)
  })

  if has_decimal_comma { :comma } else { :point }
}

// A credit may be written as -5, 5- or (5).
pub fn read_amount(cell: Str, mark: DecimalMark = :point) -> Amount? {
  number = bare_number(cell)
  (decimal, grouping) = if mark == :point { (".", ",") } else { (",", ".") }
  (whole, fraction) = number.cut_text(decimal)
  cents = fraction else "0"
  if not is_grouped(whole, grouping) or not is_digits(cents) or cents.size > 2 { return none }

  size = try Money.read("{whole.replace(grouping, "")}.{cents}")
  Amount.of(if unsigned(without_units(cell)) is not none { -size } else { size })
}

fn without_units(cell: Str) -> Text {
  var text = Text(cell)
  for unit in ["$", "€", "£", "₹", " ", "\u{a0}", "\u{202f}", "'"] { text = text.replace(unit, "") }
  text.replace("−", "-")
}

// The digits of a negative number, or none if it isn't negative.
fn unsigned(number: Str) -> Str? {
  number.strip_prefix("-")
    else number.strip_suffix("-")
    else (try number.strip_prefix("(")).strip_suffix(")")
}

fn bare_number(cell: Str) -> Text {
  number = without_units(cell)
  Text(unsigned(number) else number)
}

// The last group has three digits, and those before it may have two, as in India. Anything else,
// such as 0,125, is likelier to be a fraction.
fn is_grouped(whole: Str, grouping: Str) -> Bool {
  groups = whole.split_text(grouping)
  if not groups.all(group => is_digits(group)) { return false }
  if groups.size == 1 { return true }
  groups.all(group => group.size <= 3)
    and groups[groups.size - 1].size == 3
    and not whole.starts_with("0")
}

fn is_digits(text: Str) -> Bool {
  not text.is_empty() and text.bytes.all(byte => byte.is_digit())
}

// `order` only matters for a date that's all in numbers, with its year last.
pub fn read_date(cell: Str, order: DateOrder) -> Date? {
  separators = ascii_set(" /.,-")
  [first, second, third] =
    without_time(cell).split_in(separators).filter(part => not part.is_empty()) else return none
  if first.size == 4 and is_digits(first) { return date_of(first, second, third) }

  is_month_first = not is_digits(first) or (is_digits(second) and order == :month_first)
  if is_month_first { date_of(third, first, second) } else { date_of(third, second, first) }
}

fn without_time(cell: Str) -> Str {
  (before, some(_)) = cell.cut(':') else return cell
  before.trim_end_chars(ascii_set("0123456789")).trim_suffix("T")
}

// A year outside these bounds is a slip of the keys, and would hide a cost from its real year.
fn date_of(year: Str, month: Str, day: Str) -> Date? {
  number = try year.to_int()
  full_year = if year.size == 2 { 2000 + number } else { number }
  if full_year is not 1970..=2099 { return none }
  Date.of(full_year, try read_month(month), try day.to_int())
}

fn read_month(text: Str) -> Int? {
  names = [
    "january", "february", "march", "april", "may", "june", "july", "august", "september",
    "october", "november", "december",
  ]
  if is_digits(text) { return text.to_int() }
  if text.size < 3 { return none }
  (try names.find_where(name => name.starts_with(text.lower_ascii()))) + 1
}
