// The deal's figures as text.
import locale
import ../deal
import ../files/cells
import ../rules/money { Amount, Money, price_of }
import ../rules/years

pub fn money(amount: Money) -> Text {
  digits =
    locale.money(amount.abs(), deal.terms.currency.name.upper_ascii(), decimals: decimals(amount))
  if amount < 0 { "−{digits}" } else { digits }
}

// Cents are left out only when there are none, so that what's shown always adds up.
fn decimals(amount: Money) -> Int {
  if amount.units % 100 == 0 { 0 } else { 2 }
}

// It's in plain digits whatever the language, so that `read_typed` can read it back.
pub fn for_field(amount: Money) -> Text {
  text = "{amount}".trim_suffix(".00").with_commas()
  if locale.decimal_mark() == "," { text.replace(",", " ").replace(".", ",") } else { text }
}

pub fn read_typed(text: Str) -> Amount? {
  cells.read_amount(text, mark: if locale.decimal_mark() == "," { :comma } else { :point })
}

// For an axis. It's exact, since a tick that's rounded would be in the wrong place.
pub fn compact(amount: Money) -> Text {
  is_round = "{amount.abs().units}".trim_end_chars(ascii_set("0")).size <= 2
  if not is_round or amount.abs() < 1_000 { return money(amount) }
  locale.money(amount, deal.terms.currency.name.upper_ascii(), compact: true).replace("-", "−")
}

pub fn price(profit: Money) -> Text { money(price_of(profit, deal.terms.multiple)) }

pub fn multiple() -> Text { "{locale.number(deal.terms.multiple)}×" }

pub fn year(number: Int) -> Text { years.label(number, deal.terms.year_end) }

pub fn priced_year() -> Text { year(deal.terms.year_end.year) }

// For drawing only.
pub fn percent(part: Money, whole: Money) -> F64 {
  if whole == 0 {
    0.0
  } else {
    (F64(part.units) * 10_000.0 / F64(whole.units)).round() / 100.0
  }
}
