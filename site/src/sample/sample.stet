// An invented deal to learn on. Its two files are also offered as templates.
import time { Date, YearMonth }
import ../files/claims_file { read_requests }
import ../files/ledger_file { read_ledger }
import ../rules/ledger { Entry, Ledger }
import ../rules/money { Money }
import ../rules/review { Review, Terms }

pub const expenses_csv: Str = embed "expenses.csv"
pub const claims_csv: Str = embed "claims.csv"

// The ordinary bills of each month, among which the interesting entries have to be found.
table Routine | code: Str | account: Str  | vendor: Str           | memo: Str                      | dollars: Int {
  rent        | "RE"      | "Rent"        | "Dockside Properties" | "Kitchen and cold store lease" | 38_000
  wages       | "WA"      | "Wages"       | "Paywell"             | "Payroll"                      | 410_000
  produce     | "IN"      | "Ingredients" | "Valley Growers"      | "Produce and dairy"            | 520_000
  freight     | "FR"      | "Freight"     | "Redline Haulage"     | "Chilled deliveries"           | 64_000
  power       | "UT"      | "Utilities"   | "Bay Power & Gas"     | "Electricity and gas"          | 21_000
  hosting     | "SY"      | "Systems"     | "Cloudnine"           | "Email and hosting"            | 3_400
  adverts     | "MA"      | "Marketing"   | "Shelf Media"         | "Store promotions"             | 9_000
}

pub fn sample_review() -> Review {
  Review {
    terms: Terms {
      company: "Harbor & Pine Foods",
      reported: 2_840_000,
      multiple: 6.5,
      year_end: YearMonth { year: 2025, month: 12 },
      currency: :usd,
    },
    requests: read_requests(claims_csv) catch _ { panic("the sample's claims are readable") },
  }
}

pub fn sample_ledger() -> Ledger {
  file = read_ledger(expenses_csv, :month_first) catch _ {
    panic("the sample's ledger is readable")
  }

  var ledger = file.ledger
  months = YearMonth { year: 2022, month: 1 }.through(YearMonth { year: 2026, month: 6 })
  for age, month in months {
    for routine in Routine.all { _ = ledger.add(routine.entry(month, age)) }
  }

  ledger
}

// The bills creep up over the years, and wobble from month to month.
fn Routine.entry(self, month: YearMonth, age: Int) -> Entry {
  per_mille = 1000 + age * 3 + (age * 37 + Int(self) * 11) % 41
  Entry {
    reference: "{@code}-{month.year % 100}{month.month.zero_pad(2)}",
    date: Date { year: month.year, month: month.month, day: 1 + Int(self) * 4 },
    account: @account,
    vendor: @vendor,
    memo: @memo,
    amount: Money.units(@dollars * per_mille / 1000 * 100),
  }
}

expect sample_ledger().entries.size == 29 + 54 * 7
