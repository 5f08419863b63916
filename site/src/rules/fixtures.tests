// Short ways to write the books that the rules' tests use. The priced year is always 2025.
import time { Date, YearMonth }
import ./books { Books }
import ./ledger { Entry, Ledger }
import ./money { Amount, Positive }
import ./requests { Request }

pub fn entry(
  reference: Str,
  date: Str,
  amount: Amount,
  vendor: Str = "Acme",
  account: Str = "Legal",
  memo: Str = "",
) -> Entry {
  day = Date.parse(date) else panic("{date} isn't a date")
  Entry { reference, date: day, account, vendor, memo, amount }
}

pub fn books_of(entries: [Entry]) -> Books {
  var ledger = Ledger()
  for entry in entries {
    if not ledger.add(entry) { panic("{entry.reference} is there twice") }
  }

  Books(ledger, YearMonth { year: 2025, month: 12 })
}

pub fn request(id: Int, asked: Positive, references: [Text], title: Str = "") -> Request {
  Request { id, title, reason: "", asked, references: Set.of(references) }
}
