// Short ways to write the books that the rules' tests use. The priced year is always 2025.
import time { Date, YearMonth }
import ./bills
import ./books { Books }
import ./evidence { Evidence, gather }
import ./ledger { Entry }
import ./money { Amount, Money, Positive }
import ./originals { TracedQueue }
import ./requests { Request }

pub fn dollars(count: Int) -> Money { Money.units(count * 100) }

pub fn entry(
  reference: Str,
  date: Str,
  amount: Amount,
  vendor: Str = "Acme",
  account: Str = "Legal",
  memo: Str = "",
) -> Entry {
  day = Date.parse(date) else panic("{date} isn't a date")
  Entry { reference, date: day, account, vendor, memo, amount }
}

// Rows that have the same reference are the lines of a bill.
pub fn books_of(rows: [Entry]) -> Books {
  ledger = bills.ledger_of(rows) catch taken { panic("row {taken.at} has the name of a line") }
  Books(ledger, YearMonth { year: 2025, month: 12 })
}

pub fn request(id: Int, asked: Positive, references: [Text], title: Str = "") -> Request {
  Request { id, title, reason: "", asked, references: Set.of(references) }
}

pub fn evidence_on(mine: Request, books: Books, others: [Request] = []) -> Evidence {
  queue = [mine].list() + others
  gather(mine, TracedQueue(queue, books))
}
