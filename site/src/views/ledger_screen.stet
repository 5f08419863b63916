// The whole ledger, for looking into what the search for similar costs can't know about.
import fields
import locale
import time { Date }
import extra/data_table { DataTable }
import ../deal
import ../place
import ../rules/ledger { Entry }
import ../rules/money { Money }
import ../rules/requests { Request }
import ./show

data Row {
  reference: Text,
  date: Date,
  year: Text,
  account: Text,
  vendor: Text,
  memo: Text,
  amount: Money,
  claims: Text,
}

Row is fields.Fields

pub view LedgerScreen() {
  live columns = [
    data_table.column("reference", "Reference"),
    data_table.column("date", "Date"),
    data_table.column("year", "Year", filter: true, hidden: true),
    data_table.column("account", "Account", filter: true),
    data_table.column("vendor", "Vendor", cell_class: "wrap"),
    data_table.column("memo", "Memo", cell_class: "wrap"),
    data_table.column("claims", "Cited by", cell_class: "wrap"),
    data_table.column("amount", "Amount"),
  ]
  live rows = deal.books.lines.map(line => row_of(line.entry))
  live table = data_table.table(@rows, row => row.reference, @columns, default_sort: "-date")
  live found = @table.matching_rows()

  <section class="panel screen ledger">
    <hgroup>
      <h2>"The ledger"</h2>
      <p id="ledger-total">
        "{@found.size.with_noun("entry", "entries")}, for {show.money(@found.sum(row => row.amount))} in all"
      </p>
    </hgroup>
    <DataTable table={@table} label="Ledger">
      view cell(row, field) {
        match field {
          "date" => "{locale.date(row.date)}"
          "amount" => "{show.money(row.amount)}"
          "claims" => for request in citing(row.reference) {
            <button class="link" on.click={place.go_to_claim(request.id)}>{request.title}</button>
          }
          else => "{@table.cell_text(row, field)}"
        }
      }
    </DataTable>
  </section>
}

fn citing(reference: Str) -> List<Request> {
  deal.itemized_requests.filter(request => request.references.has(reference))
}

fn row_of(entry: Entry) -> Row {
  Row {
    reference: entry.reference,
    date: entry.date,
    year: show.year(deal.books.year_of(entry)),
    account: entry.account,
    vendor: entry.vendor,
    memo: entry.memo,
    amount: entry.amount,
    claims: citing(entry.reference).map(request => request.title).join(", "),
  }
}
