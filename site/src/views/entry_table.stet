// A short table of ledger entries, each with a remark on why it's there.
import fields
import locale
import time { Date }
import extra/data_table
import ../rules/dossier { Dossier }
import ../rules/evidence { Match }
import ../rules/money { Money }
import ./show

data Row { reference: Text, date: Date, memo: Text, source: Text, reason: Text, amount: Money }
Row is fields.Fields

const page_size = 25

// With `can_set_aside`, each row has a box that says whether it counts as evidence.
pub view EntryTable(label: Str, matches: [Match], dossier: Dossier, can_set_aside: Bool = true) {
  live columns = [
    data_table.column("date", "Date"),
    data_table.column("memo", "Entry", cell_class: "wrap", also_shows: ["source"]),
    data_table.column(
      "reason",
      if can_set_aside { "Why" } else { "In the books" },
      cell_class: "wrap",
    ),
    data_table.column("amount", "Amount"),
  ]
  live rows = matches.map(found => row_of(found))
  live table = data_table.table(@rows, row => row.reference, @columns, default_sort: "date")

  <div class="entries">
    if matches.size > page_size {
      <data_table.Search table={@table} label="Search {label.lower_ascii()}"/>
    }
    <data_table.Table table={@table} label={label}>
      view cell(row, field) {
        match field {
          "date" => "{locale.date(row.date)}"
          "memo" => <span class="memo">{row.memo}<small>{row.source}</small></span>
          "reason" => <span class="reason">{row.reason}</span>
          else => "{show.money(row.amount)}"
        }
      }
    </data_table.Table>
    if matches.size > page_size { <data_table.Footer table={@table}/> }
  </div>
}

fn row_of(found: Match) -> Row {
  entry = found.entry
  Row {
    reference: entry.reference,
    date: entry.date,
    memo: entry.memo,
    source: [entry.reference, entry.vendor, entry.account]
      .filter(part => not part.is_empty())
      .join(" · "),
    reason: found.reason,
    amount: entry.amount,
  }
}
