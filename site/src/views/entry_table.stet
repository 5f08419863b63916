// A short table of ledger entries, each with a remark on why it's there.
import fields
import locale
import time { Date }
import extra/data_table { Query }
import ../deal
import ../rules/dossier { Dossier }
import ../rules/evidence { Match }
import ../rules/money { Money }
import ./show

data Row {
  reference: Text,
  date: Date,
  memo: Text,
  source: Text,
  reason: Text,
  amount: Money,
  is_routine: Bool,
}

Row is fields.Fields

const page_size = 25

// With `can_set_aside`, each row has a box that says whether it counts as evidence. One that
// doesn't count is still listed. `locked` says how much of an entry counts whatever its box says.
pub view EntryTable(
  label: Str,
  matches: [Match],
  dossier: Dossier,
  can_set_aside: Bool = true,
  locked: Map<Text, Money> = Map(),
  empty: Str = "",
) {
  var chosen = Query {}
  live routine = dossier.grouping.routine
  live rows = in_starting_order(matches, @routine)
  live has_routine = @rows.any(row => row.is_routine)
  live is_long = matches.size > page_size

  // A short list has no search box and no pages, so nothing can be left narrowing it.
  live query = if @is_long { @chosen } else { Query { sort: @chosen.sort, page_size } }
  live table = data_table.table(
    @rows,
    row => row.reference,
    columns(can_set_aside),
    @query,
    default_sort: if @has_routine { "" } else { "date" },
    on.query: @chosen = value,
  )

  fn locked_part(row: Row) -> Money { locked.get(row.reference) else 0 }
  fn is_locked(row: Row) -> Bool { locked_part(row) == row.amount.abs() }

  fn count_found(is_counted: Bool) {
    found = @table.matching_rows().filter(row => not is_locked(row))
    deal.count_as_evidence(dossier.id, found.map(row => row.reference), is_counted)
  }

  <div class="entries">
    if @is_long {
      <div class="row">
        <data_table.Search table={@table} label="Search {label.lower_ascii()}"/>
        if can_set_aside {
          <button class="ghost small end" on.click={count_found(true)}>"Count these"</button>
          <button class="ghost small" on.click={count_found(false)}>"Set these aside"</button>
        }
      </div>
    }
    <data_table.Table table={@table} label={label} empty={empty} cards={false}>
      view cell(row, field) {
        is_counted = not can_set_aside or is_locked(row) or not dossier.set_aside.has(row.reference)
        match field {
          "date" => "{locale.date(row.date)}"
          "memo" => <span class="memo">
            {row.memo}
            if row.is_routine { " " <span class="badge">"Routine"</span> }
            <small>{row.source}</small> <small class="folded">
              "{locale.date(row.date)} · {row.reason}"
            </small>
          </span>
          "reason" => <span class="reason">{row.reason}</span>
          "amount" => <span class.set-aside={not is_counted and locked_part(row) == 0}>
            {show.money(row.amount)}
          </span>
          else => <input
            type="checkbox"
            aria-label="Count {row.reference}"
            checked={is_counted}
            disabled={is_locked(row)}
            on.change={deal.count_as_evidence(dossier.id, [row.reference], checked)}
          />
        }
      }
    </data_table.Table>
    if @is_long { <data_table.Footer table={@table}/> }
  </div>
}

fn columns(can_set_aside: Bool) -> List<data_table.Column> {
  var all: List<data_table.Column> = [
    data_table.column("date", "Date"),
    data_table.column("memo", "Entry", cell_class: "wrap", also_shows: ["source"]),
    data_table.column(
      "reason",
      if can_set_aside { "Why" } else { "In the books" },
      cell_class: "wrap",
    ),
    data_table.column("amount", "Amount"),
  ]
  if can_set_aside {
    all.push(data_table.column("counts", "Counts", numeric: true, has_data: false))
  }

  all
}

// No column sorts the routine entries last, so a table that has some starts in this order.
fn in_starting_order(matches: [Match], routine: Set<Text>) -> List<Row> {
  var rows = matches.map(found => row_of(found, routine))
  if not routine.is_empty() { rows.sort_by(row => (row.is_routine, row.date)) }
  rows
}

fn row_of(found: Match, routine: Set<Text>) -> Row {
  entry = found.entry
  Row {
    reference: entry.reference,
    date: entry.date,
    memo: entry.memo,
    source: [entry.reference, entry.vendor, entry.account]
      .filter(part => not part.is_empty())
      .join(" · "),
    reason: found.reason,
    amount: entry.amount,
    is_routine: routine.has(entry.reference),
  }
}
