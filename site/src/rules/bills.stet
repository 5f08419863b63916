// Bills and journals that an export gives as several rows, all under one reference.
import ./ledger { Entry, Ledger }

// The row at this place has a reference that's also the name of another bill's line.
pub data NameTaken { at: Int }

// `rows` are a file's, in its order, and under the references that it gives them.
pub fn ledger_of(rows: [Entry]) -> Ledger {
  // Each row is in the ledger as exactly one entry, with its own amount and all else but its name.
  claim if succeeds {
    result.entries.size == rows.size
      and every at, entry in result.entries.values() { is_entry_for(entry, at, rows) }
  }

  // No money is lost or added.
  claim if succeeds {
    result.entries.values().sum(it => it.amount) == rows.sum(it => it.amount)
  }

  // Rows that repeat no reference are never refused, and make just the ledger that they spell.
  claim if every row in rows { rows_under(row.reference, rows) == 1 and row.bill is none } {
    succeeds and result.entries.values() == rows
  }

  entries = name_lines(rows)
  line_names = Set.of(entries.filter(it => it.bill is not none).map(it => it.reference))
  var ledger = Ledger()
  for at, entry in entries {
    invariant ledger.entries.values() == entries[..at]

    if line_names.has(rows[at].reference) or not ledger.add(entry) { fail NameTaken { at } }
  }

  ledger
}

// README.md's rule for the entry that one row becomes.
spec fn is_entry_for(entry: Entry, at: Int, rows: [Entry]) -> Bool {
  row = rows[at]
  if rows_under(row.reference, rows) == 1 { return entry == row }
  entry.reference == "{row.reference}#{rows_under(row.reference, rows[..at]) + 1}"
    and entry == Entry { ..row, reference: entry.reference, bill: row.reference }
}

spec fn rows_under(reference: Str, rows: [Entry]) -> Int {
  rows.count(it => it.reference == reference)
}

fn name_lines(rows: [Entry]) -> List<Entry> {
  claim result.size == rows.size and every at, entry in result { is_entry_for(entry, at, rows) }

  var sizes = Map<Text, Int>()
  for at, row in rows {
    invariant every it: Text { (sizes.get(it) else 0) == rows_under(it, rows[..at]) }

    sizes.get_or_insert(row.reference, 0) += 1
  }

  var entries = List<Entry>(), places = Map<Text, Int>()
  for at, row in rows {
    invariant entries.size == at and every i, entry in entries { is_entry_for(entry, i, rows) }
    invariant every it: Text {
      rows_under(it, rows) == 1 or (places.get(it) else 0) == rows_under(it, rows[..at])
    }

    if sizes[row.reference] == 1 {
      entries.push(row)
    } else {
      place = (places.get(row.reference) else 0) + 1
      places[row.reference] = place
      entries.push(Entry { ..row, reference: "{row.reference}#{place}", bill: row.reference })
    }
  }

  entries
}

// The names of each bill's lines, in order, by the bill's reference.
pub type Bills { pub readonly lines: Map<Text, List<Text>> }

pub fn Bills.new(ledger: Ledger) -> Bills {
  claim every bill: Text { result.lines.has(bill) == is_bill(bill, ledger) }
  claim every bill, names in result.lines {
    every name: Text { names.has(name) == is_line_of(bill, name, ledger) }
  }

  var lines = Map<Text, List<Text>>()
  for name, entry in ledger.entries {
    invariant every bill: Text {
      every it: Text {
        (lines.get(bill) is some(names) and names.has(it))
          == (is_line_of(bill, it, ledger) and not _rest.has(it))
      }
    }

    if entry.bill is some(bill) { lines.get_or_insert(bill, []).push(name) }
  }

  Bills { lines }
}

pub spec fn is_bill(reference: Str, ledger: Ledger) -> Bool {
  any _, entry in ledger.entries { entry.bill == reference }
}

pub spec fn is_line_of(bill: Str, name: Str, ledger: Ledger) -> Bool {
  ledger.entries.get(name) is some(entry) and entry.bill == bill
}

// A bill's reference stands for all its lines, and any other for itself.
pub fn Bills.entries_for(self, reference: Str) -> List<Text> {
  @lines.get(reference) else [Text(reference)]
}

pub fn Bills.itemize(self, references: Set<Text>) -> Set<Text> {
  claim every name: Text {
    result.has(name) == any reference in references { @entries_for(reference).has(name) }
  }

  claim if @lines.is_empty() { result.keys() == references.keys() }

  names = references.keys().flat_map(reference => @entries_for(reference))
  prove if @lines.is_empty() { names == references.keys() }
  Set.of(names)
}
