// Bills and journals that an export gives as several rows, all under one reference.
import ./ledger { Entry, Ledger }

// The row at this place has a reference that's also the name of another bill's line.
pub data NameTaken { at: Int }

// `rows` are a file's, in its order, and under the references that it gives them.
pub fn ledger_of(rows: [Entry]) -> Ledger {
  entries = name_lines(rows)
  line_names = Set.of(entries.filter(it => it.bill is not none).map(it => it.reference))
  var ledger = Ledger()
  for at, entry in entries {
    if line_names.has(rows[at].reference) or not ledger.add(entry) { fail NameTaken { at } }
  }

  ledger
}

fn name_lines(rows: [Entry]) -> List<Entry> {
  var sizes = Map<Text, Int>()
  for row in rows { sizes.get_or_insert(row.reference, 0) += 1 }

  var entries = List<Entry>(), places = Map<Text, Int>()
  for row in rows {
    if sizes[row.reference] == 1 {
      entries.push(row)
    } else {
      place = (places.get(row.reference) else 0) + 1
      places[row.reference] = place
      entries.push(Entry { ..row, reference: "{row.reference}#{place}", bill: row.reference })
    }
  }

  entries
}

// The names of each bill's lines, in order, by the bill's reference.
pub type Bills { pub readonly lines: Map<Text, List<Text>> }

pub fn Bills.new(ledger: Ledger) -> Bills {
  var lines = Map<Text, List<Text>>()
  for name, entry in ledger.entries {
    if entry.bill is some(bill) { lines.get_or_insert(bill, []).push(name) }
  }

  Bills { lines }
}

// A bill's reference stands for all its lines, and any other for itself.
pub fn Bills.entries_for(self, reference: Str) -> List<Text> {
  @lines.get(reference) else [Text(reference)]
}

pub fn Bills.itemize(self, references: [Text]) -> Set<Text> {
  Set.of(references.flat_map(reference => @entries_for(reference)))
}
