// Bills and journals that an export gives as several rows, all under one reference.
import ./ledger { Entry, Ledger }

// The row at this place has a reference that's also the name of another bill's line.
pub data NameTaken { at: Int }

// `rows` are a file's, in its order, and under the references that it gives them.
pub fn ledger_of(rows: [Entry]) -> Ledger {
  entries = name_lines(rows)
  line_names = Set.of(entries.filter(it => it.bill is not none).map(it => it.reference))
  var ledger = Ledger()
  for at, entry in entries {
    if line_names.has(rows[at].reference) or not ledger.add(entry) { fail NameTaken { at } }
  }

  ledger
}

fn name_lines(rows: [Entry]) -> List<Entry> {
  var sizes = Map<Text, Int>()
  for row in rows { sizes.get_or_insert(row.reference, 0) += 1 }

  var entries = List<Entry>(), places = Map<Text, Int>()
  for row in rows {
    if sizes[row.reference] == 1 {
      entries.push(row)
    } else {
      place = (places.get(row.reference) else 0) + 1
      places[row.reference] = place
      entries.push(Entry { ..row, reference: "{row.reference}#{place}", bill: row.reference })
    }
  }

  entries
}
