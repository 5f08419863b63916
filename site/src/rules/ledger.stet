// The company's expenses, as they were booked.
import json { Json }
import time { Date }
import ./money { Amount }

// A cost has a positive amount. A credit, such as a refund or a released provision, has a negative
// one.
pub data Entry {
  key reference: Text,
  date: Date,
  account: Text,
  vendor: Text,
  memo: Text,
  amount: Amount,
  // A line such as B-1#2 has its bill's reference here. Its name alone wouldn't tell, since a row
  // that stands alone can have a # in its reference too.
  bill: Text? = none,
}

pub Entry is Json

// Each entry is kept under its own reference, so no two of them share one.
pub type Ledger { pub readonly entries: Map<Text, Entry> }
  claim every reference, entry in @entries { entry.reference == reference }

pub Ledger is Json

pub fn Ledger.new() -> Ledger { Ledger { entries: Map() } }

// Returns false, and adds nothing, if the entry's reference is in use.
pub fn Ledger.add(edit self, take entry: Entry) -> Bool {
  if @entries.has(entry.reference) { return false }
  @entries.put(copy entry.reference, entry)
  true
}
