// What the seller asks for. The page calls these claims, but in Stet that word is taken.
import json { Json }
import ./books { Books }
import ./ledger { Entry }
import ./money { Money, Positive }

pub data Request {
  key id: Int,
  title: Text,
  reason: Text,
  asked: Positive,
  // The ledger entries that the seller cites, some of which may not exist.
  references: Set<Text>,
}

pub Request is Json

pub fn Request.cites(self, entry: Entry) -> Bool { @references.has(entry.reference) }

pub fn Request.cited(self, books: Books) -> List<Entry> {
  claim every reference in @references {
    if books.ledger.entries.get(reference) is some(entry) { result.has(entry) }
  }

  @references.keys().filter_map(reference => books.ledger.entries.get(reference))
}

// What the cited entries took out of the priced year's profit.
pub fn Request.booked(self, books: Books) -> Money {
  @references.keys().sum(reference => books.booked(reference)) - @credits(books)
}

// The priced year's credits that the seller cites, as a positive sum. It leaves out those that the
// books have already taken off a cost.
pub fn Request.credits(self, books: Books) -> Money {
  var total: Money = 0
  for entry in @cited(books) {
    if entry.amount < 0 and books.is_priced(entry) and books.refunded_by(entry).is_empty() {
      total -= entry.amount
    }
  }

  total
}

// The references that both claims cite.
pub fn Request.shared_with(self, other: Request) -> List<Text> {
  @references.keys().filter(reference => other.references.has(reference))
}
