// What the seller really cites for a claim, with no originals added. Its limit goes by this.
import ./books { Books }
import ./ledger { Entry }
import ./moves { Moves }
import ./requests { Request }

pub data Citations {
  entries: List<Entry>,
  // The references that aren't in the ledger.
  missing: List<Text>,
  // The moves that come off the claim's limit.
  moves: Moves,
}

// `queue` is all the seller's claims.
pub fn Citations.new(request: Request, queue: [Request], books: Books) -> Citations {
  claim identical(result.entries, request.cited(books))
  claim identical(result.moves, moves.find(request, queue, books))

  Citations {
    entries: request.cited(books),
    missing: request.references.keys().filter(reference => not books.ledger.entries.has(reference)),
    moves: moves.find(request, queue, books),
  }
}
