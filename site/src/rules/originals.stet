// Follows the costs that a claim cites back to the entries that they were moved from, so that a
// seller can't hide the evidence by citing only a journal.
import ./books { Books }
import ./ledger { Entry }
import ./likeness { Line }
import ./money { Money }
import ./moves
import ./requests { Request }

// The claim as it's tested, which also cites the originals that it leaves out. An original can have
// been moved there itself, so this goes on until there are no more.
pub fn trace(request: Request, books: Books) -> Request {
  var traced = copy request
  loop {
    found = left_out(traced, books)
    if found.is_empty() { return traced }
    traced.references.extend(found.map(it => it.reference))
  }
}

// What these claims are tested as citing. The profit doesn't bear any of it.
pub fn traced_references(requests: [Request], books: Books) -> Set<Text> {
  Set.of(requests.flat_map(it => trace(it, books).references.keys()))
}

// The latest original of each move whose cost the claim cites, if it cites none of its originals.
fn left_out(request: Request, books: Books) -> List<Entry> {
  credits = moves.without_original(request, books)
  if credits.is_empty() { return [] }
  amounts = Set.of(credits.map(it => Money(-it.entry.amount)))
  candidates = books.lines
    .filter(it => amounts.has(it.entry.amount) and books.is_priced(it.entry))
    .sorted_by(it => it.entry.date)
    .group_by(it => (it.heading.account, Money(it.entry.amount)))
  credits.filter_map(credit => {
    costs = try candidates.get((credit.heading.account, -credit.entry.amount))
    costs.last_where(it => it.entry.date <= credit.entry.date and it.shares_account(credit))?.entry
  })
}
