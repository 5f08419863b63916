// Follows the costs that a claim cites back to the entries that they were moved from, so that a
// seller can't hide the evidence by citing only a journal.
import ./books { Books }
import ./ledger { Entry }
import ./likeness { Line }
import ./money { Money }
import ./moves { is_original, lacks_original }
import ./requests { Request }

part proofs/originals

// The claim as it's tested, which also cites the originals that it leaves out. An original can have
// been moved there itself, so this goes on until there are no more.
pub fn trace(request: Request, books: Books) -> Request {
  claim identical(result, Request { ..request, references: result.references })
  claim every it in request.references { result.references.has(it) }
  claim cites_latest_originals(result, request, books)
  claim identical(result, request)
    or any it in books.lines { lacks_original(it.entry, request, books) }

  var traced = copy request
  loop {
    invariant identical(traced, Request { ..request, references: traced.references })
    invariant every it in request.references { traced.references.has(it) }
    invariant identical(traced, request) or cites_latest_originals(traced, request, books)
    invariant identical(traced, request)
      or any it in books.lines { lacks_original(it.entry, request, books) }

    found = left_out(traced, books)
    if found.is_empty() { return traced }
    spec before = traced
    traced.references.extend(found.map(it => it.reference))
    prove every it in found { traced.cites(it) }
    prove every it in before.references { traced.references.has(it) }
  }
}

spec fn cites_latest_originals(traced: Request, request: Request, books: Books) -> Bool {
  every credit in books.lines {
    every cost in books.lines {
      if lacks_original(credit.entry, request, books)
          and is_latest_original(credit.entry, cost.entry, books) {
        traced.cites(cost.entry)
      }
    }
  }
}

// All the seller's claims, with what they're tested as citing in these books. The profit doesn't
// bear any of that.
pub type TracedQueue {
  pub readonly requests: [Request],
  pub readonly books: read Books,
  references: Set<Text>,
}
  claim identical(@references, traced_references(@requests, @books))

pub fn TracedQueue.new(requests: [Request], books: Books) -> TracedQueue {
  claim identical(result.requests, requests) and identical(result.books, books)

  TracedQueue { requests, books, references: traced_references(requests, books) }
}

pub fn TracedQueue.cites(self, entry: Entry) -> Bool { @references.has(entry.reference) }

fn traced_references(requests: [Request], books: Books) -> Set<Text> {
  claim every reference: Text {
    result.has(reference) == any it in requests { trace(it, books).references.has(reference) }
  }

  Set.of(requests.flat_map(it => trace(it, books).references.keys()))
}

// Whether it's later than the move's other originals. Ties are left to the tests.
pub spec fn is_latest_original(credit: Entry, original: Entry, books: Books) -> Bool {
  is_original(credit, original, books) and every it in books.lines {
    if is_original(credit, it.entry, books) {
      it.entry == original or it.entry.date < original.date
    }
  }
}

// The original of each move whose cost the claim cites, if it cites none of that move's originals.
fn left_out(request: Request, books: Books) -> List<Entry> {
  claim every credit in books.lines {
    every cost in books.lines {
      if lacks_original(credit.entry, request, books)
          and is_latest_original(credit.entry, cost.entry, books) {
        result.has(cost.entry)
      }
    }
  }

  claim result.is_empty() or any it in books.lines { lacks_original(it.entry, request, books) }

  credits = moves.without_original(request, books)
  if credits.is_empty() { return [] }
  candidates = by_account_and_amount(Set.of(credits.map(it => Money(-it.entry.amount))), books)
  prove every credit in credits {
    every cost in books.lines {
      if is_latest_original(credit.entry, cost.entry, books) {
        latest_original(credit, candidates) == cost.entry
      }
    }
  } by {
    if is_latest_original(credit.entry, cost.entry, books) {
      finds_latest_original(credit, cost, candidates, books)
    }
  }

  credits.filter_map(credit => latest_original(credit, candidates))
}

type Candidates = Map<(Text?, Money), List<Line>>

// The priced year's entries that have one of these amounts, in order of date and then of the file.
fn by_account_and_amount(amounts: Set<Money>, books: Books) -> Candidates {
  claim every key, lines in result { are_candidates(lines, key.1, books) }
  claim every it in books.lines {
    if amounts.has(it.entry.amount) and books.is_priced(it.entry) {
      result.get((it.heading.account, Money(it.entry.amount))) is some(lines) and lines.has(it)
    }
  }

  wanted = books.lines.filter(it => amounts.has(it.entry.amount) and books.is_priced(it.entry))
  spec unsorted = wanted
  sorted = wanted.sorted_by(it => it.entry.date)
  prove every it in sorted { books.lines.has(it) and books.is_priced(it.entry) }
  prove every it in unsorted { sorted.has(it) }
  prove is_by_date(sorted)
  groups = sorted.group_by(it => (it.heading.account, Money(it.entry.amount)))
  prove every key, lines in groups {
    identical(lines, sorted.filter(it => (it.heading.account, Money(it.entry.amount)) == key))
  }

  prove every _, lines in groups { is_by_date(lines) }
  groups
}

fn latest_original(credit: Line, candidates: Candidates) -> Entry? {
  costs = try candidates.get((credit.heading.account, -credit.entry.amount))
  costs.last_where(it => it.entry.date <= credit.entry.date and it.shares_account(credit))?.entry
}
