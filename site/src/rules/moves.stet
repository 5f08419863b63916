// Costs that a journal has moved to another account, which the ledger then has under two
// references.
import ./books { Books }
import ./ledger { Entry }
import ./likeness { Line, have_one_account }
import ./money { Money }
import ./requests { Request }

part proofs/moves

// README.md's rule for a move.
pub spec fn is_move(credit: Entry, cost: Entry, books: Books) -> Bool {
  are_opposite(credit, cost, books)
    and cost.date == credit.date
    and not have_one_account(cost, credit)
}

// A move can have several originals, and this is true of each.
pub spec fn is_original(credit: Entry, cost: Entry, books: Books) -> Bool {
  are_opposite(credit, cost, books) and cost.date <= credit.date and have_one_account(cost, credit)
}

spec fn are_opposite(credit: Entry, cost: Entry, books: Books) -> Bool {
  books.is_priced(credit)
    and books.is_priced(cost)
    and cost.amount > 0
    and credit.amount == -cost.amount
}

// Whether a credit comes off a claim's limit as a move. `others` are the rest of the claims.
pub spec fn comes_off(credit: Entry, request: Request, others: [Request], books: Books) -> Bool {
  any_cites([request], credit, :moved_from, books)
    and any_cites([request] + others, credit, :moved_to, books)
}

// Whether a claim cites this entry as the original of a move that comes off it.
pub spec fn is_cited_original(
  reference: Str,
  request: Request,
  others: [Request],
  books: Books,
) -> Bool {
  opaque
  request.references.has(reference)
    and books.ledger.entries.get(reference) is some(cost)
    and any line in books.lines {
      comes_off(line.entry, request, others, books) and is_original(line.entry, cost, books)
    }
}

// The two costs that a move's credit has to do with.
type Link = moved_from | moved_to

spec fn any_cites(requests: [Request], credit: Entry, link: Link, books: Books) -> Bool {
  opaque

  claim if result { credit.amount < 0 and books.is_priced(credit) }

  any request in requests {
    any reference in request.references {
      books.ledger.entries.get(reference) is some(cost)
        and if link == :moved_from {
          is_original(credit, cost, books)
        } else {
          is_move(credit, cost, books)
        }
    }
  }
}

// Few credits have a cost of the same date and amount, and no others need be searched for moves.
pub fn offset_credits(lines: [Line]) -> List<Line> {
  claim identical(result, lines.filter(it => is_offset_credit(it.entry, lines)))

  booked = Set.of(lines.map(it => (it.entry.date, Money(it.entry.amount))))
  lines.filter(it => it.entry.amount < 0 and booked.has((it.entry.date, -it.entry.amount)))
}

pub spec fn is_offset_credit(entry: Entry, lines: [Line]) -> Bool {
  entry.amount < 0 and any it in lines {
    it.entry.date == entry.date and it.entry.amount == -entry.amount
  }
}

// The moves that come off one claim: the originals that it cites, the credits that moved them, and
// the cited costs that they were moved to.
pub data Moves { cited_originals: Map<Text, Entry>, credits: List<Entry>, costs: List<Entry> }

pub fn Moves.credit_references(self) -> Set<Text> {
  claim every credit in @credits { result.has(credit.reference) }

  Set.of(@credits.map(it => it.reference))
}

pub fn find(request: Request, others: [Request], books: Books) -> Moves {
  claim identical(
    result.credits,
    books.lines.filter(it => comes_off(it.entry, request, others, books)).map(it => it.entry),
  )

  claim every reference: Text {
    result.cited_originals.has(reference) == is_cited_original(reference, request, others, books)
  }

  own = priced_costs([request], books)
  priced = books.offset_credits.filter(it => books.is_priced(it.entry))
  of_own = paired(priced, own, :moved_from)
  claimed = if of_own.is_empty() { [] } else { priced_costs([request] + others, books) }
  credits = paired(of_own, claimed, :moved_to)
  proof pairs_follow_rule(request, others, own, claimed, books)
  originals = paired(own, credits, :moved_from)
  proof originals_follow_rule(request, others, own, credits, books)
  Moves {
    cited_originals: Map.of(originals, it => (it.entry.reference, it.entry)),
    credits: entries_of(credits),
    costs: entries_of(paired(claimed, credits, :moved_to)),
  }
}

// Whether it's the credit of a move whose cost the claim cites, with none of its originals.
pub spec fn lacks_original(credit: Entry, request: Request, books: Books) -> Bool {
  any_cites([request], credit, :moved_to, books)
    and not any_cites([request], credit, :moved_from, books)
}

// The credits of the moves whose costs a claim cites, with none of their originals.
pub fn without_original(request: Request, books: Books) -> List<Line> {
  claim every line in books.lines {
    if lacks_original(line.entry, request, books) { result.has(line) }
  }

  claim every it in result {
    books.lines.has(it) and lacks_original(it.entry, request, books)
  }

  own = priced_costs([request], books)
  credits = paired(books.offset_credits.filter(it => books.is_priced(it.entry)), own, :moved_to)
  with_original = paired(credits, own, :moved_from)
  references = Set.of(with_original.map(it => it.entry.reference))
  proof without_original_follows_rule(request, own, credits, with_original, references, books)
  credits.filter(it => not references.has(it.entry.reference))
}

fn priced_costs(requests: [Request], books: Books) -> List<Line> {
  claim are_priced_costs(result, requests, books)

  requests.flat_map(request => request.cited_costs(books))
}

// This is for a credit and a cost of the priced year, and of one size.
fn Link.joins(self, credit: Line, cost: Line) -> Bool {
  match self {
    :moved_from => cost.entry.date <= credit.entry.date and cost.shares_account(credit)
    :moved_to => cost.entry.date == credit.entry.date and not cost.shares_account(credit)
  }
}

// The credits that are linked to one of some costs, or the costs to one of some credits.
fn paired(lines: [Line], partners: [Line], link: Link) -> List<Line> {
  claim identical(result, lines.filter(line => has_partner(line, partners, link)))

  by_amount = partners.group_by(partner => Money(partner.entry.amount))
  prove every line in lines {
    has_partner(line, partners, link)
      == (by_amount.get(-line.entry.amount) is some(opposites)
        and has_partner(line, opposites, link))
  }

  lines.filter(line => {
    opposites = by_amount.get(-line.entry.amount) else return false
    opposites.any(it => if line.entry.amount < 0 {
      link.joins(line, it)
    } else {
      link.joins(it, line)
    })
  })
}

fn entries_of(lines: [Line]) -> List<Entry> { lines.map(line => line.entry) }
