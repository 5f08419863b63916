// How much of a claim can be allowed, and which expenses that amount comes from.
import ./books { Books }
import ./credits { Credit, Refund, part_for, refunded_by }
import ./ledger { Entry }
import ./money { Money, Positive }
import ./moves { Moves, comes_off, is_move, is_original, is_cited_original }
import ./requests { Request }
import ./settlement { Outcome, Ruling, exact_total, is_backed, is_taken, total }

part proofs/allowance

// The most that can be allowed, given what's been added back for the other claims.
pub fn ceiling(request: Request, books: Books, others: [Outcome]) -> Money {
  claim 0 <= result <= request.asked
  claim result == limit(request, books, others)
  claim result == 0
    or result + request.credits(books) + exact_move_deduction(request, books, requests_of(others))
      <= free_references(request, others).sum(it => books.booked(it))

  unheld(request, books, others).clamp(0, request.asked)
}

// What the cited entries that no other claim holds took out of the priced year's profit.
pub fn unheld(request: Request, books: Books, others: [Outcome]) -> Money {
  claim result == worth(request, books, others)
  claim result + request.credits(books) + exact_move_deduction(request, books, requests_of(others))
    == free_references(request, others).sum(it => books.booked(it))

  free_as_cited(request, books, others)
    - move_deduction(request, books, others.map(it => it.request)).amount
}

fn free_as_cited(request: Request, books: Books, others: [Outcome]) -> Money {
  claim result == request.references.keys().sum(it => worth_of(it, request, books, others))
  claim result + request.credits(books)
    == free_references(request, others).sum(it => books.booked(it))

  prove every it in request.references.keys() {
    worth_of(it, request, books, others)
      == (if is_taken(it, others) { 0 } else { books.booked(it) })
        - (max(-books.priced_amount(it), 0) - request.already_off(it, books))
  }

  free = free_references(request, others).sum(reference => books.booked(reference))
  free - request.credits(books)
}

// What the credits of a claim's moves take off it.
fn add_up_credits(request: Request, credits: [Entry], books: Books) -> Money {
  proved require every it in credits {
    books.ledger.entries.get(it.reference) == it and books.priced_amount(it.reference) < 0
  }

  claim result == credits.sum(it => still_to_come_off(it, request, books))

  var sum: Money = 0
  for at, entry in credits {
    invariant sum == credits[..at].sum(it => still_to_come_off(it, request, books))

    if books.credits.by_reference.get(entry.reference) is some(credit)
        and not request.cites(entry) {
      sum += -entry.amount - request.off_own_costs(credit)
    }
  }

  sum
}

// The moves that come off a claim, and how much their credits take off it.
data MoveDeduction { moves: Moves, amount: Money }

fn move_deduction(request: Request, books: Books, others: [Request]) -> MoveDeduction {
  claim identical(result.moves, moves.find(request, others, books))
  claim result.amount == exact_move_deduction(request, books, others)

  found = moves.find(request, others, books)
  prove found.credits.sum(it => still_to_come_off(it, request, books))
    == books.lines.sum(line => deduction_for_credit(line.entry, request, books, others))
  MoveDeduction { amount: add_up_credits(request, found.credits, books), moves: found }
}

// The most that could be allowed if no other claim held anything.
pub fn ceiling_if_unheld(request: Request, books: Books, others: [Outcome]) -> Money {
  ceiling(request, books, others.map(it => Outcome {
    request: it.request,
    standing: :open,
    add_backs: Map(),
  }))
}

// The same for the entries of a claim that's still being written.
pub fn cost_of(references: [Text], books: Books) -> Money {
  draft = Request {
    id: 0,
    title: "",
    reason: "",
    asked: 1,
    references: books.bills.itemize(Set.of(references)),
  }

  unheld(draft, books, [])
}

// README.md's rule for the limit, one cited entry at a time.
pub spec fn limit(request: Request, books: Books, others: [Outcome]) -> Money {
  opaque

  claim 0 <= result <= request.asked

  min(max(worth(request, books, others), 0), request.asked)
}

pub spec fn worth(request: Request, books: Books, others: [Outcome]) -> Money {
  request.references.keys().sum(reference => worth_of(reference, request, books, others))
    - exact_move_deduction(request, books, requests_of(others))
}

spec fn worth_of(reference: Str, request: Request, books: Books, others: [Outcome]) -> Money {
  amount = books.priced_amount(reference)
  if amount < 0 { return amount + request.already_off(reference, books) }
  is_held = any other in others { other.add_backs.has(reference) }
  if is_held { 0 } else { amount - books.credits.taken_off(reference) }
}

pub spec fn requests_of(queue: [Outcome]) -> [Request] { queue.map(it => it.request) }

// A move's credit comes off as if the claim cited it, and so not again if it does.
pub spec fn exact_move_deduction(request: Request, books: Books, others: [Request]) -> Money {
  opaque

  claim result >= 0

  books.lines.sum(line => deduction_for_credit(line.entry, request, books, others))
}

spec fn deduction_for_credit(
  credit: Entry,
  request: Request,
  books: Books,
  others: [Request],
) -> Money {
  claim if books.ledger.entries.get(credit.reference) == credit { result >= 0 }

  if comes_off(credit, request, others, books) {
    still_to_come_off(credit, request, books)
  } else {
    0
  }
}

spec fn still_to_come_off(credit: Entry, request: Request, books: Books) -> Money {
  if request.cites(credit) {
    0
  } else {
    -credit.amount - request.already_off(credit.reference, books)
  }
}

// However the memos are read, a limit is never more than the cited entries of the priced year add
// up to in the ledger, with their credits.
pub proof fn limit_is_within_ledger(request: Request, books: Books, others: [Outcome]) {
  claim ceiling(request, books, others)
    <= max(request.references.keys().sum(it => books.priced_amount(it)), 0)

  worth_is_within_ledger(request, books, others, "")
}

// Once any claim cites the entry that a cost was moved to, the original brings a claim nothing:
// its limit is never more than its other cited entries add up to in the ledger.
pub proof fn moved_cost_counts_once(
  request: Request,
  books: Books,
  others: [Outcome],
  original: Entry,
  credit: Entry,
  cost: Entry,
) {
  require every it in [original, credit, cost] { books.ledger.entries.get(it.reference) == it }
  require is_move(credit, cost, books) and is_original(credit, original, books)
  require request.cites(original)
  require request.cites(cost) or any other in others { other.request.cites(cost) }

  spec rest =
    request.references.keys().filter(it => it != original.reference and it != credit.reference)
  claim ceiling(request, books, others) <= max(rest.sum(it => books.priced_amount(it)), 0)

  moves.cited_move_comes_off(request, requests_of(others), original, credit, cost, books)
  deduction_has_credit(credit, request, books, requests_of(others))
  worth_is_within_ledger(request, books, others, credit.reference)
  sum_of_rest(request, original, credit, books)
}

// A ruling from before a move was cited may add back its original, and leave the credit to the
// claim's other costs. A shared cost won't do for that unless the ruling holds it, since it could
// be bearing another claim's credit too.
pub spec fn bears_own_moves(
  ruling: Ruling,
  request: Request,
  books: Books,
  others: [Request],
) -> Bool {
  opaque

  claim if ruling.is_empty() { result }

  own = own_references(ruling, request, books, others)
  (every reference, _ in ruling { not is_cited_original(reference, request, others, books) })
    or exact_total(ruling)
        + request.exact_credits(books)
        + exact_move_deduction(request, books, others)
      <= own.sum(it => books.exact_booked(it))
}

spec fn own_references(
  ruling: Ruling,
  request: Request,
  books: Books,
  others: [Request],
) -> [Text] {
  request.references.keys().filter(
    it => is_cited_original(it, request, others, books)
      or ruling.has(it)
      or not (any other in others { other.references.has(it) })
  )
}

pub fn leans_on_shared_cost(
  ruling: Ruling,
  request: Request,
  books: Books,
  others: [Request],
) -> Bool {
  claim result == not bears_own_moves(ruling, request, books, others)

  deduction = move_deduction(request, books, others)
  originals = deduction.moves.cited_originals
  if not ruling.any((reference, _) => originals.has(reference)) { return false }
  own = request.references.keys()
    .filter(it => originals.has(it) or ruling.has(it) or not is_shared(it, others))
  prove identical(own, own_references(ruling, request, books, others))
  prove own.sum(it => books.booked(it)) == own.sum(it => books.exact_booked(it))
  prove any it, _ in ruling { is_cited_original(it, request, others, books) }
  total(ruling) + request.credits(books) + deduction.amount > own.sum(it => books.booked(it))
}

// Spreads an amount over the claim's expenses, or returns none if they can't bear it. Those that
// another claim cites are used last, so that they stay free for it if they can. The credits that
// come off the claim use up the first ones, so that it holds the expenses that its amount rests on.
// Those that have been moved are the very first, since they're added back from where they went.
pub fn spread(amount: Money, request: Request, books: Books, others: [Outcome]) -> Ruling? {
  claim (result is not none) == (0 <= amount <= limit(request, books, others))
  claim if result is some(ruling) {
    exact_total(ruling) == amount and every reference, part in ruling {
      request.references.has(reference)
        and part <= books.booked(reference)
        and not is_taken(reference, others)
    }
  }

  claim if result is some(ruling) { bears_own_moves(ruling, request, books, requests_of(others)) }

  if amount < 0 or amount > ceiling(request, books, others) { return none }

  rest = others.map(other => other.request)
  deduction = move_deduction(request, books, rest)
  originals = deduction.moves.cited_originals
  references = in_order_of_use(free_references(request, others), originals, rest)
  prove every it in references { request.references.has(it) and not is_taken(it, others) }
  proof each_is_once(request, others, references)
  var ruling = Map<Text, Positive>(), left = amount
  var credits = request.credits(books) + deduction.amount
  spec all_credits = credits
  for at, reference in references {
    invariant left >= 0 and credits >= 0 and exact_total(ruling) + left == amount
    invariant left == 0 or left + credits <= references[at..].sum(it => books.booked(it))
    invariant every it, part in ruling { references[..at].has(it) and part <= books.booked(it) }
    invariant ruling.is_empty() or credits == 0
    invariant if (every it in references[..at] { originals.has(it) })
        or any it, _ in ruling { originals.has(it) } {
      exact_total(ruling) + all_credits - credits
        <= booked_in_use(references[..at], originals, ruling, books)
    }

    prove not references[..at].has(reference)
    booked = books.booked(reference)
    credited = min(credits, booked)
    credits -= credited
    part = Positive.of(min(left, booked - credited)) else continue
    spec before = ruling
    ruling[reference] = part
    left -= part
    proof use_grows(references[..at], originals, before, ruling, books)
  }

  proof use_is_own(references, originals, ruling, request, books, others, rest)

  ruling
}

fn in_order_of_use(
  references: [Text],
  originals: Map<Text, Entry>,
  others: [Request],
) -> List<Text> {
  claim is_permutation(result, references)
  claim every at, it in result {
    if originals.has(it) {
      every earlier in result[..at] { originals.has(earlier) }
    }
  }

  references.sorted_by(reference => (not originals.has(reference), is_shared(reference, others)))
}

fn is_shared(reference: Str, others: [Request]) -> Bool {
  others.any(other => other.references.has(reference))
}

fn free_references(request: Request, others: [Outcome]) -> List<Text> {
  request.references.keys().filter(reference => not is_taken(reference, others))
}
