// Decides which of the analyst's rulings count. Every figure on the page comes through here, so the
// rules hold whatever has been saved, and however the books have changed since.
import ./allowance { ceiling }
import ./books { Books }
import ./money { Money, Positive }
import ./requests { Request }

// How much of each ledger entry to add back, by its reference. An empty one allows nothing.
pub type Ruling = Map<Text, Positive>

// A ruling has lapsed if the books or the claim have changed so that it can't stand.
pub type Standing = open | decided | lapsed

pub data Outcome { request: Request, standing: Standing, add_backs: Ruling }

pub fn total(ruling: Ruling) -> Money { ruling.values().sum(amount => Money(amount)) }

pub fn Outcome.allowed(self) -> Money { total(@add_backs) }

// No expense is added back under two claims.
pub spec fn is_each_added_once(outcomes: [Outcome]) -> Bool {
  every later in 0..outcomes.size {
    every earlier in 0..later {
      every reference, _ in outcomes[later].add_backs {
        not outcomes[earlier].add_backs.has(reference)
      }
    }
  }
}

// Each add-back is for an expense of the priced year that the seller cited, and for no more than
// its amount in the ledger, less the credits that came off it. Together they come to no more than
// the seller asked.
pub spec fn is_backed(outcome: Outcome, books: Books) -> Bool {
  outcome.allowed() <= outcome.request.asked and every reference, amount in outcome.add_backs {
    outcome.request.references.has(reference)
      and books.ledger.entries.get(reference) is some(entry)
      and books.is_priced(entry)
      and amount <= entry.amount - books.credits.taken_off(reference)
  }
}

// `rulings` is keyed by the claims' ids. If two rulings use one expense, the earlier claim's
// stands.
pub fn settle(books: Books, requests: [Request], rulings: Map<Int, Ruling>) -> List<Outcome> {
  claim result.size == requests.size
  claim is_each_added_once(result)
  claim every outcome in result { is_backed(outcome, books) }
  claim every i, outcome in result { identical(outcome.request, requests[i]) }
  claim every outcome in result { not is_over_limit(outcome, books, result) }

  // A claim gets exactly its ruling, or else nothing.
  claim every outcome in result { is_ruling_or_nothing(outcome, rulings) }

  // Unless some claim is over its limit, every ruling that can stand does.
  spec in_order = settle_in_order(books, requests, rulings, [])
  claim if not in_order.any(it => is_over_limit(it, books, in_order)) {
    identical(result, in_order)
  }

  // A credit that a claim cites has to come off costs that no other claim holds, and those aren't
  // known until the whole queue is settled.
  var withdrawn = List<Int>()
  loop {
    outcomes = settle_in_order(books, requests, rulings, withdrawn)
    over = outcomes.first_where(it => is_over_limit(it, books, outcomes)) else return outcomes
    withdrawn.push(over.request.id)
  }
}

fn is_over_limit(outcome: Outcome, books: Books, queue: [Outcome]) -> Bool {
  if outcome.allowed() == 0 { return false }
  others = queue.filter(other => other.request.id != outcome.request.id)
  outcome.allowed() > ceiling(outcome.request, books, others)
}

spec fn is_ruling_or_nothing(outcome: Outcome, rulings: Map<Int, Ruling>) -> Bool {
  if outcome.standing == :decided {
    rulings.get(outcome.request.id) is some(ruling) and identical(outcome.add_backs, ruling)
  } else {
    outcome.add_backs.is_empty()
  }
}

// The rulings of the claims whose ids are in `withdrawn` lapse in any case.
fn settle_in_order(
  books: Books,
  requests: [Request],
  rulings: Map<Int, Ruling>,
  withdrawn: [Int],
) -> List<Outcome> {
  claim every i, outcome in result {
    withdrawn.has(outcome.request.id) or follows(outcome, rulings, books, result[..i])
  }

  var outcomes = List<Outcome>()
  for request in requests {
    if withdrawn.has(request.id) {
      outcomes.push(Outcome { request, standing: :lapsed, add_backs: Map() })
    } else {
      outcomes.push(judge(books, request, rulings, outcomes))
    }
  }

  outcomes
}

// A claim gets exactly its ruling if that can stand, and otherwise nothing.
spec fn follows(
  outcome: Outcome,
  rulings: Map<Int, Ruling>,
  books: Books,
  earlier: [Outcome],
) -> Bool {
  if rulings.get(outcome.request.id) is some(ruling)
      and can_stand(ruling, outcome.request, books, earlier) {
    outcome.standing == :decided and identical(outcome.add_backs, ruling)
  } else {
    outcome.standing != :decided and outcome.add_backs.is_empty()
  }
}

fn judge(books: Books, request: Request, rulings: Map<Int, Ruling>, earlier: [Outcome]) -> Outcome {
  ruling = rulings.get(request.id)
    else return Outcome { request, standing: :open, add_backs: Map() }
  if can_stand(ruling, request, books, earlier) {
    Outcome { request, standing: :decided, add_backs: ruling }
  } else {
    Outcome { request, standing: :lapsed, add_backs: Map() }
  }
}

pub fn can_stand(ruling: Ruling, request: Request, books: Books, others: [Outcome]) -> Bool {
  if ruling.is_empty() { return true }
  if total(ruling) > min(Money(request.asked), request.booked(books)) { return false }
  ruling.all((reference, amount) => {
    request.references.has(reference)
      and amount <= books.booked(reference)
      and not is_taken(reference, others)
  })
}

pub fn is_taken(reference: Str, outcomes: [Outcome]) -> Bool {
  outcomes.any(outcome => outcome.add_backs.has(reference))
}
