// Decides which of the analyst's rulings count. Every figure on the page comes through here, so the
// rules hold whatever has been saved, and however the books have changed since.
import ./allowance { bears_own_moves, ceiling, leans_on_shared_cost, limit, requests_of }
import ./books { Books }
import ./money { Money, Positive }
import ./requests { Request, have_own_ids }

part proofs/settlement

// How much of each ledger entry to add back, by its reference. An empty one allows nothing.
pub type Ruling = Map<Text, Positive>

// A ruling has lapsed if the books, the claim or another ruling has changed so that it can't stand.
pub type Standing = open | decided | lapsed

pub data Outcome { request: Request, standing: Standing, add_backs: Ruling }

pub fn total(ruling: Ruling) -> Money {
  claim result == exact_total(ruling)

  ruling.values().sum(amount => Money(amount))
}

pub spec fn exact_total(ruling: Ruling) -> Money { ruling.values().sum(amount => Money(amount)) }

pub fn Outcome.allowed(self) -> Money { total(@add_backs) }

// No expense is added back under two claims.
pub spec fn is_each_added_once(outcomes: [Outcome]) -> Bool {
  every later in 0..outcomes.size {
    every earlier in 0..later {
      every reference, _ in outcomes[later].add_backs {
        not outcomes[earlier].add_backs.has(reference)
      }
    }
  }
}

// Each add-back is for an expense of the priced year that the seller cited, and for no more than
// its amount in the ledger, less the credits that came off it. Together they come to no more than
// the seller asked.
pub spec fn is_backed(outcome: Outcome, books: Books) -> Bool {
  exact_total(outcome.add_backs) <= outcome.request.asked
    and every reference, amount in outcome.add_backs {
      outcome.request.references.has(reference)
        and books.ledger.entries.get(reference) is some(entry)
        and books.is_priced(entry)
        and amount <= entry.amount - books.credits.taken_off(reference)
    }
}

pub spec fn others_than(id: Int, queue: [Outcome]) -> [Outcome] {
  queue.filter(other => other.request.id != id)
}

pub spec fn is_within_limit(outcome: Outcome, books: Books, queue: [Outcome]) -> Bool {
  others = others_than(outcome.request.id, queue)
  exact_total(outcome.add_backs) <= limit(outcome.request, books, others)
    and bears_own_moves(outcome.add_backs, outcome.request, books, requests_of(others))
}

// All that a queue's add-backs have to fit.
pub spec fn keeps_rules(queue: [Outcome], books: Books) -> Bool {
  is_each_added_once(queue) and every outcome in queue {
    is_backed(outcome, books) and is_within_limit(outcome, books, queue)
  }
}

// Whether one more ruling could count beside those that do.
spec fn has_room(queue: [Outcome], at: Int, ruling: Ruling, books: Books) -> Bool {
  require 0 <= at < queue.size

  keeps_rules(
    queue.with_item_at(at, Outcome {
      request: queue[at].request,
      standing: :decided,
      add_backs: ruling,
    }),
    books,
  )
}

// Whether an outcome keeps every rule beside the other claims' outcomes.
pub spec fn fits(outcome: Outcome, books: Books, queue: [Outcome]) -> Bool {
  is_backed(outcome, books)
    and is_within_limit(outcome, books, queue)
    and every reference, _ in outcome.add_backs {
      not is_taken(reference, others_than(outcome.request.id, queue))
    }
}

// What a claim would get if nothing were checked, unless it's been sent back.
pub spec fn as_saved(request: Request, rulings: Map<Int, Ruling>, sent_back: [Int]) -> Outcome {
  if rulings.get(request.id) is some(ruling) and not sent_back.has(request.id) {
    Outcome { request, standing: :decided, add_backs: ruling }
  } else {
    Outcome { request, standing: :open, add_backs: Map() }
  }
}

// A ruling that fits even if every other one counts is never the one that gives way.
pub spec fn keeps_unopposed(outcomes: [Outcome], saved: [Outcome], books: Books) -> Bool {
  outcomes.size == saved.size and every at, it in saved {
    if it.standing == :decided and fits(it, books, saved) { outcomes[at].standing == :decided }
  }
}

// `rulings` is keyed by the claims' ids. If two rulings use one expense, the earlier claim's
// stands. Those of the claims in `sent_back` give way to all the rest, and to later ones in
// `rulings`.
pub fn settle(
  books: Books,
  requests: [Request],
  rulings: Map<Int, Ruling>,
  sent_back: [Int] = [],
) -> List<Outcome> {
  claim result.size == requests.size
  claim every i, outcome in result { identical(outcome.request, requests[i]) }
  claim keeps_rules(result, books)
  claim terminates

  // A claim gets exactly its ruling, or else nothing.
  claim every outcome in result { is_ruling_or_nothing(outcome, rulings) }

  // A ruling counts for nothing only if counting it would break one of the rules.
  claim every at, outcome in result {
    if outcome.standing != :decided and rulings.get(outcome.request.id) is some(ruling) {
      not has_room(result, at, ruling, books)
    }
  }

  spec saved = requests.map(it => as_saved(it, rulings, sent_back))
  claim if have_own_ids(requests) { keeps_unopposed(result, saved, books) }

  // Unless some claim is over its limit or sent back, the queue's order alone says which stand.
  spec in_order = settle_in_order(books, requests, rulings, [])
  claim if sent_back.is_empty() and not in_order.any(it => is_over_limit(it, books, in_order)) {
    identical(result, in_order)
  }

  // A ruling that was withdrawn may fit after all, if what put it over its limit has gone too.
  var outcomes = settle_within_limits(books, requests, rulings, sent_back)
  loop {
    decreases outcomes.count(it => it.standing == :lapsed)

    // Putting a ruling back never costs another its place.
    invariant keeps_rules(outcomes, books)

    invariant if sent_back.is_empty()
        and not in_order.any(it => is_over_limit(it, books, in_order)) {
      identical(outcomes, in_order)
    }

    (at, restored) = find_room(outcomes, rulings, books) else return outcomes
    prove not follows(outcomes[at], rulings, books, outcomes[..at])
    outcomes[at] = restored
  }
}

// A credit that a claim cites has to come off costs that no other claim holds, and those aren't
// known until the whole queue is settled.
fn settle_within_limits(
  books: Books,
  requests: [Request],
  rulings: Map<Int, Ruling>,
  sent_back: [Int],
) -> List<Outcome> {
  spec saved = requests.map(it => as_saved(it, rulings, sent_back))
  claim if have_own_ids(requests) { keeps_unopposed(result, saved, books) }
  claim result.size == requests.size and keeps_rules(result, books)
  claim every i, it in result {
    identical(it.request, requests[i]) and is_ruling_or_nothing(it, rulings)
  }

  spec in_order = settle_in_order(books, requests, rulings, [])
  claim if sent_back.is_empty() and not in_order.any(it => is_over_limit(it, books, in_order)) {
    identical(result, in_order)
  }

  var withdrawn: List<Int> = sent_back
  loop {
    decreases count_left(requests, withdrawn)
    invariant if have_own_ids(requests) {
      every it in saved {
        if it.standing == :decided and fits(it, books, saved) { not withdrawn.has(it.request.id) }
      }
    }

    invariant if sent_back.is_empty()
        and not in_order.any(it => is_over_limit(it, books, in_order)) {
      withdrawn.is_empty()
    }

    outcomes = settle_in_order(books, requests, rulings, withdrawn)

    prove every it in saved {
      if fits(it, books, saved) { fits(it, books, outcomes) }
    } by {
      fits_beside_less(it, books, outcomes, saved)
    }

    prove every at, it in saved {
      if have_own_ids(requests) and it.standing == :decided and fits(it, books, saved) {
        identical(outcomes[at], it)
      }
    } by {
      stands_if_it_fits(it, at, outcomes, rulings, books)
    }

    over = outcomes.first_where(it => is_over_limit(it, books, outcomes)) else return outcomes
    spec before = withdrawn
    prove any it in requests { it.id == over.request.id and not before.has(it.id) }
    withdrawn.push(over.request.id)
    proof fewer_are_left(requests, before, withdrawn)
  }
}

// The latest lapsed ruling that could count, with its place in the queue.
fn find_room(queue: [Outcome], rulings: Map<Int, Ruling>, books: Books) -> (Int, Outcome)? {
  proved require keeps_rules(queue, books)
  proved require every it in queue { is_ruling_or_nothing(it, rulings) }
  claim if result is some((at, restored)) {
    0 <= at < queue.size
      and queue[at].standing == :lapsed
      and restored.standing == :decided
      and identical(restored.request, queue[at].request)
      and is_ruling_or_nothing(restored, rulings)
      and fits_alone(restored.add_backs, restored.request, books, queue)
      and keeps_rules(queue.with_item_at(at, restored), books)
  } else {
    every at, it in queue {
      if it.standing != :decided and rulings.get(it.request.id) is some(ruling) {
        not has_room(queue, at, ruling, books)
      }
    }
  }

  for at in lapsed_latest_first(queue, rulings) {
    request = queue[at].request
    ruling = rulings.get(request.id) else continue
    if is_room_for(ruling, at, queue, books) {
      return (at, Outcome { request, standing: :decided, add_backs: ruling })
    }
  }

  none
}

// Returns places in the queue.
fn lapsed_latest_first(queue: [Outcome], rulings: Map<Int, Ruling>) -> List<Int> {
  claim every at: Int {
    result.has(at) == (0 <= at < queue.size and queue[at].standing == :lapsed)
  }

  ids = rulings.keys()
  lapsed = List.filled_by(queue.size, at => at).filter(at => queue[at].standing == :lapsed)
  lapsed.sorted_by(at => -(ids.find(queue[at].request.id) else 0))
}

fn is_room_for(ruling: Ruling, at: Int, queue: [Outcome], books: Books) -> Bool {
  proved require 0 <= at < queue.size
    and queue[at].add_backs.is_empty()
    and keeps_rules(queue, books)
  claim result == has_room(queue, at, ruling, books)
  claim if result { fits_alone(ruling, queue[at].request, books, queue) }

  request = queue[at].request
  var tried: List<Outcome> = queue
  tried[at] = Outcome { request, standing: :decided, add_backs: ruling }
  proof allowance.limit_falls(request, books, [], others_than(request.id, tried))
  prove if is_each_added_once(tried) {
    every reference, _ in ruling { not is_taken(reference, queue) }
  }

  if not can_stand(ruling, request, books, queue) { return false }
  prove is_each_added_once(tried)
  prove every it in tried { is_backed(it, books) }
  not tried.any(it => is_over_limit(it, books, tried))
}

fn is_over_limit(outcome: Outcome, books: Books, queue: [Outcome]) -> Bool {
  claim result == not is_within_limit(outcome, books, queue)
  claim not (result and outcome.add_backs.is_empty())

  if outcome.allowed() == 0 { return false }
  others = queue.filter(other => other.request.id != outcome.request.id)
  outcome.allowed() > ceiling(outcome.request, books, others)
    or leans_on_shared_cost(outcome.add_backs, outcome.request, books, others.map(it => it.request))
}

pub spec fn is_ruling_or_nothing(outcome: Outcome, rulings: Map<Int, Ruling>) -> Bool {
  if outcome.standing == :decided {
    rulings.get(outcome.request.id) is some(ruling) and identical(outcome.add_backs, ruling)
  } else {
    outcome.add_backs.is_empty()
      and (outcome.standing == :lapsed) == rulings.has(outcome.request.id)
  }
}

// The rulings of the claims whose ids are in `withdrawn` lapse in any case.
fn settle_in_order(
  books: Books,
  requests: [Request],
  rulings: Map<Int, Ruling>,
  withdrawn: [Int],
) -> List<Outcome> {
  claim result.size == requests.size and is_each_added_once(result)
  claim every outcome in result {
    is_backed(outcome, books) and is_ruling_or_nothing(outcome, rulings)
  }

  claim every i, outcome in result { identical(outcome.request, requests[i]) }
  claim every it in result {
    if withdrawn.has(it.request.id) { it.add_backs.is_empty() }
  }

  claim every i, outcome in result {
    withdrawn.has(outcome.request.id) or follows(outcome, rulings, books, result[..i])
  }

  var outcomes = List<Outcome>()
  for request in requests {
    if withdrawn.has(request.id) and rulings.has(request.id) {
      outcomes.push(Outcome { request, standing: :lapsed, add_backs: Map() })
    } else {
      outcomes.push(judge(books, request, rulings, outcomes))
    }
  }

  outcomes
}

// A claim gets exactly its ruling if that can stand, and otherwise nothing.
spec fn follows(
  outcome: Outcome,
  rulings: Map<Int, Ruling>,
  books: Books,
  earlier: [Outcome],
) -> Bool {
  if rulings.get(outcome.request.id) is some(ruling)
      and fits_alone(ruling, outcome.request, books, earlier) {
    outcome.standing == :decided and identical(outcome.add_backs, ruling)
  } else {
    outcome.standing != :decided and outcome.add_backs.is_empty()
  }
}

fn judge(books: Books, request: Request, rulings: Map<Int, Ruling>, earlier: [Outcome]) -> Outcome {
  ruling = rulings.get(request.id)
    else return Outcome { request, standing: :open, add_backs: Map() }
  if can_stand(ruling, request, books, earlier) {
    Outcome { request, standing: :decided, add_backs: ruling }
  } else {
    Outcome { request, standing: :lapsed, add_backs: Map() }
  }
}

// This leaves out what the `others` do to the claim's limit.
spec fn fits_alone(ruling: Ruling, request: Request, books: Books, others: [Outcome]) -> Bool {
  is_backed(Outcome { request, standing: :decided, add_backs: ruling }, books)
    and exact_total(ruling) <= limit(request, books, [])
    and every reference, _ in ruling { not is_taken(reference, others) }
}

fn can_stand(ruling: Ruling, request: Request, books: Books, others: [Outcome]) -> Bool {
  claim result == fits_alone(ruling, request, books, others)

  if ruling.is_empty() { return true }
  if total(ruling) > ceiling(request, books, []) { return false }
  ruling.all((reference, amount) => {
    request.references.has(reference)
      and amount <= books.booked(reference)
      and not is_taken(reference, others)
  })
}

pub fn is_taken(reference: Str, outcomes: [Outcome]) -> Bool {
  outcomes.any(outcome => outcome.add_backs.has(reference))
}
