part of review

// Only the ruling under `id` has changed, and those that had lapsed have been sent back.
spec fn is_one_decision(
  was: Review,
  now: Review,
  id: Int,
  ruling: Ruling,
  before: [Outcome],
) -> Bool {
  identical(now.requests, was.requests)
    and identical(now.rulings.get(id) else Map(), ruling)
    and (every other: Int {
      other == id or identical(now.rulings.get(other), was.rulings.get(other))
    })
    and every other: Int {
      now.sent_back.has(other)
        == (other != id and any it in before { it.request.id == other and it.standing == :lapsed })
    }
}

spec fn is_queue_of(queue: [Outcome], review: Review, books: Books) -> Bool {
  requests = itemize(review.requests, books.bills)
  queue.size == requests.size and every at, it in queue {
    identical(it.request, requests[at]) and is_ruling_or_nothing(it, review.rulings)
  }
}

// Once the lapsed rulings are sent back, the new one meets only those that it was checked against.
proof fn one_decision(
  was: Review,
  now: Review,
  id: Int,
  ruling: Ruling,
  before: [Outcome],
  after: [Outcome],
  books: Books,
) {
  spec saved =
    itemize(now.requests, books.bills).map(it => as_saved(it, now.rulings, now.sent_back))

  require is_one_decision(was, now, id, ruling, before)
  require is_queue_of(before, was, books) and is_queue_of(after, now, books)
  require keeps_rules(before, books)
  require if have_own_ids(now.requests) { keeps_unopposed(after, saved, books) }
  require every reference, _ in ruling { not is_taken(reference, others_than(id, before)) }

  claim if have_own_ids(now.requests) and now.rulings.has(id) {
    every it in after {
      if it.request.id == id
          and fits(
            Outcome { request: it.request, standing: :decided, add_backs: ruling },
            books,
            before,
          ) {
        it.standing == :decided and identical(it.add_backs, ruling)
      }
    }
  }

  claim if have_own_ids(now.requests) {
    every at, it in before {
      if it.request.id != id and it.standing == :decided {
        identical(after[at], it) or is_displaced(it, id, ruling, before, books)
      }
    }
  }

  if not have_own_ids(now.requests) { return }
  changed = with_ruling(before, id, ruling)
  prove every at, it in before {
    if it.request.id != id {
      if it.standing == :decided {
        identical(saved[at], it)
      } else {
        saved[at].add_backs.is_empty()
      }
    }
  }

  prove holds_no_more(saved, before, id)
  prove every at, it in saved {
    if it.request.id == id and it.standing == :decided and fits(it, books, before) {
      after[at].standing == :decided
    }
  } by {
    fits_beside_less(it, books, saved, before)
  }

  prove every at, it in after {
    if now.rulings.has(id) and it.request.id == id {
      identical(saved[at], Outcome { request: it.request, standing: :decided, add_backs: ruling })
    }
  }

  prove every it in before { holds_no_more(saved, changed, it.request.id) }
  prove every at, it in before {
    if it.request.id != id
        and it.standing == :decided
        and not is_displaced(it, id, ruling, before, books) {
      identical(after[at], it)
    }
  } by {
    still_fits(at, id, ruling, before, books)
    fits_beside_less(it, books, saved, changed)
    prove after[at].standing == :decided
  }
}

proof fn still_fits(at: Int, id: Int, ruling: Ruling, queue: [Outcome], books: Books) {
  require 0 <= at < queue.size and queue[at].request.id != id and keeps_rules(queue, books)
  require every reference, _ in ruling { not is_taken(reference, others_than(id, queue)) }
  claim fits(queue[at], books, with_ruling(queue, id, ruling))
    or is_displaced(queue[at], id, ruling, queue, books)

  outcome = queue[at]
  request = outcome.request
  changed = with_ruling(queue, id, ruling)
  (before, after) = (others_than(request.id, queue), others_than(request.id, changed))
  prove every reference: Text {
    if is_taken(reference, after) { ruling.has(reference) or is_taken(reference, before) }
  } by {
    if changed.find_where(it => it.request.id != request.id and it.add_backs.has(reference))
        is some(other) {
      prove ruling.has(reference)
        or (queue[other].request.id != request.id and queue[other].add_backs.has(reference))
    }
  }

  prove every reference, _ in outcome.add_backs { is_taken(reference, others_than(id, queue)) }
  prove every reference, _ in outcome.add_backs { not is_taken(reference, before) }
  settlement.same_others(request.id, queue, changed)
  if every reference in request.references { not ruling.has(reference) } {
    limit_falls(request, books, after, before)
  } else if not bears_credit(request, books, after) {
    limit_without_credits(outcome, books, after)
  }
}
