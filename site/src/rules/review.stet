// Everything about a deal but its ledger: the terms, the seller's claims and the analyst's work.
import json { Json }
import time { YearMonth }
import ./allowance {
  limit, limit_falls, limit_without_credits, exact_move_deduction, requests_of, spread,
}
import ./books { Books }
import ./money { Amount, Money, Multiple }
import ./requests { Request, have_own_ids, itemize }
import ./settlement {
  Outcome, Ruling, as_saved, exact_total, fits, fits_beside_less, holds_no_more,
  is_ruling_or_nothing, is_taken, is_within_limit, keeps_rules, keeps_unopposed, others_than,
  settle,
}

part proofs/review

pub type Currency = usd | eur | gbp | cad | aud | chf | inr
pub Currency is Json

pub data Terms {
  company: Text,
  reported: Amount,
  multiple: Multiple,
  year_end: YearMonth,
  currency: Currency,
}

pub Terms is Json

// The maps are keyed by the claims' ids.
pub data Review {
  terms: Terms,
  // These are as they were written, so that a bill's lines follow the ledger if that's replaced.
  requests: List<Request>,
  // These are in the order that they were made.
  rulings: Map<Int, Ruling> = Map(),
  notes: Map<Int, Text> = Map(),
  // The references of the evidence that the analyst has judged to be unrelated.
  set_aside: Map<Int, Set<Text>> = Map(),
  // The claims whose rulings had lapsed when the last decision was made. If one of those comes to
  // fit the books again, it mustn't take an expense from a decision that was made without it.
  sent_back: List<Int> = [],
}

pub Review is Json

pub fn Review.outcomes(self, books: Books) -> List<Outcome> {
  settle(books, itemize(@requests, books.bills), @rulings, @sent_back)
}

// Does nothing if the books can't bear the amount.
pub fn Review.allow(edit self, id: Int, amount: Money, books: Books) {
  spec before = (old self).outcomes(books)
  spec is_fair = any it in before {
    it.request.id == id and 0 <= amount <= limit(it.request, books, others_than(id, before))
  }

  claim identical(self, Review { ..old self, rulings: @rulings, sent_back: @sent_back })
  claim every other: Int {
    other == id or identical(@rulings.get(other), (old @rulings).get(other))
  }

  claim is_fair or identical(self, old self)

  // A fair decision stands for its exact amount.
  claim if is_fair and have_own_ids(@requests) {
    every it in @outcomes(books) {
      if it.request.id == id {
        it.standing == :decided and exact_total(it.add_backs) == amount
      }
    }
  }

  // Every other decision still stands, unless this one takes an expense that bore its credit.
  claim if is_fair and have_own_ids(@requests) {
    every at, it in before {
      if it.request.id != id and it.standing == :decided {
        identical(@outcomes(books)[at], it) or is_displaced(it, id, @rulings[id], before, books)
      }
    }
  }

  queue = @outcomes(books)
  request = queue.first_where(it => it.request.id == id)?.request else return
  ruling = spread(amount, request, books, queue.filter(it => it.request.id != id)) else return

  prove fits(Outcome { request, standing: :decided, add_backs: ruling }, books, queue)
  @rulings.retain((other, _) => other != id)
  @rulings[id] = ruling
  @sent_back = lapsed_except(id, queue)
  proof one_decision(old self, self, id, @rulings[id], queue, @outcomes(books), books)
}

pub fn Review.reopen(edit self, id: Int, books: Books) {
  claim not @rulings.has(id)

  // Every other decision still stands.
  claim if have_own_ids(@requests) {
    every at, it in (old self).outcomes(books) {
      if it.request.id != id and it.standing == :decided { identical(@outcomes(books)[at], it) }
    }
  }

  queue = @outcomes(books)
  @sent_back = lapsed_except(id, queue)
  @rulings.retain((other, _) => other != id)
  proof one_decision(old self, self, id, Map(), queue, @outcomes(books), books)
}

// The one way in which a new ruling can undo a decision: the claim cites a credit or bears a
// move's, cites an expense that the ruling takes, and is over its limit without that expense.
spec fn is_displaced(
  outcome: Outcome,
  id: Int,
  ruling: Ruling,
  queue: [Outcome],
  books: Books,
) -> Bool {
  references = outcome.request.references
  bears_credit(
    outcome.request,
    books,
    others_than(outcome.request.id, with_ruling(queue, id, ruling)),
  )
    and (any reference in references { ruling.has(reference) })
    and not is_within_limit(outcome, books, with_ruling(queue, id, ruling))
}

spec fn bears_credit(request: Request, books: Books, others: [Outcome]) -> Bool {
  exact_move_deduction(request, books, requests_of(others)) > 0
    or any reference in request.references { books.priced_amount(reference) < 0 }
}

spec fn with_ruling(queue: [Outcome], id: Int, ruling: Ruling) -> [Outcome] {
  queue.map(it => if it.request.id == id {
    Outcome { request: it.request, standing: :decided, add_backs: ruling }
  } else {
    it
  })
}

fn lapsed_except(id: Int, queue: [Outcome]) -> List<Int> {
  claim every other: Int {
    result.has(other)
      == (other != id and any it in queue { it.request.id == other and it.standing == :lapsed })
  }

  queue.filter(it => it.standing == :lapsed and it.request.id != id).map(it => it.request.id)
}

pub fn Review.next_id(self) -> Int {
  claim every request in @requests { request.id != result }

  (@requests.map(request => request.id).max() else 0) + 1
}

// Replaces the claim that has this id, or else adds it to the end of the queue.
pub fn Review.put(edit self, request: Request) {
  claim if have_own_ids(old @requests) { have_own_ids(@requests) }

  if @requests.find_where(other => other.id == request.id) is some(at) {
    @requests[at] = request
  } else {
    @requests.push(request)
  }
}

// Its id may be used again, so nothing can be left under it.
pub fn Review.remove(edit self, id: Int) {
  claim if have_own_ids(old @requests) { have_own_ids(@requests) }
  claim not (@rulings.has(id) or @notes.has(id) or @set_aside.has(id) or @sent_back.has(id))

  @requests.retain(request => request.id != id)
  @rulings.retain((other, _) => other != id)
  @notes.swap_remove(id)
  @set_aside.swap_remove(id)
  @sent_back.retain(other => other != id)
}

pub fn Review.count_as_evidence(edit self, id: Int, references: [Text], is_counted: Bool) {
  edit set_aside = @set_aside.get_or_insert(id, Set())
  for reference in references {
    if is_counted { set_aside.swap_remove(reference) } else { set_aside.add(reference) }
  }
}
