part of settlement

// Apart from the claim that has this id, each holds nothing in `less`, or the same as in `more`.
pub spec fn holds_no_more(less: [Outcome], more: [Outcome], id: Int) -> Bool {
  less.size == more.size and every at, it in less {
    identical(it.request, more[at].request)
      and (it.request.id == id
        or it.add_backs.is_empty()
        or identical(it.add_backs, more[at].add_backs))
  }
}

pub proof fn fits_beside_less(outcome: Outcome, books: Books, less: [Outcome], more: [Outcome]) {
  require holds_no_more(less, more, outcome.request.id)
  claim if fits(outcome, books, more) { fits(outcome, books, less) }
  claim if is_within_limit(outcome, books, more) { is_within_limit(outcome, books, less) }

  id = outcome.request.id

  allowance.limit_falls(outcome.request, books, others_than(id, less), others_than(id, more))
  same_others(id, less, more)
}

pub proof fn same_others(id: Int, a: [Outcome], b: [Outcome]) {
  require a.size == b.size and every at, it in a { identical(it.request, b[at].request) }
  claim identical(requests_of(others_than(id, a)), requests_of(others_than(id, b)))

  if a.size > 0 { same_others(id, a[..a.size - 1], b[..b.size - 1]) }
}

proof fn stands_if_it_fits(
  saved: Outcome,
  at: Int,
  queue: [Outcome],
  rulings: Map<Int, Ruling>,
  books: Books,
) {
  require 0 <= at < queue.size and fits(saved, books, queue)
  require every it in queue[..at] { it.request.id != saved.request.id }
  require identical(queue[at].request, saved.request)
    and follows(queue[at], rulings, books, queue[..at])
  require saved.standing == :decided
    and rulings.get(saved.request.id) is some(ruling)
    and identical(ruling, saved.add_backs)
  claim identical(queue[at], saved)

  allowance.limit_falls(saved.request, books, [], others_than(saved.request.id, queue))
}

spec fn count_left(requests: [Request], withdrawn: [Int]) -> Int {
  opaque

  claim result >= 0

  requests.count(it => not withdrawn.has(it.id))
}

proof fn fewer_are_left(requests: [Request], before: [Int], after: [Int]) {
  require every id in before { after.has(id) }
  require any it in requests { after.has(it.id) and not before.has(it.id) }
  claim count_left(requests, after) < count_left(requests, before)
}
