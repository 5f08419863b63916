// Works down from what the seller asked to what the evidence supports. The ceiling on the way binds
// the analyst, and the rest is only advice.
import ./allowance
import ./books { Books }
import ./evidence { Evidence }
import ./history { sum_counted }
import ./money { Money }
import ./requests { Request }
import ./settlement { Outcome }

pub data Advice {
  // The part of the claim that the priced year's books don't hold.
  unbooked: Money,
  // The part that's been added back under other claims.
  taken: Money,
  ceiling: Money,
  reversed: Money,
  recurring: Money,
  supported: Money,
}

// `usual` is what similar costs come to in a usual year.
pub fn advise(
  request: Request,
  evidence: Evidence,
  usual: Money,
  set_aside: Set<Text>,
  books: Books,
  others: [Outcome],
) -> Advice {
  claim result.ceiling == allowance.limit(request, books, others)
  claim result.ceiling == request.asked - result.unbooked - result.taken
  claim result.supported == result.ceiling - result.reversed - result.recurring
  claim 0 <= result.supported <= result.ceiling <= request.asked

  // Following the advice never takes a usual year's cost out of the profit, or adds back money
  // that came back.
  spec unclaimed = evidence.neighbors
    .filter(it => not set_aside.has(it.entry.reference))
    .sum(it => books.booked(it.entry.reference))
  spec returned = evidence.reversals
    .filter(it => not set_aside.has(it.found.entry.reference))
    .sum(it => it.split.advisory)
  spec left = allowance.worth(request, books, others) - max(returned, 0) - result.supported
  claim result.supported == 0 or (left >= 0 and unclaimed + left >= usual)

  // The seller loses no more than that takes.
  claim result.supported == result.ceiling or left <= 0 or unclaimed + left <= usual

  in_books = allowance.ceiling(request, books, [])
  ceiling = allowance.ceiling(request, books, others)
  came_back = evidence.reversals.sum(it => it.split.advisory - it.part_set_aside(set_aside))
  reversed = came_back.clamp(0, ceiling)
  unexplained = usual - left_in_profit(request, evidence, set_aside, books, others)
  recurring = unexplained.clamp(0, ceiling - reversed)
  Advice {
    unbooked: request.asked - in_books,
    taken: in_books - ceiling,
    ceiling,
    reversed,
    recurring,
    supported: ceiling - reversed - recurring,
  }
}

// The priced year's similar costs that nobody asks to add back. As far as they go, the reported
// profit already bears the usual cost.
fn left_in_profit(
  request: Request,
  evidence: Evidence,
  set_aside: Set<Text>,
  books: Books,
  others: [Outcome],
) -> Money {
  unclaimed = sum_counted(evidence.neighbors, set_aside, cost => books.booked(cost.reference))
  beyond_asked = max(allowance.unheld(request, books, others) - request.asked, 0)
  unclaimed + beyond_asked
}
