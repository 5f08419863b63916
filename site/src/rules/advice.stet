// Works down from what the seller asked to what the evidence supports. The ceiling on the way binds
// the analyst, and the rest is only advice.
import ./allowance
import ./books { Books }
import ./evidence { Evidence, Reversal }
import ./history { sum_counted }
import ./money { Money }
import ./requests { Request }
import ./settlement { Outcome }

pub data Advice {
  // The part of the claim that the priced year's books don't hold.
  unbooked: Money,
  // The part that's been added back under other claims.
  taken: Money,
  ceiling: Money,
  // How much lower the ceiling would be if the claim cited the originals that it leaves out.
  off_original: Money,
  // The reversals that came off what the claim cites beyond its amount, and so cost it nothing.
  absorbed: Money,
  reversed: Money,
  // How much of a usual year the profit already bears, and what the rest takes off the claim. Both
  // leave out routine spending.
  borne: Money,
  recurring: Money,
  // Any more that comes off when routine spending is counted too.
  below_usual: Money,
  supported: Money,
}

// `usual` is what similar costs come to in a usual year, without those in `routine`.
pub fn advise(
  request: Request,
  evidence: Evidence,
  usual: Money,
  usual_with_routine: Money,
  set_aside: Set<Text>,
  routine: Set<Text>,
  books: Books,
  others: [Outcome],
) -> Advice {
  claim result.ceiling == allowance.limit(request, books, others)
  claim result.ceiling == request.asked - result.unbooked - result.taken
  claim result.supported
    == result.ceiling
      - result.off_original
      - result.reversed
      - result.recurring
      - result.below_usual
  claim 0 <= result.supported <= result.ceiling <= request.asked

  // Following the advice never takes a usual year's cost out of the profit, or adds back money
  // that came back. That's so both with routine spending and without it.
  spec counted = evidence.neighbors.filter(it => not set_aside.has(it.entry.reference))
  spec released = advisory_sum(evidence.early_credits, set_aside)
  spec similar_with_routine = counted.sum(it => evidence.left_of(it.entry, books))
  spec similar = counted
    .filter(it => not routine.has(it.entry.reference))
    .sum(it => evidence.left_of(it.entry, books))
  spec unclaimed_with_routine = max(similar_with_routine - released, 0)
  spec unclaimed = max(similar - released, 0)
  spec returned = advisory_sum(evidence.reversals, set_aside)
  spec left = allowance.worth(evidence.traced, books, others) - max(returned, 0) - result.supported
  claim result.supported == 0 or (left >= 0 and unclaimed + left >= usual)
  claim result.supported == 0 or unclaimed_with_routine + left >= usual_with_routine

  // The seller loses no more than that takes.
  claim result.supported == result.ceiling
    or left <= 0
    or unclaimed + left <= usual
    or unclaimed_with_routine + left <= usual_with_routine

  in_books = allowance.ceiling_if_unheld(request, books, others)
  ceiling = allowance.ceiling(request, books, others)
  came_back = evidence.reversals.sum(it => it.part_counted(set_aside))
  prove came_back == returned
  unheld = allowance.unheld(evidence.traced, books, others)
  most = unheld.clamp(0, ceiling)
  excess = max(unheld - ceiling, 0)
  absorbed = came_back.clamp(0, excess)
  reversed = (came_back - absorbed).clamp(0, most)

  // The reported profit already bears the usual cost as far as these go, since nobody asks to add
  // them back, unless an early credit has taken them out again.
  (uncited, uncited_routine) =
    sum_counted(evidence.neighbors, set_aside, routine, cost => evidence.left_of(cost, books))
  prove uncited == similar and uncited + uncited_routine == similar_with_routine
  early = evidence.early_credits.sum(it => it.part_counted(set_aside))
  prove early == released
  in_profit = max(uncited - early, 0) + (excess - absorbed)
  recurring = (usual - in_profit).clamp(0, most - reversed)

  // A rise in routine spending mustn't hide a cost, but a fall can mean that some was relabeled.
  in_profit_with_routine = max(uncited + uncited_routine - early, 0) + (excess - absorbed)
  with_routine = (usual_with_routine - in_profit_with_routine).clamp(0, most - reversed)
  below_usual = max(with_routine - recurring, 0)
  Advice {
    unbooked: request.asked - in_books,
    taken: in_books - ceiling,
    ceiling,
    off_original: ceiling - most,
    absorbed,
    reversed,
    borne: min(in_profit, usual),
    recurring,
    below_usual,
    supported: most - reversed - recurring - below_usual,
  }
}

spec fn advisory_sum(credits: [Reversal], set_aside: Set<Text>) -> Money {
  credits.sum(it => if set_aside.has(it.found.entry.reference) { 0 } else { it.split.advisory })
}
