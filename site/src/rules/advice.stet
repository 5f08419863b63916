// Works down from what the seller asked to what the evidence supports. The ceiling on the way binds
// the analyst, and the rest is only advice.
import ./allowance
import ./books { Books }
import ./evidence { Evidence, CreditMatch }
import ./money { Money }
import ./requests { Request }
import ./settlement { Outcome }
import ./weights { Spending, Weights }

pub data Advice {
  // The part of the claim that the priced year's books don't hold.
  unbooked: Money,
  // The part that's been added back under other claims.
  taken: Money,
  ceiling: Money,
  // How much lower the ceiling would be if the claim cited the originals that it leaves out.
  off_original: Money,
  // The reversals that came off what the claim cites beyond its amount, and so cost it nothing.
  absorbed: Money,
  reversed: Money,
  // How much of a usual year the profit already bears, and what the rest takes off the claim. Both
  // leave out routine spending.
  borne: Money,
  recurring: Money,
  // Any more that comes off when routine spending is counted too.
  below_usual: Money,
  supported: Money,
}

// `usual` is what similar costs come to in a usual year.
pub fn advise(
  request: Request,
  evidence: Evidence,
  usual: Spending,
  weights: Weights,
  books: Books,
  others: [Outcome],
) -> Advice {
  claim result.ceiling == allowance.limit(request, books, others)
  claim result.ceiling == request.asked - result.unbooked - result.taken
  claim result.supported
    == result.ceiling
      - result.off_original
      - result.reversed
      - result.recurring
      - result.below_usual
  claim 0 <= result.supported <= result.ceiling <= request.asked

  // Following the advice never takes a usual year's cost out of the profit, or adds back money
  // that came back. That's so both with routine spending and without it.
  spec counted = evidence.neighbors.filter(it => not weights.set_aside.has(it.entry.reference))
  spec released = advisory_sum(evidence.early_credits, weights.set_aside)
  spec similar_with_routine = counted.sum(it => evidence.left_of(it.entry, books))
  spec similar = counted
    .filter(it => not weights.routine.has(it.entry.reference))
    .sum(it => evidence.left_of(it.entry, books))
  spec unclaimed_with_routine = max(similar_with_routine - released, 0)
  spec unclaimed = max(similar - released, 0)
  spec returned = advisory_sum(evidence.reversals, weights.set_aside)
  spec left = allowance.worth(evidence.traced, books, others) - max(returned, 0) - result.supported
  claim result.supported == 0 or (left >= 0 and unclaimed + left >= usual.without_routine)
  claim result.supported == 0 or unclaimed_with_routine + left >= usual.with_routine

  // The seller loses no more than that takes.
  claim result.supported == result.ceiling
    or left <= 0
    or unclaimed + left <= usual.without_routine
    or unclaimed_with_routine + left <= usual.with_routine

  in_books = allowance.ceiling_if_unheld(request, books, others)
  ceiling = allowance.ceiling(request, books, others)
  unheld = allowance.unheld(evidence.traced, books, others)
  most = unheld.clamp(0, ceiling)

  // The reversals come off the excess first.
  came_back = evidence.reversals.sum(it => it.part_counted(weights.set_aside))
  prove came_back == returned
  excess = max(unheld - ceiling, 0)
  absorbed = came_back.clamp(0, excess)
  reversed = (came_back - absorbed).clamp(0, most)
  remainder = Remainder {
    if_one_time: most - reversed,
    excess: excess - absorbed,
    early_credits: evidence.early_credits.sum(it => it.part_counted(weights.set_aside)),
  }

  // The suggestion is the lower of two figures. A rise in routine spending mustn't hide a cost, but
  // a fall can mean that some was relabeled.
  uncited = weights.add_up(evidence.neighbors, cost => evidence.left_of(cost, books))
  prove remainder.early_credits == released
  prove uncited.without_routine == similar and uncited.with_routine == similar_with_routine
  without_routine = remainder.figure(usual.without_routine, uncited.without_routine)
  with_routine = remainder.figure(usual.with_routine, uncited.with_routine)
  supported = min(without_routine.supported, with_routine.supported)
  Advice {
    unbooked: request.asked - in_books,
    taken: in_books - ceiling,
    ceiling,
    off_original: ceiling - most,
    absorbed,
    reversed,
    borne: without_routine.borne,
    recurring: remainder.if_one_time - without_routine.supported,
    below_usual: without_routine.supported - supported,
    supported,
  }
}

// What the reversals leave of a claim and of its excess, and what counts of its earlier credits.
// Routine spending changes none of these.
data Remainder { if_one_time: Money, excess: Money, early_credits: Money }

// How much of a usual year the profit bears, and what's left of the claim once the rest is off it.
data Figure { borne: Money, supported: Money }

// The reported profit still has the `uncited` similar costs and the excess in it, since nobody asks
// to add them back, unless an earlier credit has taken those costs out again.
fn Remainder.figure(self, usual: Money, uncited: Money) -> Figure {
  borne = min(max(uncited - @early_credits, 0) + @excess, usual)
  Figure { borne, supported: max(@if_one_time - (usual - borne), 0) }
}

pub spec fn advisory_sum(credits: [CreditMatch], set_aside: Set<Text>) -> Money {
  credits.sum(it => if set_aside.has(it.found.entry.reference) { 0 } else { it.split.advisory })
}
