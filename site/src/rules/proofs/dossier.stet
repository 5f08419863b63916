part of dossier

spec fn sets_routine_aside(before: Weights, after: Weights) -> Bool {
  identical(after.routine, before.routine) and every it: Text {
    after.set_aside.has(it) == (before.set_aside.has(it) or before.routine.has(it))
  }
}

// With the routine costs set aside, both usual years are the one that leaves them out.
proof fn same_without_routine(
  evidence: Evidence,
  before: Weights,
  after: Weights,
  books: Books,
  periods: [Period],
) {
  spec first = History(evidence, before, books, periods)
  spec second = History(evidence, after, books, periods)

  require sets_routine_aside(before, after)

  claim second.usual().without_routine == first.usual().without_routine
    and second.usual().with_routine == first.usual().without_routine

  prove second.similar_total == first.similar_total
  prove second.routine_total == 0
}

// With the routine costs set aside, both figures are the one without them, so the lower is no less.
proof fn advice_with_more_aside(
  request: Request,
  evidence: Evidence,
  usual: Spending,
  before: Weights,
  after: Weights,
  books: Books,
  others: [Outcome],
) {
  spec usual_after = Spending { ..usual, with_routine: usual.without_routine }

  require sets_routine_aside(before, after)
  require every it in evidence.reversals { not before.routine.has(it.found.entry.reference) }
  require every it in evidence.early_credits { not before.routine.has(it.found.entry.reference) }

  claim advise(request, evidence, usual, before, books, others).supported
    <= advise(request, evidence, usual_after, after, books, others).supported

  spec counted = evidence.neighbors.filter(it => not before.set_aside.has(it.entry.reference))
  spec counted_after = evidence.neighbors.filter(it => not after.set_aside.has(it.entry.reference))
  spec similar = counted
    .filter(it => not before.routine.has(it.entry.reference))
    .sum(it => evidence.left_of(it.entry, books))
  prove counted_after.sum(it => evidence.left_of(it.entry, books)) == similar
  prove counted_after
      .filter(it => not after.routine.has(it.entry.reference))
      .sum(it => evidence.left_of(it.entry, books))
    == similar

  // No credit is routine, so both kinds count as they did.
  prove advice.advisory_sum(evidence.reversals, after.set_aside)
    == advice.advisory_sum(evidence.reversals, before.set_aside)
  prove advice.advisory_sum(evidence.early_credits, after.set_aside)
    == advice.advisory_sum(evidence.early_credits, before.set_aside)
}
