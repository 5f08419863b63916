part of dossier

// With the routine costs set aside, both usual years are the one that leaves them out.
proof fn same_without_routine(
  evidence: Evidence,
  set_aside: Set<Text>,
  more_aside: Set<Text>,
  routine: Set<Text>,
  books: Books,
  periods: [Period],
) {
  spec before = History(evidence, set_aside, routine, books, periods)
  spec after = History(evidence, more_aside, routine, books, periods)

  require every it: Text { more_aside.has(it) == (set_aside.has(it) or routine.has(it)) }

  claim after.usual() == before.usual() and after.usual_with_routine() == before.usual()

  prove after.similar_total == before.similar_total
  prove after.routine_total == 0
}

proof fn advice_with_more_aside(
  request: Request,
  evidence: Evidence,
  usual: Money,
  usual_with_routine: Money,
  set_aside: Set<Text>,
  more_aside: Set<Text>,
  routine: Set<Text>,
  books: Books,
  others: [Outcome],
) {
  require every it: Text { more_aside.has(it) == (set_aside.has(it) or routine.has(it)) }
  require every it in evidence.reversals { not routine.has(it.found.entry.reference) }
  require every it in evidence.early_credits { not routine.has(it.found.entry.reference) }

  claim advise(
    request, evidence, usual, usual_with_routine, set_aside, routine, books, others,
  ).supported
    <= advise(request, evidence, usual, usual, more_aside, routine, books, others).supported
}
