part of allowance

// A cited credit is let off only what has come off the cited costs, so it can't raise the limit.
// That leaves room for what any one other credit, `extra`, took off those costs.
proof fn worth_is_within_ledger(request: Request, books: Books, others: [Outcome], extra: Str) {
  spec off_by_extra = if request.references.has(extra) {
    0
  } else {
    request.already_off(extra, books)
  }

  claim worth(request, books, others)
      + exact_move_deduction(request, books, requests_of(others))
      + off_by_extra
    <= request.references.keys().sum(it => books.priced_amount(it))
  claim off_by_extra >= 0

  references = request.references.keys()
  credits = books.credits.by_reference.values()
  cited_costs_bear_cited_credits(request, credits, extra)
  prove request.already_off(extra, books) <= off_cited_by(extra, request, credits)
  prove every it in references {
    request.already_off(it, books) <= off_cited_by(it, request, credits)
  }

  prove references.sum(it => request.already_off(it, books)) + off_by_extra
    <= references.sum(it => books.credits.taken_off(it))
  prove every it in references {
    worth_of(it, request, books, others)
      <= books.priced_amount(it) + request.already_off(it, books) - books.credits.taken_off(it)
  }

  prove references.sum(it => worth_of(it, request, books, others)) <= references.sum(
    it => books.priced_amount(it) + request.already_off(it, books) - books.credits.taken_off(it)
  )
}

spec fn off_cited_by(reference: Str, request: Request, credits: [Credit]) -> Money {
  credits.sum(it => if it.entry.reference == reference { request.off_cited(it.refunds) } else { 0 })
}

// What the cited credits took off the cited costs is part of all that came off those costs.
proof fn cited_costs_bear_cited_credits(request: Request, credits: [Credit], extra: Str) {
  spec references = request.references.keys()
  claim references.sum(it => off_cited_by(it, request, credits))
      + (if request.references.has(extra) { 0 } else { off_cited_by(extra, request, credits) })
    <= references.sum(it => refunded_by(credits, it))

  if credits.last() is some(last) {
    earlier = credits[..credits.size - 1]
    off = request.off_cited(last.refunds)
    cited_costs_bear_cited_credits(request, earlier, extra)
    parts_add_up(request, last.refunds)
    is_cited_once(request, last.entry.reference, off)
    prove off >= 0

    prove references.sum(it => refunded_by(credits, it))
      == references.sum(it => refunded_by(earlier, it))
        + references.sum(it => part_for(it, last.refunds))

    prove references.sum(it => off_cited_by(it, request, credits))
      == references.sum(it => off_cited_by(it, request, earlier))
        + references.sum(it => if last.entry.reference == it { off } else { 0 })
  }
}

proof fn parts_add_up(request: Request, refunds: [Refund]) {
  claim request.references.keys().sum(it => part_for(it, refunds)) == request.off_cited(refunds)

  if refunds.last() is some(last) { parts_add_up(request, refunds[..refunds.size - 1]) }
}

proof fn is_cited_once(request: Request, reference: Str, amount: Money) {
  claim request.references.keys().sum(it => if reference == it { amount } else { 0 })
    == if request.references.has(reference) { amount } else { 0 }
}

proof fn deduction_has_credit(credit: Entry, request: Request, books: Books, others: [Request]) {
  require books.ledger.entries.get(credit.reference) == credit
    and comes_off(credit, request, others, books)
  claim exact_move_deduction(request, books, others) >= still_to_come_off(credit, request, books)

  prove books.lines.map(line => line.entry).has(credit)
  prove every line in books.lines {
    deduction_for_credit(line.entry, request, books, others) >= 0
  }
}

proof fn sum_of_rest(request: Request, a: Entry, b: Entry, books: Books) {
  spec references = request.references.keys()
  spec (of_a, of_b) = (books.priced_amount(a.reference), books.priced_amount(b.reference))

  require a.reference != b.reference

  claim references
      .filter(it => it != a.reference and it != b.reference)
      .sum(it => books.priced_amount(it))
    == references.sum(it => books.priced_amount(it))
      - (if request.cites(a) { of_a } else { 0 })
      - (if request.cites(b) { of_b } else { 0 })

  is_cited_once(request, a.reference, of_a)
  is_cited_once(request, b.reference, of_b)
}

proof fn each_is_once(request: Request, others: [Outcome], references: [Text]) {
  spec free = request.references.keys().filter(reference => not is_taken(reference, others))

  require is_permutation(references, free)

  claim every at, it in references { not references[..at].has(it) }

  prove every it in references { request.references.keys().count_of(it) <= 1 }
  prove every it in references { free.count_of(it) <= 1 }
  prove every it in references { references.count_of(it) <= 1 }
  prove every at, it in references { not references[..at].has(it) } by {
    count_of_concat(references[..at], references[at..], it)
    prove references[at..].count_of(it) >= 1
  }
}

// What's booked for those of the references that are originals, or that the ruling holds.
spec fn booked_in_use(
  references: [Text],
  originals: Map<Text, Entry>,
  ruling: Ruling,
  books: Books,
) -> Money {
  references.sum(it => if originals.has(it) or ruling.has(it) { books.booked(it) } else { 0 })
}

proof fn use_grows(
  references: [Text],
  originals: Map<Text, Entry>,
  before: Ruling,
  after: Ruling,
  books: Books,
) {
  require every it, _ in before { after.has(it) }
  claim booked_in_use(references, originals, before, books)
    <= booked_in_use(references, originals, after, books)
}

proof fn use_is_own(
  references: [Text],
  originals: Map<Text, Entry>,
  ruling: Ruling,
  request: Request,
  books: Books,
  others: [Outcome],
  rest: [Request],
) {
  spec cited = request.references.keys()

  require is_permutation(references, cited.filter(it => not is_taken(it, others)))
  require every it: Text {
    originals.has(it) == is_cited_original(it, request, rest, books)
  }

  claim booked_in_use(references, originals, ruling, books)
    <= own_references(ruling, request, books, rest).sum(it => books.exact_booked(it))
}

spec fn added_for(reference: Str, entries: [MapEntry<Text, Positive>]) -> Money {
  entries.sum(it => if it.key == reference { Money(it.value) } else { 0 })
}

proof fn added_once(reference: Text, entries: [MapEntry<Text, Positive>]) {
  require every i in 0..entries.size {
    every j in 0..i { entries[i].key != entries[j].key }
  }

  claim added_for(reference, entries) == 0 or any it in entries {
    it.key == reference and added_for(reference, entries) == it.value
  }

  if entries.size > 0 { added_once(reference, entries[..entries.size - 1]) }
}

proof fn total_by_reference(request: Request, entries: [MapEntry<Text, Positive>]) {
  spec references = request.references.keys()

  require every it in entries { request.references.has(it.key) }

  claim entries.sum(it => Money(it.value)) == references.sum(it => added_for(it, entries))

  if entries.last() is some(last) {
    earlier = entries[..entries.size - 1]
    total_by_reference(request, earlier)
    is_cited_once(request, last.key, last.value)
  }
}

// The more that other claims hold or cite, the lower a limit is.
pub proof fn limit_falls(request: Request, books: Books, fewer: [Outcome], more: [Outcome]) {
  require every reference in request.references {
    not is_taken(reference, fewer) or is_taken(reference, more)
  }

  require every it in fewer {
    any other in more { identical(other.request, it.request) }
  }

  claim limit(request, books, more) <= limit(request, books, fewer)

  deduction_rises(request, books, requests_of(fewer), requests_of(more))
  prove every it in request.references.keys() {
    worth_of(it, request, books, more) <= worth_of(it, request, books, fewer)
  }
}

proof fn deduction_rises(request: Request, books: Books, fewer: [Request], more: [Request]) {
  require every it in fewer {
    any other in more { identical(other, it) }
  }

  claim exact_move_deduction(request, books, fewer) <= exact_move_deduction(request, books, more)

  prove every line in books.lines {
    deduction_for_credit(line.entry, request, books, fewer)
      <= deduction_for_credit(line.entry, request, books, more)
  }
}

// A claim that bears no credit has room for whatever it holds, whichever other costs are taken.
pub proof fn limit_without_credits(outcome: Outcome, books: Books, others: [Outcome]) {
  require is_backed(outcome, books)
  require every reference in outcome.request.references { books.priced_amount(reference) >= 0 }
  require exact_move_deduction(outcome.request, books, requests_of(others)) == 0
  require every reference, _ in outcome.add_backs { not is_taken(reference, others) }
  claim exact_total(outcome.add_backs) <= limit(outcome.request, books, others)

  (request, entries) = (outcome.request, outcome.add_backs.entry_list())
  total_by_reference(request, entries)
  prove every it in request.references.keys() {
    added_for(it, entries) <= worth_of(it, request, books, others)
  } by {
    added_once(it, entries)
  }
}
