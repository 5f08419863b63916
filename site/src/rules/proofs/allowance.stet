part of allowance

// A cited credit is let off only what has come off the cited costs, so it can't raise the limit.
proof fn worth_is_within_ledger(request: Request, books: Books, others: [Outcome]) {
  claim worth(request, books, others)
    <= request.references.keys().sum(it => books.priced_amount(it))

  references = request.references.keys()
  credits = books.credits.by_reference.values()
  cited_costs_bear_cited_credits(request, credits)
  prove every it in references {
    request.already_off(it, books) <= off_cited_by(it, request, credits)
  }

  prove references.sum(it => request.already_off(it, books))
    <= references.sum(it => books.credits.taken_off(it))
  prove every it in references {
    worth_of(it, request, books, others)
      <= books.priced_amount(it) + request.already_off(it, books) - books.credits.taken_off(it)
  }

  prove worth(request, books, others) <= references.sum(
    it => books.priced_amount(it) + request.already_off(it, books) - books.credits.taken_off(it)
  )
}

spec fn off_cited_by(reference: Str, request: Request, credits: [Credit]) -> Money {
  credits.sum(it => if it.entry.reference == reference { request.off_cited(it.refunds) } else { 0 })
}

// What the cited credits took off the cited costs is part of all that came off those costs.
proof fn cited_costs_bear_cited_credits(request: Request, credits: [Credit]) {
  spec references = request.references.keys()
  claim references.sum(it => off_cited_by(it, request, credits))
    <= references.sum(it => refunded_by(credits, it))

  if credits.last() is some(last) {
    earlier = credits[..credits.size - 1]
    off = request.off_cited(last.refunds)
    cited_costs_bear_cited_credits(request, earlier)
    parts_add_up(request, last.refunds)
    is_cited_once(request, last.entry.reference, off)
    prove off >= 0

    prove references.sum(it => refunded_by(credits, it))
      == references.sum(it => refunded_by(earlier, it))
        + references.sum(it => part_for(it, last.refunds))

    prove references.sum(it => off_cited_by(it, request, credits))
      == references.sum(it => off_cited_by(it, request, earlier))
        + references.sum(it => if last.entry.reference == it { off } else { 0 })
  }
}

proof fn parts_add_up(request: Request, refunds: [Refund]) {
  claim request.references.keys().sum(it => part_for(it, refunds)) == request.off_cited(refunds)

  if refunds.last() is some(last) { parts_add_up(request, refunds[..refunds.size - 1]) }
}

proof fn is_cited_once(request: Request, reference: Str, amount: Money) {
  claim request.references.keys().sum(it => if reference == it { amount } else { 0 })
    == if request.references.has(reference) { amount } else { 0 }
}

proof fn each_is_once(request: Request, others: [Outcome], references: [Text]) {
  spec free = request.references.keys().filter(reference => not is_taken(reference, others))

  require is_permutation(references, free)

  claim every at, it in references { not references[..at].has(it) }

  prove every it in references { request.references.keys().count_of(it) <= 1 }
  prove every it in references { free.count_of(it) <= 1 }
  prove every it in references { references.count_of(it) <= 1 }
  prove every at, it in references { not references[..at].has(it) } by {
    count_of_concat(references[..at], references[at..], it)
    prove references[at..].count_of(it) >= 1
  }
}

spec fn added_for(reference: Str, entries: [MapEntry<Text, Positive>]) -> Money {
  entries.sum(it => if it.key == reference { Money(it.value) } else { 0 })
}

proof fn added_once(reference: Text, entries: [MapEntry<Text, Positive>]) {
  require every i in 0..entries.size {
    every j in 0..i { entries[i].key != entries[j].key }
  }

  claim added_for(reference, entries) == 0 or any it in entries {
    it.key == reference and added_for(reference, entries) == it.value
  }

  if entries.size > 0 { added_once(reference, entries[..entries.size - 1]) }
}

proof fn total_by_reference(request: Request, entries: [MapEntry<Text, Positive>]) {
  spec references = request.references.keys()

  require every it in entries { request.references.has(it.key) }

  claim entries.sum(it => Money(it.value)) == references.sum(it => added_for(it, entries))

  if entries.last() is some(last) {
    earlier = entries[..entries.size - 1]
    total_by_reference(request, earlier)
    is_cited_once(request, last.key, last.value)
  }
}

// The more that other claims hold, the lower a limit is.
pub proof fn limit_falls(request: Request, books: Books, fewer: [Outcome], more: [Outcome]) {
  require every reference in request.references {
    not is_taken(reference, fewer) or is_taken(reference, more)
  }

  claim limit(request, books, more) <= limit(request, books, fewer)

  prove every it in request.references.keys() {
    worth_of(it, request, books, more) <= worth_of(it, request, books, fewer)
  }
}

// A claim that cites no credit has room for whatever it holds, whichever other costs are taken.
pub proof fn limit_without_credits(outcome: Outcome, books: Books, others: [Outcome]) {
  require is_backed(outcome, books)
  require every reference in outcome.request.references { books.priced_amount(reference) >= 0 }
  require every reference, _ in outcome.add_backs { not is_taken(reference, others) }
  claim exact_total(outcome.add_backs) <= limit(outcome.request, books, others)

  (request, entries) = (outcome.request, outcome.add_backs.entry_list())
  total_by_reference(request, entries)
  prove every it in request.references.keys() {
    added_for(it, entries) <= worth_of(it, request, books, others)
  } by {
    added_once(it, entries)
  }
}
