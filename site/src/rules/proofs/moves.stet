part of moves

// The lines are just the costs of the priced year that these claims cite.
spec fn are_priced_costs(lines: [Line], requests: [Request], books: Books) -> Bool {
  (every line in lines {
    books.ledger.entries.get(line.entry.reference) == line.entry
      and line.entry.amount > 0
      and books.is_priced(line.entry)
      and any it in requests { it.cites(line.entry) }
  })
    and every request in requests {
      every reference in request.references {
        if books.ledger.entries.get(reference) is some(cost)
            and cost.amount > 0
            and books.is_priced(cost) {
          any line in lines { line.entry == cost }
        }
      }
    }
}

// The test by which `paired` keeps a line.
spec fn has_partner(line: Line, partners: [Line], link: Link) -> Bool {
  any it in partners {
    it.entry.amount == -line.entry.amount
      and if line.entry.amount < 0 { link.joins(line, it) } else { link.joins(it, line) }
  }
}

// For one credit, a partner among the cited costs is just what `any_cites` asks for. The lemmas for
// `find` and `without_original` rest on this.
proof fn link_follows_rule(
  credit: Line,
  costs: [Line],
  requests: [Request],
  link: Link,
  books: Books,
) {
  require are_priced_costs(costs, requests, books)
  claim any_cites(requests, credit.entry, link, books)
    == (credit.entry.amount < 0
      and books.is_priced(credit.entry)
      and has_partner(credit, costs, link))

  if any_cites(requests, credit.entry, link, books) {
    prove has_partner(credit, costs, link)
  } else if credit.entry.amount < 0 and books.is_priced(credit.entry) {
    prove every cost in costs {
      not (cost.entry.amount == -credit.entry.amount and link.joins(credit, cost))
    }
  }
}

// The credits that `find` is left with, after both its pairings, are just those that come off the
// claim, in the ledger's order.
proof fn pairs_follow_rule(
  request: Request,
  others: [Request],
  own: [Line],
  claimed: [Line],
  books: Books,
) {
  spec of_own = books.offset_credits
    .filter(it => books.is_priced(it.entry))
    .filter(it => has_partner(it, own, :moved_from))

  require are_priced_costs(own, [request], books)
  require of_own.is_empty() or are_priced_costs(claimed, [request] + others, books)

  claim identical(
    of_own.filter(it => has_partner(it, claimed, :moved_to)),
    books.lines.filter(it => comes_off(it.entry, request, others, books)),
  )

  filters_join(
    books.lines,
    it => is_offset_credit(it.entry, books.lines),
    it => books.is_priced(it.entry),
    it => has_partner(it, own, :moved_from),
  )
  filters_join(
    books.lines,
    it => is_offset_credit(it.entry, books.lines) and books.is_priced(it.entry),
    it => has_partner(it, own, :moved_from),
    it => has_partner(it, claimed, :moved_to),
  )
  prove every it in books.lines {
    comes_off(it.entry, request, others, books)
      == (is_offset_credit(it.entry, books.lines)
        and books.is_priced(it.entry)
        and has_partner(it, own, :moved_from)
        and has_partner(it, claimed, :moved_to))
  } by {
    link_follows_rule(it, own, [request], :moved_from, books)
    move_is_offset([request] + others, it.entry, books)
    if not of_own.is_empty() {
      link_follows_rule(it, claimed, [request] + others, :moved_to, books)
    }
  }
}

// Every move's credit is an offset credit, so a search of only those misses no move.
proof fn move_is_offset(requests: [Request], credit: Entry, books: Books) {
  claim if any_cites(requests, credit, :moved_to, books) { is_offset_credit(credit, books.lines) }

  prove every _, entry in books.ledger.entries { books.lines.map(line => line.entry).has(entry) }
}

// One cited original and one cited cost are enough for a move to come off a claim. It lets
// `moved_cost_counts_once` use `comes_off`, which it can't see inside.
pub proof fn cited_move_comes_off(
  request: Request,
  others: [Request],
  original: Entry,
  credit: Entry,
  cost: Entry,
  books: Books,
) {
  require books.ledger.entries.get(original.reference) == original
    and books.ledger.entries.get(cost.reference) == cost
  require is_move(credit, cost, books) and is_original(credit, original, books)
  require request.cites(original) and (request.cites(cost) or any it in others { it.cites(cost) })
  claim comes_off(credit, request, others, books)
}

// Filters in a row are the same as one that makes all their tests. `find` filters in stages, and
// its claim filters once.
proof fn filters_join(
  lines: [Line],
  a: fn(Line) -> Bool,
  b: fn(Line) -> Bool,
  c: fn(Line) -> Bool,
) {
  claim identical(lines.filter(a).filter(b), lines.filter(it => a(it) and b(it)))
  claim identical(
    lines.filter(a).filter(b).filter(c),
    lines.filter(it => a(it) and b(it) and c(it)),
  )

  if lines.size > 0 { filters_join(lines[..lines.size - 1], a, b, c) }
}

// The cited costs that `find` pairs with the moves' credits are just the claim's cited originals.
proof fn originals_follow_rule(
  request: Request,
  others: [Request],
  own: [Line],
  credits: [Line],
  books: Books,
) {
  require are_priced_costs(own, [request], books)
  require identical(credits, books.lines.filter(it => comes_off(it.entry, request, others, books)))
  claim every reference: Text {
    is_cited_original(reference, request, others, books) == any it in own {
      it.entry.reference == reference and has_partner(it, credits, :moved_from)
    }
  }

  prove every it in credits { it.entry.amount < 0 and books.is_priced(it.entry) }
  prove every it in own {
    is_cited_original(it.entry.reference, request, others, books)
      == has_partner(it, credits, :moved_from)
  }

  prove every reference: Text {
    if is_cited_original(reference, request, others, books) {
      any it in own { it.entry.reference == reference }
    }
  }
}

// The credits that `without_original` keeps are just those for which `lacks_original` holds.
// `references` are those of the credits in `with_original`.
proof fn without_original_follows_rule(
  request: Request,
  own: [Line],
  credits: [Line],
  with_original: [Line],
  references: Set<Text>,
  books: Books,
) {
  require are_priced_costs(own, [request], books)
  require identical(
    credits,
    books.offset_credits
      .filter(it => books.is_priced(it.entry))
      .filter(it => has_partner(it, own, :moved_to)),
  )
  require identical(with_original, credits.filter(it => has_partner(it, own, :moved_from)))
  require every reference: Text {
    references.has(reference) == any it in with_original { it.entry.reference == reference }
  }

  claim every it in books.lines {
    if lacks_original(it.entry, request, books) {
      credits.has(it) and not references.has(it.entry.reference)
    }
  }

  claim every it in credits {
    references.has(it.entry.reference)
      or (books.lines.has(it) and lacks_original(it.entry, request, books))
  }

  prove every it in books.lines {
    if lacks_original(it.entry, request, books) {
      credits.has(it) and not references.has(it.entry.reference)
    }
  } by {
    link_follows_rule(it, own, [request], :moved_from, books)
    link_follows_rule(it, own, [request], :moved_to, books)
    move_is_offset([request], it.entry, books)
    prove every other in with_original {
      books.lines.has(other) and has_partner(other, own, :moved_from)
    }

    prove every other in with_original {
      if other.entry.reference == it.entry.reference { other.entry == it.entry }
    }

    prove every other in with_original {
      if other.entry == it.entry { has_partner(it, own, :moved_from) }
    }
  }

  prove every it in credits {
    references.has(it.entry.reference)
      or (books.lines.has(it) and lacks_original(it.entry, request, books))
  } by {
    link_follows_rule(it, own, [request], :moved_from, books)
    link_follows_rule(it, own, [request], :moved_to, books)
  }
}
