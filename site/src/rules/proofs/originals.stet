part of originals

spec fn are_candidates(lines: [Line], amount: Money, books: Books) -> Bool {
  is_by_date(lines) and every it in lines {
    books.lines.has(it) and books.is_priced(it.entry) and it.entry.amount == amount
  }
}

spec fn is_by_date(lines: [Line]) -> Bool {
  every later in 0..lines.size {
    every earlier in 0..later { lines[earlier].entry.date <= lines[later].entry.date }
  }
}

proof fn finds_latest_original(credit: Line, cost: Line, candidates: Candidates, books: Books) {
  require is_latest_original(credit.entry, cost.entry, books)
  require candidates.get((cost.heading.account, Money(cost.entry.amount))) is some(lines)
    and lines.has(cost)
    and are_candidates(lines, cost.entry.amount, books)

  claim latest_original(credit, candidates) == cost.entry

  prove cost.shares_account(credit)
  prove cost.heading.account == credit.heading.account
}
