// Searches the books for what bears on a claim.
import time { Date }
import ./books { Books }
import ./credits { add_up_refunds }
import ./ledger { Entry }
import ./likeness { Line, Profile, is_similar }
import ./mentions
import ./money { Money }
import ./moves
import ./originals { TracedQueue }
import ./requests { Request, Split }

// `reason` tells the analyst why the entry was picked.
pub data Match { entry: Entry, reason: Text }

// A listed credit either names a cited cost or is similar. A similar one is `earlier` if it's dated
// before the first cited cost. The other two kinds are the reversals.
pub type CreditKind = naming | later | earlier

pub data CreditMatch { found: Match, kind: CreditKind, split: Split }

// `set_aside` can have a credit that's since been netted, if the books or the claim have changed.
pub fn CreditMatch.part_set_aside(self, set_aside: Set<Text>) -> Money {
  if set_aside.has(@found.entry.reference) { @split.advisory } else { 0 }
}

// What's left of the credit to lower the suggestion.
pub fn CreditMatch.part_counted(self, set_aside: Set<Text>) -> Money {
  @split.advisory - @part_set_aside(set_aside)
}

pub fn CreditMatch.is_wholly_aside(self, set_aside: Set<Text>) -> Bool {
  @part_set_aside(set_aside) == -@found.entry.amount
}

// All of it goes by the claim as it's traced, which also cites any originals that the seller leaves
// out. What the seller really cites is in `Citations`.
pub data Evidence {
  traced: Request,
  traced_entries: List<Entry>,
  // Similar costs in other years.
  recurrences: List<Match>,
  // Similar costs in the priced year, which no claim cites or is traced to.
  neighbors: List<Match>,
  // Credits that may undo the cited costs.
  reversals: List<CreditMatch>,
  // Similar credits of the priced year that come too early for that, but may undo the `neighbors`.
  early_credits: List<CreditMatch>,
  // By each cost's reference, how much of it the claim's own credits paid back.
  refunded_by_own_credits: Map<Text, Money>,
}

// How much of a similar cost the profit bears. The claim's own credits are off its limit in full,
// so they aren't off this too.
pub fn Evidence.left_of(self, cost: Entry, books: Books) -> Money {
  books.booked(cost.reference) + (@refunded_by_own_credits.get(cost.reference) else 0)
}

pub fn Evidence.credit_for(self, entry: Entry) -> CreditMatch? {
  @reversals.first_where(it => it.found.entry == entry)
    else @early_credits.first_where(it => it.found.entry == entry)
}

pub fn Evidence.lists_recurrence(self, entry: Entry) -> Bool {
  @recurrences.any(found => found.entry == entry)
}

pub spec fn Evidence.lists_similar(self, reference: Str) -> Bool {
  any found in @recurrences + @neighbors { found.entry.reference == reference }
}

pub fn gather(request: Request, queue: TracedQueue) -> Evidence {
  // It's just what the claim would get if it cited its originals too.
  claim identical(result, search(originals.trace(request, queue.books), queue))

  search(originals.trace(request, queue.books), queue)
}

// A claim that cites only a move's journal is shown with the costs in other years that are similar
// to its original.
pub proof fn journal_hides_nothing(
  request: Request,
  queue: TracedQueue,
  credit: Line,
  original: Line,
  other: Line,
) {
  spec books = queue.books

  require gather(request, queue) returns _
  require books.lines.has(credit) and books.lines.has(original) and books.lines.has(other)
  require moves.lacks_original(credit.entry, request, books)
  require originals.is_latest_original(credit.entry, original.entry, books)
  require is_other_years_cost(other.entry, books)
  require is_similar(other.entry, request.title, [original.entry])

  claim gather(request, queue).lists_recurrence(other.entry)

  spec traced = originals.trace(request, books)
  prove traced.cites(original.entry)
  prove traced.cited(books).has(original.entry)
  likeness.similar_to_more(other.entry, request.title, original.entry, traced.cited(books))
}

// The evidence on a claim that's been traced.
fn search(request: Request, queue: TracedQueue) -> Evidence {
  spec books = queue.books

  claim identical(result.traced, request) and identical(result.traced_entries, request.cited(books))

  // Every similar cost in another year is found, and nothing else is.
  claim every line in books.lines {
    result.lists_recurrence(line.entry)
      == (is_other_years_cost(line.entry, books)
        and is_cited_or_similar(line.entry, request, books))
  }

  // However it's worded and filed, a payment to the same vendor in another year is never missed.
  claim every line in books.lines {
    every cited in request.cited(books) {
      if is_other_years_cost(line.entry, books)
          and line.entry.vendor == cited.vendor
          and not cited.vendor.is_blank() {
        result.lists_recurrence(line.entry)
      }
    }
  }

  claim every found in result.recurrences { is_other_years_cost(found.entry, books) }

  // A credit that names a cited cost is never missed, whatever its date, its vendor or its account.
  claim every line in books.lines {
    if line.entry.amount < 0 and names_cited_cost(line.entry, request, books) {
      result.reversals.any(it => it.found.entry == line.entry and it.kind == :naming)
    }
  }

  // The only other reversals are the similar credits, from the first cited cost's date on.
  claim every line in books.lines {
    result.reversals.any(it => it.found.entry == line.entry)
      == is_reversal(line.entry, request, books)
  }

  // The priced year's other similar credits are found too, and so no credit is in both lists.
  claim every line in books.lines {
    result.early_credits.any(it => it.found.entry == line.entry)
      == is_early_credit(line.entry, request, books)
  }

  claim every line in books.lines {
    result.neighbors.any(it => it.entry == line.entry)
      == (line.entry.amount > 0
        and books.is_priced(line.entry)
        and is_cited_or_similar(line.entry, request, books)
        and not queue.cites(line.entry))
  }

  // No credit is among the similar costs, and so none is in a group.
  claim every it in result.reversals { not result.lists_similar(it.found.entry.reference) }
  claim every it in result.early_credits { not result.lists_similar(it.found.entry.reference) }

  // A credit that's off the limit as a move doesn't lower the suggestion too.
  claim every it in result.reversals {
    if moves.find(request, queue.requests, books).credits.has(it.found.entry) {
      it.split.advisory == 0
    }
  }

  cited = request.cited(queue.books)
  profile = Profile(request.title, cited)
  similar = queue.books.lines.filter_map(line => match_cost(line, request, profile))
  first_day = cited.filter(entry => entry.amount > 0).map(entry => entry.date).min()
  prove every line in books.lines {
    (first_day is some(day) and day <= line.entry.date)
      == any cost in cited { cost.amount > 0 and cost.date <= line.entry.date }
  }

  prove (first_day is not none) == any cost in cited { cost.amount > 0 }
  move_credits = moves.find(request, queue.requests, queue.books).credit_references()
  credits = queue.books.lines.filter_map(
    line => match_credit(line, request, profile, first_day, move_credits, queue.books)
  )
  prove every it in credits {
    if it.kind == :earlier {
      is_early_credit(it.found.entry, request, books)
    } else {
      is_reversal(it.found.entry, request, books)
    }
  }

  prove every it in similar {
    it.entry.amount > 0 and books.ledger.entries.get(it.entry.reference) == it.entry
  }

  prove every it in credits { books.credits.by_reference.has(it.found.entry.reference) }
  prove every it in similar { not books.credits.by_reference.has(it.entry.reference) }
  Evidence {
    traced: request,
    traced_entries: cited,
    recurrences: similar.filter(it => not queue.books.is_priced(it.entry)),
    neighbors: similar.filter(it => queue.books.is_priced(it.entry) and not queue.cites(it.entry)),
    reversals: credits.filter(it => it.kind != :earlier),
    early_credits: credits.filter(it => it.kind == :earlier),
    refunded_by_own_credits: add_up_refunds(request.own_credits(move_credits, queue.books)),
  }
}

spec fn is_other_years_cost(entry: Entry, books: Books) -> Bool {
  entry.amount > 0 and books.year_of(entry) != books.year_end.year
}

spec fn is_cited_or_similar(entry: Entry, request: Request, books: Books) -> Bool {
  request.cites(entry) or is_similar(entry, request.title, request.cited(books))
}

spec fn is_reversal(entry: Entry, request: Request, books: Books) -> Bool {
  cited = request.cited(books)
  is_late_enough = any cost in cited { cost.amount > 0 and cost.date <= entry.date }
  entry.amount < 0
    and (names_cited_cost(entry, request, books)
      or (is_late_enough and is_similar(entry, request.title, cited)))
}

spec fn is_early_credit(entry: Entry, request: Request, books: Books) -> Bool {
  cited = request.cited(books)
  is_early = (any cost in cited { cost.amount > 0 })
    and not (any cost in cited { cost.amount > 0 and cost.date <= entry.date })
  entry.amount < 0
    and not names_cited_cost(entry, request, books)
    and books.is_priced(entry)
    and is_early
    and is_similar(entry, request.title, cited)
}

spec fn names_cited_cost(credit: Entry, request: Request, books: Books) -> Bool {
  mentions.named_by(credit, books.ledger).any(cost => request.cites(cost))
}

fn match_cost(line: Line, request: Request, profile: Profile) -> Match? {
  claim (result is not none)
    == (line.entry.amount > 0
      and (request.cites(line.entry) or is_similar(line.entry, profile.title, profile.cited)))
  claim if result is some(found) { identical(found.entry, line.entry) }
  claim if line.entry.amount > 0
      and any it in profile.cited { it.vendor == line.entry.vendor and not it.vendor.is_blank() } {
    result is not none
  }

  if line.entry.amount <= 0 { return none }
  if request.cites(line.entry) {
    return Match { entry: line.entry, reason: "Cited by the seller" }
  }

  Match { entry: line.entry, reason: (try profile.likeness(line)).label }
}

// A credit from before the first of the costs can't undo them, unless it says that it does.
fn match_credit(
  line: Line,
  request: Request,
  profile: Profile,
  first_day: Date?,
  move_credits: Set<Text>,
  books: Books,
) -> CreditMatch? {
  proved require books.lines.has(line)
  spec names = names_cited_cost(line.entry, request, books)
  spec is_before = first_day is some(day) and line.entry.date < day
  claim (result is not none)
    == (line.entry.amount < 0
      and (names
        or (first_day is not none
          and (not is_before or books.is_priced(line.entry))
          and is_similar(line.entry, profile.title, profile.cited))))
  claim if result is some(it) {
    identical(it.found.entry, line.entry)
      and (it.kind == :naming) == names
      and (it.kind == :earlier) == (is_before and not names)
      and if move_credits.has(line.entry.reference) { it.split.advisory == 0 }
  }

  entry = line.entry
  credit = try books.credits.by_reference.get(entry.reference)
  (kind, reason) = if credit.named.first_where(cost => request.cites(cost)) is some(cost) {
    (CreditKind.naming, "Names {cost.reference}")
  } else {
    is_earlier = entry.date < (try first_day)
    if is_earlier and not books.is_priced(entry) { return none }
    (if is_earlier { CreditKind.earlier } else { :later }, Text((try profile.likeness(line)).label))
  }

  CreditMatch {
    found: Match { entry, reason },
    kind,
    split: request.split(credit, move_credits.has(entry.reference), books),
  }
}
