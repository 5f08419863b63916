// Searches the books for what bears on a claim.
import time { Date }
import ./books { Books }
import ./credits { Credit, part_for, refunded_by }
import ./ledger { Entry }
import ./likeness { Line, Profile, is_similar }
import ./mentions
import ./money { Money }
import ./moves { Moves }
import ./originals
import ./requests { Request, Split }

// `reason` tells the analyst why the entry was picked.
pub data Match { entry: Entry, reason: Text }

pub data Reversal { found: Match, names_cited_cost: Bool, split: Split }

// `set_aside` can have a credit that's since been netted, if the books or the claim have changed.
pub fn Reversal.part_set_aside(self, set_aside: Set<Text>) -> Money {
  if set_aside.has(@found.entry.reference) { @split.advisory } else { 0 }
}

// What's left of the credit to lower the suggestion.
pub fn Reversal.part_counted(self, set_aside: Set<Text>) -> Money {
  @split.advisory - @part_set_aside(set_aside)
}

pub fn Reversal.is_wholly_aside(self, set_aside: Set<Text>) -> Bool {
  @part_set_aside(set_aside) == -@found.entry.amount
}

pub data Evidence {
  cited: List<Entry>,
  // The claim as it's tested, with any originals that it leaves out, and the entries that it then
  // cites. All the lists go by these.
  traced: Request,
  tested: List<Entry>,
  // The cited references that aren't in the ledger.
  missing: List<Text>,
  // Similar costs in other years.
  recurrences: List<Match>,
  // Similar costs in the priced year, which no claim cites or is traced to.
  neighbors: List<Match>,
  // Credits that may undo the cited costs.
  reversals: List<Reversal>,
  // Similar credits of the priced year that come too early for that, but may undo the `neighbors`.
  early_credits: List<Reversal>,
  // Those that come off the limit, which goes by what's really cited.
  moves: Moves,
  // What was taken off each cost by the credits that come off this claim's limit in full.
  off_limit_too: Map<Text, Money>,
}

// How much of a similar cost the profit bears. A credit that's off the limit isn't off this too.
pub fn Evidence.left_of(self, cost: Entry, books: Books) -> Money {
  books.booked(cost.reference) + (@off_limit_too.get(cost.reference) else 0)
}

pub fn Evidence.credit_for(self, entry: Entry) -> Reversal? {
  @reversals.first_where(it => it.found.entry == entry)
    else @early_credits.first_where(it => it.found.entry == entry)
}

pub fn Evidence.lists_recurrence(self, entry: Entry) -> Bool {
  @recurrences.any(found => found.entry == entry)
}

pub spec fn Evidence.lists_similar(self, reference: Str) -> Bool {
  any found in @recurrences + @neighbors { found.entry.reference == reference }
}

// `queue` is all the seller's claims, including this one, and `claimed` is their traced references.
pub fn gather(request: Request, queue: [Request], claimed: Set<Text>, books: Books) -> Evidence {
  // It's just what the claim would get if it cited its originals too, but for these two fields.
  claim identical(result.cited, request.cited(books))
  claim identical(result.moves, moves.find(request, queue, books))
  claim identical(result, Evidence {
    ..search(originals.trace(request, books), queue, claimed, books),
    cited: result.cited,
    moves: result.moves,
  })

  Evidence {
    ..search(originals.trace(request, books), queue, claimed, books),
    cited: request.cited(books),
    moves: moves.find(request, queue, books),
  }
}

// A claim that cites only a move's journal is shown with the costs in other years that are similar
// to its original.
pub proof fn journal_hides_nothing(
  request: Request,
  queue: [Request],
  claimed: Set<Text>,
  books: Books,
  credit: Line,
  original: Line,
  other: Line,
) {
  require gather(request, queue, claimed, books) returns _
  require books.lines.has(credit) and books.lines.has(original) and books.lines.has(other)
  require moves.lacks_original(credit.entry, request, books)
  require originals.is_latest_original(credit.entry, original.entry, books)
  require is_other_years_cost(other.entry, books)
  require is_similar(other.entry, request.title, [original.entry])

  claim gather(request, queue, claimed, books).lists_recurrence(other.entry)

  spec traced = originals.trace(request, books)
  prove traced.cites(original.entry)
  prove traced.cited(books).has(original.entry)
  likeness.similar_to_more(other.entry, request.title, original.entry, traced.cited(books))
}

// The evidence on a claim that's been traced.
fn search(request: Request, queue: [Request], claimed: Set<Text>, books: Books) -> Evidence {
  claim identical(result.traced, request) and identical(result.tested, request.cited(books))

  // Every similar cost in another year is found, and nothing else is.
  claim every line in books.lines {
    result.lists_recurrence(line.entry)
      == (is_other_years_cost(line.entry, books)
        and is_cited_or_similar(line.entry, request, books))
  }

  // However it's worded and filed, a payment to the same vendor in another year is never missed.
  claim every line in books.lines {
    every cited in request.cited(books) {
      if is_other_years_cost(line.entry, books)
          and line.entry.vendor == cited.vendor
          and not cited.vendor.is_blank() {
        result.lists_recurrence(line.entry)
      }
    }
  }

  claim every found in result.recurrences { is_other_years_cost(found.entry, books) }

  // A credit that names a cited cost is never missed, whatever its date, its vendor or its account.
  claim every line in books.lines {
    if line.entry.amount < 0 and names_cited_cost(line.entry, request, books) {
      result.reversals.any(it => it.found.entry == line.entry and it.names_cited_cost)
    }
  }

  // The only other reversals are the similar credits, from the first cited cost's date on.
  claim every line in books.lines {
    result.reversals.any(it => it.found.entry == line.entry)
      == is_reversal(line.entry, request, books)
  }

  // The priced year's other similar credits are found too, and so no credit is in both lists.
  claim every line in books.lines {
    result.early_credits.any(it => it.found.entry == line.entry)
      == is_early_credit(line.entry, request, books)
  }

  claim every line in books.lines {
    result.neighbors.any(it => it.entry == line.entry)
      == (line.entry.amount > 0
        and books.is_priced(line.entry)
        and is_cited_or_similar(line.entry, request, books)
        and not claimed.has(line.entry.reference))
  }

  // No credit is among the similar costs, and so none is in a group.
  claim every it in result.reversals { not result.lists_similar(it.found.entry.reference) }
  claim every it in result.early_credits { not result.lists_similar(it.found.entry.reference) }

  // A credit that's off the limit as a move doesn't lower the suggestion too.
  claim identical(result.moves, moves.find(request, queue, books))
  claim every it in result.reversals {
    if result.moves.credits.has(it.found.entry) { it.split.advisory == 0 }
  }

  cited = request.cited(books)
  profile = Profile(request.title, cited)
  similar = books.lines.filter_map(line => match_cost(line, request, profile))
  first_day = cited.filter(entry => entry.amount > 0).map(entry => entry.date).min()
  prove every line in books.lines {
    (first_day is some(day) and day <= line.entry.date)
      == any cost in cited { cost.amount > 0 and cost.date <= line.entry.date }
  }

  prove (first_day is not none) == any cost in cited { cost.amount > 0 }
  own_moves = moves.find(request, queue, books)
  move_credits = own_moves.credit_references()
  reversals = books.lines.filter_map(
    line => match_credit(line, request, profile, first_day, move_credits, books)
  )
  prove every it in reversals { is_reversal(it.found.entry, request, books) }
  early_credits = books.lines.filter_map(
    line => match_early_credit(line, request, profile, first_day, move_credits, books)
  )
  prove every it in early_credits { is_early_credit(it.found.entry, request, books) }
  prove every it in similar {
    it.entry.amount > 0 and books.ledger.entries.get(it.entry.reference) == it.entry
  }

  prove every it in reversals { books.credits.by_reference.has(it.found.entry.reference) }
  prove every it in early_credits { books.credits.by_reference.has(it.found.entry.reference) }
  prove every it in similar { not books.credits.by_reference.has(it.entry.reference) }
  Evidence {
    missing: request.references.keys().filter(reference => not books.ledger.entries.has(reference)),
    recurrences: similar.filter(found => not books.is_priced(found.entry)),
    neighbors: similar.filter(
      found => books.is_priced(found.entry) and not claimed.has(found.entry.reference)
    ),
    reversals,
    early_credits,
    off_limit_too: refunds_off_limit(request, move_credits, books),
    moves: own_moves,
    traced: request,
    tested: cited,
    cited,
  }
}

// `move_credits` has the credits that come off the claim as moves.
fn credits_off_limit(request: Request, move_credits: Set<Text>, books: Books) -> List<Credit> {
  books.credits.by_reference
    .filter((reference, _) => request.references.has(reference) or move_credits.has(reference))
    .values()
}

fn refunds_off_limit(request: Request, move_credits: Set<Text>, books: Books) -> Map<Text, Money> {
  claim every cost: Text {
    (result.get(cost) else 0) == refunded_by(credits_off_limit(request, move_credits, books), cost)
  }

  var by_cost = Map<Text, Money>()
  credits = credits_off_limit(request, move_credits, books)
  for at, credit in credits {
    invariant every cost: Text {
      (by_cost.get(cost) else 0) == refunded_by(credits[..at], cost)
    }

    for i, refund in credit.refunds {
      invariant every cost: Text {
        (by_cost.get(cost) else 0)
          == refunded_by(credits[..at], cost) + part_for(cost, credit.refunds[..i])
      }

      by_cost.get_or_insert(refund.cost, 0) += refund.amount
    }
  }

  by_cost
}

spec fn is_other_years_cost(entry: Entry, books: Books) -> Bool {
  entry.amount > 0 and books.year_of(entry) != books.year_end.year
}

spec fn is_cited_or_similar(entry: Entry, request: Request, books: Books) -> Bool {
  request.cites(entry) or is_similar(entry, request.title, request.cited(books))
}

spec fn is_reversal(entry: Entry, request: Request, books: Books) -> Bool {
  cited = request.cited(books)
  is_late_enough = any cost in cited { cost.amount > 0 and cost.date <= entry.date }
  entry.amount < 0
    and (names_cited_cost(entry, request, books)
      or (is_late_enough and is_similar(entry, request.title, cited)))
}

spec fn is_early_credit(entry: Entry, request: Request, books: Books) -> Bool {
  cited = request.cited(books)
  is_early = (any cost in cited { cost.amount > 0 })
    and not (any cost in cited { cost.amount > 0 and cost.date <= entry.date })
  entry.amount < 0
    and not names_cited_cost(entry, request, books)
    and books.is_priced(entry)
    and is_early
    and is_similar(entry, request.title, cited)
}

spec fn names_cited_cost(credit: Entry, request: Request, books: Books) -> Bool {
  mentions.named_by(credit, books.ledger).any(cost => request.cites(cost))
}

fn match_cost(line: Line, request: Request, profile: Profile) -> Match? {
  claim (result is not none)
    == (line.entry.amount > 0
      and (request.cites(line.entry) or is_similar(line.entry, profile.title, profile.cited)))
  claim if result is some(found) { identical(found.entry, line.entry) }
  claim if line.entry.amount > 0
      and any it in profile.cited { it.vendor == line.entry.vendor and not it.vendor.is_blank() } {
    result is not none
  }

  if line.entry.amount <= 0 { return none }
  if request.cites(line.entry) {
    return Match { entry: line.entry, reason: "Cited by the seller" }
  }

  Match { entry: line.entry, reason: (try profile.likeness(line)).label }
}

// A credit from before the first of the costs can't undo them, unless it says that it does.
fn match_credit(
  line: Line,
  request: Request,
  profile: Profile,
  first_day: Date?,
  move_credits: Set<Text>,
  books: Books,
) -> Reversal? {
  proved require books.lines.has(line)
  spec names = names_cited_cost(line.entry, request, books)
  claim (result is not none)
    == (line.entry.amount < 0
      and (names
        or (first_day is some(day)
          and day <= line.entry.date
          and is_similar(line.entry, profile.title, profile.cited))))
  claim if result is some(it) {
    identical(it.found.entry, line.entry)
      and it.names_cited_cost == names
      and if move_credits.has(line.entry.reference) { it.split.advisory == 0 }
  }

  entry = line.entry
  credit = try books.credits.by_reference.get(entry.reference)
  named = credit.named.first_where(cost => request.cites(cost))
  reason: Text = if named is some(cost) {
    "Names {cost.reference}"
  } else {
    if entry.date < (try first_day) { return none }
    (try profile.likeness(line)).label
  }

  Reversal {
    found: Match { entry, reason },
    names_cited_cost: named is not none,
    split: request.split(credit, move_credits.has(entry.reference), books),
  }
}

fn match_early_credit(
  line: Line,
  request: Request,
  profile: Profile,
  first_day: Date?,
  move_credits: Set<Text>,
  books: Books,
) -> Reversal? {
  proved require books.lines.has(line)
  spec names = names_cited_cost(line.entry, request, books)
  claim (result is not none)
    == (line.entry.amount < 0
      and books.is_priced(line.entry)
      and first_day is some(day)
      and line.entry.date < day
      and not names
      and is_similar(line.entry, profile.title, profile.cited))
  claim if result is some(it) { identical(it.found.entry, line.entry) }

  entry = line.entry
  if entry.amount >= 0 or not books.is_priced(entry) or entry.date >= (try first_day) {
    return none
  }

  credit = books.credits.by_reference[entry.reference]
  if credit.named.any(cost => request.cites(cost)) { return none }
  Reversal {
    found: Match { entry, reason: (try profile.likeness(line)).label },
    names_cited_cost: false,
    split: request.split(credit, move_credits.has(entry.reference), books),
  }
}
