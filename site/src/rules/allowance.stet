// How much of a claim can be allowed, and which expenses that amount comes from.
import ./books { Books }
import ./money { Money, Positive }
import ./requests { Request }
import ./settlement { Outcome, Ruling, is_taken }

// The most that can be allowed, given what's been added back for the other claims.
pub fn ceiling(request: Request, books: Books, others: [Outcome]) -> Money {
  claim 0 <= result <= request.asked

  free = free_references(request, others).sum(reference => books.booked(reference))
  (free - request.credits(books)).clamp(0, request.asked)
}

// Spreads an amount over the claim's expenses, or returns none if they can't bear it. Those that
// another claim cites are used last, so that they stay free for it if they can. The credits that
// the claim cites use up the first ones, so that it holds the expenses that its amount rests on.
pub fn spread(amount: Money, request: Request, books: Books, others: [Outcome]) -> Ruling? {
  if amount < 0 or amount > ceiling(request, books, others) { return none }

  var references = free_references(request, others)
  references.sort_by(reference => others.any(other => other.request.references.has(reference)))

  var ruling = Map<Text, Positive>(), left = amount, credits = request.credits(books)
  for reference in references {
    booked = books.booked(reference)
    credited = min(credits, booked)
    credits -= credited
    part = Positive.of(min(left, booked - credited)) else continue
    ruling[reference] = part
    left -= part
  }

  ruling
}

fn free_references(request: Request, others: [Outcome]) -> List<Text> {
  request.references.keys().filter(reference => not is_taken(reference, others))
}
