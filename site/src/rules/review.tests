// Makes generated decisions on generated books, where claims share costs and cite a credit.
import ./fixtures { books_of, dollars, entry, request }

type Which = Int where 0 <= it <= 2
type Dollars = Int where 1 <= it <= 9

// Each claim has a cost of its own, and may cite the other two's, and the one credit.
data Claim { cost: Dollars, cites_next: Bool, cites_last: Bool, cites_credit: Bool }
data Deal { first: Claim, second: Claim, third: Claim, credit: Dollars }

type Choice = most | part(Dollars) | refuse | reopen
data Decision { which: Which, choice: Choice }

fn Deal.claims(self) -> List<Claim> { [@first, @second, @third] }

fn Deal.cited(self, id: Int) -> List<Int> {
  mine = @claims()[id]
  var cited: List<Int> = [id]
  if mine.cites_next { cited.push((id + 1) % 3) }
  if mine.cites_last { cited.push((id + 2) % 3) }
  cited
}

// `held` has what each claim adds back.
fn Deal.limit(self, id: Int, held: [Ruling]) -> Money {
  var total = if @claims()[id].cites_credit { -@credit } else { 0 }
  for cost in @cited(id) {
    is_free = [0, 1, 2].all(other => other == id or not held[other].has("AP-{cost}"))
    if is_free { total += @claims()[cost].cost }
  }

  dollars(max(total, 0))
}

fn Deal.open(self) -> (Review, Books) {
  costs = List.filled_by(3, id => entry("AP-{id}", "2025-02-01", dollars(@claims()[id].cost)))
  books = books_of(costs + [entry("CR", "2025-05-01", dollars(-@credit))])
  requests = List.filled_by(3, id => {
    var references = @cited(id).map(cost => "AP-{cost}")
    if @claims()[id].cites_credit { references.push("CR") }
    request(id, 99, references)
  })

  terms = Terms { company: "", reported: 0, multiple: 1, year_end: books.year_end, currency: :usd }
  (Review { terms, requests }, books)
}

// Returns the amount that was allowed, if any.
fn decide(edit review: Review, decision: Decision, deal: Deal, books: Books) -> Money? {
  most = deal.limit(decision.which, review.outcomes(books).map(it => it.add_backs))
  amount: Money? = match decision.choice {
    :most => most
    :part(count) => min(dollars(count), most)
    :refuse => 0
    :reopen => none
  }

  if amount is some(allowed) {
    review.allow(decision.which, allowed, books)
  } else {
    review.reopen(decision.which, books)
  }

  amount
}

// Returns how many decisions were sent back by another.
fn check_decisions(deal: Deal, decisions: [Decision]) -> Int {
  var (review, books) = deal.open()
  var displaced = 0
  for decision in decisions {
    before = review.outcomes(books)
    var held = before.map(it => it.add_backs)
    amount = decide(edit review, decision, deal, books)

    after = review.outcomes(books)
    expect after[decision.which].standing == if amount is none { :open } else { :decided }
    expect after[decision.which].allowed() == (amount else 0)

    held[decision.which] = after[decision.which].add_backs
    for id, was in before {
      if id == decision.which or was.standing == :lapsed { continue }
      if was.allowed() <= deal.limit(id, held) {
        expect after[id] == was
      } else if after[id] != was {
        expect after[id].standing == :lapsed
        displaced += 1
      }
    }

    counted = after.map(it => it.add_backs)
    expect [0, 1, 2].all(id => after[id].allowed() <= deal.limit(id, counted))
  }

  displaced
}

test "a decision stands, and undoes only those that it puts over their limits" (
  deal: Deal,
  decisions: List<Decision>,
) {
  _ = check_decisions(deal, decisions)
}

test "that holds for any four decisions on a deal where one claim can send another back" {
  set_time_limit(120s)

  // The first claim's own cost bears its credit, and the third can take that cost.
  deal = Deal {
    first: Claim { cost: 3, cites_next: true, cites_last: false, cites_credit: true },
    second: Claim { cost: 9, cites_next: false, cites_last: false, cites_credit: false },
    third: Claim { cost: 5, cites_next: true, cites_last: false, cites_credit: true },
    credit: 3,
  }

  choices: List<Choice> = [:most, :part(7), :reopen]
  all = [0, 1, 2].flat_map(which => choices.map(choice => Decision { which, choice }))
  var displaced = 0
  for code in 0..all.size.pow(4) {
    decisions = List.filled_by(4, at => all[code / all.size.pow(at) % all.size])
    displaced += check_decisions(deal, decisions)
  }

  expect displaced > 0
}

// Reopening any claim while the books have none of the costs sends every allowance back.
test "of decisions that have all lapsed, one stays out only for those that were made since" (
  deal: Deal,
  decisions: List<Decision>,
) {
  var (review, books) = deal.open()
  var latest_first = List<Int>()
  for decision in decisions {
    _ = decide(edit review, decision, deal, books)
    latest_first.retain(id => id != decision.which)
    if decision.choice != :reopen { latest_first.insert(0, decision.which) }
  }

  review.reopen(-1, books_of([]))
  var held: List<Ruling> = [Map(), Map(), Map()]
  for id in latest_first {
    var tried = copy held
    tried[id] = review.rulings[id]
    is_free = tried[id].all((cost, _) => held.all(ruling => not ruling.has(cost)))
    if is_free and [0, 1, 2].all(it => settlement.total(tried[it]) <= deal.limit(it, tried)) {
      held = tried
    }
  }

  expect review.outcomes(books).map(it => it.add_backs) == held
}

test "an amount that's above the limit, or below zero, changes nothing" (deal: Deal, which: Which) {
  var (review, books) = deal.open()
  for amount in [deal.limit(which, [Map(), Map(), Map()]) + 0.01, -0.01] {
    review.allow(which, amount, books)
    expect review.rulings.is_empty()
  }
}
