// All that's known about one claim. The views are given a claim only in this form, so its evidence
// always comes with it.
import ./advice { Advice, advise }
import ./allowance { limit }
import ./books { Books }
import ./bridge { Bridge, Step }
import ./citations { Citations }
import ./evidence { Evidence, gather }
import ./groups { Grouping }
import ./history { History, Period }
import ./inquiry { Inquiry }
import ./ledger { Entry }
import ./money { Amount, Money }
import ./originals { TracedQueue }
import ./requests { Request }
import ./settlement { Outcome, Ruling, others_than }
import ./weights { Spending, Weights }

part proofs/dossier

// Another claim that cites some of the same entries. `held` is those that it has added back.
pub data Overlap { key id: Int, title: Text, shared: List<Text>, held: List<Text> }

// Only `assess` makes one.
pub type Dossier {
  pub readonly key id: Int,
  pub readonly request: Request,
  pub readonly step: Step,
  pub readonly citations: Frozen<Citations>,
  pub readonly evidence: Frozen<Evidence>,
  pub readonly grouping: Frozen<Grouping>,
  pub readonly set_aside: Set<Text>,
  pub readonly history: History,
  pub readonly advice: Advice,
  pub readonly overlaps: List<Overlap>,
}
  claim @id == @request.id and identical(@step.outcome.request, @request)

pub table Verdict | label: Str {
  open            | "To decide"
  lapsed          | "Decide again"
  in_full         | "Allowed"
  in_part         | "Part allowed"
  refused         | "Refused"
}

pub data Assessment { bridge: Bridge, dossiers: List<Dossier> }

pub fn assess(
  inquiry: Inquiry,
  reported: Amount,
  rulings: Map<Int, Ruling>,
  sent_back: [Int],
) -> Assessment {
  spec books = inquiry.search.books.value
  spec requests = inquiry.search.requests

  claim identical(result.bridge, Bridge(reported, books, requests, rulings, sent_back))
  claim result.dossiers.size == requests.size
  claim every at, it in result.dossiers {
    identical(it.request, requests[at]) and identical(it.step, result.bridge.steps[at])
  }

  // All that comes with a claim is its own.
  claim every it in result.dossiers { it.citations.value == Citations(it.request, requests, books) }
  claim every it in result.dossiers {
    it.evidence.value == gather(it.request, TracedQueue(requests, books))
  }

  claim every it in result.dossiers {
    it.grouping.value == Grouping(it.request, it.evidence.value, books)
  }

  claim every it in result.dossiers { identical(it.set_aside, inquiry.set_aside_for(it.id)) }
  claim every it in result.dossiers {
    it.history == History(it.evidence.value, it.weights(), books, inquiry.search.periods)
  }

  claim every it in result.dossiers {
    it.advice.ceiling == limit(it.request, books, others_than(it.id, result.bridge.outcomes()))
  }

  claim every it in result.dossiers {
    it.advice.supported == suggestion(
      it.request,
      it.evidence.value,
      it.weights(),
      books,
      inquiry.search.periods,
      others_than(it.id, result.bridge.outcomes()),
    )
  }

  claim every it in result.dossiers {
    are_overlaps_of(it.overlaps, it.request, result.bridge.outcomes())
  }

  search = inquiry.search
  bridge = Bridge(reported, search.books.value, search.requests, rulings, sent_back)
  dossiers = List.filled_by(bridge.steps.size, at => dossier_at(at, inquiry, bridge))
  Assessment { bridge, dossiers }
}

fn dossier_at(at: Int, inquiry: Inquiry, bridge: Bridge) -> Dossier {
  step = bridge.steps[at]
  request = step.outcome.request
  (evidence, history) = (inquiry.search.evidence[at], inquiry.histories[at])
  grouping = inquiry.search.groupings[at]
  set_aside = inquiry.set_aside_for(request.id)
  others = bridge.outcomes_except(request.id)
  books = inquiry.search.books
  Dossier {
    id: request.id,
    request,
    step,
    citations: inquiry.search.citations[at],
    evidence,
    grouping,
    set_aside,
    history,
    advice: advise(
      request,
      evidence.value,
      history.usual(),
      grouping.weights(set_aside),
      books.value,
      others,
    ),
    overlaps: find_overlaps(request, bridge.outcomes()),
  }
}

// A claim's suggestion, from its evidence on. The page keeps the stages of this apart.
fn suggestion(
  request: Request,
  evidence: Evidence,
  weights: Weights,
  books: Books,
  periods: [Period],
  others: [Outcome],
) -> Money {
  usual = History(evidence, weights, books, periods).usual()
  advise(request, evidence, usual, weights, books, others).supported
}

// Routine spending never lifts a suggestion above what it would be with every routine cost set
// aside.
pub proof fn routine_lifts_nothing(
  request: Request,
  queue: TracedQueue,
  set_aside: Set<Text>,
  more_aside: Set<Text>,
  periods: [Period],
  others: [Outcome],
) {
  spec books = queue.books
  spec evidence = gather(request, queue)
  spec routine = Grouping(request, evidence, books).routine
  spec (before, after) =
    (Weights { set_aside, routine }, Weights { set_aside: more_aside, routine })

  require gather(request, queue) returns _
  require Grouping(request, evidence, books) returns _
  require suggestion(request, evidence, before, books, periods, others) returns _
  require suggestion(request, evidence, after, books, periods, others) returns _
  require every it: Text { more_aside.has(it) == (set_aside.has(it) or routine.has(it)) }

  claim suggestion(request, evidence, before, books, periods, others)
    <= suggestion(request, evidence, after, books, periods, others)

  prove every it in routine { evidence.lists_similar(it) }
  prove every it in evidence.early_credits { not evidence.lists_similar(it.found.entry.reference) }
  prove every it in evidence.reversals { not routine.has(it.found.entry.reference) }
  prove every it in evidence.early_credits { not routine.has(it.found.entry.reference) }
  same_without_routine(evidence, before, after, books, periods)
  advice_with_more_aside(
    request,
    evidence,
    History(evidence, before, books, periods).usual(),
    before,
    after,
    books,
    others,
  )
}

// They're just the other claims that cite one of its references.
spec fn are_overlaps_of(overlaps: [Overlap], request: Request, queue: [Outcome]) -> Bool {
  opaque
  (every other in queue {
    if other.request.id != request.id
        and any it in request.references { other.request.references.has(it) } {
      any overlap in overlaps { is_overlap_with(overlap, request, other) }
    }
  })
    and every overlap in overlaps {
      overlap.id != request.id
        and overlap.shared.size > 0
        and any other in queue { is_overlap_with(overlap, request, other) }
    }
}

spec fn is_overlap_with(overlap: Overlap, request: Request, other: Outcome) -> Bool {
  opaque
  overlap.id == other.request.id and overlap.title == other.request.title and every it: Text {
    overlap.shared.has(it) == (request.references.has(it) and other.request.references.has(it))
      and overlap.held.has(it) == (overlap.shared.has(it) and other.add_backs.has(it))
  }
}

fn find_overlaps(request: Request, queue: [Outcome]) -> List<Overlap> {
  claim are_overlaps_of(result, request, queue)

  queue.filter_map(other => find_overlap(request, other))
}

fn find_overlap(request: Request, other: Outcome) -> Overlap? {
  claim (result is not none)
    == (other.request.id != request.id
      and any it in request.references { other.request.references.has(it) })
  claim if result is some(overlap) {
    overlap.id != request.id
      and overlap.shared.size > 0
      and is_overlap_with(overlap, request, other)
  }

  if other.request.id == request.id { return none }
  shared = request.shared_with(other.request)
  if shared.is_empty() { return none }
  held = shared.filter(reference => other.add_backs.has(reference))
  Overlap { id: other.request.id, title: other.request.title, shared, held }
}

pub fn Dossier.weights(self) -> Weights { @grouping.weights(@set_aside) }

pub fn Dossier.allowed(self) -> Money { @step.outcome.allowed() }

// The entries that its costs were moved from, where it doesn't cite them.
pub fn Dossier.uncited_originals(self) -> List<Entry> {
  @evidence.traced_entries.filter(it => not @request.cites(it))
}

pub fn Dossier.verdict(self) -> Verdict {
  match @step.outcome.standing {
    :open => :open
    :lapsed => :lapsed
    :decided if @allowed() == 0 => :refused
    :decided if @allowed() == @request.asked => :in_full
    :decided => :in_part
  }
}
