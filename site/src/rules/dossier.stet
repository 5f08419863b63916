// All that's known about one claim. The views are given a claim only in this form, so its evidence
// always comes with it.
import ./advice { Advice, advise }
import ./books { Books }
import ./bridge { Bridge, Step }
import ./evidence { Evidence }
import ./history { History, Period }
import ./money { Money }
import ./requests { Request }
import ./settlement { Outcome }

// Another claim that cites some of the same entries. `held` is those that it has added back.
pub data Overlap { key id: Int, title: Text, shared: List<Text>, held: List<Text> }

pub data Dossier {
  key id: Int,
  request: Request,
  step: Step,
  evidence: Frozen<Evidence>,
  set_aside: Set<Text>,
  history: History,
  advice: Advice,
  overlaps: List<Overlap>,
}

pub table Verdict | label: Str {
  open            | "To decide"
  lapsed          | "Decide again"
  in_full         | "Allowed"
  in_part         | "Part allowed"
  refused         | "Refused"
}

// The part of a dossier that no decision changes. It's slow to work out for a large ledger.
pub data Inquiry { evidence: Frozen<Evidence>, set_aside: Set<Text>, history: History }

pub fn Inquiry.new(
  evidence: Frozen<Evidence>,
  set_aside: Set<Text>,
  books: Books,
  periods: [Period],
) -> Inquiry {
  Inquiry { evidence, set_aside, history: History(evidence.value, set_aside, books, periods) }
}

pub fn Dossier.new(step: Step, inquiry: Inquiry, bridge: Bridge, books: Books) -> Dossier {
  Inquiry { evidence, set_aside, history } = inquiry
  request = step.outcome.request
  others = bridge.outcomes_except(request.id)
  Dossier {
    id: request.id,
    request,
    step,
    evidence,
    set_aside,
    history,
    advice: advise(request, evidence.value, history.usual(), set_aside, books, others),
    overlaps: others.filter_map(other => find_overlap(request, other)),
  }
}

fn find_overlap(request: Request, other: Outcome) -> Overlap? {
  shared = request.shared_with(other.request)
  if shared.is_empty() { return none }
  held = shared.filter(reference => other.add_backs.has(reference))
  Overlap { id: other.request.id, title: other.request.title, shared, held }
}

pub fn Dossier.allowed(self) -> Money { @step.outcome.allowed() }

pub fn Dossier.verdict(self) -> Verdict {
  match @step.outcome.standing {
    :open => :open
    :lapsed => :lapsed
    :decided if @allowed() == 0 => :refused
    :decided if @allowed() == @request.asked => :in_full
    :decided => :in_part
  }
}
