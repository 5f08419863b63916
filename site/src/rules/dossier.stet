// All that's known about one claim. The views are given a claim only in this form, so its evidence
// always comes with it.
import ./advice { Advice, advise }
import ./books { Books }
import ./bridge { Bridge, Step }
import ./evidence { Evidence }
import ./history { History, Period }
import ./money { Money }
import ./requests { Request }
import ./review { Review }
import ./settlement { Outcome }

// Another claim that cites some of the same entries. `held` is those that it has added back.
pub data Overlap { key id: Int, title: Text, shared: List<Text>, held: List<Text> }

pub data Dossier {
  key id: Int,
  request: Request,
  step: Step,
  evidence: Evidence,
  set_aside: Set<Text>,
  history: History,
  advice: Advice,
  overlaps: List<Overlap>,
  note: Text,
}

pub table Verdict | label: Str {
  open            | "To decide"
  lapsed          | "Decide again"
  in_full         | "Allowed"
  in_part         | "Part allowed"
  refused         | "Refused"
}

// `evidence` has an item for each of the bridge's steps.
pub fn compile(
  review: Review,
  books: Books,
  periods: [Period],
  bridge: Bridge,
  evidence: [Evidence],
) -> List<Dossier> {
  require evidence.size == bridge.steps.size

  List.filled_by(bridge.steps.size, at => {
    step = bridge.steps[at]
    request = step.outcome.request
    others = bridge.outcomes_except(request.id)
    set_aside = review.set_aside.get(request.id) else Set()
    history = History(evidence[at], set_aside, books, periods)
    Dossier {
      id: request.id,
      request,
      step,
      evidence: evidence[at],
      set_aside,
      history,
      advice: advise(request, evidence[at], history.usual(), set_aside, books, others),
      overlaps: others.filter_map(other => find_overlap(request, other)),
      note: review.notes.get(request.id) else "",
    }
  })
}

fn find_overlap(request: Request, other: Outcome) -> Overlap? {
  shared = request.shared_with(other.request)
  if shared.is_empty() { return none }
  held = shared.filter(reference => other.add_backs.has(reference))
  Overlap { id: other.request.id, title: other.request.title, shared, held }
}

pub fn Dossier.allowed(self) -> Money { @step.outcome.allowed() }

pub fn Dossier.verdict(self) -> Verdict {
  match @step.outcome.standing {
    :open => :open
    :lapsed => :lapsed
    :decided if @allowed() == 0 => :refused
    :decided if @allowed() == @request.asked => :in_full
    :decided => :in_part
  }
}
