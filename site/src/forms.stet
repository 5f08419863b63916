// The forms that are open. They all save through here, so that none can undo another tab's work.
import widgets/toasts
import ./deal
import ./place
import ./rules/conflicts { Conflict, Subject }
import ./rules/ledger { Ledger }
import ./rules/money { Money, Positive }
import ./rules/requests { Request }
import ./rules/review { Review, Terms }

pub type Dialog = new_deal | terms | request(Request?) | shortcuts

pub var dialog_shown: Dialog? = none

// The claim whose form for a partial amount is open.
var part_id: Int? = none

pub live is_entering_part = @part_id is not none and @part_id == place.current?.id

pub fn open_dialog(next: Dialog) {
  explain_closing.stop()
  @dialog_shown = next
}

pub fn close_dialog() { @dialog_shown = none }

// The form gets the claim as it was written, and not its dossier's, in which bills are itemized.
pub fn edit_claim(id: Int) {
  open_dialog(:request(deal.requests.first_where(it => it.id == id) else return))
}

pub fn open_part() {
  explain_closing.stop()
  @part_id = place.current?.id
}

pub fn close_part() { @part_id = none }

// A claim as its form has it. A new one gets its id only as it's saved, since another tab may have
// taken the next.
pub data Draft { id: Int?, title: Text, reason: Text, asked: Positive, references: Set<Text> }

// What a form can do to the deal that's open.
pub type Change = terms(Terms, Ledger?) | request(Draft) | removal(Request) | part(Money)

// Makes a form's change and closes it. If another tab has changed what the form was editing, it's
// closed with nothing saved.
pub fn save(change: Change) {
  deal.read_again()
  close_outdated()
  is_open = if change is :part(_) { @is_entering_part } else { @dialog_shown is not none }
  if not is_open { return }

  match change {
    :terms(terms, ledger) => {
      deal.change_terms(terms, ledger)
      close_dialog()
    }
    :request(draft) => save_request(draft)
    :removal(request) => remove_request(request)
    :part(amount) => place.decide(amount)
  }
}

fn save_request(draft: Draft) {
  id = draft.id else deal.review.next_id()
  deal.put_request(Request {
    id,
    title: draft.title,
    reason: draft.reason,
    asked: draft.asked,
    references: draft.references,
  })

  close_dialog()
  place.show_claim(id)
}

fn remove_request(request: Request) {
  deal.remove_request(request.id)
  place.clear_group(request.id)
  close_dialog()
  toasts.show("Removed “{request.title}”. Undo brings it back.")
}

// The deal as it was when the open forms were last checked.
data Checked { review: Review, ledger_key: Text?, changes_heard: Int }

live latest = Checked {
  review: deal.review,
  ledger_key: deal.ledger_key,
  changes_heard: deal.changes_heard,
}

var checked = @latest

task watch_other_tabs {
  restart on @latest

  close_outdated()
}

fn close_outdated() {
  before = copy @checked
  @checked = @latest
  if before.changes_heard == deal.changes_heard { return }
  if @part_id is some(id) and conflict_since(before, :decision(id)) is some(conflict) {
    close_part()
    if place.screen == :claims { explain_closing(conflict) }
  }

  if @dialog_shown?.subject() is some(subject)
      and conflict_since(before, subject) is some(conflict) {
    close_dialog()
    explain_closing(conflict)
  }
}

fn Dialog.subject(self) -> Subject? {
  match self {
    :terms => :terms
    :request(some(existing)) => :request(existing.id)
    :request(none) => :new_request
    :new_deal | :shortcuts => none
  }
}

// Every such form holds part of one deal, which mustn't be saved into another.
fn conflict_since(before: Checked, subject: Subject) -> Conflict? {
  if before.ledger_key != deal.ledger_key { return :deal_replaced }
  conflicts.between(before.review, deal.review, subject)
}

// The analyst is in the other tab when this appears, so it waits for her.
action explain_closing(conflict: Conflict) {
  restart if running

  _ = await toasts.show_with_button(
    "Another tab {conflict.deed}, so the form was closed without saving.",
    "OK",
    kind: :warning,
    duration: 0s,
  )
}
