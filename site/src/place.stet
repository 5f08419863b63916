// Where the analyst is on the page.
import widgets/dialog
import widgets/toasts
import ./deal
import ./rules/conflicts { Conflict, Subject }
import ./rules/groups { GroupId }
import ./rules/ledger { Ledger }
import ./rules/money { Money }
import ./rules/requests { Request }
import ./rules/review { Review }

pub table Screen | label: Str {
  claims         | "Claims"
  bridge         | "Bridge"
  memo           | "Memo"
  ledger         | "Ledger"
}

pub type Dialog = new_deal | terms | request(Request?) | shortcuts

pub var screen = Screen.claims
pub var dialog_shown: Dialog? = none
var chosen_id: Int? = none

// The claim whose form for a partial amount is open.
var part_id: Int? = none

// The group that each claim's lists are narrowed to, by the claim's id.
pub var chosen_groups = Map<Int, GroupId>()

live position = deal.dossiers.find_where(it => it.id == @chosen_id) else 0

// The claim that's being shown.
pub live current = deal.dossiers.get(@position)
pub live is_entering_part = @part_id is not none and @part_id == @current?.id

// The next claim that's undecided, going round to the top of the queue.
pub live next_open = (deal.dossiers[@position..] + deal.dossiers[..@position]).first_where(
  it => it.id != @current?.id and not it.step.is_decided()
)?.id

pub fn show_screen(next: Screen) {
  @screen = next
  Window.scroll_into_view("masthead")
}

pub fn show_claim(id: Int) {
  @screen = :claims
  @chosen_id = id
  @part_id = none
  Window.scroll_into_view("queued-{id}")
  Window.scroll_into_view("claim-title")
}

// Also takes the focus there, for when the control that was pressed is about to go.
pub fn go_to_claim(id: Int) {
  show_claim(id)
  Window.focus("claim-title")
}

pub fn move_in_queue(by: Int) {
  next = deal.dossiers.get(@position + by) else return
  go_to_claim(next.id)
}

pub fn decide(amount: Money) {
  deal.allow(@current?.id else return, amount)
  @part_id = none
}

pub fn open_part() {
  explain_closing.stop()
  @part_id = @current?.id
}

pub fn save_part(amount: Money) {
  catch_up()
  if @is_entering_part { decide(amount) }
}

pub fn close_part() {
  @part_id = none
  Window.focus("allow-part")
}

pub fn choose_group(id: Int, group: GroupId) { @chosen_groups[id] = group }
pub fn clear_group(id: Int) { @chosen_groups.swap_remove(id) }

// A choice that was made in one ledger mustn't hide the evidence of the next.
task clear_outdated_groups {
  restart on deal.ledger_key

  @chosen_groups.clear()
}

pub fn open_dialog(next: Dialog) {
  explain_closing.stop()
  @dialog_shown = next
}

pub fn close_dialog() { @dialog_shown = none }

// The form gets the claim as it was written, and not its dossier's, in which bills are itemized.
pub fn edit_claim(id: Int) {
  open_dialog(:request(deal.requests.first_where(it => it.id == id) else return))
}

// The deal as it was when the open forms were last checked.
data Checked { review: Review, ledger_key: Text?, changes_heard: Int }

live latest = Checked {
  review: deal.review,
  ledger_key: deal.ledger_key,
  changes_heard: deal.changes_heard,
}

var checked = @latest

task watch_other_tabs {
  restart on @latest

  close_outdated_forms()
}

// Returns false if another tab's work has closed it.
pub fn may_save_dialog() -> Bool {
  catch_up()
  @dialog_shown is not none
}

// A tab that's been asleep may not have heard of another's work, so this comes before a form saves.
fn catch_up() {
  _ = deal.catch_up()
  close_outdated_forms()
}

fn close_outdated_forms() {
  before = copy @checked
  @checked = @latest
  if before.changes_heard == deal.changes_heard { return }
  if @part_id is some(id) and conflict_since(before, :decision(id)) is some(conflict) {
    @part_id = none
    if @screen == :claims { explain_closing(conflict) }
  }

  if @dialog_shown?.subject() is some(subject)
      and conflict_since(before, subject) is some(conflict) {
    close_dialog()
    explain_closing(conflict)
  }
}

fn Dialog.subject(self) -> Subject? {
  match self {
    :terms => :terms
    :request(some(existing)) => :request(existing.id)
    :request(none) => :new_request
    :new_deal | :shortcuts => none
  }
}

// Every such form holds part of one deal, which mustn't be saved into another.
fn conflict_since(before: Checked, subject: Subject) -> Conflict? {
  if before.ledger_key != deal.ledger_key { return :deal_replaced }
  conflicts.between(before.review, deal.review, subject)
}

// The analyst is in the other tab when this appears, so it waits for her.
action explain_closing(conflict: Conflict) {
  restart if running

  _ = await toasts.show_with_button(
    "Another tab {conflict.deed}, so the form was closed without saving.",
    "OK",
    kind: :warning,
    duration: 0s,
  )
}

// Replaces the deal that's open, after asking if that would lose any work. If another tab replaces
// it meanwhile, the answer wasn't about that deal, so it asks again.
pub fn start_deal(review: Review, ledger: Ledger?) {
  _ = deal.catch_up()
  while deal.has_work {
    asked_about = copy deal.ledger_key
    is_sure = await dialog.confirm(
      "Replace your review of {deal.terms.company}?",
      detail: "This browser keeps one deal at a time. To keep this one, first choose More, and save it to a file.",
      accept: "Replace it",
      decline: "Keep it",
      is_destructive: true,
    )
    if not is_sure { return }
    _ = deal.catch_up()
    if deal.ledger_key == asked_about { break }
  }

  deal.start(review, ledger)
  close_dialog()
  (@screen, @chosen_id, @part_id) = (:claims, none, none)
  @chosen_groups.clear()
}
