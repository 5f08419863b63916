// Where the analyst is on the page.
import widgets/dialog
import ./deal
import ./rules/groups { GroupId }
import ./rules/ledger { Ledger }
import ./rules/money { Money }
import ./rules/requests { Request }
import ./rules/review { Review }

pub table Screen | label: Str {
  claims         | "Claims"
  bridge         | "Bridge"
  memo           | "Memo"
  ledger         | "Ledger"
}

pub type Dialog = new_deal | terms | request(Request?) | shortcuts

pub var screen = Screen.claims
pub var dialog_shown: Dialog? = none
var chosen_id: Int? = none

// The claim whose form for a partial amount is open.
var part_id: Int? = none

// The group that each claim's lists are narrowed to, by the claim's id.
pub var chosen_groups = Map<Int, GroupId>()

live position = deal.dossiers.find_where(it => it.id == @chosen_id) else 0

// The claim that's being shown.
pub live current = deal.dossiers.get(@position)
pub live is_entering_part = @part_id is not none and @part_id == @current?.id

// The next claim that's undecided, going round to the top of the queue.
pub live next_open = (deal.dossiers[@position..] + deal.dossiers[..@position]).first_where(
  it => it.id != @current?.id and not it.step.is_decided()
)?.id

pub fn show_screen(next: Screen) {
  @screen = next
  Window.scroll_into_view("masthead")
}

pub fn show_claim(id: Int) {
  @screen = :claims
  @chosen_id = id
  @part_id = none
  Window.scroll_into_view("queued-{id}")
  Window.scroll_into_view("claim-title")
}

// Also takes the focus there, for when the control that was pressed is about to go.
pub fn go_to_claim(id: Int) {
  show_claim(id)
  Window.focus("claim-title")
}

pub fn move_in_queue(by: Int) {
  next = deal.dossiers.get(@position + by) else return
  go_to_claim(next.id)
}

pub fn decide(amount: Money) {
  deal.allow(@current?.id else return, amount)
  @part_id = none
}

pub fn open_part() { @part_id = @current?.id }

pub fn close_part() {
  @part_id = none
  Window.focus("allow-part")
}

pub fn choose_group(id: Int, group: GroupId) { @chosen_groups[id] = group }
pub fn clear_group(id: Int) { @chosen_groups.swap_remove(id) }

// A choice that was made in one ledger mustn't hide the evidence of the next.
task clear_outdated_groups {
  restart on deal.ledger_key

  @chosen_groups.clear()
}

pub fn open_dialog(next: Dialog) { @dialog_shown = next }
pub fn close_dialog() { @dialog_shown = none }

// The form gets the claim as it was written, and not its dossier's, in which bills are itemized.
pub fn edit_claim(id: Int) {
  open_dialog(:request(deal.requests.first_where(it => it.id == id) else return))
}

// These forms hold parts of one deal, which mustn't be saved into another.
task close_outdated_form {
  restart on deal.ledger_key

  if @dialog_shown is some(:terms | :request(_)) { close_dialog() }
}

// Replaces the deal that's open, after asking if that would lose any work.
pub fn start_deal(review: Review, ledger: Ledger?) {
  _ = deal.catch_up()
  if deal.has_work {
    is_sure = await dialog.confirm(
      "Replace your review of {deal.terms.company}?",
      detail: "This browser keeps one deal at a time. To keep this one, first choose More, and save it to a file.",
      accept: "Replace it",
      decline: "Keep it",
      is_destructive: true,
    )
    if not is_sure { return }
  }

  deal.start(review, ledger)
  close_dialog()
  (@screen, @chosen_id, @part_id) = (:claims, none, none)
  @chosen_groups.clear()
}
