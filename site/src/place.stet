// Where the analyst is on the page.
import ./deal
import ./forms
import ./rules/groups { GroupId }
import ./rules/money { Money }

pub table Screen | label: Str {
  claims         | "Claims"
  bridge         | "Bridge"
  memo           | "Memo"
  ledger         | "Ledger"
}

pub var screen = Screen.claims
var chosen_id: Int? = none

// The group that each claim's lists are narrowed to, by the claim's id.
pub var chosen_groups = Map<Int, GroupId>()

live position = deal.dossiers.find_where(it => it.id == @chosen_id) else 0

// The claim that's being shown.
pub live current = deal.dossiers.get(@position)

// The next claim that's undecided, going round to the top of the queue.
pub live next_open = (deal.dossiers[@position..] + deal.dossiers[..@position]).first_where(
  it => it.id != @current?.id and not it.step.is_decided()
)?.id

pub fn show_screen(next: Screen) {
  @screen = next
  Window.scroll_into_view("masthead")
}

pub fn show_claim(id: Int) {
  @screen = :claims
  @chosen_id = id
  forms.close_part()
  Window.scroll_into_view("queued-{id}")
  Window.scroll_into_view("claim-title")
}

// Also takes the focus there, for when the control that was pressed is about to go.
pub fn go_to_claim(id: Int) {
  show_claim(id)
  Window.focus("claim-title")
}

pub fn move_in_queue(by: Int) {
  next = deal.dossiers.get(@position + by) else return
  go_to_claim(next.id)
}

pub fn go_to_start() {
  (@screen, @chosen_id) = (:claims, none)
  @chosen_groups.clear()
}

pub fn decide(amount: Money) {
  deal.allow(@current?.id else return, amount)
  forms.close_part()
}

pub fn choose_group(id: Int, group: GroupId) { @chosen_groups[id] = group }
pub fn clear_group(id: Int) { @chosen_groups.swap_remove(id) }

// A choice that was made in one ledger mustn't hide the evidence of the next.
task clear_outdated_groups {
  restart on deal.ledger_key

  @chosen_groups.clear()
}
