// Puts another deal in place of the one that's open.
import widgets/dialog
import ./deal
import ./forms
import ./place
import ./rules/ledger { Ledger }
import ./rules/review { Review }

// With no ledger, it's the sample's.
pub fn start(review: Review, ledger: Ledger?) {
  if not await confirm_replacing() { return }
  deal.start(review, ledger)
  forms.close_dialog()
  forms.close_part()
  place.go_to_start()
}

// Asks only if any work would be lost. If another tab replaces the deal meanwhile, the answer
// wasn't about that deal, so it asks again.
fn confirm_replacing() -> Bool {
  deal.read_again()
  while deal.has_work {
    asked_about = copy deal.ledger_key
    is_sure = await dialog.confirm(
      "Replace your review of {deal.terms.company}?",
      detail: "This browser keeps one deal at a time. To keep this one, first choose More, and save it to a file.",
      accept: "Replace it",
      decline: "Keep it",
      is_destructive: true,
    )
    if not is_sure { return false }
    deal.read_again()
    if deal.ledger_key == asked_about { break }
  }

  true
}
