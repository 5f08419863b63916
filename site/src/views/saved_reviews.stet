// Saving a review to a file, and opening one again.
import browser
import uploads
import widgets/toasts
import ../deal
import ../files/backup { Backup }
import ../new_deal

pub fn save_to_file() {
  text = backup.write(Backup { review: deal.review, ledger: deal.ledger })
  Files.download(File([text], "{deal.terms.company} review.json"))
}

action open_file(file: File) {
  skip if running

  text = await Files.read_text(file)
  saved = backup.read(text else "") else {
    toasts.show("{Files.name(file)} isn't a review that was saved from this page.", kind: :error)
    return
  }

  await new_deal.start(saved.review, saved.ledger)
}

pub view OpenSavedButton() {
  <uploads.FileButton
    class="ghost"
    style.margin-inline-end="auto"
    accept=".json,application/json"
    multiple={false}
    on.files={if value.first() is some(file) { open_file(file) }}
  >
    "Open a saved review"
  </uploads.FileButton>
}
