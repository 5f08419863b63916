// What's said above the screens, or in their place, about the deal that's open.
import ../deal
import ../forms

pub view SampleNotice() {
  <p class="sample">
    <b>"This is an invented deal to try. "</b>
    "The price is a multiple of profit, so the seller wants “one-time” costs added back. Check each against the books, and decide."
  </p>
}

pub view UnreadableNotice() {
  <p class="alert warning" role="alert">
    "The review that was kept in this browser can't be read, so this is the sample. If you saved yours to a file, open that from “Load a deal”."
  </p>
}

pub view NoLedger() {
  if deal.is_loading {
    <p class="empty" aria-busy="true">"Opening the ledger…"</p>
  } else {
    <div class="empty">
      <h2>"This browser no longer has the ledger"</h2>
      <p>"Your decisions are safe, and will count again once you've loaded it."</p>
      <button class="primary" on.click={forms.open_dialog(:terms)}>"Load the ledger again"</button>
    </div>
  }
}
