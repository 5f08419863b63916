// Starts a deal from two files, or changes the terms and the ledger of the one that's open.
import widgets/dialog
import ../deal
import ../files/claims_file { read_requests }
import ../forms
import ../new_deal
import ../rules/bills { Bills }
import ../rules/ledger { Ledger }
import ../rules/requests { Request, itemize }
import ../rules/review { Review }
import ../sample/sample
import ./file_slot { Example, FileSlot, Reading }
import ./ledger_loader { LedgerQuestions, LedgerSlot, ledger_loader }
import ./saved_reviews { OpenSavedButton }
import ./terms_fields { Incomplete, TermsDraft, TermsFields, year_choices }

pub view DealForm(is_new: Bool) {
  var draft = if is_new { TermsDraft {} } else { TermsDraft.from(deal.terms) }
  var claims_text: Text? = none
  var problem: Text? = none

  live loader = ledger_loader()
  live claims_file = try_claims(@claims_text)
  live ledger = @loader.ledger else if is_new { Ledger() } else { deal.ledger }
  live requests = if is_new { @claims_file.value() else [] } else { deal.requests }
  live itemized = itemize(@requests, Bills(@ledger))
  live last_month = @draft.last_month
  live picked_year = @draft.year
  live choices = year_choices(@ledger, @itemized, @last_month, @picked_year)

  action submit() {
    skip if running

    @problem = none
    if @loader.is_refused or @claims_file is :refused(_) {
      @problem = "Mend the file that wasn't loaded, and choose it again."
      return
    }

    if @loader.needs_answer {
      @problem = "Choose whether to leave the repeated rows out or keep them."
      return
    }

    terms = @draft.finish(@choices) catch e {
      @problem = e.sentence
      return
    }

    if is_new {
      await new_deal.start(Review { terms, requests: @requests }, @loader.ledger)
    } else {
      forms.save(:terms(terms, @loader.ledger))
    }
  }

  title = if is_new { "Load a deal" } else { "Terms and ledger" }

  <dialog.AlertDialog class="deal-form" aria-label={title} on.close={forms.close_dialog()}>
    <form on.submit={submit()}>
      <hgroup>
        <h2>{title}</h2>
        <p>
          if is_new {
            "The files are read in this browser, and sent nowhere."
          } else {
            "Your decisions are kept. Any that no longer fit the books are marked to decide again."
          }
        </p>
      </hgroup>
      <div class="slots">
        <LedgerSlot loader={@loader} ledger={@ledger}/>
        if is_new {
          <FileSlot
            title="The seller's claims"
            summary={describe_claims(@itemized, @ledger)}
            problems={@claims_file.problems()}
            on.text={@claims_text = value}
          >
            "Drop a CSV file with columns for claim, amount, entries and reason, or add the claims by hand later. "
            <Example name="claims.csv" text={sample.claims_csv}/>
          </FileSlot>
        }
      </div>
      <LedgerQuestions loader={@loader}/>
      <TermsFields draft={edit @draft} choices={@choices}/>
      if @problem is some(sentence) {
        <p class="alert danger" role="alert" id="form-problem">{sentence}</p>
      }
      <footer>
        if is_new { <OpenSavedButton/> }
        <button type="button" on.click={forms.close_dialog()}>"Cancel"</button>
        <button class="primary">
          if is_new { "Start the review" } else { "Save" }
        </button>
      </footer>
    </form>
  </dialog.AlertDialog>
}

fn try_claims(text: Text?) -> Reading<List<Request>> {
  :read(read_requests(text else return :nothing) catch e { return :refused(e.problems) })
}

fn describe_claims(requests: [Request], ledger: Ledger) -> Text? {
  if requests.is_empty() { return none }
  count = requests.size.with_noun("claim", "claims")
  missing = requests.sum(request => request.references.count(it => not ledger.entries.has(it)))
  if missing == 0 or ledger.entries.is_empty() { return "{count}." }
  "{count}, citing {missing.with_noun("entry", "entries")} that the ledger doesn't have."
}
