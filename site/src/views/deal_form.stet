// Starts a deal from two files, or changes the terms and the ledger of the one that's open.
import browser
import locale
import widgets/dialog
import ../deal
import ../files/cells { DateOrder }
import ../files/claims_file { read_requests }
import ../files/ledger_file { LedgerFile, read_ledger }
import ../forms
import ../new_deal
import ../rules/bills { Bills }
import ../rules/ledger { Ledger }
import ../rules/requests { Request, itemize }
import ../rules/review { Review }
import ../sample/sample
import ./file_slot { FileSlot, Reading }
import ./saved_reviews { OpenSavedButton }
import ./terms_fields { Incomplete, TermsDraft, TermsFields, year_choices }

const repeats_named = 5

type Repeats = unanswered | left_out | kept

pub view DealForm(is_new: Bool) {
  var draft = if is_new { TermsDraft {} } else { TermsDraft.from(deal.terms) }
  var ledger_text: Text? = none
  var claims_text: Text? = none
  var order = if locale.is_month_first() { DateOrder.month_first } else { :day_first }
  var repeats = Repeats.unanswered
  var problem: Text? = none

  live without_repeats = try_ledger(@ledger_text, @order, keeps_repeats: false)
  live repeated_lines = @without_repeats.value()?.repeats else []
  live ledger_file = if @repeats == :kept {
    try_ledger(@ledger_text, @order, keeps_repeats: true)
  } else {
    @without_repeats
  }

  live claims_file = try_claims(@claims_text)
  live new_ledger = @ledger_file.value()?.ledger
  live ledger = @new_ledger else if is_new { Ledger() } else { deal.ledger }
  live requests = if is_new { @claims_file.value() else [] } else { deal.requests }
  live itemized = itemize(@requests, Bills(@ledger))
  live last_month = @draft.last_month
  live picked_year = @draft.year
  live choices = year_choices(@ledger, @itemized, @last_month, @picked_year)

  fn take_ledger(text: Str) {
    @ledger_text = text
    @repeats = :unanswered
  }

  action submit() {
    skip if running

    @problem = none
    if @ledger_file is :refused(_) or @claims_file is :refused(_) {
      @problem = "Mend the file that wasn't loaded, and choose it again."
      return
    }

    if not @repeated_lines.is_empty() and @repeats == :unanswered {
      @problem = "Choose whether to leave the repeated rows out or keep them."
      return
    }

    terms = @draft.finish(@choices) catch e {
      @problem = e.sentence
      return
    }

    if is_new {
      await new_deal.start(Review { terms, requests: @requests }, @new_ledger)
    } else {
      forms.save(:terms(terms, @new_ledger))
    }
  }

  title = if is_new { "Load a deal" } else { "Terms and ledger" }

  <dialog.AlertDialog class="deal-form" aria-label={title} on.close={forms.close_dialog()}>
    <form on.submit={submit()}>
      <hgroup>
        <h2>{title}</h2>
        <p>
          if is_new {
            "The files are read in this browser, and sent nowhere."
          } else {
            "Your decisions are kept. Any that no longer fit the books are marked to decide again."
          }
        </p>
      </hgroup>
      <div class="slots">
        <FileSlot
          title="The ledger"
          summary={describe_ledger(@ledger)}
          problems={@ledger_file.problems()}
          on.text={take_ledger(value)}
        >
          "Drop a CSV file of several years' expenses, with columns for reference, date, account, vendor, memo and amount. "
          <Example name="expenses.csv" text={sample.expenses_csv}/>
        </FileSlot>
        if is_new {
          <FileSlot
            title="The seller's claims"
            summary={describe_claims(@itemized, @ledger)}
            problems={@claims_file.problems()}
            on.text={@claims_text = value}
          >
            "Drop a CSV file with columns for claim, amount, entries and reason, or add the claims by hand later. "
            <Example name="claims.csv" text={sample.claims_csv}/>
          </FileSlot>
        }
      </div>
      if not @repeated_lines.is_empty() {
        <RepeatsQuestion lines={@repeated_lines} answer={edit @repeats}/>
      }
      if @ledger_file.value()?.is_order_in_doubt == true {
        <label>
          "In this ledger, 03/04/2025 means"
          <select value={edit @order}>
            <option value="month_first">"March 4"</option>
            <option value="day_first">"3 April"</option>
          </select>
        </label>
      }
      <TermsFields draft={edit @draft} choices={@choices}/>
      if @problem is some(sentence) {
        <p class="alert danger" role="alert" id="form-problem">{sentence}</p>
      }
      <footer>
        if is_new { <OpenSavedButton/> }
        <button type="button" on.click={forms.close_dialog()}>"Cancel"</button>
        <button class="primary">
          if is_new { "Start the review" } else { "Save" }
        </button>
      </footer>
    </form>
  </dialog.AlertDialog>
}

view RepeatsQuestion(lines: [Int], edit answer: Repeats) {
  <fieldset id="repeats">
    <legend>{describe_repeats(lines)}</legend>
    <small class="muted">
      "A row may have been exported twice, or a bill may have identical lines."
    </small>
    <label>
      <input
        type="radio"
        name="repeats"
        checked={@answer == :left_out}
        on.change={@answer = :left_out}
      />
      "Leave the repeats out"
    </label>
    <label>
      <input type="radio" name="repeats" checked={@answer == :kept} on.change={@answer = :kept}/>
      "Keep them as lines"
    </label>
  </fieldset>
}

view Example(name: Str, text: Str) {
  <button
    type="button"
    class="link"
    aria-label="Download an example, {name}"
    on.click={Files.download(File([text], name))}
  >
    "Download an example"
  </button>
}

fn try_ledger(text: Text?, order: DateOrder, keeps_repeats: Bool) -> Reading<LedgerFile> {
  :read(read_ledger(text else return :nothing, order, keeps_repeats: keeps_repeats) catch e {
    return :refused(e.problems)
  })
}

fn try_claims(text: Text?) -> Reading<List<Request>> {
  :read(read_requests(text else return :nothing) catch e { return :refused(e.problems) })
}

fn describe_ledger(ledger: Ledger) -> Text? {
  dates = ledger.entries.map((_, entry) => entry.date)
  span = "from {locale.date(try dates.min())} to {locale.date(try dates.max())}"
  is_upside_down = ledger.entries.count((_, entry) => entry.amount < 0) * 2 > dates.size
  warning = if is_upside_down {
    " Most are negative, and will be taken as credits. Costs should be positive."
  } else {
    ""
  }

  "{dates.size.with_noun("entry", "entries")}, {span}.{warning}"
}

fn describe_repeats(lines: [Int]) -> Text {
  if lines is [line] {
    return "1 row, on line {line}, repeats an earlier one in every cell."
  }

  var named = lines.first_items(repeats_named).map(line => "{line}")
  if lines.size > repeats_named {
    named.push("{(lines.size - repeats_named).with_commas()} more")
  }

  "{lines.size.with_commas()} rows, on lines {locale.list(named)}, repeat earlier ones in every cell."
}

fn describe_claims(requests: [Request], ledger: Ledger) -> Text? {
  if requests.is_empty() { return none }
  count = requests.size.with_noun("claim", "claims")
  missing = requests.sum(request => request.references.count(it => not ledger.entries.has(it)))
  if missing == 0 or ledger.entries.is_empty() { return "{count}." }
  "{count}, citing {missing.with_noun("entry", "entries")} that the ledger doesn't have."
}
