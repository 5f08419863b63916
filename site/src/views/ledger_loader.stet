// Takes a ledger's file, and asks the analyst what can't be told from it.
import locale
import ../files/cells { DateOrder }
import ../files/ledger_file { LedgerFile, read_ledger }
import ../rules/ledger { Ledger }
import ../sample/sample
import ./file_slot { Example, FileSlot, Reading }

const repeats_named = 5

pub type Repeats = unanswered | left_out | kept

// The file that's been chosen, as it reads with the answers so far.
pub helper ledger_loader() {
  var text: Text? = none
  pub var order = if locale.is_month_first() { DateOrder.month_first } else { :day_first }
  pub var repeats = Repeats.unanswered

  // The question goes by this reading, so that it stays if keeping the repeats has the file
  // refused.
  live without_repeats = try_ledger(@text, @order, keeps_repeats: false)

  live file = if @repeats == :kept {
    try_ledger(@text, @order, keeps_repeats: true)
  } else {
    @without_repeats
  }

  pub live ledger = @file.value()?.ledger
  pub live is_refused = @file is :refused(_)
  pub live problems = @file.problems()
  pub live is_order_in_doubt = @file.value()?.is_order_in_doubt == true
  pub live repeated_lines = @without_repeats.value()?.repeats else []
  pub live needs_answer = not @repeated_lines.is_empty() and @repeats == :unanswered

  pub fn take_file(next: Str) {
    @text = next
    @repeats = :unanswered
  }

  pub fn choose_order(next: DateOrder) { @order = next }
  pub fn answer(next: Repeats) { @repeats = next }
}

// `ledger` is the one to describe, which is the open deal's until a file takes its place.
pub view LedgerSlot(loader: ledger_loader, ledger: Ledger) {
  <FileSlot
    title="The ledger"
    summary={describe_ledger(ledger)}
    problems={loader.problems}
    on.text={loader.take_file(value)}
  >
    "Drop a CSV file of several years' expenses, with columns for reference, date, account, vendor, memo and amount. "
    <Example name="expenses.csv" text={sample.expenses_csv}/>
  </FileSlot>
}

pub view LedgerQuestions(loader: ledger_loader) {
  if not loader.repeated_lines.is_empty() {
    <RepeatsQuestion
      lines={loader.repeated_lines}
      answer={loader.repeats}
      on.answer={loader.answer(value)}
    />
  }
  if loader.is_order_in_doubt {
    <label>
      "In this ledger, 03/04/2025 means"
      <select value={loader.order} on.change={loader.choose_order(value)}>
        <option value="month_first">"March 4"</option>
        <option value="day_first">"3 April"</option>
      </select>
    </label>
  }
}

view RepeatsQuestion(lines: [Int], answer: Repeats, on.answer: Repeats) {
  <fieldset id="repeats">
    <legend>{describe_repeats(lines)}</legend>
    <small class="muted">
      "A row may have been exported twice, or a bill may have identical lines."
    </small>
    <label>
      <input
        type="radio"
        name="repeats"
        checked={answer == :left_out}
        on.change={on.answer(:left_out)}
      />
      "Leave the repeats out"
    </label>
    <label>
      <input type="radio" name="repeats" checked={answer == :kept} on.change={on.answer(:kept)}/>
      "Keep them as lines"
    </label>
  </fieldset>
}

fn try_ledger(text: Text?, order: DateOrder, keeps_repeats: Bool) -> Reading<LedgerFile> {
  :read(read_ledger(text else return :nothing, order, keeps_repeats: keeps_repeats) catch e {
    return :refused(e.problems)
  })
}

fn describe_ledger(ledger: Ledger) -> Text? {
  dates = ledger.entries.map((_, entry) => entry.date)
  span = "from {locale.date(try dates.min())} to {locale.date(try dates.max())}"
  is_upside_down = ledger.entries.count((_, entry) => entry.amount < 0) * 2 > dates.size
  warning = if is_upside_down {
    " Most are negative, and will be taken as credits. Costs should be positive."
  } else {
    ""
  }

  "{dates.size.with_noun("entry", "entries")}, {span}.{warning}"
}

fn describe_repeats(lines: [Int]) -> Text {
  if lines is [line] {
    return "1 row, on line {line}, repeats an earlier one in every cell."
  }

  var named = lines.first_items(repeats_named).map(line => "{line}")
  if lines.size > repeats_named {
    named.push("{(lines.size - repeats_named).with_commas()} more")
  }

  "{lines.size.with_commas()} rows, on lines {locale.list(named)}, repeat earlier ones in every cell."
}
