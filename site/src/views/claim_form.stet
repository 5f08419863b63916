// Adds a claim by hand, or changes one. Sellers' lists often lack references, which are found here.
import locale
import text_search
import widgets/combobox { MultiSelect, Option }
import widgets/dialog
import ../deal
import ../forms { Draft }
import ../rules/allowance
import ../rules/ledger { Entry }
import ../rules/money { Money, Positive }
import ../rules/requests { Request }
import ./show

const most_options = 30

pub view ClaimForm(existing: Request?) {
  var title = Text(existing?.title else "")
  var reason = Text(existing?.reason else "")
  var asked = existing.map(request => show.for_field(request.asked)) else ""
  var references = existing?.references.keys() else []
  var problem: Text? = none

  live booked = allowance.cost_of(@references, deal.books.value)

  fn submit() {
    if @title.is_blank() {
      @problem = "Give the claim a title."
      return
    }

    amount = Positive.of(
      if @asked.is_blank() { @booked } else { show.read_typed(@asked) else 0 }
    ) else {
      @problem = "Enter the amount claimed, which has to be above zero."
      return
    }

    forms.save(:request(Draft {
      id: existing?.id,
      title: @title.trim(),
      reason: @reason.trim(),
      asked: amount,
      references: Set.of(@references),
    }))
  }

  heading = if existing is none { "Add a claim" } else { "Edit the claim" }

  <dialog.AlertDialog class="claim-form" aria-label={heading} on.close={forms.close_dialog()}>
    <form on.submit={submit()}>
      <h2>{heading}</h2>
      <label>"Title" <input autocomplete="off" value={edit @title}/></label>
      <div class="picker">
        <label for="entries">"Ledger entries"</label>
        <EntryPicker references={edit @references}/>
        <small class="muted" id="picked-total">
          "These cost {show.money(@booked)} in {show.priced_year()}."
        </small>
      </div>
      <label>
        "Amount claimed"
        <input
          inputmode="decimal"
          autocomplete="off"
          placeholder={show.for_field(@booked)}
          value={edit @asked}
        />
      </label>
      <label>"The seller's reason" <textarea rows="2" value={edit @reason}></textarea></label>
      if @problem is some(sentence) { <p class="alert danger" role="alert">{sentence}</p> }
      <footer>
        if existing is some(request) {
          <button
            type="button"
            class="ghost danger remove"
            on.click={forms.save(:removal(request))}
          >
            "Remove the claim"
          </button>
        }
        <button type="button" on.click={forms.close_dialog()}>"Cancel"</button>
        <button class="primary">"Save"</button>
      </footer>
    </form>
  </dialog.AlertDialog>
}

view EntryPicker(edit references: List<Text>) {
  var typed = ""
  live searchable = searchable_texts()
  live options = search(@searchable, @typed)

  <MultiSelect
    id="entries"
    placeholder="Search by reference, memo or vendor"
    chosen={@references.map(reference => option_for(reference))}
    options={@options}
    no_options="No entry matches."
    on.search={@typed = value}
    on.change={@references = value.map(option => option.value)}
  >
    view row(option) {
      <Choice reference={option.value}/>
    }
  </MultiSelect>
}

// One entry, or a whole bill.
view Choice(reference: Str) {
  entries = entries_for(reference)
  first = entries.first() else return
  vendors = Set.of(entries.map(entry => entry.vendor))

  <span class="option">
    <span>
      if entries.size == 1 { {first.memo} } else { "The whole bill, {entries.size} lines" }
      <small>
        "{reference} · {locale.date(first.date)} · "
        if vendors.size == 1 { {first.vendor} } else { "Several vendors" }
      </small>
    </span>
    {show.money(entries.sum(entry => Money(entry.amount)))}
  </span>
}

fn entries_for(reference: Str) -> List<Entry> {
  deal.books.bills.entries_for(reference).filter_map(name => deal.ledger.entries.get(name))
}

fn option_for(reference: Str) -> Option { Option { value: reference, label: reference } }

fn priced_first() -> List<Entry> {
  deal.ledger.entries.values().sorted_by(entry => not deal.books.is_priced(entry))
}

// Each reference with its folded text. A bill comes just before its first line. It has only its
// vendors, since Enter picks the first option, and a search for one line's memo means that line.
fn searchable_texts() -> Map<Text, Text> {
  var texts = Map<Text, Text>()
  for entry in priced_first() {
    if entry.bill is some(bill) {
      texts.get_or_insert(bill, text_search.fold(bill)).add(text_search.fold(" {entry.vendor}"))
    }

    texts[entry.reference] =
      text_search.fold("{entry.reference} {entry.memo} {entry.vendor} {entry.account}")
  }

  texts
}

fn search(searchable: Map<Text, Text>, typed: Str) -> List<Option> {
  folded = text_search.fold(typed)
  words = folded.words().list()
  var found = Set<Text>()

  // The lines of B-10 and B-11 mustn't crowd out the bill B-1.
  exact = typed.trim().upper_ascii()
  if deal.books.bills.lines.has(exact) { found.add(exact) }
  for reference, text in searchable {
    if found.size == most_options { break }
    if words.all(word => text.contains(word)) { found.add(reference) }
  }

  found.map(reference => option_for(reference))
}
