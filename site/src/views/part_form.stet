// Asks how much of a claim to allow.
import ../rules/dossier { Dossier }
import ../rules/money { Money }
import ./show

pub view PartForm(dossier: Dossier, on.allow: Money, on.cancel) {
  var typed =
    show.for_field(if dossier.allowed() > 0 { dossier.allowed() } else { dossier.advice.supported })
  live ceiling = dossier.advice.ceiling
  live amount = show.read_typed(@typed)
  live problem = find_problem(@amount, @ceiling)
  live share = show.percent(@amount else 0, @ceiling).to_int_clamped(0, 100)

  fn submit() {
    if @problem is none and @amount is some(entered) { on.allow(entered) }
  }

  <form on.submit={submit()} on.keydown.escape={on.cancel()}>
    <label>
      "Amount to allow"
      <input
        id="part"
        inputmode="decimal"
        autocomplete="off"
        autofocus
        aria-describedby="part-effect"
        aria-invalid={@problem is not none}
        value={edit @typed}
      />
    </label>
    <input
      type="range"
      aria-label="Share to allow"
      min="0"
      max="100"
      value={@share}
      on.input={@typed = show.for_field(share_of(@ceiling, value))}
    />
    <p id="part-effect" class.danger={@problem is not none}>
      {@problem else "This adds {show.price(@amount else 0)} to the price."}
    </p>
    <footer>
      <button type="button" class="ghost" on.click={on.cancel()}>"Cancel"</button>
      <button class="primary" disabled={@problem is not none}>"Allow this amount"</button>
    </footer>
  </form>
}

fn find_problem(amount: Money?, ceiling: Money) -> Text? {
  entered = amount else return "Enter an amount, such as {show.for_field(12_500)}."
  if entered < 0 { return "The amount can't be below zero." }
  if entered > ceiling { "The most you can allow is {show.money(ceiling)}." } else { none }
}

fn share_of(whole: Money, percent: Int) -> Money {
  whole.mul_div(percent, 100, :down) else panic("a share is no more than the whole")
}
