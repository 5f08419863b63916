// Where a claim is allowed in full, in part or not at all.
import icons { Icon }
import ../deal
import ../forms
import ../place
import ../rules/dossier { Dossier }
import ../rules/money { Money }
import ./findings
import ./part_form { PartForm }
import ./show
import ./worksheet { Worksheet }

pub view Decision(dossier: Dossier) {
  <section class="panel decision" aria-label="Your decision" tabindex="-1">
    <h3 class="eyebrow">"Your decision"</h3>
    <Worksheet dossier={dossier}/>
    if findings.borne(dossier) is some(sentence) { <p class="borne">{sentence}</p> }
    if dossier.verdict() == :lapsed {
      <p class="alert warning">
        "The books or the claim have changed, and your earlier decision no longer fits. Nothing is added back until you decide again."
      </p>
    }
    <Choices dossier={dossier}/>
    if forms.is_entering_part {
      <PartForm dossier={dossier} on.allow={forms.save(:part(value))} on.cancel={cancel_part()}/>
    } else if dossier.step.is_decided() {
      <Result dossier={dossier}/>
    } else {
      <button class="primary" on.click={place.decide(dossier.advice.supported)}>
        if dossier.advice.supported == 0 {
          "Follow the evidence: refuse"
        } else {
          "Follow the evidence: {show.money(dossier.advice.supported)}"
        }
      </button>
    }
    <label>
      "Your reasoning"
      <textarea
        rows="2"
        value={deal.notes.get(dossier.id) else ""}
        on.input={deal.write_note(dossier.id, value)}
      ></textarea>
    </label>
    if dossier.step.is_decided() { <Onward dossier={dossier}/> }
  </section>
}

fn cancel_part() {
  forms.close_part()
  Window.focus("allow-part")
}

view Choices(dossier: Dossier) {
  live ceiling = dossier.advice.ceiling
  live allowed: Money? = if dossier.step.is_decided() and not forms.is_entering_part {
    dossier.allowed()
  } else {
    none
  }

  live is_part = forms.is_entering_part or (@allowed is some(amount) and 0 < amount < @ceiling)

  <div class="choices" role="group" aria-label="How much to allow">
    <button
      aria-pressed={@ceiling > 0 and @allowed == @ceiling}
      disabled={@ceiling == 0}
      on.click={place.decide(@ceiling)}
    >
      if 0 < @ceiling < dossier.request.asked { "Allow the most" } else { "Allow all" }
    </button>
    <button
      id="allow-part"
      aria-pressed={@is_part}
      disabled={@ceiling == 0}
      on.click={forms.open_part()}
    >
      "Allow part"
    </button>
    <button class="none" aria-pressed={@allowed == 0} on.click={place.decide(0)}>
      "Allow none"
    </button>
  </div>
}

view Result(dossier: Dossier) {
  allowed = dossier.allowed()
  refused = dossier.step.refused()

  <div class="result" role="status">
    if allowed > 0 {
      <p class="allowed">
        <b>"{show.money(allowed)} allowed"</b>
        <span>
          "adds {show.money(dossier.step.price_effect(deal.terms.multiple))} to the price"
        </span>
      </p>
    }
    if refused > 0 {
      <p class="refused">
        <b>"{show.money(refused)} refused"</b>
        <span>"takes {show.price(refused)} off the seller's price"</span>
      </p>
    }
    if allowed > dossier.advice.supported {
      <p class="caution">
        "That's {show.money(allowed - dossier.advice.supported)} more than the evidence supports."
      </p>
    }
  </div>
}

view Onward(dossier: Dossier) {
  <div class="onward">
    <button class="ghost" on.click={deal.reopen(dossier.id)}>"Reopen"</button>
    if place.next_open is some(next) {
      <button class="primary" on.click={place.go_to_claim(next)}>
        "Next claim" <Icon name={icons.arrow_right}/>
      </button>
    } else {
      <button class="primary" on.click={place.show_screen(:bridge)}>
        "See the bridge" <Icon name={icons.arrow_right}/>
      </button>
    }
  </div>
}
