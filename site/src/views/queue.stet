// The list of the seller's claims.
import icons { Icon }
import ../deal
import ../forms
import ../place
import ../rules/dossier { Dossier }
import ./flags { Flags, VerdictLabel }
import ./show

pub view Queue() {
  live decided = deal.dossiers.count(dossier => dossier.step.is_decided())

  <section class="queue" aria-label="The seller's claims">
    <header>
      <h2 class="eyebrow">"{@decided} of {deal.dossiers.size} decided"</h2>
      <button class="ghost small" on.click={forms.open_dialog(:request(none))}>
        <Icon name={icons.plus}/>"Add a claim"
      </button>
    </header>
    <ol>
      for dossier in deal.dossiers { <li><Item dossier={dossier}/></li> }
    </ol>
  </section>
}

view Item(dossier: Dossier) {
  <button
    class="plain item"
    id="queued-{dossier.id}"
    aria-current={if place.current?.id == dossier.id { "true" }}
    on.click={place.show_claim(dossier.id)}
  >
    <span class="title">{dossier.request.title}</span>
    <span class="asked">{show.money(dossier.request.asked)}</span>
    <Flags dossier={dossier}/>
    <VerdictLabel verdict={dossier.verdict()}/>
  </button>
}
