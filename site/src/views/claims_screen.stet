// The queue, beside the claim that's being decided.
import icons { Icon }
import ../forms
import ../place
import ../rules/dossier { Dossier }
import ./claim_evidence { Answer, EvidenceLists }
import ./decision { Decision }
import ./queue { Queue }
import ./show

pub view ClaimsScreen() {
  <div class="claims">
    <Queue/>
    if place.current is some(dossier) {
      <Claim dossier={dossier} key={dossier.id}/>
    } else {
      <div class="empty">
        <h2>"No claims yet"</h2>
        <p>
          "Add each cost that the seller calls exceptional, and it's tested against the ledger."
        </p>
      </div>
    }
  </div>
}

view Claim(dossier: Dossier) {
  request = dossier.request

  <article aria-label={request.title}>
    <header>
      <div class="title">
        <h2 id="claim-title" tabindex="-1">{request.title}</h2>
        <button
          class="ghost icon small"
          aria-label="Edit the claim"
          data-tip="Edit the claim"
          on.click={forms.edit_claim(dossier.id)}
        >
          <Icon name={icons.pencil}/>
        </button>
      </div>
      <p class="stake">
        "The seller claims "
        <b>{show.money(request.asked)}</b>
        ", which would add "
        <b>{show.price(request.asked)}</b>
        " to the price."
      </p>
      if not request.reason.is_empty() { <blockquote>"“{request.reason}”"</blockquote> }
    </header>
    <Answer dossier={dossier}/>
    <Decision dossier={dossier}/>
    <EvidenceLists dossier={dossier}/>
  </article>
}
