// The subtractions that lead from the seller's amount to what the evidence supports.
import ../rules/dossier { Dossier }
import ../rules/money { Money }
import ./show

pub view Worksheet(dossier: Dossier) {
  advice = dossier.advice

  <dl class="worksheet">
    <div><dt>"Claimed"</dt><dd>{show.money(dossier.request.asked)}</dd></div>
    <Less label="Not a cost of {show.priced_year()}" amount={advice.unbooked}/>
    <Less label="Added back elsewhere" amount={advice.taken}/>
    if advice.ceiling < dossier.request.asked {
      <div class="sum"><dt>"The most you can allow"</dt><dd>{show.money(advice.ceiling)}</dd></div>
    }
    <Less label="Already off the original" amount={advice.off_original}/>
    <Less label="Came back later" amount={advice.reversed}/>
    <Less label="Spent in a usual year" amount={advice.recurring}/>
    <Less label="Routine spending below usual" amount={advice.below_usual}/>
    <div class="sum last">
      <dt>"The evidence supports"</dt><dd>{show.money(advice.supported)}</dd>
    </div>
  </dl>
}

view Less(label: Str, amount: Money) {
  if amount != 0 {
    <div class="less"><dt>{label}</dt><dd>{show.money(-amount)}</dd></div>
  }
}
