// A column for each year, over a strip that shows the months in which the money moved.
import ../deal
import ../rules/dossier { Dossier }
import ../rules/history { Year }
import ../rules/money { Money }
import ./show

pub view YearChart(dossier: Dossier) {
  live tallest = dossier.history.tallest()
  history = dossier.history
  usual = history.usual().without_routine

  <figure class="year-chart">
    <div class="years">
      for year in history.years key year.period.year {
        <Column year={year} tallest={@tallest} usual={usual}/>
      }
    </div>
    <figcaption>
      <span class="key claimed">
        if dossier.uncited_originals().is_empty() {
          "Cited by the seller"
        } else {
          "Cited by the seller, with its original"
        }
      </span>
      <span class="key similar">"Similar costs"</span>
      if history.years.any(year => year.totals.reversed > 0) {
        <span class="key reversed">"Came back"</span>
      }
      if usual > 0 {
        <span class="key line">"A usual year, {show.money(usual)}"</span>
      }
      if not dossier.grouping.routine.is_empty() { <span>"Routine spending is left out"</span> }
    </figcaption>
  </figure>
}

view Column(year: Year, tallest: Money, usual: Money) {
  totals = year.totals

  <div class="year" class.priced={year.period.year == deal.terms.year_end.year}>
    <div class="plot">
      if usual > 0 {
        <span class="usual" style.bottom="{show.percent(usual, tallest)}%"></span>
      }
      <span class="total" class.zero={totals.spent() == 0}>{show.money(totals.spent())}</span>
      <span class="bar claimed" style.height="{show.percent(totals.claimed, tallest)}%"></span>
      <span class="bar similar" style.height="{show.percent(totals.similar, tallest)}%"></span>
    </div>
    <div class="months" aria-hidden="true">
      for i, month in year.by_month key i {
        <span
          class.claimed={month.claimed > 0}
          class.similar={month.similar > 0}
          class.reversed={month.reversed > 0}
        ></span>
      }
    </div>
    <b class="name">{show.year(year.period.year)}</b>
    if year.period.months < 12 {
      <small>{year.period.months.with_noun("month", "months")}</small>
    }
    if totals.reversed > 0 { <small class="back">{show.money(-totals.reversed)}</small> }
  </div>
}
