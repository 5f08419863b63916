// The review as a document, to print or to send across the table.
import browser
import icons { Icon }
import locale
import ../deal
import ../files/schedule
import ../rules/dossier { Dossier }
import ../rules/ledger { Entry }
import ../rules/shortlists { shortlist, shortlist_or_naming }
import ./findings
import ./flags { VerdictLabel }
import ./group_table { GroupTable }
import ./show
import ./waterfall { Waterfall }
import ./worksheet { Worksheet }
import ./year_chart { YearChart }

const longest_exhibit = 25

pub view Memo() {
  <div class="memo-page">
    <div class="row buttons">
      <button on.click={download_schedule()}>
        <Icon name={icons.download}/>"Download the schedule"
      </button>
      <button class="primary" on.click={Window.print()}><Icon name={icons.printer}/>"Print"</button>
    </div>
    <article class="panel screen">
      <hgroup>
        <h2>"{deal.terms.company}: adjustments to the profit of {show.priced_year()}"</h2>
        <p>{findings.conclusion(deal.bridge)}</p>
      </hgroup>
      <Waterfall/>
      for dossier in deal.dossiers { <Finding dossier={dossier}/> }
    </article>
  </div>
}

fn download_schedule() {
  text = schedule.write(deal.bridge, deal.dossiers, deal.notes, deal.terms.multiple)
  Files.download(File([text], "{deal.terms.company} adjustments.csv"))
}

view Finding(dossier: Dossier) {
  evidence = dossier.evidence

  <section class="finding" id="finding-{dossier.id}">
    <div class="together">
      <header><h3>{dossier.request.title}</h3><VerdictLabel verdict={dossier.verdict()}/></header>
      <div class="sides">
        <div class="words">
          if not dossier.request.reason.is_empty() {
            <p><b>"The seller says: "</b>"“{dossier.request.reason}”"</p>
          }
          <p><b>"One time? "</b>{findings.headline(dossier)}</p>
          <Worksheet dossier={dossier}/>
          if findings.borne(dossier) is some(sentence) { <p class="borne">{sentence}</p> }
          if dossier.allowed() > 0 {
            <p class="added"><b>"Added back: "</b>{findings.added_back(dossier)}</p>
          }
          if deal.notes.get(dossier.id) is some(note) and not note.is_blank() {
            <p class="note"><b>"Reasoning: "</b>{note}</p>
          }
        </div>
        <YearChart dossier={dossier}/>
      </div>
    </div>
    for sentence in findings.thin_years(dossier) { <p>{sentence}</p> }
    if findings.absorbed(dossier) is some(sentence) { <p>{sentence}</p> }
    if findings.missing(dossier) is some(sentence) { <p>{sentence}</p> }
    if findings.moved_from(dossier) is some(sentence) { <p>{sentence}</p> }
    for sentence in findings.moved_to(dossier) { <p>{sentence}</p> }
    for overlap in dossier.overlaps {
      <p>"“{overlap.title}” also cites {overlap.shared.join(", ")}."</p>
    }
    if dossier.grouping.has_table() {
      <h4 class="eyebrow">"Similar costs, in groups"</h4>
      <GroupTable dossier={dossier} is_printed={true}/>
    }
    <Exhibit
      title="Similar costs in other years"
      entries={shortlist(evidence.recurrences, dossier.weights(), longest_exhibit)}
      total={evidence.recurrences.size}
      dossier={dossier}
    />
    <Exhibit
      title="Reversals"
      entries={shortlist_or_naming(evidence.reversals, dossier.set_aside, longest_exhibit)}
      total={evidence.reversals.size}
      dossier={dossier}
    />
    <Exhibit
      title="Earlier credits in {show.priced_year()}"
      entries={shortlist_or_naming(evidence.early_credits, dossier.set_aside, longest_exhibit)}
      total={evidence.early_credits.size}
      dossier={dossier}
    />
  </section>
}

// `total` includes the entries that there's no room for.
view Exhibit(title: Str, entries: [Entry], total: Int, dossier: Dossier) {
  if entries.is_empty() { return }
  <h4 class="eyebrow">{title}</h4>
  <ul>
    for entry in entries {
      remark = remark_on(entry, dossier)
      <li>
        <span>"{locale.date(entry.date)} · {entry.reference} · {entry.memo}{remark}"</span>
        <span class="amount">{show.money(entry.amount)}</span>
      </li>
    }
    if total > entries.size {
      <li>"And {(total - entries.size).with_noun("more entry", "more entries")}."</li>
    }
  </ul>
}

fn remark_on(entry: Entry, dossier: Dossier) -> Text {
  weight = dossier.weights().weigh(entry)
  if weight == :set_aside and dossier.evidence.credit_for(entry) is some(credit) {
    part = credit.split.advisory
    if part == 0 { return "" }
    if part < -entry.amount { return " ({show.money(part)} set aside)" }
  }

  weight.remark
}
