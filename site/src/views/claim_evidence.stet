// The evidence on one claim: what's cited, what's like it, what came back and who else claims it.
import ../deal
import ../place
import ../rules/dossier { Dossier, Overlap }
import ../rules/evidence { Match, CreditMatch }
import ../rules/groups { Group }
import ../rules/ledger { Entry }
import ./entry_table { EntryTable }
import ./findings
import ./group_table { GroupTable, describe }
import ./show
import ./year_chart { YearChart }

pub view Answer(dossier: Dossier) {
  <section
    class="panel answer"
    class.untested={dossier.history.other_years == 0 or dossier.citations.entries.is_empty()}
    class.recurs={dossier.history.years_with_similar > 0 or dossier.advice.below_usual > 0}
  >
    <p class="eyebrow">"Was it really one time?"</p>
    <h3>{findings.headline(dossier)}</h3>
    <YearChart dossier={dossier}/>
    for sentence in findings.thin_years(dossier) { <p class="thin">{sentence}</p> }
  </section>
}

pub view EvidenceLists(dossier: Dossier) {
  evidence = dossier.evidence

  <div class="lists">
    if findings.moved_from(dossier) is some(sentence) {
      <Part title="Where the cost was first booked" hint={sentence} id="originals">
        <BookedEntries label="Originals" entries={dossier.uncited_originals()} dossier={dossier}/>
      </Part>
    }
    if dossier.grouping.has_table() {
      <Part
        title="Similar costs, in groups"
        hint="A group has one account and the same telling words. Its totals include any entries that are set aside. Choose a group to list only its entries below."
        id="groups"
      >
        <GroupTable dossier={dossier}/>
      </Part>
    }
    if not evidence.recurrences.is_empty() {
      <Part
        title="Similar costs in other years"
        hint={findings.usual_year(dossier)}
        id="recurrences"
      >
        <SimilarCosts
          label="Similar costs in other years"
          matches={evidence.recurrences}
          dossier={dossier}
        />
      </Part>
    }
    if not evidence.reversals.is_empty() { <Reversals dossier={dossier}/> }
    if not dossier.overlaps.is_empty() {
      <Part
        title="Overlapping claims"
        hint="An expense can be added back under only one claim."
        id="overlaps"
      >
        for overlap in dossier.overlaps { <OverlapLine overlap={overlap}/> }
      </Part>
    }
    <Cited dossier={dossier}/>
    if not evidence.neighbors.is_empty() {
      <Part
        title="Similar costs in {show.priced_year()}"
        hint={findings.unclaimed(dossier)}
        id="neighbors"
      >
        <SimilarCosts
          label="Similar costs in the priced year"
          matches={evidence.neighbors}
          dossier={dossier}
        />
      </Part>
    }
    if not evidence.early_credits.is_empty() {
      <Part
        title="Earlier credits in {show.priced_year()}"
        hint="These are dated before the cost. What's left of them comes off the similar costs that the profit bears, and lowers nothing else."
        id="early-credits"
      >
        <CreditTable label="Earlier credits" credits={evidence.early_credits} dossier={dossier}/>
      </Part>
    }
  </div>
}

view Part(title: Str, hint: Str, children: view(), ...section) {
  <section class="panel part" ...>
    <hgroup><h3>{title}</h3><p>{hint}</p></hgroup>
    children()
  </section>
}

// A list that's narrowed while one of the table's groups is chosen.
view SimilarCosts(label: Str, matches: [Match], dossier: Dossier) {
  live grouping = dossier.grouping
  live chosen_id = place.chosen_groups.get(dossier.id)
  live chosen: Group? = if @grouping.has_table() {
    @grouping.groups.first_where(it => it.id == @chosen_id)
  } else {
    none
  }

  live listed = if @chosen is some(group) { group.select(matches) } else { matches.list() }

  <div class="narrowable" tabindex="-1">
    if @chosen is some(group) {
      <p class="alert narrowed">
        <span>"Only {describe(group)} is listed."</span>
        <button class="small" on.click={place.clear_group(dossier.id)}>"List every group"</button>
      </p>
    }
    <EntryTable
      label={label}
      matches={@listed}
      dossier={dossier}
      empty="That group has none of these."
      key={@chosen?.id}
    />
  </div>
}

view Reversals(dossier: Dossier) {
  <Part title="Reversals" hint="These credits may have undone the cost." id="reversals">
    for sentence in findings.moved_to(dossier) { <p class="alert warning">{sentence}</p> }
    <CreditTable label="Reversals" credits={dossier.evidence.reversals} dossier={dossier}/>
    if findings.absorbed(dossier) is some(sentence) { <p>{sentence}</p> }
  </Part>
}

// The part of a credit that has already come off a cost can't be set aside.
view CreditTable(label: Str, credits: [CreditMatch], dossier: Dossier) {
  live matches = credits.map(it => Match { ..it.found, reason: explain(it, dossier.set_aside) })
  live locked =
    Map.of(credits, it => (it.found.entry.reference, it.split.netted + it.split.elsewhere))

  <EntryTable label={label} matches={@matches} dossier={dossier} locked={@locked}/>
}

// Why a credit is listed, and where its money went.
fn explain(credit: CreditMatch, set_aside: Set<Text>) -> Text {
  (found, split) = (credit.found, credit.split)
  if split.advisory == -found.entry.amount { return found.reason }
  if split.netted == -found.entry.amount { return "{found.reason}. Already off the booked cost" }

  var sentences: List<Text> = [found.reason]
  if split.netted > 0 {
    sentences.push("{show.money(split.netted)} is already off the booked cost")
  }

  if split.elsewhere > 0 {
    sentences.push("{show.money(split.elsewhere)} came off other costs")
  }

  if split.advisory > 0 {
    state = if set_aside.has(found.entry.reference) { "set aside" } else { "left over" }
    sentences.push("{show.money(split.advisory)} is {state}")
  }

  sentences.join(". ")
}

view Cited(dossier: Dossier) {
  <Part
    title="What the seller cites"
    hint="Only costs of {show.priced_year()} can be added back to its profit."
    id="cited"
  >
    if findings.missing(dossier) is some(sentence) { <p class="alert danger">{sentence}</p> }
    if dossier.request.references.is_empty() {
      <p class="alert danger">"The seller cites no entries for this claim."</p>
    }
    if not dossier.citations.entries.is_empty() {
      <BookedEntries label="Cited entries" entries={dossier.citations.entries} dossier={dossier}/>
    }
  </Part>
}

view BookedEntries(label: Str, entries: [Entry], dossier: Dossier) {
  live matches = entries.map(entry => Match { entry, reason: standing_of(entry, dossier) })

  <EntryTable label={label} matches={@matches} dossier={dossier} can_set_aside={false}/>
}

view OverlapLine(overlap: Overlap) {
  <p class="overlap">
    <button class="link" on.click={place.show_claim(overlap.id)}>{overlap.title}</button>
    " also cites {overlap.shared.join(", ")}."
    if not overlap.held.is_empty() { " You've added back {overlap.held.join(", ")} there." }
  </p>
}

fn standing_of(entry: Entry, dossier: Dossier) -> Text {
  if not deal.books.is_priced(entry) { return "Booked in {show.year(deal.books.year_of(entry))}" }
  if entry.amount <= 0 { return "Not a cost" }
  if dossier.step.outcome.add_backs.get(entry.reference) is some(amount) {
    return "{show.money(amount)} added back"
  }

  if dossier.overlaps.first_where(it => it.held.has(entry.reference)) is some(other) {
    return "Added back under {other.title}"
  }

  if dossier.citations.moves.cited_originals.has(entry.reference)
      or not dossier.request.cites(entry) {
    return "Moved to another account"
  }

  booked = deal.books.booked(entry.reference)
  if booked < entry.amount { "{show.money(booked)} after credits" } else { "Booked in full" }
}
