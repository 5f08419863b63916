// What was found about a claim, in sentences.
import ../rules/dossier { Dossier }
import ./show

// The answer to the page's question.
pub fn headline(dossier: Dossier) -> Text {
  history = dossier.history
  if history.other_years == 0 {
    return "There's no telling. The ledger has no other year to compare."
  }

  if history.years_with_similar == 0 {
    if not dossier.evidence.recurrences.is_empty() {
      return "It seems so, now that you've set the similar costs aside."
    }

    if dossier.evidence.cited.is_empty() {
      return "There's no telling. The claim cites nothing in the ledger."
    }

    return "It seems so. Nothing like it was found in {other_years(history.other_years)}."
  }

  if history.years_with_similar == history.other_years {
    "No. There are similar costs in {if history.other_years == 1 { "the one other year" } else { "every other year" }}."
  } else {
    "Not quite. There are similar costs in {history.years_with_similar} of {other_years(history.other_years)}."
  }
}

fn other_years(count: Int) -> Text {
  if count == 1 { "the one other year" } else { "the {count} other years" }
}

pub fn missing(dossier: Dossier) -> Text? {
  references = dossier.evidence.missing
  if references.is_empty() { return none }
  "The ledger has no entry {references.join(" or ")}, which the seller cites."
}

pub fn usual_year(dossier: Dossier) -> Text {
  history = dossier.history
  "{show.money(history.similar_total)} in {history.other_months.with_noun("month", "months")} makes {show.money(history.usual())} in a usual year."
}
