// What the review has found, in sentences.
import locale
import ../deal
import ../rules/bridge { Bridge }
import ../rules/dossier { Dossier }
import ../rules/ledger { Entry }
import ../rules/money { Money, price_of }
import ./show

// The answer to the page's question.
pub fn headline(dossier: Dossier) -> Text {
  history = dossier.history
  if history.other_years == 0 {
    return "There's no telling. The ledger has no other year to compare."
  }

  if history.has_only_routine() {
    if dossier.advice.below_usual > 0 {
      return "Perhaps not. Routine spending is below its usual level."
    }

    return "It seems so. Only routine spending is like it."
  }

  if history.years_with_similar == 0 {
    if not dossier.evidence.recurrences.is_empty() {
      return "It seems so, now that you've set the similar costs aside."
    }

    if dossier.citations.entries.is_empty() {
      return "There's no telling. The claim cites nothing in the ledger."
    }

    return "It seems so. Nothing like it was found in {other_years(history.other_years)}."
  }

  if history.years_with_similar == history.other_years {
    "No. There are similar costs in {if history.other_years == 1 { "the one other year" } else { "every other year" }}."
  } else {
    "Not quite. There are similar costs in {history.years_with_similar} of {other_years(history.other_years)}."
  }
}

fn other_years(count: Int) -> Text {
  if count == 1 { "the one other year" } else { "the {count} other years" }
}

pub fn missing(dossier: Dossier) -> Text? {
  references = dossier.citations.missing
  if references.is_empty() { return none }
  "The ledger has no entry {references.join(" or ")}, which the seller cites."
}

// There's a sentence for each amount, since the rule can't tell equal costs apart.
pub fn moved_to(dossier: Dossier) -> List<Text> {
  found = dossier.citations.moves
  originals = found.cited_originals.values().group_by(entry => entry.amount.abs())
  costs = found.costs.group_by(entry => entry.amount.abs())
  found.credits.group_by(entry => entry.amount.abs()).map((amount, credits) => {
    total = show.money(amount * min(credits.size, originals[amount].size))
    subject = if credits.size == 1 {
      "credit {name(credits)} comes"
    } else {
      "credits {name(credits)} come"
    }

    "{total} of {name(originals[amount])} was moved to {name(costs[amount])}, which the seller cites too. So the {subject} off this claim's limit."
  })
}

pub fn moved_from(dossier: Dossier) -> Text? {
  originals = dossier.uncited_originals()
  if originals.is_empty() { return none }
  "The cost was moved from {name(originals)}, so this claim is tested as if it cited {if originals.size == 1 { "that" } else { "those" }} too."
}

fn name(entries: [Entry]) -> Text {
  locale.list(Set.of(entries.map(entry => entry.reference)).into_list())
}

pub fn usual_year(dossier: Dossier) -> Text {
  history = dossier.history
  average = averaging(history.similar_total, history.other_months, history.usual().without_routine)
  if history.routine_total == 0 { return average }
  "{average} That leaves out {show.money(history.routine_total)} of routine spending, with which a usual year is {show.money(history.usual().with_routine)}."
}

fn averaging(total: Money, months: Int, usual: Money) -> Text {
  if months == 0 {
    return "Every other year is thin, so all {show.money(usual)} is taken as a usual year."
  }

  "{show.money(total)} in {months.with_noun("month", "months")} makes {show.money(usual)} in a usual year."
}

pub fn unclaimed(dossier: Dossier) -> Text {
  less = if dossier.evidence.early_credits.is_empty() { "" } else { ", less the earlier credits" }
  sentence = "No claim cites these, so the profit already bears that much of the usual cost{less}."
  if dossier.grouping.routine.is_empty() { return sentence }
  "{sentence} But routine spending never bears the cost of the rest."
}

pub fn borne(dossier: Dossier) -> Text? {
  (amount, usual) = (dossier.advice.borne, dossier.history.usual().without_routine)
  if amount == 0 { return none }
  if amount == usual {
    return "The profit already bears all {show.money(usual)} of a usual year."
  }

  "The profit already bears {show.money(amount)} of a usual year's {show.money(usual)}."
}

pub fn thin_years(dossier: Dossier) -> List<Text> {
  dossier.history.thin_years.map(
    year => "{show.year(year)} is thin: it has fewer than a tenth as many entries a month as {show.priced_year()}. Its months are left out of a usual year, but its similar costs count."
  )
}

pub fn absorbed(dossier: Dossier) -> Text? {
  amount = dossier.advice.absorbed
  if amount == 0 { return none }
  "{show.money(amount)} of what came back is covered by what the seller cites but doesn't claim."
}

pub fn added_back(dossier: Dossier) -> Text {
  parts =
    dossier.step.outcome.add_backs.map((reference, amount) => "{reference} ({show.money(amount)})")
  "{show.money(dossier.allowed())}, from {locale.list(parts)}."
}

pub fn conclusion(bridge: Bridge) -> Text {
  price = price_of(bridge.defensible, deal.terms.multiple)
  open = bridge.steps.count(step => not step.is_decided())
  if open > 0 {
    left = if open == 1 { "There's 1 claim" } else { "There are {open} claims" }
    return "So far you can defend a price of {show.money(price)}. {left} to decide, worth up to {show.price(bridge.undecided())} more."
  }

  saved = price_of(bridge.sellers_figure(), deal.terms.multiple) - price
  comparison = if saved == 0 { "the same as" } else { "{show.money(saved)} less than" }
  "You can defend a price of {show.money(price)}, which is {comparison} the seller's."
}
