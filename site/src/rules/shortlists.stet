// Shortens a list of evidence for the memo or the CSV, which haven't room for thousands of entries.
import ./evidence { Match, CreditMatch }
import ./ledger { Entry }
import ./weights { Weights }

// The entries get their places by weight, and each weight keeps its largest, in order of date.
pub fn shortlist(matches: [Match], weights: Weights, count: Size) -> List<Entry> {
  var entries = matches.map(found => found.entry)
  entries.sort_by(entry => (Int(weights.weigh(entry)), -entry.amount.abs()))
  entries.truncate(count)
  entries.sorted_by(entry => (Int(weights.weigh(entry)), entry.date))
}

// Like `shortlist`, but it also has every credit that names a cited cost. A credit counts if any
// part of it does.
pub fn shortlist_or_naming(
  credits: [CreditMatch],
  set_aside: Set<Text>,
  count: Size,
) -> List<Entry> {
  claim every credit in credits {
    if credit.kind == :naming { result.has(credit.found.entry) }
  }

  uncounted = credits.filter(it => it.is_wholly_aside(set_aside))
  last = Set.of(uncounted.map(it => it.found.entry.reference))
  placed =
    shortlist(credits.map(it => it.found), Weights { set_aside: last, routine: Set() }, count)
  kept = credits.filter(it => it.kind == :naming or placed.has(it.found.entry))
  kept.map(it => it.found.entry).sorted_by(it => (last.has(it.reference), it.date, it.amount))
}
