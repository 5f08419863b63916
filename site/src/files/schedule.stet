// The bridge as a CSV file, to take into a spreadsheet.
import csv
import ../rules/bridge { Bridge }
import ../rules/dossier { Dossier }
import ../rules/money { Money, Multiple, price_of }
import ../rules/shortlists { shortlist }

const header: List<Text> = [
  "Step",
  "Profit",
  "Price",
  "Claimed",
  "Decision",
  "Entries added back",
  "Similar costs in other years",
  "Reasoning",
]

pub fn write(
  bridge: Bridge,
  dossiers: [Dossier],
  notes: Map<Int, Text>,
  multiple: Multiple,
) -> Text {
  var out = csv.Writer.for_people(',')
  out.write_row(header)
  out.write_row(total_row("Reported profit", bridge.reported, multiple))
  for dossier in dossiers {
    out.write_row(step_row(dossier, notes.get(dossier.id) else "", multiple))
  }

  out.write_row(total_row("Defensible profit", bridge.defensible, multiple))

  // Without this mark, Excel doesn't take the file to be UTF-8.
  "\u{feff}{out.take_text()}"
}

fn total_row(label: Str, profit: Money, multiple: Multiple) -> List<Text> {
  [label, "{profit}", "{price_of(profit, multiple)}", "", "", "", "", ""]
}

fn step_row(dossier: Dossier, note: Str, multiple: Multiple) -> List<Text> {
  add_backs = dossier.step.outcome.add_backs.map((reference, amount) => "{reference} {amount}")
  [
    dossier.request.title,
    "{dossier.allowed()}",
    "{dossier.step.price_effect(multiple)}",
    "{dossier.request.asked}",
    dossier.verdict().label,
    add_backs.join("; "),
    similar_costs(dossier),
    note,
  ]
}

// A spreadsheet's cell holds only some 32,000 characters.
const most_listed = 200

fn similar_costs(dossier: Dossier) -> Text {
  (recurrences, weights) = (dossier.evidence.recurrences, dossier.weights())
  var parts = shortlist(recurrences, weights, most_listed)
    .map(entry => "{entry.reference} {entry.date} {entry.amount}{weights.weigh(entry).remark}")

  if recurrences.size > most_listed { parts.push("{recurrences.size - most_listed} more") }
  parts.join("; ")
}
