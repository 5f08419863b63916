// The bridge as a CSV file, to take into a spreadsheet.
import csv
import ../rules/bridge { Bridge }
import ../rules/dossier { Dossier }
import ../rules/money { Money, Multiple, price_of }

const header: List<Text> = [
  "Step",
  "Profit",
  "Price",
  "Claimed",
  "Decision",
  "Entries added back",
  "Similar costs in other years",
  "Reasoning",
]

pub fn write(bridge: Bridge, dossiers: [Dossier], multiple: Multiple) -> Text {
  var out = csv.Writer.for_people(',')
  out.write_row(header)
  out.write_row(total_row("Reported profit", bridge.reported, multiple))
  for dossier in dossiers { out.write_row(step_row(dossier, multiple)) }
  out.write_row(total_row("Defensible profit", bridge.defensible, multiple))

  // Without this mark, Excel doesn't take the file to be UTF-8.
  "\u{feff}{out.take_text()}"
}

fn total_row(label: Str, profit: Money, multiple: Multiple) -> List<Text> {
  [label, "{profit}", "{price_of(profit, multiple)}", "", "", "", "", ""]
}

fn step_row(dossier: Dossier, multiple: Multiple) -> List<Text> {
  add_backs = dossier.step.outcome.add_backs.map((reference, amount) => "{reference} {amount}")
  similar = dossier.evidence.recurrences.map(found => {
    remark = if dossier.set_aside.has(found.entry.reference) { " (set aside)" } else { "" }
    "{found.entry.reference} {found.entry.date} {found.entry.amount}{remark}"
  })

  [
    dossier.request.title,
    "{dossier.allowed()}",
    "{dossier.step.price_effect(multiple)}",
    "{dossier.request.asked}",
    dossier.verdict().label,
    add_backs.join("; "),
    similar.join("; "),
    dossier.note,
  ]
}
