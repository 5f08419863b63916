import test_tabs { BrowserTab, css, open_tab }
import ../helpers {
  follow_all_evidence, listed_in_memo, open_claim, open_deal, open_fire, open_payroll, plant_saved,
}
import ../ledgers { earlier_severances, suit_claim, suit_ledger }

with test_tabs

test "the memo gives each claim with its similar costs, even those that were set aside" {
  tab = open_tab("/")
  tab.click("Follow the evidence: $66,000")
  tab.type("Your reasoning", "They're sued every year.")
  open_claim(tab, 5)
  tab.click("Count PR-2306")
  tab.click("Memo")
  expect tab.count(css("#finding-1 li")) == 7
  expect tab.texts(css("#finding-1 .added, #finding-1 .note")) == [
    "Added back: $66,000, from AP-2502 ($54,000) and AP-2505 ($12,000).",
    "Reasoning: They're sued every year.",
  ]
  expect tab.texts(css("#finding-5 li span")) == [
    "Jun 30, 2023 · PR-2306 · Severance for closing the night shift (set aside)",
    "$63,000",
    "Nov 30, 2025 · JE-2511 · Unused part of JE-2504 released",
    "−$45,000",
  ]
}

test "the memo says what's left to decide, and names each overlap under both claims" {
  tab = open_deal(suit_ledger([]), [suit_claim, "Suit,100000,AP-7"])
  tab.click("Allow all")
  tab.click("Memo")
  expect tab.is_visible(
    "So far you can defend a price of $5,500,000. There's 1 claim to decide, worth up to $500,000 more."
  )
  expect tab.has_text(css("#finding-1"), "“Suit” also cites AP-7.")
  expect tab.has_text(css("#finding-2"), "“Lawsuit” also cites AP-7.")
}

test "the schedule has the same steps as the bridge, and runs no formulas" {
  tab = open_tab("/")
  follow_all_evidence(tab)
  tab.type("Your reasoning", "=1+1")
  tab.click("Memo")
  tab.click("Download the schedule")
  text = tab.downloads()[0].text()
  lines = text.lines()
  expect lines.size == 11
  expect lines[1] == "Reported profit,2840000.00,18460000.00,,,,,"
  expect lines[6]
    == "Sales team severance,102000.00,663000.00,165000.00,Part allowed,JE-2504 102000.00,PR-2306 2023-06-30 63000.00,"
  expect lines[9].contains("'=1+1")
  expect lines[10] == "Defensible profit,3431100.00,22302150.00,,,,,"
}

fn set_aside(tab: BrowserTab, references: [Text]) {
  plant_saved(tab, "set_aside", "[[1,[{references.map(it => "\"{it}\"").join(",")}]]]")
}

fn references_in_memo(tab: BrowserTab) -> List<Text> {
  listed_in_memo(tab).filter_map(line => Text(try line.split_text(" · ").get(1)))
}

// The cell of similar costs, for the first claim.
fn listed_in_schedule(tab: BrowserTab) -> List<Text> {
  tab.click("Download the schedule")
  text = tab.downloads()[0].text()
  cell = text.lines()[2].split_text(",")[6].replace("\"", "")
  cell.split_text("; ").map(part => Text(part))
}

test "the one entry that counts is listed before the larger ones that were set aside" {
  large = List.filled_by(25, at => "AP-{101 + at}")
  tab = open_fire(
    ["AP-3,2024-06-01,Repairs,Brandt Builders,Roof,5000"]
      + large.map(it => "{it},2024-07-01,Repairs,Brandt Builders,Roof,10000")
  )
  set_aside(tab, large)
  expect references_in_memo(tab) == ["AP-3"] + large[..24]
  expect tab.is_visible("And 1 more entry.")
  expect listed_in_schedule(tab)[..2]
    == ["AP-3 2024-06-01 5000.00", "AP-101 2024-07-01 10000.00 (set aside)"]
}

// The higher an entry's number, the larger it is. Those that are set aside are larger than any that
// count, and earlier.
test "in every shortened list, the largest that count come first, and then the largest set aside" {
  set_time_limit(120s)
  (counted, aside) = each((0, 26), (3, 200), (26, 2), (201, 1))
  (year, sign) = each((2024, 1), (2026, -1))
  references = List.filled_by(counted + aside, at => "E-{at}")
  rows = List.filled_by(references.size, at => {
    month = if at < counted { "07" } else { "06" }
    "{references[at]},{year}-{month}-01,Repairs,Brandt Builders,Roof,{sign * (at + 1)}"
  })

  tab = open_fire(rows)
  set_aside(tab, references[counted..])
  in_order = references[..counted].reversed() + references[counted..].reversed()
  expect references_in_memo(tab) == in_order[..25]
  expect tab.is_visible("And {(in_order.size - 25).with_noun("more entry", "more entries")}.")
  if sign > 0 and in_order.size > 200 {
    parts = listed_in_schedule(tab)
    expect parts[..200].map(part => Text(part.cut(' ').0)) == in_order[..200]
    expect parts[200..] == ["{in_order.size - 200} more"]
  }
}

test "routine entries are marked, and get their places between the others and those set aside" {
  tab = open_payroll(rows: earlier_severances())
  runs = List.filled_by(24, at => "P-{at + 1}")
  expect references_in_memo(tab) == ["S-1", "S-2"] + runs[..11] + runs[12..]
  expect tab.count(css("#finding-1 li", text: "And 1 more entry.")) == 1
  expect listed_in_memo(tab).count(line => line.ends_with("· Payroll (routine)")) == 23
  expect tab.is_visible("Sep 30, 2023 · S-1 · Severance")

  set_aside(tab, ["S-1", "P-24"])
  expect references_in_memo(tab) == ["S-2"] + runs[..23] + ["P-24"]
  parts = listed_in_schedule(tab)
  expect parts[..2] == ["S-2 2024-09-30 90000.00", "P-1 2023-01-28 100000.00 (routine)"]
  expect parts[24..]
    == ["S-1 2023-09-30 90000.00 (set aside)", "P-24 2024-12-28 110000.00 (set aside)"]
}

test "the CSV begins with the severances, though the payroll runs are larger and earlier" {
  tab = open_payroll(rows: earlier_severances())
  tab.click("Memo")
  expect listed_in_schedule(tab)[..3].map(part => Text(part.cut(' ').0)) == ["S-1", "S-2", "P-1"]
}
