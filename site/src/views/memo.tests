import test_tabs { css, open_tab }
import ../helpers { follow_all_evidence, open_claim }

with test_tabs

test "the memo gives each claim with its similar costs, even those that were set aside" {
  tab = open_tab("/")
  tab.click("Follow the evidence: $66,000")
  tab.type("Your reasoning", "They're sued every year.")
  open_claim(tab, 5)
  tab.click("Count PR-2306")
  tab.click("Memo")
  expect tab.count(css("#finding-1 li")) == 7
  expect tab.texts(css("#finding-1 .added, #finding-1 .note")) == [
    "Added back: $66,000, from AP-2502 ($54,000) and AP-2505 ($12,000).",
    "Reasoning: They're sued every year.",
  ]
  expect tab.texts(css("#finding-5 li span")) == [
    "Jun 30, 2023 · PR-2306 · Severance for closing the night shift (set aside)",
    "$63,000",
    "Nov 30, 2025 · JE-2511 · Unused part of JE-2504 released",
    "−$45,000",
  ]
}

test "the schedule has the same steps as the bridge, and runs no formulas" {
  tab = open_tab("/")
  follow_all_evidence(tab)
  tab.type("Your reasoning", "=1+1")
  tab.click("Memo")
  tab.click("Download the schedule")
  text = tab.downloads()[0].text()
  lines = text.lines()
  expect lines.size == 11
  expect lines[1] == "Reported profit,2840000.00,18460000.00,,,,,"
  expect lines[6]
    == "Sales team severance,102000.00,663000.00,165000.00,Part allowed,JE-2504 102000.00,PR-2306 2023-06-30 63000.00,"
  expect lines[9].contains("'=1+1")
  expect lines[10] == "Defensible profit,3431100.00,22302150.00,,,,,"
}
