import test_tabs { css, open_tab }
import ../helpers { equation, load_deal, open_claim }
import ../ledgers { ledger_csv }

with test_tabs

test "the sample opens with nothing allowed" {
  tab = open_tab("/")
  expect equation(tab) == ["$2,840,000", "$0", "$2,840,000", "$18,460,000"]
  expect tab.texts(css(".tally b")) == ["$1,054,100", "$25,311,650"]
  expect tab.is_visible("0 of 8 decided")
}

test "each claim in the queue is flagged with what was found" {
  tab = open_tab("/")
  flags = List.filled_by(8, at => tab.texts(css("#queued-{at + 1} .badge")).join(", "))
  expect flags == [
    "Similar in 4 other years",
    "Reversal",
    "Overlap",
    "Overlap",
    "Similar in 1 other year, Reversal, More than booked",
    "Similar in 4 other years",
    "Similar in 1 other year, More than booked, Missing entry",
    "Nothing found",
  ]
}

test "a claim whose only reversal is set aside says so" {
  tab = open_tab("/")
  open_claim(tab, 2)
  tab.click("Count CR-2602")
  expect tab.texts(css("#queued-2 .badge")) == ["Reversal set aside"]
}

// What the books can hold against a claim that cites AP-*. The star stands for the claim's number.
table Finding    | row: Str                     | also_cites: Str | can_set_aside: Bool {
  nothing        | ""                           | ""              | false
  similar_cost   | "X-*,2024-05-01,,Hale *,,9"  | ""              | true
  similar_credit | "X-*,2025-06-01,,Hale *,,-9" | ""              | true
  naming_credit  | "X-*,2026-06-01,,,AP-*,-9"   | ""              | true
  netted_credit  | "X-*,2025-06-01,,,AP-*,-9"   | ""              | false
  missing_entry  | ""                           | "X-*"           | false
  overlap        | "SHARED,2025-06-01,,,,9"     | "SHARED"        | false
  same_overlap   | ""                           | "SHARED"        | false
}

test "a claim is labelled “Nothing found” just if nothing was, whatever is set aside" {
  var rows = List<Text>(), claims = List<Text>()
  for at, finding in Finding.all {
    rows.push("AP-*,2025-05-01,,Hale *,,100\n{finding.row}".replace("*", "{at + 1}"))
    claims.push("Suit,50,AP-*;{finding.also_cites}".replace("*", "{at + 1}"))
  }

  tab = open_tab("/")
  load_deal(tab, ledger_csv(rows), claims)
  for at, finding in Finding.all {
    open_claim(tab, at + 1)
    if finding.can_set_aside { tab.click("Count X-{at + 1}") }
    expect tab.texts(css("#queued-{at + 1} .badge")).has("Nothing found") == (finding == :nothing)
  }
}

test "each claim keeps its own evidence when the one before it is removed" {
  tab = open_tab("/")
  open_claim(tab, 5)
  tab.click("Count PR-2306")
  own = tab.texts(css(".lists tbody tr, .worksheet > div"))
  expect own.any(row => row.contains("PR-2306"))

  open_claim(tab, 1)
  tab.click("Edit the claim")
  tab.click("Remove the claim")
  open_claim(tab, 5)
  expect tab.count(css(".queue li")) == 7
  expect tab.texts(css(".lists tbody tr, .worksheet > div")) == own
  expect not tab.is_checked("Count PR-2306")
}
