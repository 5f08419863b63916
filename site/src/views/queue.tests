import test_tabs { css, open_tab }
import ../helpers { equation, open_claim }

with test_tabs

test "the sample opens with nothing allowed" {
  tab = open_tab("/")
  expect equation(tab) == ["$2,840,000", "$0", "$2,840,000", "$18,460,000"]
  expect tab.texts(css(".tally b")) == ["$1,054,100", "$25,311,650"]
  expect tab.is_visible("0 of 8 decided")
}

test "each claim in the queue is flagged with what was found" {
  tab = open_tab("/")
  flags = List.filled_by(8, at => tab.texts(css("#queued-{at + 1} .badge")).join(", "))
  expect flags == [
    "Similar in 4 other years",
    "Reversal",
    "Overlap",
    "Overlap",
    "Similar in 1 other year, Reversal, More than booked",
    "Similar in 4 other years",
    "Similar in 1 other year, More than booked",
    "Nothing found",
  ]
}

test "a claim whose only reversal is set aside says so" {
  tab = open_tab("/")
  open_claim(tab, 2)
  tab.click("Count CR-2602")
  expect tab.texts(css("#queued-2 .badge")) == ["Reversal set aside"]
}

test "each claim keeps its own evidence when the one before it is removed" {
  tab = open_tab("/")
  open_claim(tab, 5)
  tab.click("Count PR-2306")
  own = tab.texts(css(".lists tbody tr, .worksheet > div"))
  expect own.any(row => row.contains("PR-2306"))

  open_claim(tab, 1)
  tab.click("Edit the claim")
  tab.click("Remove the claim")
  open_claim(tab, 5)
  expect tab.count(css(".queue li")) == 7
  expect tab.texts(css(".lists tbody tr, .worksheet > div")) == own
  expect not tab.is_checked("Count PR-2306")
}
