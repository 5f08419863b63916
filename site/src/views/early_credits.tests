// What the page shows and suggests when a similar credit comes before the cited costs.
import test_tabs { BrowserTab, css }
import ../helpers { limit_and_suggestion, listed, listed_in_memo, open_deal }
import ../ledgers { last_years_suit, lease_advice, suit_claim, suit_ledger }

with test_tabs

const accrual = "JE-1,2025-01-31,Legal,Hale,Accrued legal fees,50000"
const release = "JE-2,2025-02-01,Legal,Hale,Accrued legal fees reversed,-50000"

fn open_accrual(rows: [Text]) -> BrowserTab {
  open_deal(suit_ledger([Text(accrual)] + rows), [suit_claim])
}

test "a reversed accrual bears nothing, unless its reversal is set aside" {
  tab = open_accrual([release])
  expect limit_and_suggestion(tab) == ["$100,000", "$50,000"]
  expect listed(tab, "#early-credits") == ["JE-2"] and tab.count(css("#reversals")) == 0
  expect listed_in_memo(tab)[2..]
    == ["Feb 1, 2025 · JE-2 · Accrued legal fees reversed", "−$50,000"]

  tab.click("Claims")
  tab.click("Count JE-2")
  expect limit_and_suggestion(tab) == ["$100,000", "$100,000"]
  expect listed_in_memo(tab)[2] == "Feb 1, 2025 · JE-2 · Accrued legal fees reversed (set aside)"
}

test "an early credit comes off the similar costs, down to zero" {
  (dollars, suggestion) = each(("20000", "$80,000"), ("70000", "$50,000"))
  tab = open_accrual([release.replace("50000", dollars)])
  expect limit_and_suggestion(tab) == ["$100,000", suggestion]
}

test "with no usual year, an early credit lowers nothing" {
  tab = open_deal(suit_ledger([accrual, release]).replace(last_years_suit, ""), [suit_claim])
  expect limit_and_suggestion(tab) == ["$100,000", "$100,000"]
  expect listed(tab, "#early-credits") == ["JE-2"]
}

test "an early credit that has come off the cost that it names doesn't come off again" {
  (other, suggestion) = each((lease_advice, "$100,000"), ("", "$50,000"))
  tab = open_accrual(["JE-2,2025-02-01,Legal,Hale,Reverse JE-1,-50000", other])
  expect limit_and_suggestion(tab) == ["$100,000", suggestion]
  expect tab.texts(css("#early-credits .reason")) == ["Same vendor. $50,000 came off other costs"]
}

test "only what's left of an early credit can be set aside" {
  tab = open_accrual(["JE-2,2025-02-01,Legal,Hale,Reverse JE-1,-70000", lease_advice])
  expect limit_and_suggestion(tab) == ["$100,000", "$80,000"]
  tab.click("Count JE-2")
  expect limit_and_suggestion(tab) == ["$100,000", "$100,000"]
  expect listed_in_memo(tab)[2] == "Feb 1, 2025 · JE-2 · Reverse JE-1 ($20,000 set aside)"
}

test "an early credit that the seller cites comes off the limit, and not off the similar costs" {
  tab = open_deal(suit_ledger([accrual, release]), ["{suit_claim};JE-2"])
  expect tab.texts(css("#early-credits h3")) == ["Earlier credits in 2025"]
  expect listed(tab, "#early-credits") == ["JE-2"] and tab.is_disabled("Count JE-2")
  expect tab.texts(css("#early-credits .reason")) == ["Same vendor. Already off the booked cost"]
  expect listed(tab, "#cited") == ["JE-2", "AP-7"]
  expect tab.texts(css("#cited .reason")) == ["Not a cost", "Booked in full"]
  expect tab.is_visible("The profit already bears all $50,000 of a usual year.")
  expect limit_and_suggestion(tab) == ["$50,000", "$50,000"]
}

test "an advance is an earlier credit, but on the cost's own day it's a reversal" {
  (date, list, label, supported) = each(
    ("2025-03-01", "#early-credits", "Nothing found", "$100,000"),
    ("2025-03-10", "#reversals", "Reversal", "$70,000"),
  )
  advance = "CR-1,{date},Legal,Granite,Advance for patent lawsuit,-30000"
  tab = open_deal(suit_ledger([advance]).replace(last_years_suit, ""), [suit_claim])
  expect listed(tab, list) == ["CR-1"] and tab.count(css("#early-credits, #reversals")) == 1
  expect tab.texts(css("#queued-1 .badge")) == [label]
  expect tab.texts(css(".year-chart .key")).has("Came back") == (list == "#reversals")
  expect limit_and_suggestion(tab) == ["$100,000", supported]
}
