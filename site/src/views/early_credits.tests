// What the page shows and suggests when a similar credit comes before the cited costs.
import test_tabs { BrowserTab, css }
import ../helpers {
  last_years_suit, lease_advice, limit_and_suggestion, listed, listed_in_memo, open_deal,
  suit_claim, suit_ledger,
}

with test_tabs

const accrual = "JE-1,2025-01-31,Legal,Hale,Accrued legal fees,50000"
const release = "JE-2,2025-02-01,Legal,Hale,Accrued legal fees reversed,-50000"

fn open_accrual(rows: [Text]) -> BrowserTab {
  open_deal(suit_ledger([Text(accrual)] + rows), [suit_claim])
}

test "a reversed accrual bears nothing, unless its reversal is set aside" {
  tab = open_accrual([release])
  expect limit_and_suggestion(tab) == ["$100,000", "$50,000"]
  expect listed(tab, "#early-credits") == ["JE-2"] and tab.count(css("#reversals")) == 0
  expect listed_in_memo(tab)[2..]
    == ["Feb 1, 2025 · JE-2 · Accrued legal fees reversed", "−$50,000"]

  tab.click("Claims")
  tab.click("Count JE-2")
  expect limit_and_suggestion(tab) == ["$100,000", "$100,000"]
  expect listed_in_memo(tab)[2] == "Feb 1, 2025 · JE-2 · Accrued legal fees reversed (set aside)"
}

test "an early credit comes off the similar costs, down to zero" {
  (dollars, suggestion) = each(("20000", "$80,000"), ("70000", "$50,000"))
  tab = open_accrual([release.replace("50000", dollars)])
  expect limit_and_suggestion(tab) == ["$100,000", suggestion]
}

test "with no usual year, an early credit lowers nothing" {
  tab = open_deal(suit_ledger([accrual, release]).replace(last_years_suit, ""), [suit_claim])
  expect limit_and_suggestion(tab) == ["$100,000", "$100,000"]
  expect listed(tab, "#early-credits") == ["JE-2"]
}

test "an early credit that has come off the cost that it names doesn't come off again" {
  (other, suggestion) = each((lease_advice, "$100,000"), ("", "$50,000"))
  tab = open_accrual(["JE-2,2025-02-01,Legal,Hale,Reverse JE-1,-50000", other])
  expect limit_and_suggestion(tab) == ["$100,000", suggestion]
  expect tab.texts(css("#early-credits .reason")) == ["Same vendor. $50,000 came off other costs"]
}

test "only what's left of an early credit can be set aside" {
  tab = open_accrual(["JE-2,2025-02-01,Legal,Hale,Reverse JE-1,-70000", lease_advice])
  expect limit_and_suggestion(tab) == ["$100,000", "$80,000"]
  tab.click("Count JE-2")
  expect limit_and_suggestion(tab) == ["$100,000", "$100,000"]
  expect listed_in_memo(tab)[2] == "Feb 1, 2025 · JE-2 · Reverse JE-1 ($20,000 set aside)"
}
