// What one tab does must never erase another's work, or land in a deal that it wasn't meant for.
import test_tabs { css, open_tab, wait }
import ./helpers { equation, load_deal, open_claim }

with test_tabs

test "terms that were left open aren't saved into the deal that another tab has loaded" {
  (first, second) = (open_tab("/"), open_tab("/"))
  first.click("Edit the terms")
  ledger = "Ref,Date,Account,Vendor,Memo,Amount\nB,2025-05-01,Legal,Hale,Suit,1000"
  load_deal(second, ledger, "Claim,Amount,Entries\nSuit,1000,B")
  wait(1s)
  if first.is_visible("Save") { first.click("Save") }
  expect equation(second) == ["$10,000", "$0", "$10,000", "$50,000"]
}

test "Undo doesn't erase a decision that this tab hasn't heard of" {
  (tab, other) = (open_tab("/"), open_tab("/", browser: "other"))
  tab.click("Allow none")
  open_claim(other, 8)
  other.click("Allow all")
  tab.store(:local, "deal", other.stored(:local, "deal"), is_heard: false)
  tab.click("Undo")
  expect equation(tab)[1] == "$38,200"
}
