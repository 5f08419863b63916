// Decisions that are marked "Decide again" because of another, and when they count again.
import test_tabs { BrowserTab, css, open_tab }
import ../helpers {
  edit_field, equation, limit_and_suggestion, load_deal, open_claim, plant_saved, verdicts,
}
import ../ledgers { ledger_csv }

with test_tabs

test "a saved decision is marked if it's above its limit once another claim has a shared cost" {
  tab = open_tab("/")
  ledger = ledger_csv([
    "AP-7,2025-03-10,Repairs,Brandt Builders,Dock,200000",
    "AP-9,2025-03-12,Repairs,Brandt Builders,Roof,100000",
    "AP-8,2025-03-11,Repairs,Brandt Builders,Paint,10000",
    "CR-1,2025-08-01,Repairs,Brandt Builders,Credit on AP-8,-50000",
  ])
  load_deal(tab, ledger, ["Fire,300000,AP-7;AP-9;CR-1", "Roof,100000,AP-9"])
  plant_saved(tab, "rulings", `[[1,{"AP-7":200000}],[2,{"AP-9":100000}]]`)
  expect limit_and_suggestion(tab)[0] == "$150,000"
  expect tab.texts(css(".queue .verdict")) == ["Decide again", "Allowed"]
  tab.click("Allow the most")
  expect equation(tab)[1] == "$250,000"
}

// Fire cites a credit, so Roof can put it over its limit by taking AP-9. Dock shares its AP-7.
fn open_with_fire_sent_back() -> BrowserTab {
  tab = open_tab("/")
  ledger = ledger_csv([
    "AP-7,2025-03-10,Repairs,Brandt Builders,Dock,200000",
    "AP-9,2025-03-12,Repairs,Brandt Builders,Roof,50000",
    "CR-1,2025-08-01,Repairs,Brandt Builders,Rebate,-50000",
  ])
  load_deal(tab, ledger, ["Fire,200000,AP-9;AP-7;CR-1", "Roof,50000,AP-9", "Dock,9000,AP-7"])
  for id in [1, 2] {
    open_claim(tab, id)
    tab.click("Allow all")
  }

  expect verdicts(tab) == ["Decide again", "Allowed", "To decide"]
  tab
}

test "a decision that was sent back counts again once it fits" {
  tab = open_with_fire_sent_back()
  tab.click("Allow none")
  expect verdicts(tab) == ["Allowed", "Refused", "To decide"] and equation(tab)[1] == "$200,000"
}

test "a decision that was sent back doesn't take an expense from a later one" {
  (button, verdict) = each(("Allow none", "Refused"), ("Reopen", "To decide"))
  tab = open_with_fire_sent_back()
  open_claim(tab, 3)
  tab.click("Allow all")
  open_claim(tab, 2)
  tab.click(button)
  tab.reload()
  expect verdicts(tab) == ["Decide again", verdict, "Allowed"] and equation(tab)[1] == "$9,000"
}

test "after a look at another year, an invoice is still with the later decision" {
  tab = open_tab("/")
  open_claim(tab, 3)
  tab.click("Allow all")
  edit_field(tab, "Edit the claim", "Amount claimed", "100")
  open_claim(tab, 4)
  tab.click("Allow all")
  open_claim(tab, 3)
  edit_field(tab, "Edit the claim", "Amount claimed", "148,500")
  expect tab.texts(css(".queue .verdict"))[2..4] == ["Decide again", "Allowed"]

  edit_field(tab, "Edit the terms", "Year being priced", "2024")
  open_claim(tab, 8)
  tab.click("Allow none")
  edit_field(tab, "Edit the terms", "Year being priced", "2025")
  expect tab.texts(css(".queue .verdict"))[2..4] == ["Decide again", "Allowed"]
}
