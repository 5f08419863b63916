// What the page shows and allows when a journal has moved a cost to another account.
import test_tabs { BrowserTab, css }
import ../helpers {
  equation, fire_ledger, limit_and_suggestion, open_claim, open_deal, plant_saved, verdicts,
}

with test_tabs

const reclass: List<Text> = [
  "JE-1,2025-12-31,Repairs,,Reclass,-200000", "JE-2,2025-12-31,Exceptional,,Reclass,200000",
]

const invoice_claim = "Dock fire,200000,AP-7"
const journal_claim = "Exceptional,200000,JE-2"
const moved = "$200,000 of AP-7 was moved to JE-2, which the seller cites too. So the credit JE-1 comes off this claim's limit."

fn open_moved(claims: [Text]) -> BrowserTab { open_deal(fire_ledger(reclass), claims) }

test "one claim that cites the invoice and the journal gets the cost once" {
  tab = open_moved(["Dock fire,400000,{each("AP-7;JE-2", "AP-7;JE-2;JE-1")}"])
  expect limit_and_suggestion(tab) == ["$200,000", "$200,000"]
  expect tab.is_visible(moved) and tab.is_disabled("Count JE-1")
}

test "of two claims, the one that cites the invoice gets nothing, and says where the cost went" {
  tab = open_moved([invoice_claim, journal_claim])
  expect limit_and_suggestion(tab) == ["$0", "$0"] and tab.is_visible(moved)
  open_claim(tab, 2)
  expect limit_and_suggestion(tab) == ["$200,000", "$200,000"] and not tab.is_visible(moved)
  tab.click("Allow all")
  expect equation(tab)[1] == "$200,000"
  tab.click("Memo")
  expect tab.has_text(css("#finding-1"), moved) and not tab.has_text(css("#finding-2"), "moved")
}

test "two credits that could each be the move both come off, and are named together" {
  ledger = fire_ledger(reclass + ["JE-3,2025-12-31,Repairs,,Reclass,-200000"])
  tab = open_deal(ledger, ["Dock fire,400000,AP-7;JE-2"])
  expect limit_and_suggestion(tab) == ["$0", "$0"]
  expect tab.is_visible(moved.replace("credit JE-1 comes", "credits JE-1 and JE-3 come"))
  expect tab.texts(css("#cited .reason")) == ["Moved to another account", "Booked in full"]
}

test "either claim alone has the whole cost for its limit" {
  tab = open_moved([each(invoice_claim, journal_claim)])
  expect limit_and_suggestion(tab)[0] == "$200,000" and not tab.is_visible(moved)
}

test "a saved decision that's above its new limit is marked to decide again" {
  tab = open_moved([invoice_claim, journal_claim])
  plant_saved(tab, "rulings", `[[1,{"AP-7":200000}],[2,{"JE-2":200000}]]`)
  expect verdicts(tab) == ["Decide again", "Allowed"] and equation(tab)[1] == "$200,000"
}

test "a saved decision that's within its new limit stands" {
  tab = open_moved(["Dock fire,400000,AP-7;JE-2"])
  plant_saved(tab, "rulings", `[[1,{"AP-7":200000}]]`)
  expect verdicts(tab) == ["Part allowed"] and equation(tab)[1] == "$200,000"
}

// Neither claim has room for more than AP-9, which they share.
test "two earlier decisions can't both keep a moved invoice on the strength of one other cost" {
  rows: List<Text> = [
    "AP-8,2025-03-11,Legal,Hale,Suit,200000",
    "JE-3,2025-11-30,Legal,,Reclass,-200000",
    "JE-4,2025-11-30,Exceptional,,Reclass,200000",
    "AP-9,2025-03-12,Systems,Northgate,Servers,200000",
  ]
  tab = open_deal(fire_ledger(reclass + rows), [
    "Dock fire,200000,AP-7;AP-9",
    "Suit,200000,AP-8;AP-9",
    "Exceptional,400000,JE-2;JE-4",
  ])
  plant_saved(
    tab,
    "rulings",
    `[[1,{"AP-7":200000}],[2,{"AP-8":200000}],[3,{"JE-2":200000,"JE-4":200000}]]`,
  )
  expect verdicts(tab) == ["Decide again", "Decide again", "Allowed"]
  tab.click("Allow all")
  expect verdicts(tab) == ["Allowed", "Decide again", "Allowed"] and equation(tab)[1] == "$600,000"
}
