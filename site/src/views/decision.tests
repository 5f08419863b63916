import test_tabs { BrowserTab, css, open_blank_tab, open_tab }
import ../helpers { allow_part, column, equation, open_claim, styles, worksheet }

with test_tabs

fn result(tab: BrowserTab) -> List<Text> { tab.texts(css(".result p > *, .result .caution")) }

test "following the evidence moves the profit, the price and the tally" {
  tab = open_tab("/")
  expect worksheet(tab)
    == ["Claimed $186,000", "Spent in a usual year −$120,000", "The evidence supports $66,000"]
  tab.click("Follow the evidence: $66,000")
  expect equation(tab) == ["$2,840,000", "$66,000", "$2,906,000", "$18,889,000"]
  expect result(tab) == [
    "$66,000 allowed",
    "adds $429,000 to the price",
    "$120,000 refused",
    "takes $780,000 off the seller's price",
  ]
  expect tab.texts(css(".tally li"))
    == ["$66,000 allowed", "$120,000 refused", "$868,100 to decide"]
  expect styles(tab, [".track .allowed", ".track .refused"]) == ["width: 6.26%", "width: 11.38%"]
  expect tab.texts(css("#queued-1 .verdict")) == ["Part allowed"]
}

test "deciding again replaces the decision, and a claim can be reopened" {
  tab = open_tab("/")
  tab.click("Allow all")
  tab.click("Allow all")
  expect tab.texts(css(".choices [aria-pressed=true]")) == ["Allow all"]
  expect equation(tab)[1] == "$186,000"
  expect tab.is_visible("That's $120,000 more than the evidence supports.")
  tab.click("Allow none")
  expect equation(tab)[1] == "$0" and tab.is_visible("1 of 8 decided")
  expect tab.texts(css(".choices [aria-pressed=true]")) == ["Allow none"]
  tab.click("Reopen")
  expect tab.is_visible("0 of 8 decided")
}

test "an invoice that two claims cite is added back once" {
  tab = open_tab("/")
  open_claim(tab, 4)
  tab.click("Allow all")
  open_claim(tab, 3)
  expect worksheet(tab)[1..3]
    == ["Added back elsewhere −$42,000", "The most you can allow $106,500"]
  tab.click("Allow the most")
  expect equation(tab)[1] == "$202,500"
  expect column(tab, "#cited", 3)
    == ["$64,500 added back", "Added back under Advisers on the sale", "$42,000 added back"]
}

test "a part leaves a shared invoice for the other claim, if it can" {
  tab = open_tab("/")
  open_claim(tab, 4)
  allow_part(tab, "54,000")
  open_claim(tab, 3)
  tab.click("Allow all")
  expect equation(tab)[1] == "$202,500"
}

test "no more can be allowed than was booked" {
  tab = open_tab("/")
  open_claim(tab, 5)
  allow_part(tab, "120000.01")
  expect tab.is_visible("The most you can allow is $120,000.") and equation(tab)[1] == "$0"
  tab.type("Amount to allow", "-1")
  expect tab.is_visible("The amount can't be below zero.")
  tab.type("Amount to allow", "lots")
  expect tab.is_disabled("Allow this amount")
  allow_part(tab, "$0.01")
  expect equation(tab)[1..] == ["$0.01", "$2,840,000.01", "$18,460,000.07"]
}

test "a part that's left half entered changes nothing" {
  tab = open_tab("/")
  tab.click("Allow part")
  tab.type("Share to allow", "25")
  expect tab.value("Amount to allow") == "46,500"
  expect tab.is_visible("This adds $302,250 to the price.")
  tab.press_in("Amount to allow", "escape")
  expect tab.is_focused("Allow part")
  tab.click("Allow part")
  open_claim(tab, 2)
  expect not tab.is_visible("Amount to allow") and tab.is_visible("0 of 8 decided")
}

test "the next claim is the next one that's open, round from the end" {
  tab = open_tab("/")
  tab.click("Allow none")
  open_claim(tab, 8)
  tab.click("Allow all")
  tab.click("Next claim")
  expect tab.texts(css("#claim-title")) == ["Dock Street flood"]
}

test "work is kept after a reload, and can be undone a step at a time" {
  tab = open_tab("/")
  tab.click("Allow all")
  tab.type("Your reasoning", "Settled")
  tab.reload()
  expect tab.value("Your reasoning") == "Settled" and tab.is_disabled("Undo")
  tab.type("Your reasoning", "Se")
  tab.type("Your reasoning", "Sued yearly")
  tab.click("Allow none")
  tab.click("Undo")
  expect equation(tab)[1] == "$186,000" and tab.value("Your reasoning") == "Sued yearly"
  tab.click("Undo")
  expect tab.value("Your reasoning") == "Settled"
  tab.click("Redo")
  tab.click("Redo")
  expect equation(tab)[1] == "$0"
}

// The page is in English, so it writes numbers as English is written in the reader's region.
test "an amount is typed with the reader's own decimal mark" {
  tab = open_blank_tab()
  tab.set_language("en-DE")
  tab.visit("/")
  tab.click("Allow part")
  expect tab.is_enabled("Allow this amount")
  tab.type("Amount to allow", "1.234,5")
  tab.click("Allow this amount")
  tab.click("Allow part")
  expect tab.value("Amount to allow") == "1 234,50"
}
