import test_tabs { BrowserTab, css, open_tab, wait }
import ../helpers { edit_field, equation, load_deal, open_claim }
import ../ledgers { ledger_csv }

with test_tabs

fn pick_entry(tab: BrowserTab, search: Str) {
  tab.type("Ledger entries", search)
  wait(1s)
  tab.click(css("[role=option]"))
}

test "a claim that's added by hand is tested like any other" {
  tab = open_tab("/")
  tab.click("Add a claim")
  tab.type("Title", "December haulage")
  pick_entry(tab, "redline fr-2512")
  expect tab.texts(css("#picked-total")) == ["These cost $73,600 in 2025."]
  tab.click("Save")
  expect tab.texts(css("#queued-9 .asked, #queued-9 .badge"))
    == ["$73,600", "Similar in 4 other years"]
  expect tab.texts(css("#claim-title")) == ["December haulage"]
}

test "a claim needs a title and an amount" {
  tab = open_tab("/")
  tab.click("Add a claim")
  tab.click("Save")
  expect tab.is_visible("Give the claim a title.")
  tab.type("Title", "Something")
  tab.type("Amount claimed", each("", "0", "-4", "some"))
  tab.click("Save")
  expect tab.is_visible("Enter the amount claimed, which has to be above zero.")
  tab.click("Cancel")
  expect tab.is_visible("0 of 8 decided")
}

test "lowering a claim below what was allowed takes the allowance back" {
  tab = open_tab("/")
  tab.click("Allow all")
  edit_field(tab, "Edit the claim", "Amount claimed", "100,000")
  expect equation(tab)[1] == "$0" and tab.texts(css("#queued-1 .verdict")) == ["Decide again"]
}

test "a removed claim frees its entries, and leaves nothing to the next one" {
  tab = open_tab("/")
  open_claim(tab, 8)
  tab.click("Allow all")
  tab.type("Your reasoning", "Fair")
  tab.click("Edit the claim")
  tab.click("Remove the claim")
  expect equation(tab)[1] == "$0"

  tab.click("Add a claim")
  tab.type("Title", "Party")
  pick_entry(tab, "boathouse")
  tab.click("Save")
  expect tab.value("Your reasoning") == "" and tab.is_visible("Follow the evidence: $38,200")
}

test "a credit that's picked comes off what the entries cost" {
  tab = open_tab("/")
  ledger =
    ledger_csv(["AP-1,2025-05-01,Legal,Hale,Suit,100", "CR-1,2025-06-01,Legal,Hale,Rebate,-30"])
  load_deal(tab, ledger, ["Suit,100,AP-1;CR-1"])
  tab.click("Edit the claim")
  expect tab.texts(css("#picked-total")) == ["These cost $70 in 2025."]
}

test "a claim whose amount is left blank is for just what can be allowed" {
  set_time_limit(120s)
  var ledger = List<Text>(), claims = List<Text>(), count = 0
  for year in [2025, 2026] {
    for names in ["", "BIG", "SMALL"] {
      for cites in ["", "CR-*", "SMALL-*;CR-*"] {
        count += 1
        rows = """
          BIG-*,2025-05-01,Legal,Hale,Suit,100
          SMALL-*,2025-05-01,Legal,Hale,Suit,10
          CR-*,{year}-06-01,Legal,Hale,Rebate {names}-*,-30
          """
        ledger.push(rows.replace("*", "{count}"))
        claims.push("Suit,999,BIG-*;{cites}".replace("*", "{count}"))
      }
    }
  }

  tab = open_tab("/")
  load_deal(tab, ledger_csv(ledger), claims)
  for id in 1..=count {
    open_claim(tab, id)
    tab.click("Allow the most")
    most = tab.texts(css(".result .allowed b"))[0].trim_suffix(" allowed")
    edit_field(tab, "Edit the claim", "Amount claimed", "")
    expect tab.texts(css("#queued-{id} .asked, #queued-{id} .verdict")) == [most, "Allowed"]
  }
}
