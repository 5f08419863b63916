// What one tab does must never erase another's work, or land in a deal that it wasn't meant for.
import test_tabs { BrowserTab, css, open_tab, wait }
import ./helpers { equation, load_deal, open_claim }

with test_tabs

test "terms that were left open aren't saved into the deal that another tab has loaded" {
  (first, second) = (open_tab("/"), open_tab("/"))
  first.click("Edit the terms")
  ledger = "Ref,Date,Account,Vendor,Memo,Amount\nB,2025-05-01,Legal,Hale,Suit,1000"
  load_deal(second, ledger, "Claim,Amount,Entries\nSuit,1000,B")
  wait(1s)
  if first.is_visible("Save") { first.click("Save") }
  expect equation(second) == ["$10,000", "$0", "$10,000", "$50,000"]
}

test "Undo doesn't erase a decision that this tab hasn't heard of" {
  (tab, other) = (open_tab("/"), open_tab("/", browser: "other"))
  tab.click("Allow none")
  open_claim(other, 8)
  other.click("Allow all")
  tab.store(:local, "deal", other.stored(:local, "deal"), is_heard: false)
  tab.click("Undo")
  expect equation(tab)[1] == "$38,200"
}

// Each way of changing what's saved.
type Act =
  | decide
  | reopen
  | note
  | set_aside
  | undo
  | redo
  | start_again
  | edit_terms
  | edit_claim
  | remove_claim
  | add_claim

fn begin(tab: BrowserTab, act: Act) {
  if act is :reopen | :undo | :redo { tab.click("Allow all") }
  match act {
    :redo => tab.click("Undo")
    :start_again => tab.click("More")
    :edit_terms => {
      tab.click("Edit the terms")
      tab.type("Company", "Mine")
    }
    :edit_claim | :remove_claim | :add_claim => {
      tab.click(if act == :add_claim { "Add a claim" } else { "Edit the claim" })
      tab.type("Title", "Mine")
      tab.type("Amount claimed", "5")
    }
    else => {}
  }
}

fn finish(tab: BrowserTab, act: Act) {
  match act {
    :decide => tab.click("Allow none")
    :reopen => tab.click("Reopen")
    :note => tab.type("Your reasoning", "M")
    :set_aside => tab.click("Count AP-2204")
    :undo => tab.click("Undo")
    :redo => tab.click("Redo")
    :start_again => tab.click("Start the sample again")
    :remove_claim => tab.click("Remove the claim")
    :edit_terms | :edit_claim | :add_claim => tab.click("Save")
  }
}

// The sample as it's saved once a claim has been added.
fn sample_with_their_claim() -> Text {
  tab = open_tab("/", browser: "other")
  tab.click("Add a claim")
  tab.type("Title", "Theirs")
  tab.type("Amount claimed", "7")
  tab.click("Save")
  tab.stored(:local, "deal") else panic("the claim was saved")
}

fn another_deal() -> Text {
  sample_with_their_claim().replace_first(`{"review"`, `{"ledger_key":"theirs","review"`)
}

test "nothing that's done in a tab that's behind erases another's work" {
  set_time_limit(120s)
  (tab, act) = (open_tab("/"), each(Act.all))
  begin(tab, act)
  tab.store(:local, "deal", sample_with_their_claim(), is_heard: false)
  finish(tab, act)
  expect tab.texts(css(".queue .title")).has("Theirs")
  if act != :start_again and tab.is_enabled("Undo") { tab.click("Undo") }
  expect tab.texts(css(".queue .title")).has("Theirs")
}

test "nothing that's done in a tab that's behind changes the deal that has taken its place" {
  set_time_limit(120s)
  (tab, act, theirs) = (open_tab("/"), each(Act.all), another_deal())
  begin(tab, act)
  tab.store(:local, "deal", theirs, is_heard: false)
  finish(tab, act)
  expect tab.stored(:local, "deal") == theirs
}

test "a form closes when another tab replaces its deal, and only then" {
  (tab, is_replaced) = (open_tab("/"), each(false, true))
  begin(tab, each(Act.edit_terms, :edit_claim, :add_claim))
  tab.store(:local, "deal", if is_replaced { another_deal() } else { sample_with_their_claim() })
  expect tab.is_visible("Save") == not is_replaced
}
