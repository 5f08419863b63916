// What one tab does must never erase another's work, or land in a deal that it wasn't meant for.
import test_tabs { BrowserTab, css, open_tab, wait }
import ./helpers {
  allow_part, edit_field, equation, load_deal, open_claim, open_deal, replace_ledger, saved_deal,
  verdicts,
}
import ./ledgers { ledger_csv, suit_claim, suit_ledger }

with test_tabs

test "terms that were left open aren't saved into the deal that another tab has loaded" {
  (first, second) = (open_tab("/"), open_tab("/"))
  first.click("Edit the terms")
  ledger = ledger_csv(["B,2025-05-01,Legal,Hale,Suit,1000"])
  load_deal(second, ledger, ["Suit,1000,B"])
  wait(1s)
  if first.is_visible("Save") { first.click("Save") }
  expect equation(second) == ["$10,000", "$0", "$10,000", "$50,000"]
}

test "Undo doesn't erase a decision that this tab hasn't heard of" {
  (tab, other) = (open_tab("/"), open_tab("/", browser: "other"))
  tab.click("Allow none")
  open_claim(other, 8)
  other.click("Allow all")
  tab.store(:local, "deal", other.stored(:local, "deal"), is_heard: false)
  tab.click("Undo")
  expect equation(tab)[1] == "$38,200"
}

// Each way of changing what's saved.
type Act =
  | decide
  | reopen
  | note
  | set_aside
  | undo
  | redo
  | start_again
  | edit_terms
  | edit_claim
  | remove_claim
  | add_claim

fn begin(tab: BrowserTab, act: Act) {
  if act is :reopen | :undo | :redo { tab.click("Allow all") }
  match act {
    :redo => tab.click("Undo")
    :start_again => tab.click("More")
    :edit_terms => {
      tab.click("Edit the terms")
      tab.type("Company", "Mine")
    }
    :edit_claim | :remove_claim | :add_claim => {
      tab.click(if act == :add_claim { "Add a claim" } else { "Edit the claim" })
      tab.type("Title", "Mine")
      tab.type("Amount claimed", "5")
    }
    else => {}
  }
}

fn finish(tab: BrowserTab, act: Act) {
  match act {
    :decide => tab.click("Allow none")
    :reopen => tab.click("Reopen")
    :note => tab.type("Your reasoning", "M")
    :set_aside => tab.click("Count AP-2204")
    :undo => tab.click("Undo")
    :redo => tab.click("Redo")
    :start_again => tab.click("Start the sample again")
    :remove_claim => tab.click("Remove the claim")
    :edit_terms | :edit_claim | :add_claim => tab.click("Save")
  }
}

// The sample as it's saved once a claim has been added.
fn sample_with_their_claim() -> Text {
  tab = open_tab("/", browser: "other")
  tab.click("Add a claim")
  tab.type("Title", "Theirs")
  tab.type("Amount claimed", "7")
  tab.click("Save")
  saved_deal(tab)
}

fn another_deal() -> Text {
  sample_with_their_claim().replace_first(`{"review"`, `{"ledger_key":"theirs","review"`)
}

test "nothing that's done in a tab that's behind erases another's work" {
  set_time_limit(120s)
  (tab, act) = (open_tab("/"), each(Act.all))
  begin(tab, act)
  tab.store(:local, "deal", sample_with_their_claim(), is_heard: false)
  finish(tab, act)
  expect tab.texts(css(".queue .title")).has("Theirs")
  if act != :start_again and tab.is_enabled("Undo") { tab.click("Undo") }
  expect tab.texts(css(".queue .title")).has("Theirs")
}

test "nothing that's done in a tab that's behind changes the deal that has taken its place" {
  set_time_limit(120s)
  (tab, act, theirs) = (open_tab("/"), each(Act.all), another_deal())
  begin(tab, act)
  tab.store(:local, "deal", theirs, is_heard: false)
  finish(tab, act)
  expect tab.stored(:local, "deal") == theirs
}

test "a form closes when another tab replaces its deal, and only then" {
  (tab, is_replaced) = (open_tab("/"), each(false, true))
  begin(tab, each(Act.edit_terms, :edit_claim, :add_claim))
  tab.store(:local, "deal", if is_replaced { another_deal() } else { sample_with_their_claim() })
  expect tab.is_visible("Save") == not is_replaced
}

fn open_twice(claims: [Text] = [suit_claim]) -> (BrowserTab, BrowserTab) {
  first = open_deal(suit_ledger([]), claims)
  wait(1s)
  (first, open_tab("/"))
}

const closed = "so the form was closed without saving."

test "the terms' form closes when another tab corrects them, and says why until it's opened again" {
  (first, second) = open_twice()
  first.click("Edit the terms")
  edit_field(second, "Edit the terms", "Reported profit", "800,000")
  wait(60s)
  why = "Another tab changed the terms, {closed}"
  expect not first.is_visible("Save") and first.is_visible(why) and not second.is_visible(why)
  expect equation(first)[3] == "$4,000,000" and equation(second)[3] == "$4,000,000"
  edit_field(first, "Edit the terms", "Multiple of profit", "6")
  wait(1s)
  expect equation(first)[3] == "$4,800,000" and not first.is_visible(why)
}

test "the terms' form stays open when another tab decides a claim" {
  (first, second) = open_twice()
  first.click("Edit the terms")
  second.click("Allow none")
  wait(1s)
  first.type("Multiple of profit", "6")
  first.click("Save")
  expect equation(first)[3] == "$6,000,000" and verdicts(first) == ["Refused"]
}

test "a claim's form closes when another tab renames it, and says why until that's dismissed" {
  (first, second) = open_twice()
  first.click("Edit the claim")
  edit_field(second, "Edit the claim", "Title", "Suit")
  wait(1s)
  why = "Another tab changed the claim, {closed}"
  expect not first.is_visible("Save") and first.is_visible(why)
  first.click("OK")
  wait(1s)
  expect not first.is_visible(why) and first.texts(css("#claim-title")) == ["Suit"]
}

test "the form for a new claim closes when another tab loads the same ledger again" {
  (first, second) = open_twice()
  first.click("Add a claim")
  replace_ledger(second, suit_ledger([]))
  wait(1s)
  expect not first.is_visible("Save")
  expect first.is_visible("Another tab replaced the deal or its ledger, {closed}")
  expect first.texts(css(".queue .title")) == ["Lawsuit"]
}

test "a removed claim's form doesn't replace the claim that has taken its id" {
  (first, second) = open_twice(claims: [suit_claim, "Trip,1000,R-2"])
  for tab in [first, second] {
    open_claim(tab, 2)
    tab.click("Edit the claim")
  }

  second.click("Remove the claim")
  wait(1s)
  second.click("Add a claim")
  second.type("Title", "Flood")
  second.type("Amount claimed", "40,000")
  second.click("Save")
  wait(1s)
  expect not first.is_visible("Save")
    and first.is_visible("Another tab removed the claim, {closed}")
  expect first.texts(css(".queue .title")) == ["Lawsuit", "Flood"]
}

test "the form for a part closes when another tab decides its claim, but not for this tab's Undo" {
  (first, second) = open_twice()
  first.click("Allow none")
  first.click("Allow part")
  first.click("Undo")
  wait(1s)
  expect first.is_visible("Allow this amount")
  allow_part(second, "7")
  wait(1s)
  expect not first.is_visible("Allow this amount") and equation(first)[1] == "$7"
  expect first.is_visible("Another tab changed the decision, {closed}")
}

test "agreeing to replace one deal doesn't erase the one that another tab has loaded since" {
  (tab, theirs) = (open_tab("/"), another_deal().replace("Harbor & Pine Foods", "Theirs Ltd"))
  tab.click("Allow none")
  load_deal(tab, suit_ledger([]), [suit_claim])
  tab.store(:local, "deal", theirs, is_heard: each(false, true))
  tab.click("Replace it")
  expect tab.stored(:local, "deal") == theirs
    and tab.is_visible("Replace your review of Theirs Ltd?")
}

// What another tab can do while a form is open for the terms, or for the second of two claims.
type Work =
  | terms
  | claim_edited
  | claim_removed
  | id_reused
  | decided
  | noted
  | first_edited
  | first_decided

fn do_work(tab: BrowserTab, work: Work) {
  open_claim(tab, if work is :first_edited | :first_decided { 1 } else { 2 })
  match work {
    :terms => {
      edit_field(tab, "Edit the terms", "Reported profit", "800,000")
    }
    :claim_edited | :first_edited => { edit_field(tab, "Edit the claim", "Title", "Theirs") }
    :claim_removed | :id_reused => {
      tab.click("Edit the claim")
      tab.click("Remove the claim")
    }
    :decided | :first_decided => tab.click("Allow none")
    :noted => tab.type("Your reasoning", "Theirs")
  }

  if work == :id_reused {
    tab.click("Add a claim")
    tab.type("Title", "Theirs")
    tab.type("Amount claimed", "7")
    tab.click("Save")
  }
}

table Form | opener: Str      | field: Str           | button: Str {
  terms    | "Edit the terms" | "Multiple of profit" | "Save"
  edit_one | "Edit the claim" | "Amount claimed"     | "Save"
  remove   | "Edit the claim" | "Amount claimed"     | "Remove the claim"
  add      | "Add a claim"    | "Amount claimed"     | "Save"
  in_part  | "Allow part"     | "Amount to allow"    | "Allow this amount"
}

table touches(work: Work, form: Form) -> Bool {
  :terms   | :terms   => true
  :claim_edited or :claim_removed or :id_reused | :edit_one or :remove or :in_part => true
  :decided | :in_part => true
  _        | _        => false
}

fn fill_in(tab: BrowserTab, form: Form) {
  if form is not :terms | :add { open_claim(tab, 2) }
  tab.click(form.opener)
  if form == :add { tab.type("Title", "Mine") }
  tab.type(form.field, "6")
}

test "a form either closes and saves nothing, or saves as if it were opened after the other's work" {
  set_time_limit(120s)
  (tab, work) = (open_deal(suit_ledger([]), [suit_claim, "Trip,1000,R-2"]), each(Work.all))
  start = saved_deal(tab)
  do_work(tab, work)
  theirs = saved_deal(tab)
  for form in Form.all {
    tab.store(:local, "deal", theirs)
    if not touches(work, form) {
      fill_in(tab, form)
      tab.click(form.button)
      expect saved_deal(tab) != theirs
    }

    expected = saved_deal(tab)
    for is_heard in [false, true] {
      tab.store(:local, "deal", start)
      fill_in(tab, form)
      tab.store(:local, "deal", theirs, is_heard: is_heard)
      expect tab.is_visible(form.button) == not (is_heard and touches(work, form))
      if tab.is_visible(form.button) { tab.click(form.button) }
      expect saved_deal(tab) == expected and not tab.is_visible(form.button)
      expect tab.screen().contains(closed) == touches(work, form)
    }
  }
}
