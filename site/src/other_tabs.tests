// What one tab does must never erase another's work, or land in a deal that it wasn't meant for.
import test_tabs { BrowserTab, css, open_tab, wait }
import ./helpers {
  allow_part, edit_field, equation, load_deal, open_claim, open_deal, replace_ledger, saved_deal,
  verdicts,
}
import ./ledgers { ledger_csv, suit_claim, suit_ledger }

with test_tabs

test "terms that were left open aren't saved into the deal that another tab has loaded" {
  (first, second) = (open_tab("/"), open_tab("/"))
  first.click("Edit the terms")
  ledger = ledger_csv(["B,2025-05-01,Legal,Hale,Suit,1000"])
  load_deal(second, ledger, ["Suit,1000,B"])
  wait(1s)
  if first.is_visible("Save") { first.click("Save") }
  expect equation(second) == ["$10,000", "$0", "$10,000", "$50,000"]
}

test "Undo doesn't erase a decision that this tab hasn't heard of" {
  (tab, other) = (open_tab("/"), open_tab("/", browser: "other"))
  tab.click("Allow none")
  open_claim(other, 8)
  other.click("Allow all")
  tab.store(:local, "deal", other.stored(:local, "deal"), is_heard: false)
  tab.click("Undo")
  expect equation(tab)[1] == "$38,200"
}

test "a decision keeps another tab's work, even if this tab hasn't heard of it" {
  tab = open_tab("/")
  tab.click("Allow all")
  elsewhere = tab.stored(:local, "deal")
  tab.click("Reopen")
  open_claim(tab, 8)
  tab.store(:local, "deal", elsewhere, is_heard: false)
  tab.click("Allow all")
  expect equation(tab)[1] == "$224,200"
}

test "a tab that hasn't heard of another's decision can't take its invoice" {
  tab = open_tab("/")
  open_claim(tab, 4)
  tab.click("Allow all")
  elsewhere = tab.stored(:local, "deal")
  tab.click("Reopen")
  open_claim(tab, 3)
  tab.store(:local, "deal", elsewhere, is_heard: false)
  tab.click("Allow all")
  expect tab.texts(css(".queue .verdict"))[2..4] == ["To decide", "Allowed"]
  expect equation(tab)[1] == "$96,000" and tab.is_enabled("Allow the most")
}

test "two tabs can't add back one invoice between them, or undo each other's work" {
  (first, second) = (open_tab("/"), open_tab("/"))
  open_claim(first, 3)
  open_claim(second, 4)
  second.click("Allow part")
  second.type("Amount to allow", "96,000")
  first.click("Allow all")
  expect second.is_disabled("Allow this amount")
  second.click("Allow the most")
  expect equation(first)[1] == "$202,500" and first.is_disabled("Undo")
}

// Each way of changing what's saved. A form is opened by `first`, and has its `field` filled in.
table Act      | first: List<Text>     | field: Str        | button: Str {
  decide       | []                    | ""                | "Allow none"
  reopen       | ["Allow all"]         | ""                | "Reopen"
  note         | []                    | ""                | ""
  set_aside    | []                    | ""                | "Count AP-2204"
  undo         | ["Allow all"]         | ""                | "Undo"
  redo         | ["Allow all", "Undo"] | ""                | "Redo"
  start_again  | ["More"]              | ""                | "Start the sample again"
  edit_terms   | ["Edit the terms"]    | "Reported profit" | "Save"
  edit_title   | ["Edit the claim"]    | "Title"           | "Save"
  edit_amount  | ["Edit the claim"]    | "Amount claimed"  | "Save"
  remove_claim | ["Edit the claim"]    | "Amount claimed"  | "Remove the claim"
  add_claim    | ["Add a claim"]       | "Amount claimed"  | "Save"
  allow_part   | ["Allow part"]        | "Amount to allow" | "Allow this amount"
}

fn Act.is_form(self) -> Bool { not @field.is_empty() }

// The two tabs type different things, so that neither's work can pass for the other's.
table Analyst | title: Str | key: Str {
  me          | "Mine"     | "6"
  them        | "Theirs"   | "7"
}

// Does all of an act but the step that saves it.
fn begin(tab: BrowserTab, act: Act, analyst: Analyst = :me) {
  for button in act.first { tab.click(button) }
  if act == :add_claim { tab.type("Title", analyst.title) }
  if act.is_form() { tab.type(act.field, analyst.key) }
}

// A note is saved at each key, and the first can find that the deal has gone, so only one is typed.
fn finish(tab: BrowserTab, act: Act, analyst: Analyst = :me) {
  if act == :note { tab.type("Your reasoning", analyst.key) } else { tab.click(act.button) }
}

fn do_their_work(tab: BrowserTab, act: Act) {
  begin(tab, act, analyst: :them)
  finish(tab, act, analyst: :them)
}

// The sample as it's saved once a claim has been added.
fn sample_with_their_claim() -> Text {
  tab = open_tab("/", browser: "other")
  do_their_work(tab, :add_claim)
  saved_deal(tab)
}

fn another_deal() -> Text {
  sample_with_their_claim().replace_first(`{"review"`, `{"ledger_key":"theirs","review"`)
}

test "nothing that's done in a tab that's behind erases another's work" {
  set_time_limit(120s)
  (tab, act) = (open_tab("/"), each(Act.all))
  begin(tab, act)
  tab.store(:local, "deal", sample_with_their_claim(), is_heard: false)
  finish(tab, act)
  expect tab.texts(css(".queue .title")).has("Theirs")
  if act != :start_again and tab.is_enabled("Undo") { tab.click("Undo") }
  expect tab.texts(css(".queue .title")).has("Theirs")
}

test "nothing that's done in a tab that's behind changes the deal that has taken its place" {
  set_time_limit(120s)
  (tab, act, theirs) = (open_tab("/"), each(Act.all), another_deal())
  begin(tab, act)
  tab.store(:local, "deal", theirs, is_heard: false)
  finish(tab, act)
  expect tab.stored(:local, "deal") == theirs
}

test "a form closes when another tab replaces its deal, and only then" {
  (tab, is_replaced) = (open_tab("/"), each(false, true))
  begin(tab, each(Act.edit_terms, :edit_amount, :add_claim))
  tab.store(:local, "deal", if is_replaced { another_deal() } else { sample_with_their_claim() })
  expect tab.is_visible("Save") == not is_replaced
}

fn open_twice(claims: [Text] = [suit_claim]) -> (BrowserTab, BrowserTab) {
  first = open_deal(suit_ledger([]), claims)
  wait(1s)
  (first, open_tab("/"))
}

const closed = "so the form was closed without saving."

test "the terms' form closes when another tab corrects them, and says why until it's opened again" {
  (first, second) = open_twice()
  first.click("Edit the terms")
  edit_field(second, "Edit the terms", "Reported profit", "800,000")
  wait(60s)
  why = "Another tab changed the terms, {closed}"
  expect not first.is_visible("Save") and first.is_visible(why) and not second.is_visible(why)
  expect equation(first)[3] == "$4,000,000" and equation(second)[3] == "$4,000,000"
  edit_field(first, "Edit the terms", "Multiple of profit", "6")
  wait(1s)
  expect equation(first)[3] == "$4,800,000" and not first.is_visible(why)
}

test "the terms' form stays open when another tab decides a claim" {
  (first, second) = open_twice()
  first.click("Edit the terms")
  second.click("Allow none")
  wait(1s)
  first.type("Multiple of profit", "6")
  first.click("Save")
  expect equation(first)[3] == "$6,000,000" and verdicts(first) == ["Refused"]
}

test "a claim's form closes when another tab renames it, and says why until that's dismissed" {
  (first, second) = open_twice()
  first.click("Edit the claim")
  edit_field(second, "Edit the claim", "Title", "Suit")
  wait(1s)
  why = "Another tab changed the claim, {closed}"
  expect not first.is_visible("Save") and first.is_visible(why)
  first.click("OK")
  wait(1s)
  expect not first.is_visible(why) and first.texts(css("#claim-title")) == ["Suit"]
}

test "the form for a new claim closes when another tab loads the same ledger again" {
  (first, second) = open_twice()
  first.click("Add a claim")
  replace_ledger(second, suit_ledger([]))
  wait(1s)
  expect not first.is_visible("Save")
  expect first.is_visible("Another tab replaced the deal or its ledger, {closed}")
  expect first.texts(css(".queue .title")) == ["Lawsuit"]
}

test "a removed claim's form doesn't replace the claim that has taken its id" {
  (first, second) = open_twice(claims: [suit_claim, "Trip,1000,R-2"])
  for tab in [first, second] {
    open_claim(tab, 2)
    tab.click("Edit the claim")
  }

  second.click("Remove the claim")
  wait(1s)
  second.click("Add a claim")
  second.type("Title", "Flood")
  second.type("Amount claimed", "40,000")
  second.click("Save")
  wait(1s)
  expect not first.is_visible("Save")
    and first.is_visible("Another tab removed the claim, {closed}")
  expect first.texts(css(".queue .title")) == ["Lawsuit", "Flood"]
}

test "the form for a part closes when another tab decides its claim, but not for this tab's Undo" {
  (first, second) = open_twice()
  first.click("Allow none")
  first.click("Allow part")
  first.click("Undo")
  wait(1s)
  expect first.is_visible("Allow this amount")
  allow_part(second, "7")
  wait(1s)
  expect not first.is_visible("Allow this amount") and equation(first)[1] == "$7"
  expect first.is_visible("Another tab changed the decision, {closed}")
}

test "agreeing to replace one deal doesn't erase the one that another tab has loaded since" {
  (tab, theirs) = (open_tab("/"), another_deal().replace("Harbor & Pine Foods", "Theirs Ltd"))
  tab.click("Allow none")
  load_deal(tab, suit_ledger([]), [suit_claim])
  tab.store(:local, "deal", theirs, is_heard: each(false, true))
  tab.click("Replace it")
  expect tab.stored(:local, "deal") == theirs
    and tab.is_visible("Replace your review of Theirs Ltd?")
}

// Whether another tab's work changes what a form is editing, if they're about the same claim.
table touches(work: Act, form: Act) -> Bool {
  :edit_terms                  | :edit_terms => true
  :edit_title or :remove_claim | :edit_title or :edit_amount or :remove_claim or :allow_part => true
  :decide                      | :allow_part => true
  _                            | _           => false
}

fn fill_in(tab: BrowserTab, form: Act) {
  if form is not :edit_terms | :add_claim { open_claim(tab, 2) }
  begin(tab, form)
}

// The forms are for the second of two claims. A claim that's added once that has gone takes its id.
test "a form either closes and saves nothing, or saves as if it were opened after the other's work" {
  set_time_limit(120s)
  (id, work, reuses_id) = each(
    (2, Act.edit_terms, false),
    (2, Act.edit_title, false),
    (2, Act.remove_claim, false),
    (2, Act.remove_claim, true),
    (2, Act.decide, false),
    (2, Act.note, false),
    (1, Act.edit_title, false),
    (1, Act.decide, false),
  )
  tab = open_deal(suit_ledger([]), [suit_claim, "Trip,1000,R-2"])
  start = saved_deal(tab)
  open_claim(tab, id)
  do_their_work(tab, work)
  if reuses_id { do_their_work(tab, :add_claim) }
  theirs = saved_deal(tab)
  for form in Act.all.filter(it => it.is_form()) {
    must_close = id == 2 and touches(work, form)
    tab.store(:local, "deal", theirs)
    if not must_close {
      fill_in(tab, form)
      finish(tab, form)
      expect saved_deal(tab) != theirs
    }

    expected = saved_deal(tab)
    for is_heard in [false, true] {
      tab.store(:local, "deal", start)
      fill_in(tab, form)
      tab.store(:local, "deal", theirs, is_heard: is_heard)
      expect tab.is_visible(form.button) == not (is_heard and must_close)
      if tab.is_visible(form.button) { finish(tab, form) }
      expect saved_deal(tab) == expected and not tab.is_visible(form.button)
      expect tab.screen().contains(closed) == must_close
    }
  }
}
