// Bills that have several lines, from their files to the memo.
import test_tabs { BrowserTab, css, open_tab, wait }
import ../helpers {
  choose_files, column, equation, last_download, limit_and_suggestion, listed, listed_in_memo,
  open_claim, open_deal, open_elsewhere, replace_ledger, saved_file, suggestion, verdicts,
  worksheet,
}
import ../ledgers { claims_csv, ledger_csv }

with test_tabs

const lawsuit = "B-1,2025-03-10,Legal,Hale,Patent lawsuit,80000"
const flights = "B-1,2025-03-10,Travel,Hale,Flights,5000"

// `first` comes just under the heading, and `last` after the rent.
fn ledger_with(last: [Text], first: [Text] = []) -> Text {
  rent: List<Text> = [
    "R-1,2023-01-05,Rent,Landlord,Rent,1000",
    "R-2,2024-06-05,Rent,Landlord,Rent,1000",
    "R-3,2025-12-05,Rent,Landlord,Rent,1000",
  ]
  ledger_csv(first + rent + last)
}

fn open_lawsuit(cites: Str, more: [Text] = []) -> BrowserTab {
  bill: List<Text> = [lawsuit, flights]
  open_deal(ledger_with(bill + more), ["Lawsuit,85000,{cites}"])
}

fn schedule(tab: BrowserTab) -> Text {
  tab.click("Memo")
  tab.click("Download the schedule")
  last_download(tab)
}

test "the files are accepted as they come, and the priced year is the bill's" {
  tab = open_tab("/")
  (later, count) = each(("", 5), ("R-4,2026-01-05,Rent,Landlord,Rent,1000", 6))
  ledger = ledger_with([lawsuit, flights, later])
  choose_files(tab, ledger, claims_csv(["Lawsuit,85000,B-1"]))
  expect tab.texts(css(".found"))[0].starts_with("{count} entries, from")
  expect tab.texts(css(".found"))[1] == "1 claim."
  expect tab.value("Year being priced") == "2025"
}

fn expect_whole_bill_allowed(tab: BrowserTab) {
  tab.click("Claims")
  expect listed(tab, "#cited") == ["B-1#1", "B-1#2"] and tab.count(css("#cited .alert")) == 0
  expect limit_and_suggestion(tab) == ["$85,000", "$85,000"]
  expect equation(tab) == ["$1,000,000", "$85,000", "$1,085,000", "$5,425,000"]
  expect schedule(tab).contains(`"B-1#1 80000.00; B-1#2 5000.00"`)
  expect tab.texts(css("#finding-1 .added"))
    == ["Added back: $85,000, from B-1#1 ($80,000) and B-1#2 ($5,000)."]

  tab.click("Ledger")
  tab.type(css("input[type=search]"), "B-1")
  wait(1s)
  expect column(tab, ".ledger", 1) == ["B-1#1", "B-1#2"]
  expect tab.texts(css(".ledger tbody .link")) == ["Lawsuit", "Lawsuit"]
}

test "a claim that cites a bill gets each of its lines once, and is kept" {
  set_time_limit(120s)
  tab = open_lawsuit(each("B-1", "b-1#1; b-1; B-1#2"))
  tab.click("Allow all")
  expect_whole_bill_allowed(tab)
  tab.reload()
  expect_whole_bill_allowed(tab)
  expect_whole_bill_allowed(open_elsewhere(saved_file(tab)))
}

test "a line isn't added back both with its bill and by itself" {
  tab = open_deal(ledger_with([lawsuit, flights]), ["Lawsuit,85000,B-1", "Trip,5000,B-1#2"])
  open_claim(tab, 2)
  tab.click("Allow all")
  open_claim(tab, 1)
  expect tab.texts(css(".overlap")) == ["Trip also cites B-1#2. You've added back B-1#2 there."]
  tab.click("Allow the most")
  expect equation(tab)[1] == "$85,000" and verdicts(tab) == ["Part allowed", "Allowed"]
}

test "a credit among a bill's lines comes off a claim that cites the bill" {
  tab = open_lawsuit("B-1", more: ["B-1,2025-03-10,Legal,Hale,Discount,-7000"])
  expect limit_and_suggestion(tab) == ["$78,000", "$78,000"]
}

test "another year's lines are similar costs, and are set aside one at a time" {
  tab = open_lawsuit("B-1", more: [
    "A-9,2024-03-10,Legal,Hale,Contract lawsuit,30000",
    "A-9,2024-03-10,Travel,Hale,Flights,2000",
  ])
  expect listed(tab, "#recurrences") == ["A-9#1", "A-9#2"]
  expect worksheet(tab)
    == ["Claimed $85,000", "Spent in a usual year −$16,000", "The evidence supports $69,000"]
  expect listed_in_memo(tab) == [
    "Mar 10, 2024 · A-9#1 · Contract lawsuit",
    "$30,000",
    "Mar 10, 2024 · A-9#2 · Flights",
    "$2,000",
  ]

  tab.click("Claims")
  tab.click("Count A-9#2")
  expect tab.is_checked("Count A-9#1") and suggestion(tab) == "$70,000"
  expect schedule(tab).contains(`"A-9#1 2024-03-10 30000.00; A-9#2 2024-03-10 2000.00 (set aside)"`)
}

test "a claim that cites a bill follows it into a new ledger, even after it's been edited" {
  tab = open_lawsuit("B-1")
  tab.click("Allow all")
  tab.click("Edit the claim")
  expect tab.texts(css("#picked-total")) == ["These cost $85,000 in 2025."]
  tab.type("Title", "Patent suit")
  tab.click("Save")

  replace_ledger(tab, ledger_with([lawsuit, flights, "B-1,2025-03-10,Legal,Hale,Discount,-7000"]))
  expect listed(tab, "#cited") == ["B-1#1", "B-1#2", "B-1#3"] and verdicts(tab) == ["Decide again"]
  replace_ledger(tab, ledger_with([lawsuit]))
  expect listed(tab, "#cited") == ["B-1"] and limit_and_suggestion(tab)[0] == "$80,000"
}

test "rows that were renumbered by hand aren't a bill" {
  rows = [lawsuit.replace("B-1", "B-1#1"), flights.replace("B-1", "B-1#2")]
  tab = open_deal(ledger_with(rows), ["Lawsuit,85000,B-1;B-1#2"])
  expect tab.is_visible("The ledger has no entry B-1, which the seller cites.")
  expect limit_and_suggestion(tab)[0] == "$5,000"
}

test "a claim can cite one line, and the other is then a similar cost" {
  tab = open_lawsuit("b-1#1")
  expect limit_and_suggestion(tab) == ["$80,000", "$80,000"]
  expect listed(tab, "#cited") == ["B-1#1"] and listed(tab, "#neighbors") == ["B-1#2"]
  expect column(tab, "#neighbors", 3) == ["Same vendor"]
}

test "lines are numbered in the file's order, even if they're apart" {
  tab = open_deal(ledger_with([lawsuit], first: [flights]), ["Lawsuit,85000,B-1#1"])
  expect limit_and_suggestion(tab)[0] == "$5,000"
}

test "a line that doesn't exist is a missing entry" {
  tab = open_lawsuit("B-1#3; R-3#1")
  expect tab.is_visible("The ledger has no entry B-1#3 or R-3#1, which the seller cites.")
  expect limit_and_suggestion(tab)[0] == "$0"
}

test "a reference that's used on two dates has the file refused" {
  tab = open_tab("/")
  ledger = ledger_with([lawsuit, flights.replace("03-10", "03-11")])
  choose_files(tab, ledger, claims_csv(["Lawsuit,85000,B-1"]))
  expect tab.texts(css(".problems p")) == ["Line 6 uses the reference B-1 a second time."]
}

// Returns the options that are offered.
fn search_form(tab: BrowserTab, typed: Str) -> List<Text> {
  tab.type("Ledger entries", typed)
  wait(1s)
  tab.texts(css("[role=option] small"))
}

test "a line that's picked in the form doesn't overlap with the bill's other line" {
  tab = open_deal(ledger_with([lawsuit, flights]), ["Lawsuit,80000,B-1#1"])
  tab.click("Add a claim")
  tab.type("Title", "Trip")
  expect search_form(tab, each("B-1#2", "b-1#2")) == ["B-1#2 · Mar 10, 2025 · Hale"]
  tab.click(css("[role=option]"))
  tab.type("Amount claimed", "5,000")
  tab.click("Save")
  expect tab.texts(css(".queue .badge")) == ["Nothing found", "Nothing found"]
  for id in [1, 2] {
    open_claim(tab, id)
    tab.click("Allow all")
  }

  expect equation(tab)[2] == "$1,085,000"
}

test "the form offers a whole bill before its lines, by its reference or a vendor" {
  tab = open_deal(ledger_with([lawsuit, flights.replace("Hale", "Air Co")]), ["Rent,1000,R-3"])
  tab.click("Add a claim")
  tab.type("Title", "Lawsuit")
  (bill, first, second) = (
    "B-1 · Mar 10, 2025 · Several vendors",
    "B-1#1 · Mar 10, 2025 · Hale",
    "B-1#2 · Mar 10, 2025 · Air Co",
  )
  expect search_form(tab, "flights") == [second]
  expect search_form(tab, "air co") == [bill, second]
  expect search_form(tab, each("B-1", "b-1")) == [bill, first, second]
  whole = css("[role=option]", showing: "The whole bill, 2 lines")
  expect tab.has_text(whole, "$85,000")
  tab.click(whole)
  expect tab.texts(css("#picked-total")) == ["These cost $85,000 in 2025."]
  tab.click("Save")
  expect listed(tab, "#cited") == ["B-1#1", "B-1#2"]
  expect tab.texts(css("#queued-2 .asked")) == ["$85,000"]
}

test "a bill is found by its reference, however many others begin the same way" {
  longer = List.filled_by(40, at => "B-10,2025-01-10,Wages,Agency,Temps,{at + 1}")
  tab = open_deal(ledger_with([lawsuit, flights], first: longer), ["Rent,1000,R-3"])
  tab.click("Add a claim")
  found = search_form(tab, "b-1")
  expect found.size == 30 and found[0] == "B-1 · Mar 10, 2025 · Hale"
}

test "a payout that names a bill comes off its lines in order, and is shown with either" {
  (cites, memo, limit, reason) = each(
    ("B-1", "Payout for B-1", "$3,000", "Names B-1#1"),
    ("B-1#2", "Payout for B-1", "$3,000", "Names B-1#2"),
    ("B-1", "Payout for B-1#2", "$80,000", "Names B-1#2"),
  )
  tab = open_lawsuit(cites, more: ["CR-1,2025-08-01,Recoveries,Granite Mutual,{memo},-82000"])
  expect limit_and_suggestion(tab)[0] == limit
  expect listed(tab, "#reversals") == ["CR-1"]
  expect column(tab, "#reversals", 3)[0].starts_with(reason)
}

test "a cost that's moved by the two lines of one journal raises the profit only once" {
  memo = each("Reclass", "JE-5: reclass AP-7")
  ledger = ledger_with([
    "AP-7,2025-03-10,Legal,Hale,Patent lawsuit,80000",
    "JE-5,2025-12-31,Legal,,{memo},-80000",
    "JE-5,2025-12-31,Exceptional,,{memo},80000",
  ])
  tab = open_deal(ledger, ["Lawsuit,80000,AP-7", "Exceptional,80000,JE-5#2"])
  expect limit_and_suggestion(tab)[0] == "$0"
  expect tab.has_text(css("#reversals"), "$80,000 of AP-7 was moved to JE-5#2")
  open_claim(tab, 2)
  tab.click("Allow all")
  expect equation(tab)[1] == "$80,000"
}
