// Bills that have several lines, from their files to the memo.
import test_tabs { BrowserTab, css, open_tab }
import ../helpers { choose_files, column, limit_and_suggestion, open_deal }

with test_tabs

const lawsuit = "B-1,2025-03-10,Legal,Hale,Patent lawsuit,80000"
const flights = "B-1,2025-03-10,Travel,Hale,Flights,5000"

// `first` comes just under the heading, and `last` after the rent.
fn ledger_with(last: [Text], first: [Text] = []) -> Text {
  heading: List<Text> = ["Reference,Date,Account,Vendor,Memo,Amount"]
  rent: List<Text> = [
    "R-1,2023-01-05,Rent,Landlord,Rent,1000",
    "R-2,2024-06-05,Rent,Landlord,Rent,1000",
    "R-3,2025-12-05,Rent,Landlord,Rent,1000",
  ]
  (heading + first + rent + last).join("\n")
}

fn open_lawsuit(cites: Str, more: [Text] = []) -> BrowserTab {
  bill: List<Text> = [lawsuit, flights]
  open_deal(ledger_with(bill + more), ["Lawsuit,85000,{cites}"])
}

// The references in one of the claim's lists.
fn listed(tab: BrowserTab, list: Str) -> List<Text> {
  tab.texts(css("{list} .memo small:not(.folded)")).map(source => Text(source.cut(' ').0))
}

test "a claim can cite one line, and the other is then a similar cost" {
  tab = open_lawsuit("b-1#1")
  expect limit_and_suggestion(tab) == ["$80,000", "$80,000"]
  expect listed(tab, "#cited") == ["B-1#1"] and listed(tab, "#neighbors") == ["B-1#2"]
  expect column(tab, "#neighbors", 3) == ["Same vendor"]
}

test "lines are numbered in the file's order, even if they're apart" {
  tab = open_deal(ledger_with([lawsuit], first: [flights]), ["Lawsuit,85000,B-1#1"])
  expect limit_and_suggestion(tab)[0] == "$5,000"
}

test "a line that doesn't exist is a missing entry" {
  tab = open_lawsuit("B-1#3; R-3#1")
  expect tab.is_visible("The ledger has no entry B-1#3 or R-3#1, which the seller cites.")
  expect limit_and_suggestion(tab)[0] == "$0"
}

test "a reference that's used on two dates has the file refused" {
  tab = open_tab("/")
  ledger = ledger_with([lawsuit, flights.replace("03-10", "03-11")])
  choose_files(tab, ledger, "Claim,Amount,Entries\nLawsuit,85000,B-1")
  expect tab.texts(css(".problems p")) == ["Line 6 uses the reference B-1 a second time."]
}
