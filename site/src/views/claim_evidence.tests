import test_tabs { css, open_tab }
import ../helpers {
  column, limit_and_suggestion, listed_in_memo, load_deal, open_claim, open_deal, open_fire, styles,
}
import ../ledgers { fire_ledger, ledger_csv, suit_ledger }

with test_tabs

test "a recurring claim is shown with each similar cost" {
  tab = open_tab("/")
  expect tab.is_visible("No. There are similar costs in every other year.")
  expect tab.texts(css(".stake b")) == ["$186,000", "$1,209,000"]
  expect column(tab, "#recurrences", 4)
    == ["$41,000", "$53,000", "$78,000", "$63,000", "$46,000", "$72,000", "$67,000"]
  expect tab.is_visible("$420,000 in 42 months makes $120,000 in a usual year.")
}

test "the chart has each year's total, drawn to scale" {
  tab = open_tab("/")
  expect tab.texts(css(".year .name")) == ["2022", "2023", "2024", "2025", "2026"]
  expect tab.texts(css(".year .total"))
    == ["$94,000", "$141,000", "$118,000", "$186,000", "$67,000"]
  expect styles(tab, [
    ".year:nth-child(2) .bar.similar",
    ".priced .bar.claimed",
    ".priced .bar.similar",
    ".priced .usual",
  ]) == ["height: 75.81%", "height: 100%", "height: 0%", "bottom: 64.52%"]
  expect [2, 5, 10].all(month => tab.count(css(".priced .months .claimed:nth-child({month})")) == 1)
  expect tab.count(css(".months .claimed")) == 3
  expect tab.count(css(".months .similar")) == 7
  expect tab.count(css(".year:nth-child(1) .months .similar:nth-child(4)")) == 1
}

test "a cost that came back is shown with its reversal" {
  tab = open_tab("/")
  open_claim(tab, 2)
  expect tab.is_visible("It seems so. Nothing like it was found in the 4 other years.")
  expect column(tab, "#reversals", 3) == ["Names AP-2509"]
  expect tab.texts(css(".year:nth-child(5) .back")) == ["−$95,000"]
  expect tab.texts(css(".year .total")) == ["$0", "$0", "$0", "$212,400", "$0"]

  open_claim(tab, 5)
  expect tab.is_visible("Not quite. There are similar costs in 1 of the 4 other years.")
  expect column(tab, "#cited", 3) == ["$120,000 after credits"]
}

test "an overlap leads to the other claim" {
  tab = open_tab("/")
  open_claim(tab, 3)
  expect tab.texts(css(".overlap")) == ["Advisers on the sale also cites AP-2506."]
  tab.click(css(".overlap button"))
  expect tab.texts(css("#claim-title")) == ["Advisers on the sale"]
}

test "entries that are missing, or from another year, are pointed out" {
  tab = open_tab("/")
  open_claim(tab, 7)
  expect tab.is_visible("The ledger has no entry AP-2590, which the seller cites.")
  expect column(tab, "#cited", 3) == ["Booked in 2024", "Booked in full", "Booked in full"]
}

test "a claim that cites nothing can't be tested, and can only be refused" {
  tab = open_deal(suit_ledger([]), ["Roof,5000,"])
  expect tab.texts(css(".answer h3"))
    == ["There's no telling. The claim cites nothing in the ledger."]
  expect tab.is_visible("The seller cites no entries for this claim.")
  expect tab.texts(css("#queued-1 .badge")) == ["More than booked"]
  expect limit_and_suggestion(tab) == ["$0", "$0"]
  expect tab.count(css(".choices button")) == 3
  expect tab.texts(css(".choices button:not([disabled])")) == ["Allow none"]
}

test "evidence that's set aside stops counting, but is still shown" {
  tab = open_tab("/")
  open_claim(tab, 5)
  expect tab.is_visible("Follow the evidence: $102,000")
  tab.click("Count PR-2306")
  expect tab.is_visible("Follow the evidence: $120,000")
  expect column(tab, "#recurrences", 4) == ["$63,000"]
  expect tab.texts(css("#queued-5 .badge"))[0] == "Similar costs set aside"
  tab.click("Count PR-2306")
  expect tab.is_visible("Follow the evidence: $102,000")
}

test "a credit that has come off the booked cost can't be set aside, but a later one can" {
  tab = open_tab("/")
  open_claim(tab, 5)
  expect tab.is_disabled("Count JE-2511")
  expect tab.is_visible("Allow the most")
  expect column(tab, "#cited", 3) == ["$120,000 after credits"]

  open_claim(tab, 2)
  tab.click("Count CR-2602")
  expect tab.is_visible("Follow the evidence: $212,400")
}

test "the usual cost isn't taken off a claim if the profit already bears it" {
  tab = open_tab("/")
  ledger = ledger_csv([
    "OLD,2024-01-10,Repairs,Tiles,Gutters,300",
    "ROUTINE,2025-02-01,Repairs,Tiles,Gutters,250",
    "BIG,2025-12-01,Repairs,Tiles,Roof,750",
  ])
  load_deal(tab, ledger, ["Roof,750,BIG"])
  expect column(tab, "#recurrences", 4) == ["$300"] and column(tab, "#neighbors", 4) == ["$250"]
  expect styles(tab, [".priced .bar.claimed", ".priced .bar.similar"])
    == ["height: 75%", "height: 25%"]
  expect tab.is_visible("Follow the evidence: $700")
}

test "the line for a usual year is inside the chart, even if no year reaches it" {
  tab = open_tab("/")
  ledger = ledger_csv([
    "OLD,2024-07-01,Legal,Hale,Suit,100",
    "BIG,2025-05-01,Legal,Hale,Suit,100",
    "NEW,2026-06-01,Legal,Hale,Suit,100",
  ])
  load_deal(tab, ledger, ["Suit,100,BIG"])
  expect tab.is_visible("A usual year, $200")
  expect styles(tab, [".priced .usual", ".priced .bar.claimed"]) == ["bottom: 100%", "height: 50%"]
}

test "last year's “write off” is the same kind of cost as this year's write-off" {
  ledger = fire_ledger([
    "JE-4,2024-12-31,Cost of goods,,Write off of expired soup,80000",
    "JE-5,2025-12-31,Exceptional,,Inventory write-off,90000",
  ])
  tab = open_deal(ledger, ["Inventory write-off,90000,JE-5"])
  expect limit_and_suggestion(tab) == ["$90,000", "$10,000"]
  expect tab.texts(css("#recurrences .reason")) == ["Same kind of cost"]
}

// Two years of rent, and last year's repairs.
fn two_full_years() -> List<Text> {
  rent = List.filled_by(23, at => {
    month = at + 1
    "R-{month + 1},{2024 + month / 12}-{(month % 12 + 1).zero_pad(2)}-05,Rent,Landlord,Rent,1000"
  })

  rent + ["AP-3,2024-06-01,Repairs,Brandt Builders,Roof,160000"]
}

const thin_2023 = "2023 is thin: it has fewer than a tenth as many entries a month as 2025. Its months are left out of a usual year, but its similar costs count."

test "one stray row doesn't halve the usual cost, and its year is named as thin" {
  has_stray = each(false, true)
  stray: List<Text> = if has_stray { ["X-1,2023-01-15,Travel,Cab Co,Taxi,40"] } else { [] }
  tab = open_fire(two_full_years() + stray)
  expect limit_and_suggestion(tab) == ["$200,000", "$40,000"]
  expect tab.is_visible(thin_2023) == has_stray
  tab.click("Memo")
  expect tab.is_visible(thin_2023) == has_stray
}

test "a thin year's similar costs still count, and are still shown" {
  tab = open_fire(two_full_years() + ["X-1,2023-01-15,Repairs,Brandt Builders,Gutters,10000"])
  expect limit_and_suggestion(tab) == ["$200,000", "$30,000"]
  expect column(tab, "#recurrences", 4) == ["$10,000", "$160,000"]
  expect tab.is_visible("$170,000 in 12 months makes $170,000 in a usual year.")
  expect listed_in_memo(tab).has("Jan 15, 2023 · X-1 · Gutters")
}

test "if every other year is thin, each is named, and their similar costs are one usual year" {
  rent = List.filled_by(20, at => "RENT-{at},2025-12-05,Rent,Landlord,Rent,1000")
  tab = open_fire(rent + ["X-1,2023-01-15,Repairs,Brandt Builders,Gutters,10000"])
  expect tab.texts(css(".thin")) == [thin_2023, thin_2023.replace("2023", "2024")]
  expect tab.is_visible("Every other year is thin, so all $10,000 is taken as a usual year.")
  expect limit_and_suggestion(tab) == ["$200,000", "$190,000"]
}
