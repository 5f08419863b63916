import test_tabs { BrowserTab, css, open_tab, wait }
import ../helpers {
  choose_files, column, drop_ledger, edit_field, equation, limit_and_suggestion, load_deal,
  open_deal,
}
import ../ledgers { claims_csv, fire_ledger, ledger_csv, ledger_heading, suit_ledger }

with test_tabs

const roof = ledger_csv([
  "A,2023-08-01,Repairs,Tiles Ltd,Roof,400",
  "B,2024-08-01,Repairs,Tiles Ltd,Roof,1000",
  "C,2025-06-30,Rent,Landlord,Rent,5",
])

const roof_claim = "New roof,1000,b"

fn problem(tab: BrowserTab) -> List<Text> { tab.texts(css("#form-problem")) }

test "a deal of one's own is loaded, priced and kept" {
  tab = open_tab("/")
  choose_files(tab, roof, claims_csv([roof_claim]))
  expect tab.texts(css(".found")) == ["3 entries, from Aug 1, 2023 to Jun 30, 2025.", "1 claim."]
  expect tab.value("Year being priced") == "2024"
  tab.type("Years end in", "June")
  expect tab.value("Year being priced") == "2025"
  tab.type("Company", "Tiny Ltd")
  tab.type("Currency", "GBP")
  tab.type("Reported profit", "(250)")
  tab.type("Multiple of profit", "4.25")
  tab.click("Start the review")
  expect tab.is_visible("Reported profit, FY2025")
  tab.click("Follow the evidence: £600")

  wait(1s)
  tab.reload()
  expect equation(tab) == ["−£250", "£600", "£350", "£1,487.50"]
  expect tab.texts(css(".year .name")) == ["FY2024", "FY2025"]
}

test "a form that's half filled says what's missing, and changes nothing" {
  tab = open_tab("/")
  tab.click("Load a deal")
  tab.click("Start the review")
  expect problem(tab) == ["Enter the company's name."]
  tab.type("Company", "Tiny")
  tab.type("Reported profit", "5")
  tab.type("Multiple of profit", "5")
  tab.click("Start the review")
  expect problem(tab) == ["Choose the ledger's file."]
  tab.click("Cancel")
  expect equation(tab)[0] == "$2,840,000"
}

test "a bad file is refused, with its lines" {
  tab = open_tab("/")
  choose_files(tab, ledger_csv(["A,someday,,,,1"]), "PK\u{0}")
  expect tab.texts(css(".problems p")) == [
    "Line 2 has “someday” where a date should be.",
    "This isn't a CSV file. In a spreadsheet, save it as “CSV UTF-8”.",
  ]
  tab.click("Start the review")
  expect problem(tab) == ["Mend the file that wasn't loaded, and choose it again."]
}

test "a claims' file is refused for a missing title, or an amount that isn't above zero" {
  tab = open_tab("/")
  choose_files(tab, suit_ledger([]), claims_csv([",5000,AP-7", "Gain,-10,AP-7", "Nil,0,AP-7"]))
  expect tab.texts(css(".problems p")) == [
    "Line 2 has no title for its claim.",
    "Line 3 claims an amount that isn't above zero.",
    "Line 4 claims an amount that isn't above zero.",
  ]
}

fn marked_ledger(heading: Str, payout: Str) -> Text {
  """
    {ledger_heading},{heading}
    R-1,2024-01-05,Rent,Landlord,Rent,1000,Dr
    AP-7,2025-03-10,Repairs,Brandt Builders,Rebuild loading dock after fire,200000,Dr
    CR-1,2025-08-01,Insurance recoveries,Granite Mutual,Payout for AP-7,{payout}
    """
}

test "a payout that's marked as a credit is read as one" {
  (heading, payout) = each(("Dr/Cr", "150000,Cr"), ("D/C", "-150000,credit"))
  tab = open_deal(marked_ledger(heading, payout), ["Dock fire,200000,AP-7"])
  expect limit_and_suggestion(tab) == ["$50,000", "$50,000"]
  expect column(tab, "#reversals", 4) == ["−$150,000"]
}

test "a ledger is refused for a negative debit, or a blank mark" {
  (payout, sentence) = each(
    ("-150000,Dr", "Line 4 has a negative amount that's marked as a debit."),
    ("150000,", "Line 4 has “” where Dr or Cr should be."),
  )
  tab = open_tab("/")
  choose_files(tab, marked_ledger("Dr/Cr", payout), claims_csv([roof_claim]))
  expect tab.texts(css(".problems p")) == [sentence]
}

test "the total of the claims isn't another claim" {
  (last_row, count, sum) =
    each(("Total add-backs,230000,", 2, "$230,000"), ("Total loss of van,18000,", 3, "$248,000"))
  tab = open_deal(fire_ledger([]), ["Dock fire,200000,AP-7", "Boat,30000,", last_row])
  expect tab.count(css(".queue li")) == count
  expect tab.screen().contains("The seller claims {sum}, for a price")
}

test "the analyst is asked about dates that could go either way" {
  tab = open_tab("/")
  choose_files(tab, ledger_csv(["B,01/02/2025,,,,1"]), claims_csv([roof_claim]))
  expect tab.texts(css(".found"))[0] == "1 entry, from Jan 2, 2025 to Jan 2, 2025."
  tab.type("In this ledger, 03/04/2025 means", "3 April")
  expect tab.texts(css(".found"))[0] == "1 entry, from Feb 1, 2025 to Feb 1, 2025."
}

test "work isn't replaced without asking" {
  tab = open_tab("/")
  tab.click("Allow all")
  load_deal(tab, roof, [roof_claim])
  tab.click("Keep it")
  expect equation(tab)[1] == "$186,000"
  tab.click("Start the review")
  tab.click("Replace it")
  expect equation(tab) == ["$10,000", "$0", "$10,000", "$50,000"] and tab.is_disabled("Undo")
}

test "pricing another year takes back what was allowed, until that's undone" {
  tab = open_tab("/")
  tab.click("Allow all")
  edit_field(tab, "Edit the terms", "Year being priced", "2024")
  expect equation(tab)[1] == "$0" and tab.texts(css("#queued-1 .verdict")) == ["Decide again"]
  expect tab.is_disabled("Allow all")
  tab.click("Undo")
  expect equation(tab)[1] == "$186,000"
}

test "a corrected ledger takes back an allowance that it can't bear" {
  tab = open_tab("/")
  load_deal(tab, roof, [roof_claim])
  tab.click("Allow all")
  tab.click("Edit the terms")
  drop_ledger(tab, roof.replace("1000", "999"))
  tab.type("Multiple of profit", "7")
  tab.click("Save")
  expect equation(tab)[3] == "$70,000"
  expect equation(tab)[1] == "$0"
  tab.click("Allow the most")
  expect equation(tab)[1] == "$999"
}

test "hundreds of routine payments can be set aside at once" {
  tab = open_tab("/")
  routine = List.filled_by(200, n => "P{n},2024-01-15,Wages,Paywell,Payroll,100")
  load_deal(
    tab,
    ledger_csv(
      routine + ["OLD,2024-05-01,Wages,Paywell,Bonus,70", "B,2025-05-01,Wages,Paywell,Bonus,1000"]
    ),
    [roof_claim],
  )
  expect tab.is_visible("Follow the evidence: refuse")
  tab.type(css("#recurrences input[type=search]"), "payroll")
  wait(1s)
  tab.click("Set these aside")
  expect tab.is_visible("Follow the evidence: $930")

  tab.click("Memo")
  expect tab.count(css("#finding-1 li")) == 26 and tab.is_visible("And 176 more entries.")
}

test "the largest amounts are still exact to the cent" {
  tab = open_tab("/")
  load_deal(tab, ledger_csv(["B,2025-01-01,,,,99999999999.99"]), ["Huge,100000000000,B"])
  expect tab.is_visible("There's no telling. The ledger has no other year to compare.")
  tab.click("Allow the most")
  edit_field(tab, "Edit the terms", "Multiple of profit", "99.99")
  expect equation(tab)[2..] == ["$100,000,009,999.99", "$9,999,000,999,899"]
}

test "a deal with no claims has a bridge with no steps" {
  tab = open_tab("/")
  load_deal(tab, roof, [roof_claim])
  tab.click("Edit the claim")
  tab.click("Remove the claim")
  expect tab.is_visible("No claims yet")
  for key in ["j", "e", "a", "p", "n"] { tab.press(key) }
  tab.click("Bridge")
  expect tab.texts(css(".total .profit")) == ["$10,000", "$10,000", "$10,000"]
}

test "files that don't fit together are pointed out before the review starts" {
  tab = open_tab("/")
  choose_files(tab, ledger_csv(["X,2025-01-01,,,,-1"]), claims_csv([roof_claim]))
  expect tab.texts(css(".found")) == [
    "1 entry, from Jan 1, 2025 to Jan 1, 2025. Most are negative, and will be taken as credits. Costs should be positive.",
    "1 claim, citing 1 entry that the ledger doesn't have.",
  ]
}
