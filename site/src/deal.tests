// A deal of a real company's size, from its files to its memo.
import test_tabs { css, open_tab }
import ./helpers {
  equation, limit_and_suggestion, load_deal, open_claim, open_payroll, suggestion, worksheet,
}
import ./ledgers { earlier_severances, job_name, ledger_csv, wages_row }

with test_tabs

const claim_count = 30

// In each of four years, each of 100 vendors is paid $100 ninety times, and gives ten refunds of
// $10. That's 40,000 rows.
fn routine_rows() -> List<Text> {
  List.filled_by(40_000, row => {
    (year, vendor, number) = (2022 + row / 10_000, row / 100 % 100 + 1, row % 100)
    start = "AP-{row},{year}-{(number % 12 + 1).zero_pad(2)}-15,Account {vendor},Vendor {vendor}"
    if number < 90 { "{start},Supplies,100" } else { "{start},Refund of AP-{row - 90},-10" }
  })
}

// Claim 7 is for $70,000 that was paid to vendor 7, of which an insurer paid back $1,000.
fn claimed_rows(id: Int) -> Text {
  """
    BIG-{id},2025-12-30,Project {id},Vendor {id},,{id * 10_000}
    CR-{id},2025-12-31,Recoveries,Insurer,Payout for BIG-{id},-1000
    """
}

test "a ledger of 40,000 rows and 30 claims is searched, decided and kept" {
  set_time_limit(300s)
  rows = routine_rows() + List.filled_by(claim_count, at => claimed_rows(at + 1))
  claims = List.filled_by(claim_count, at => "Claim {at + 1},{(at + 1) * 10_000},BIG-{at + 1}")
  tab = open_tab("/")
  load_deal(tab, ledger_csv(rows), claims)
  expect tab.count(css(".queue .badge", text: "Routine costs only")) == claim_count

  // A usual year costs $9,000, and the priced year's profit bears $8,900 of that.
  open_claim(tab, 30)
  expect worksheet(tab) == [
    "Claimed $300,000",
    "Not a cost of 2025 −$1,000",
    "The most you can allow $299,000",
    "Routine spending below usual −$100",
    "The evidence supports $298,900",
  ]
  expect tab.has_text(
    css("#recurrences"),
    "$27,000 of routine spending, with which a usual year is $9,000.",
  )

  for id in 1..=10 {
    open_claim(tab, id)
    tab.click(css(".decision > .primary"))
  }

  decided: List<Text> = ["$10,000", "$539,000", "$549,000", "$2,745,000"]
  expect equation(tab) == decided

  tab.click("Memo")
  expect tab.count(css(".finding li", text: "And 245 more entries.")) == claim_count
  expect tab.has_text(css("#finding-30"), "CR-30 · Payout for BIG-30")

  tab.click("Ledger")
  expect tab.texts(css("#ledger-total")) == ["40,060 entries, for $8,180,000 in all"]

  tab.reload()
  expect equation(tab) == decided
}

// The work here could grow with the number of cited entries times the ledger's size.
test "a claim can cite 2,000 of 40,000 rows, each with a credit that names it" {
  set_time_limit(300s)
  others = List.filled_by(36_000, row => "AP-{row},{2022 + row % 3}-01-15,Wages,Agency,Temps,1")
  cited = List.filled_by(2_000, row => "PAY-{row}")
  paid = cited.map(reference => "{reference},2025-03-31,Wages,Worker {reference},Severance,100")
  refunds = cited.map(reference => "R{reference},2025-04-30,Bank,,Overpaid {reference},-10")
  tab = open_tab("/")
  load_deal(tab, ledger_csv(others + paid + refunds), ["Layoffs,200000,{cited.join(";")}"])
  expect tab.texts(css("#queued-1 .badge")) == ["Reversal", "More than booked"]
  tab.click("Allow the most")
  expect equation(tab)[1] == "$180,000"
  tab.click("Memo")
  expect tab.count(css("#finding-1 li")) == 2_000
}

// The work here could grow with the credits times the costs, since they're all for one amount.
test "2,000 of 40,000 rows can be moved on one day, each from an account of its own" {
  set_time_limit(300s)
  others = List.filled_by(34_000, row => "AP-{row},{2022 + row % 4}-01-15,Wages,Agency,Temps,100")
  moved = List.filled_by(2_000, row => """
    PAY-{row},2025-03-31,Worker {row},,,100
    OUT-{row},2025-12-31,Worker {row},,,-100
    IN-{row},2025-12-31,Exceptional,,,100
    """)
  (paid, journals) =
    (List.filled_by(2_000, row => "PAY-{row}"), List.filled_by(2_000, row => "IN-{row}"))
  tab = open_tab("/")
  load_deal(tab, ledger_csv(others + moved), [
    "Layoffs,200000,{paid.join(";")}",
    "Exceptional,200000,{journals.join(";")}",
  ])
  expect worksheet(tab).has("The most you can allow $0")
  tab.click("Allow none")
  open_claim(tab, 2)
  tab.click("Allow all")
  expect equation(tab)[1] == "$200,000"
  tab.click("Memo")
  expect tab.has_text(css("#finding-1"), "$200,000 of PAY-0, PAY-1, ")
}

// The work here could grow with the number of groups times the number of similar costs.
test "40,000 similar costs can be in one huge group and 10,000 small ones" {
  set_time_limit(300s)
  runs = List.filled_by(20_000, row => wages_row("R-{row}", "2024-06-15", "Payroll", 20))
  jobs = List.filled_by(20_000, row => wages_row("J-{row}", "2023-06-15", job_name(row / 2), 1))
  tab = open_payroll(rows: earlier_severances(dollars: 20_000) + runs + jobs)

  // Without the payroll a usual year is $30,000, and the payroll is $20,000 below its usual level.
  expect suggestion(tab) == "$40,000"
  tab.click(css("#groups nav button", text: "401"))
  tab.click("List only Payroll (Wages)")
  expect tab.has_text(css("#recurrences"), "1–25 of 20,024")
  tab.click("Count Payroll (Wages)")
  expect tab.is_visible("Wages · 20,036 entries, set aside")
  expect suggestion(tab) == "$60,000"
  tab.click("Undo")
  expect suggestion(tab) == "$40,000"
  tab.click("Memo")
  expect tab.is_visible("And 9,977 more groups.")
}

// The work here could grow with the square of a bill's lines, for each credit that names it.
test "40,000 rows can be the lines of 9,000 small bills and one that 100 credits name" {
  set_time_limit(300s)
  small = List.filled_by(
    35_900,
    row => "AP-{row % 9_000},{2022 + row % 9_000 % 3}-01-15,Temps,Agency,Cover,1",
  )
  journal = List.filled_by(4_000, row => "JE-1,2025-03-31,Wages,Worker {row},Severance,100")
  refunds = List.filled_by(100, row => "CR-{row},2025-04-30,Bank,,Overpaid on JE-1,-150")
  tab = open_tab("/")
  load_deal(tab, ledger_csv(small + journal + refunds), ["Layoffs,400000,JE-1"])
  tab.click("Keep them as lines")
  tab.click("Start the review")
  tab.click("Allow the most")
  expect equation(tab)[1] == "$385,000"
  tab.click("Edit the claim")
  expect tab.texts(css("#picked-total")) == ["These cost $385,000 in 2025."]
  tab.click("Cancel")
  tab.click("Memo")
  expect tab.has_text(css("#finding-1 .added"), "$385,000, from JE-1#151 ($100), ")
  tab.click("Ledger")
  expect tab.texts(css("#ledger-total")) == ["40,000 entries, for $420,900 in all"]
  tab.reload()
  expect equation(tab)[1] == "$385,000"
}

// The work here could grow with the repeats, or with the moves times their originals.
test "40,000 rows can be 20,000 that were exported twice, with 2,000 journals to follow back" {
  set_time_limit(300s)
  accruals = List.filled_by(7_000, row => """
    ACC-{row},2025-01-30,Wages,Agency,Accrued,2
    REL-{row},2025-01-31,Wages,Agency,Released,-1
    """)
  moved = List.filled_by(2_000, row => """
    PAY-{row},2025-03-31,Temps,Agency,,{100 + row}
    OUT-{row},2025-12-31,Temps,,,-{100 + row}
    IN-{row},2025-12-31,Exceptional,,,{100 + row}
    """)
  rows = (accruals + moved).join("\n")
  tab = open_tab("/")
  load_deal(tab, ledger_csv(["OLD,2024-01-05,Temps,Agency,,10000", rows, rows]), [
    "Exceptional,2199000,{List.filled_by(2_000, row => "IN-{row}").join(";")}",
  ])
  expect tab.has_text(css("#repeats"), "20,000 rows, on lines 20003, ")
  tab.click("Leave the repeats out")
  tab.click("Start the review")

  // A usual year is $10,000, and the profit bears $7,000 of accruals that weren't released.
  expect limit_and_suggestion(tab) == ["$2,199,000", "$2,196,000"]
  tab.click("Allow all")
  tab.click("Memo")
  expect tab.has_text(css("#finding-1"), "The cost was moved from PAY-0, PAY-1, ")
  expect tab.is_visible("And 6,975 more entries.")
}
