// The files that the tests load.

pub const ledger_heading = "Reference,Date,Account,Vendor,Memo,Amount"

pub fn ledger_csv(rows: [Text]) -> Text { "{ledger_heading}\n{rows.join("\n")}" }

pub fn claims_csv(rows: [Text]) -> Text { "Claim,Amount,Entries\n{rows.join("\n")}" }

// A fire that cost $200,000, under the reference `cost`, and then the other `rows`.
pub fn fire_ledger(rows: [Text], cost: Str = "AP-7") -> Text {
  first: List<Text> = [
    "R-1,2024-01-05,Rent,Landlord,Rent,1000",
    "{cost},2025-03-10,Repairs,Brandt Builders,Rebuild loading dock after fire,200000",
  ]
  ledger_csv(first + rows)
}

pub const last_years_suit = "AP-1,2024-06-01,Legal,Hale,Contract lawsuit,50000"
pub const patent_suit = "AP-7,2025-03-10,Legal,Hale,Patent lawsuit,100000"
pub const lease_advice = "AP-8,2025-06-01,Legal,Hale,Lease advice,50000"
pub const suit_claim = "Lawsuit,100000,AP-7"

// With no other `rows`, a usual year is $50,000, and so is the suggestion for `suit_claim`.
pub fn suit_ledger(rows: [Text]) -> Text {
  first: List<Text> = [
    "R-1,2024-01-05,Rent,Landlord,Rent,1000",
    "R-2,2025-12-05,Rent,Landlord,Rent,1000",
    last_years_suit,
    patent_suit,
  ]
  ledger_csv(first + rows)
}

pub fn wages_row(reference: Str, date: Str, memo: Str, dollars: Int) -> Text {
  "{reference},{date},Wages,Paywell,{memo},{dollars}"
}

// A telling word of its own for each number. One with a digit wouldn't be telling.
pub fn job_name(number: Size) -> Text {
  letters = [676, 26, 1].map(place => "{Char(u8(97 + number / place % 26))}")
  "Job{letters.join("")}x"
}

// S-1 and S-2, the severances of 2023 and 2024.
pub fn earlier_severances(dollars: Int = 90_000) -> List<Text> {
  [
    wages_row("S-1", "2023-09-30", "Severance", dollars),
    wages_row("S-2", "2024-09-30", "Severance", dollars),
  ]
}

// A monthly payroll from 2023 on, the severance S-3 of 2025, and then the other `rows`. The year
// 2025 has `runs` runs, of `pay` each.
pub fn payroll_ledger(rows: [Text], runs: Size, pay: Int) -> Text {
  payroll = List.filled_by(24 + runs, at => {
    date = "{2023 + at / 12}-{(at % 12 + 1).zero_pad(2)}-28"
    wages_row("P-{at + 1}", date, "Payroll", [100_000, 110_000, pay][at / 12])
  })

  ledger_csv(payroll + [wages_row("S-3", "2025-09-30", "Severance", 90_000)] + rows)
}
