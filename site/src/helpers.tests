// Steps that the page tests share.
import test_tabs { BrowserTab, css, open_tab, role }

pub fn equation(tab: BrowserTab) -> List<Text> { tab.texts(css(".equation dd")) }

pub fn open_claim(tab: BrowserTab, id: Int) { tab.click(css("#queued-{id}")) }

// One column of the table that's inside an element, counting from 1.
pub fn column(tab: BrowserTab, inside: Str, number: Int) -> List<Text> {
  tab.texts(css("{inside} tbody tr > :nth-child({number})"))
}

pub fn styles(tab: BrowserTab, selectors: [Text]) -> List<Text> {
  selectors.map(selector => (tab.attribute(css(selector), "style") else "").trim_suffix(";"))
}

pub fn allow_part(tab: BrowserTab, amount: Str) {
  tab.click("Allow part")
  tab.type("Amount to allow", amount)
  tab.press_in("Amount to allow", "enter")
}

pub fn worksheet(tab: BrowserTab) -> List<Text> {
  tab.texts(css(".worksheet dt, .worksheet dd")).chunks(2).map(pair => pair.join(" "))
}

pub fn follow_all_evidence(tab: BrowserTab) {
  for id in 1..=tab.count(css(".queue li")) {
    open_claim(tab, id)
    tab.click(css(".decision > .primary"))
  }
}

pub fn choose_files(tab: BrowserTab, ledger: Str, claims: Str) {
  tab.click("Load a deal")
  tab.add_file("ledger.csv", "text/csv", ledger.bytes)
  tab.add_file("claims.csv", "text/csv", claims.bytes)
  tab.drop_files(role(:group, "The ledger"), ["ledger.csv"])
  tab.drop_files(role(:group, "The seller's claims"), ["claims.csv"])
}

// Its multiple is 5.
pub fn load_deal(tab: BrowserTab, ledger: Str, claims: Str, profit: Str = "10,000") {
  choose_files(tab, ledger, claims)
  tab.type("Company", "Tiny Ltd")
  tab.type("Reported profit", profit)
  tab.type("Multiple of profit", "5")
  tab.click("Start the review")
}

// A fire that cost $200,000, under the reference `cost`, and then the other `rows`.
pub fn fire_ledger(rows: [Text], cost: Str = "AP-7") -> Text {
  """
    Reference,Date,Account,Vendor,Memo,Amount
    R-1,2024-01-05,Rent,Landlord,Rent,1000
    {cost},2025-03-10,Repairs,Brandt Builders,Rebuild loading dock after fire,200000
    {rows.join("\n")}
    """
}

// `claims` are the rows of the claims' file.
pub fn open_deal(ledger: Str, claims: [Text]) -> BrowserTab {
  tab = open_tab("/")
  load_deal(tab, ledger, "Claim,Amount,Entries\n{claims.join("\n")}", profit: "1,000,000")
  tab
}

pub fn open_fire(
  rows: [Text],
  cost: Str = "AP-7",
  asked: Int = 200_000,
  also_cites: Str = "",
) -> BrowserTab {
  open_deal(fire_ledger(rows, cost: cost), ["Dock fire,{asked},{cost};{also_cites}"])
}

pub const last_years_suit = "AP-1,2024-06-01,Legal,Hale,Contract lawsuit,50000"
pub const patent_suit = "AP-7,2025-03-10,Legal,Hale,Patent lawsuit,100000"
pub const lease_advice = "AP-8,2025-06-01,Legal,Hale,Lease advice,50000"
pub const suit_claim = "Lawsuit,100000,AP-7"

// With no other `rows`, a usual year is $50,000, and so is the suggestion for `suit_claim`.
pub fn suit_ledger(rows: [Text]) -> Text {
  """
    Reference,Date,Account,Vendor,Memo,Amount
    R-1,2024-01-05,Rent,Landlord,Rent,1000
    R-2,2025-12-05,Rent,Landlord,Rent,1000
    {last_years_suit}
    {patent_suit}
    {rows.join("\n")}
    """
}

// The references in one of the claim's lists.
pub fn listed(tab: BrowserTab, list: Str) -> List<Text> {
  tab.texts(css("{list} .memo small:not(.folded)")).map(source => Text(source.cut(' ').0))
}

// The worksheet leaves out the limit if it's all that was claimed.
pub fn limit_and_suggestion(tab: BrowserTab) -> List<Text> {
  sums = tab.texts(css(".worksheet > :first-child dd, .worksheet .sum dd"))
  sums[sums.size - 2..]
}

pub fn listed_in_memo(tab: BrowserTab) -> List<Text> {
  tab.click("Memo")
  tab.texts(css("#finding-1 li span"))
}

pub fn verdicts(tab: BrowserTab) -> List<Text> { tab.texts(css(".queue .verdict")) }

// Puts work into the saved review, as if it had been done when the limit was higher.
pub fn plant_saved(tab: BrowserTab, field: Str, value: Str) {
  saved = tab.stored(:local, "deal") else panic("the deal was saved")
  tab.store(:local, "deal", saved.replace("\"{field}\":[]", "\"{field}\":{value}"))
  expect tab.stored(:local, "deal") != saved
}

pub fn wages_row(reference: Str, date: Str, memo: Str, dollars: Int) -> Text {
  "{reference},{date},Wages,Paywell,{memo},{dollars}"
}

// A telling word of its own for each number. One with a digit wouldn't be telling.
pub fn job_name(number: Size) -> Text {
  letters = [676, 26, 1].map(place => "{Char(u8(97 + number / place % 26))}")
  "Job{letters.join("")}x"
}

// S-1 and S-2, the severances of 2023 and 2024.
pub fn earlier_severances(dollars: Int = 90_000) -> List<Text> {
  [
    wages_row("S-1", "2023-09-30", "Severance", dollars),
    wages_row("S-2", "2024-09-30", "Severance", dollars),
  ]
}

// A monthly payroll from 2023 on, the severance S-3 of 2025, and then the other `rows`. The year
// 2025 has `runs` runs, of `pay` each.
pub fn open_payroll(
  rows: [Text] = [],
  runs: Size = 12,
  pay: Int = 120_000,
  claims: Str = "Severance,90000,S-3",
) -> BrowserTab {
  payroll = List.filled_by(24 + runs, at => {
    date = "{2023 + at / 12}-{(at % 12 + 1).zero_pad(2)}-28"
    wages_row("P-{at + 1}", date, "Payroll", [100_000, 110_000, pay][at / 12])
  })

  all = payroll + [wages_row("S-3", "2025-09-30", "Severance", 90_000)] + rows
  open_deal("Reference,Date,Account,Vendor,Memo,Amount\n{all.join("\n")}", [claims])
}

pub fn last_download(tab: BrowserTab) -> Text {
  (tab.downloads().last() else panic("something was downloaded")).text()
}

pub fn saved_file(tab: BrowserTab) -> Text {
  tab.click("More")
  tab.click("Save the review to a file")
  last_download(tab)
}

pub fn open_elsewhere(text: Str) -> BrowserTab {
  tab = open_tab("/", browser: "colleague")
  tab.click("Load a deal")
  tab.add_file("saved.json", "application/json", text.bytes)
  tab.type(css("footer input[type=file]"), "saved.json")
  tab
}
