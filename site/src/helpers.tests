// Steps that the page tests share.
import test_tabs { BrowserTab, css, open_tab, role }
import ./ledgers { claims_csv, fire_ledger, payroll_ledger }

pub fn equation(tab: BrowserTab) -> List<Text> { tab.texts(css(".equation dd")) }

pub fn open_claim(tab: BrowserTab, id: Int) { tab.click(css("#queued-{id}")) }

// One column of the table that's inside an element, counting from 1.
pub fn column(tab: BrowserTab, inside: Str, number: Int) -> List<Text> {
  tab.texts(css("{inside} tbody tr > :nth-child({number})"))
}

pub fn styles(tab: BrowserTab, selectors: [Text]) -> List<Text> {
  selectors.map(selector => (tab.attribute(css(selector), "style") else "").trim_suffix(";"))
}

pub fn allow_part(tab: BrowserTab, amount: Str) {
  tab.click("Allow part")
  tab.type("Amount to allow", amount)
  tab.press_in("Amount to allow", "enter")
}

pub fn worksheet(tab: BrowserTab) -> List<Text> {
  tab.texts(css(".worksheet dt, .worksheet dd")).chunks(2).map(pair => pair.join(" "))
}

pub fn follow_all_evidence(tab: BrowserTab) {
  for id in 1..=tab.count(css(".queue li")) {
    open_claim(tab, id)
    tab.click(css(".decision > .primary"))
  }
}

// `form` is the button that opens it.
pub fn edit_field(tab: BrowserTab, form: Str, field: Str, text: Str) {
  tab.click(form)
  tab.type(field, text)
  tab.click("Save")
}

pub fn drop_ledger(tab: BrowserTab, ledger: Str) {
  tab.add_file("ledger.csv", "text/csv", ledger.bytes)
  tab.drop_files(role(:group, "The ledger"), ["ledger.csv"])
}

pub fn replace_ledger(tab: BrowserTab, ledger: Str) {
  tab.click("Edit the terms")
  drop_ledger(tab, ledger)
  tab.click("Save")
}

pub fn choose_files(tab: BrowserTab, ledger: Str, claims: Str) {
  tab.click("Load a deal")
  drop_ledger(tab, ledger)
  tab.add_file("claims.csv", "text/csv", claims.bytes)
  tab.drop_files(role(:group, "The seller's claims"), ["claims.csv"])
}

// `claims` are the rows of the claims' file. The multiple is 5.
pub fn load_deal(tab: BrowserTab, ledger: Str, claims: [Text], profit: Str = "10,000") {
  choose_files(tab, ledger, claims_csv(claims))
  tab.type("Company", "Tiny Ltd")
  tab.type("Reported profit", profit)
  tab.type("Multiple of profit", "5")
  tab.click("Start the review")
}

pub fn open_deal(ledger: Str, claims: [Text]) -> BrowserTab {
  tab = open_tab("/")
  load_deal(tab, ledger, claims, profit: "1,000,000")
  tab
}

pub fn open_fire(
  rows: [Text],
  cost: Str = "AP-7",
  asked: Int = 200_000,
  also_cites: Str = "",
) -> BrowserTab {
  open_deal(fire_ledger(rows, cost: cost), ["Dock fire,{asked},{cost};{also_cites}"])
}

pub fn open_payroll(
  rows: [Text] = [],
  runs: Size = 12,
  pay: Int = 120_000,
  claims: Str = "Severance,90000,S-3",
) -> BrowserTab {
  open_deal(payroll_ledger(rows, runs, pay), [claims])
}

// The references in one of the claim's lists.
pub fn listed(tab: BrowserTab, list: Str) -> List<Text> {
  tab.texts(css("{list} .memo small:not(.folded)")).map(source => Text(source.cut(' ').0))
}

// The worksheet leaves out the limit if it's all that was claimed.
pub fn limit_and_suggestion(tab: BrowserTab) -> List<Text> {
  sums = tab.texts(css(".worksheet > :first-child dd, .worksheet .sum dd"))
  sums[sums.size - 2..]
}

pub fn suggestion(tab: BrowserTab) -> Text { limit_and_suggestion(tab)[1] }

pub fn listed_in_memo(tab: BrowserTab) -> List<Text> {
  tab.click("Memo")
  tab.texts(css("#finding-1 li span"))
}

pub fn verdicts(tab: BrowserTab) -> List<Text> { tab.texts(css(".queue .verdict")) }

pub fn saved_deal(tab: BrowserTab) -> Text {
  tab.stored(:local, "deal") else panic("the deal was saved")
}

// Puts work into the saved review, as if it had been done when the limit was higher.
pub fn plant_saved(tab: BrowserTab, field: Str, value: Str) {
  saved = saved_deal(tab)
  tab.store(:local, "deal", saved.replace("\"{field}\":[]", "\"{field}\":{value}"))
  expect tab.stored(:local, "deal") != saved
}

pub fn last_download(tab: BrowserTab) -> Text {
  (tab.downloads().last() else panic("something was downloaded")).text()
}

pub fn saved_file(tab: BrowserTab) -> Text {
  tab.click("More")
  tab.click("Save the review to a file")
  last_download(tab)
}

pub fn open_elsewhere(text: Str) -> BrowserTab {
  tab = open_tab("/", browser: "colleague")
  tab.click("Load a deal")
  tab.add_file("saved.json", "application/json", text.bytes)
  tab.type(css("footer input[type=file]"), "saved.json")
  tab
}
