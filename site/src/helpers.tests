// Steps that the page tests share.
import test_tabs { BrowserTab, css, role }

pub fn equation(tab: BrowserTab) -> List<Text> { tab.texts(css(".equation dd")) }

pub fn open_claim(tab: BrowserTab, id: Int) { tab.click(css("#queued-{id}")) }

// One column of the table that's inside an element, counting from 1.
pub fn column(tab: BrowserTab, inside: Str, number: Int) -> List<Text> {
  tab.texts(css("{inside} tbody tr > :nth-child({number})"))
}

pub fn styles(tab: BrowserTab, selectors: [Text]) -> List<Text> {
  selectors.map(selector => (tab.attribute(css(selector), "style") else "").trim_suffix(";"))
}

pub fn allow_part(tab: BrowserTab, amount: Str) {
  tab.click("Allow part")
  tab.type("Amount to allow", amount)
  tab.press_in("Amount to allow", "enter")
}

pub fn worksheet(tab: BrowserTab) -> List<Text> {
  tab.texts(css(".worksheet dt, .worksheet dd")).chunks(2).map(pair => pair.join(" "))
}

pub fn follow_all_evidence(tab: BrowserTab) {
  for id in 1..=tab.count(css(".queue li")) {
    open_claim(tab, id)
    tab.click(css(".decision > .primary"))
  }
}

pub fn choose_files(tab: BrowserTab, ledger: Str, claims: Str) {
  tab.click("Load a deal")
  tab.add_file("ledger.csv", "text/csv", ledger.bytes)
  tab.add_file("claims.csv", "text/csv", claims.bytes)
  tab.drop_files(role(:group, "The ledger"), ["ledger.csv"])
  tab.drop_files(role(:group, "The seller's claims"), ["claims.csv"])
}

// Its multiple is 5.
pub fn load_deal(tab: BrowserTab, ledger: Str, claims: Str, profit: Str = "10,000") {
  choose_files(tab, ledger, claims)
  tab.type("Company", "Tiny Ltd")
  tab.type("Reported profit", profit)
  tab.type("Multiple of profit", "5")
  tab.click("Start the review")
}
