import test_tabs { css, open_tab, wait }
import ../helpers { column }

with test_tabs

test "a search of the ledger adds up what it finds, and leads to the claims that cite it" {
  tab = open_tab("/")
  tab.click("Ledger")
  expect tab.texts(css("#ledger-total"))[0].starts_with("407 entries")
  tab.type(css("input[type=search]"), "dock street")
  wait(1s)
  expect column(tab, ".ledger", 7) == ["−$95,000", "$124,000", "$88,400"]
  expect tab.texts(css("#ledger-total")) == ["3 entries, for $117,400 in all"]

  tab.type(css("input[type=search]"), "AP-2506")
  wait(1s)
  expect tab.texts(css(".ledger tbody .link")) == ["ERP migration", "Advisers on the sale"]
  tab.click("Advisers on the sale")
  expect tab.texts(css("#claim-title")) == ["Advisers on the sale"]
}

test "the ledger can be narrowed to one year" {
  tab = open_tab("/")
  tab.click("Ledger")
  tab.click("Filter by Year")
  tab.click(css("[role=menuitemcheckbox], [role=option], label", showing: "2026"))
  expect tab.texts(css("#ledger-total"))[0].starts_with("45 entries")
}
