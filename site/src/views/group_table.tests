import test_tabs { BrowserTab, css, open_tab, wait }
import ../helpers { column, edit_field, open_claim, open_payroll, replace_ledger, suggestion }
import ../ledgers { earlier_severances, job_name, ledger_csv, wages_row }

with test_tabs

// Each row's memo, mark, account and entries, and then its totals for 2023 to 2025.
fn groups_in(tab: BrowserTab, inside: Str) -> List<Text> {
  names = tab.texts(css("{inside} .heading, {inside} .about")).chunks(2).list()
  totals = tab.texts(css("{inside} .year-total")).chunks(3).list()
  List.filled_by(names.size, at => "{names[at].join(" | ")} | {totals[at].join(" ")}")
}

fn groups(tab: BrowserTab) -> List<Text> { groups_in(tab, "#groups") }
fn is_mixed(tab: BrowserTab) -> Bool { tab.count(css("#groups input:indeterminate")) == 1 }

const severances = "Severance | Wages · 2 entries | $90,000 $90,000 —"
const payroll = "Payroll Routine | Wages · 36 entries | $1,200,000 $1,320,000 $1,440,000"

test "the groups come above the lists, with the routine ones last" {
  tab = open_payroll(rows: earlier_severances())
  expect tab.texts(css(".part h3"))[..2]
    == ["Similar costs, in groups", "Similar costs in other years"]
  expect tab.texts(css("#groups thead th")) == ["Group", "2023", "2024", "2025", "Counts"]
  expect groups(tab) == [severances, payroll]
}

test "a payroll of five runs isn't routine, and comes first" {
  tab = open_payroll(rows: earlier_severances(), runs: 5, pay: 288_000)
  expect groups(tab)
    == ["Payroll | Wages · 29 entries | $1,200,000 $1,320,000 $1,440,000", severances]
}

test "a run of just twice the largest is in the routine group" {
  tab = open_payroll(rows: [wages_row("X-1", "2024-06-15", "Payroll June 2024", 240_000)])
  expect groups(tab) == ["Payroll Routine | Wages · 37 entries | $1,200,000 $1,560,000 $1,440,000"]
}

test "a larger run is in a group of its own" {
  tab = open_payroll(rows: [wages_row("X-1", "2024-06-15", "Payroll June 2024", 240_001)])
  expect groups(tab)
    == ["Payroll June 2024 Unusually large | Wages · 1 entry | — $240,001 —", payroll]
}

test "a cited cost and a reversal are in no group" {
  refund = wages_row("CR-1", "2025-12-31", "Refund", -5_000)
  tab = open_payroll(rows: [refund], claims: "Bonus,120000,P-36")
  expect groups(tab) == [
    "Payroll | Wages · 35 entries | $1,200,000 $1,320,000 $1,320,000",
    "Severance | Wages · 1 entry | — — $90,000",
  ]
}

test "there's no table if no group has two entries" {
  tab = open_tab("/")
  expect tab.count(css("#groups")) == 0
  open_claim(tab, 6)
  expect tab.count(css("#groups")) == 1
  tab.click("Memo")
  expect tab.count(css(".groups")) == 1 and tab.count(css("#finding-6 .groups")) == 1
}

test "a group's box sets aside all its entries in one step, and shows when only some count" {
  tab = open_payroll(pay: 100_000)
  box = "Count Payroll (Wages)"
  expect tab.is_checked(box) and not is_mixed(tab)
  tab.press_in(box, "space")
  expect groups(tab)
    == ["Payroll Routine | Wages · 36 entries, set aside | $1,200,000 $1,320,000 $1,200,000"]
  expect tab.count(css("#recurrences .set-aside, #neighbors .set-aside")) == 36
  expect suggestion(tab) == "$90,000" and not tab.is_checked(box) and not is_mixed(tab)
  expect tab.is_visible("It seems so, now that you've set the similar costs aside.")
  tab.press("control+z")
  expect suggestion(tab) == "$30,000" and tab.is_checked(box)

  tab.click("Count P-1")
  expect groups(tab)[0].starts_with("Payroll Routine | Wages · 36 entries, 1 set aside")
  expect suggestion(tab) == "$80,000" and is_mixed(tab)
  tab.click(box)
  expect suggestion(tab) == "$30,000" and tab.is_checked(box) and not is_mixed(tab)
  tab.click("Undo")
  expect suggestion(tab) == "$80,000" and is_mixed(tab)
}

// How many entries are listed for other years, and for the priced one.
fn list_sizes(tab: BrowserTab) -> (Int, Int) {
  (tab.count(css("#recurrences .memo")), tab.count(css("#neighbors .memo")))
}

test "choosing a group narrows both lists until it's cleared, and changes no figure" {
  refund = wages_row("CR-1", "2025-11-01", "Refund", -5_000)
  tab = open_payroll(rows: earlier_severances(dollars: 40_000) + [refund])
  tab.type(css("#recurrences input[type=search]"), "P-7")
  wait(1s)
  tab.press_in("List only Severance (Wages)", "enter")
  expect column(tab, "#recurrences", 4) == ["$40,000", "$40,000"]
  expect list_sizes(tab) == (2, 0) and tab.is_visible("That group has none of these.")
  expect tab.count(css("#reversals .memo, #cited .memo")) == 2 and suggestion(tab) == "$45,000"

  tab.click("List only Payroll (Wages)")
  tab.click("Count Payroll (Wages)")
  for screen in ["Memo", "Claims"] { tab.click(screen) }
  expect list_sizes(tab) == (24, 12) and tab.is_visible("Only Payroll (Wages) is listed.")
  tab.press_in(css("#neighbors .narrowed button"), "enter")
  expect list_sizes(tab) == (25, 12) and tab.is_focused(css("#neighbors .narrowable"))

  for expected in [(2, 0), (25, 12)] {
    tab.click("List only Severance (Wages)")
    expect list_sizes(tab) == expected
  }
}

test "a group that's chosen doesn't narrow another claim's lists" {
  tab = open_payroll(rows: earlier_severances(), claims: "Severance,90000,S-3\nAgain,90000,S-3")
  tab.click("List only Severance (Wages)")
  open_claim(tab, 2)
  expect list_sizes(tab) == (25, 12)
  tab.click("List only Severance (Wages)")
  tab.click("Edit the claim")
  tab.click("Remove the claim")
  expect list_sizes(tab) == (2, 0)
  tab.click("Undo")
  open_claim(tab, 2)
  expect list_sizes(tab) == (25, 12)
}

test "a choice hides nothing once its group has gone" {
  tab = open_payroll(rows: [wages_row("X-1", "2024-06-15", "Payroll", 240_001)])
  tab.click("List only Payroll (Wages, unusually large)")
  expect list_sizes(tab) == (1, 0)
  edit_field(tab, "Edit the terms", "Year being priced", "2024")
  expect list_sizes(tab) == (25, 13)
}

test "a choice hides nothing in the next ledger" {
  tab = open_payroll(rows: earlier_severances())
  tab.click("List only Severance (Wages)")
  rows = earlier_severances()
    + [wages_row("B", "2024-01-01", "Bonus", 5), wages_row("S-3", "2025-09-30", "Severance", 5)]
  replace_ledger(tab, ledger_csv(rows))
  expect list_sizes(tab) == (3, 0)
}

// Each has a word of its own, and a later one is larger.
fn unlike_costs(count: Size) -> List<Text> {
  List.filled_by(count, at => wages_row("U-{at}", "2024-03-01", job_name(at), at + 1))
}

test "many groups are in pages" {
  tab = open_payroll(rows: unlike_costs(30))
  expect groups(tab).size == 25
  tab.click(css("#groups nav button", text: "2"))
  expect groups(tab)[4..] == ["Jobaaax | Wages · 1 entry | — $1 —", payroll]
}

test "the memo prints the first 25 groups, and says how many more there are" {
  (count, more) = each((23, 0), (24, 1))
  tab = open_payroll(rows: earlier_severances() + unlike_costs(count))
  tab.click("Count Severance (Wages)")
  on_screen = groups(tab)
  tab.click("List only Severance (Wages)")
  tab.click("Memo")
  expect groups_in(tab, "#finding-1") == on_screen and on_screen.size == 25
  expect on_screen[0] == "Severance | Wages · 2 entries, set aside | $90,000 $90,000 —"
  expect tab.texts(css("#finding-1 .groups p")) == List.filled(more, Text("And 1 more group."))
  expect tab.count(css("#finding-1 input, #finding-1 button")) == 0
}

test "the table fits its panel at any width, and shows each year's total once" {
  set_time_limit(120s)
  long = wages_row("L", "2022-05-28", "Wasserschadenbeseitigung".repeat(3), 99_999_999)
  tab = open_payroll(rows: earlier_severances() + [long])
  screen = each("Claims", "Memo")
  tab.click(screen)
  for width in [320, 375, 480, 640, 700, 768, 896, 1024, 1216, 1280, 1366, 1440, 1920] {
    tab.resize(width, 800)
    expect not tab.overflows_horizontally(css("html, .panel, .groups :has(table), .groups td"))
    expect tab.texts(css(".year-total")).count(it => it == "$1,320,000") == 1
    expect tab.is_visible("Count Payroll (Wages)") == (screen == "Claims")
  }
}
