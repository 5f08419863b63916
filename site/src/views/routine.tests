// What routine spending does to the answer and the suggestion.
import test_tabs { BrowserTab, css, wait }
import ../helpers { column, equation, open_payroll, suggestion, worksheet }
import ../ledgers { earlier_severances, wages_row }

with test_tabs

fn answer(tab: BrowserTab) -> Text { tab.texts(css(".answer h3"))[0] }
fn labels(tab: BrowserTab) -> List<Text> { tab.texts(css("#queued-1 .badge")) }

// What the screen says that the profit bears, once the memo is seen to say the same.
fn borne(tab: BrowserTab) -> List<Text> {
  on_screen = tab.texts(css(".borne"))
  tab.click("Memo")
  expect tab.texts(css(".borne")) == on_screen
  on_screen
}

const only_routine = "It seems so. Only routine spending is like it."
const in_one_year = "Not quite. There are similar costs in 1 of the 2 other years."

test "a growing payroll doesn't hide a severance that's paid every year" {
  tab = open_payroll(rows: earlier_severances())
  expect answer(tab) == "No. There are similar costs in every other year."
  expect labels(tab) == ["Similar in 2 other years"]
  expect tab.texts(css(".year .total")) == ["$90,000", "$90,000", "$90,000"]
  expect tab.is_visible("A usual year, $90,000") and tab.is_visible("Routine spending is left out")
  expect tab.texts(css("#recurrences hgroup p")) == [
    "$180,000 in 24 months makes $90,000 in a usual year. That leaves out $2,520,000 of routine spending, with which a usual year is $1,350,000.",
  ]
  expect worksheet(tab)
    == ["Claimed $90,000", "Spent in a usual year −$90,000", "The evidence supports $0"]
  tab.click("Allow all")
  expect equation(tab)[1] == "$90,000"
  expect borne(tab).is_empty()
}

test "a claim that's like nothing but routine spending seems to be one time" {
  tab = open_payroll()
  expect labels(tab) == ["Routine costs only"]
  expect answer(tab) == only_routine
  expect suggestion(tab) == "$90,000"
  expect column(tab, "#recurrences", 4).size == 24
  tab.click("Memo")
  expect tab.is_visible("One time? It seems so. Only routine spending is like it.")
  expect tab.count(css("#finding-1 li")) == 24
}

test "routine spending that's below its usual level lowers the suggestion" {
  tab = open_payroll(pay: 100_000)
  expect worksheet(tab)
    == ["Claimed $90,000", "Routine spending below usual −$60,000", "The evidence supports $30,000"]
  expect answer(tab) == "Perhaps not. Routine spending is below its usual level."
  expect labels(tab) == ["Routine costs only"]
  tab.click("Count P-1")
  expect suggestion(tab) == "$80,000"
}

test "the answer goes by the other costs, even if routine spending is below its usual level" {
  tab = open_payroll(rows: earlier_severances(dollars: 10_000), pay: 100_000)
  expect worksheet(tab)[1..] == [
    "Spent in a usual year −$10,000",
    "Routine spending below usual −$60,000",
    "The evidence supports $20,000",
  ]
  expect answer(tab) == "No. There are similar costs in every other year."
  for reference in ["S-1", "S-2"] {
    tab.type(css("#recurrences input[type=search]"), reference)
    wait(1s)
    tab.click("Count {reference}")
  }

  expect answer(tab) == "Perhaps not. Routine spending is below its usual level."
}

test "six runs in the priced year are routine, and five aren't" {
  (runs, pay, supported) = each((6, 240_000, "$0"), (5, 288_000, "$90,000"))
  expect suggestion(open_payroll(rows: earlier_severances(), runs: runs, pay: pay)) == supported
}

test "a run that's more than twice the priced year's largest isn't routine" {
  (dollars, expected, supported) =
    each((240_000, only_routine, "$90,000"), (240_001, in_one_year, "$0"))
  tab = open_payroll(rows: [wages_row("X-1", "2024-06-15", "Payroll June 2024", dollars)])
  expect answer(tab) == expected and suggestion(tab) == supported
}

test "a payroll that the claim cites isn't routine, and the profit bears all of its usual year" {
  tab = open_payroll(claims: "Bonus,120000,P-36")
  expect answer(tab) == "No. There are similar costs in every other year."
  expect suggestion(tab) == "$120,000"
  expect not tab.is_visible("Routine spending is left out")
  expect borne(tab) == ["The profit already bears all $1,260,000 of a usual year."]
}

test "monthly layoffs aren't routine beside a severance" {
  layoffs = List.filled_by(
    12,
    at => wages_row("L-{at}", "{2024 + at / 6}-0{at % 6 + 1}-01", "Layoff", 1_000),
  )
  tab = open_payroll(rows: layoffs)
  expect answer(tab) == in_one_year
  expect suggestion(tab) == "$90,000"
  expect borne(tab) == ["The profit already bears all $3,000 of a usual year."]
}

test "what a reversal leaves of the excess bears part of a usual year" {
  refund = wages_row("CR-1", "2025-11-01", "Refund", -5_000)
  tab = open_payroll(
    rows: earlier_severances(dollars: 40_000) + [refund],
    claims: "Severance,70000,S-3",
  )
  expect column(tab, "#reversals", 4) == ["−$5,000"]
  expect worksheet(tab)
    == ["Claimed $70,000", "Spent in a usual year −$25,000", "The evidence supports $45,000"]
  expect borne(tab) == ["The profit already bears $15,000 of a usual year's $40,000."]
}
