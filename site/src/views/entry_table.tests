import test_tabs { BrowserTab, css, open_tab, wait }
import ../helpers { column, drop_ledger, edit_field, load_deal, open_payroll }
import ../ledgers { earlier_severances, fire_ledger, ledger_csv, wages_row }

with test_tabs

// Whether something shows, and is within the width of a panel's table.
fn shows_whole(tab: BrowserTab, panel: Str, part: Str) -> Bool {
  (outer, inner) =
    (tab.bounding_box(css("{panel} .entries")), tab.bounding_box(css("{panel} {part}")))
  inner.width > 0.0
    and outer.x <= inner.x
    and (inner.x + inner.width).round() <= (outer.x + outer.width).round()
}

test "the boxes and their heading show whole in a window 1280 wide" {
  tab = open_tab("/")
  tab.resize(1280, 800)
  roofs = List.filled_by(
    12,
    at => "AP-{101 + at},2024-{(at + 1).zero_pad(2)}-28,Repairs,Brandt Builders,Roof,188956.80",
  )
  load_deal(tab, fire_ledger(roofs), ["Dock fire,200000,AP-7"], profit: "1,000,000")
  expect tab.texts(css("#recurrences thead th:last-child")) == ["Counts"]
  expect shows_whole(tab, "#recurrences", "thead th:last-child")
  for row in 1..=12 {
    expect shows_whole(tab, "#recurrences", "tbody tr:nth-child({row}) input")
  }
}

test "every table fits its panel at any width, with the longest amounts and words" {
  set_time_limit(120s)
  tab = open_tab("/")
  (word, cost) = ("Wasserschadenbeseitigung".repeat(3), "AP20250310000000000007")
  ledger = ledger_csv([
    "OLD,2024-05-28,Repairs,{word},{word},9999999.99",
    "{cost},2025-05-28,Repairs,{word},{word},8888888.88",
    "BESIDE,2025-05-28,Repairs,{word},{word},9999999.99",
    "BACK,2025-05-28,Repairs,{word},{word} {cost},-9999999.99",
  ])
  load_deal(tab, ledger, ["Flood,9999999.99,{cost}"])
  edit_field(tab, "Edit the terms", "Currency", "CHF")

  // These include each side of each width at which the layout changes.
  for width in [
    320, 375, 480, 575, 576, 640, 768, 895, 896, 960, 1024, 1215, 1216, 1280, 1320, 1366, 1440,
    1920,
  ] {
    tab.resize(width, 800)
    expect not tab.overflows_horizontally(css(".part, .entries :has(table), .entries td"))
    for panel in ["#recurrences", "#reversals", "#cited", "#neighbors"] {
      expect shows_whole(tab, panel, "tbody tr > :nth-child(4) span")
      if panel != "#cited" { expect shows_whole(tab, panel, "tbody input") }
    }
  }
}

fn payroll(count: Int) -> List<Text> {
  List.filled_by(count, n => "P-{n},2024-01-15,Wages,Paywell,Payroll,100")
}

test "a search in one deal doesn't hide the next deal's similar costs" {
  tab = open_tab("/")
  claims: List<Text> = ["Bonus,100,B"]
  load_deal(tab, ledger_csv(payroll(30) + ["B,2025-05-01,Wages,Paywell,Bonus,100"]), claims)
  tab.type(css("#recurrences input[type=search]"), "payroll")
  wait(1s)
  load_deal(
    tab,
    ledger_csv(["OLD,2024-05-01,Legal,Hale,Suit,70", "B,2025-05-01,Legal,Hale,Suit,100"]),
    claims,
  )
  tab.click("Replace it")
  expect tab.texts(css("#recurrences .memo small:not(.folded)")) == ["OLD · Hale · Legal"]
}

type Narrowing = search | small_pages
type Change = shorter_ledger | longer_ledger | other_year

test "however a long table was narrowed, a short list or another ledger's is shown afresh" {
  set_time_limit(120s)
  tab = open_tab("/")
  bonuses = List.filled_by(15, n => "B-{n},2025-05-01,Wages,Paywell,Bonus,100")
  load_deal(tab, ledger_csv(payroll(30) + bonuses), ["Bonus,100,B-0"])
  match each(Narrowing.all) {
    :search => tab.type(css("#recurrences input[type=search]"), "P-29")
    :small_pages => tab.type(css("#recurrences select"), "10")
  }

  wait(1s)
  expect tab.count(css("#recurrences .memo")) is 1 | 10

  change = each(Change.all)
  tab.click("Edit the terms")
  if change == :other_year {
    tab.type("Year being priced", "2024")
  } else {
    ledger = ledger_csv(payroll(if change == :shorter_ledger { 15 } else { 40 }) + bonuses)
    drop_ledger(tab, ledger)
  }

  tab.click("Save")
  expect tab.count(css("#recurrences .memo")) == if change == :longer_ledger { 25 } else { 15 }
}

test "routine entries are marked and start out last, but can be sorted among the rest" {
  tab = open_payroll(
    rows: earlier_severances().reversed() + [wages_row("B", "2025-12-31", "Bonus", 5)]
  )
  expect column(tab, "#recurrences", 4)[..3] == ["$90,000", "$90,000", "$100,000"]
  expect tab.texts(css("#recurrences .memo small:not(.folded)"))[..3].map(it => Text(it.cut(' ').0))
    == ["S-1", "S-2", "P-1"]
  expect tab.texts(css("#recurrences .badge")) == List.filled(23, Text("Routine"))
  expect column(tab, "#neighbors", 4)[..2] == ["$5", "$120,000"]
  expect tab.count(css("#neighbors .badge")) == 12
  tab.click(css("#neighbors th button", text: "Date"))
  expect column(tab, "#neighbors", 4).last() == "$5"
}
