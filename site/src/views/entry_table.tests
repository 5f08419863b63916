import test_tabs { BrowserTab, css, open_tab }
import ../helpers { load_deal }

with test_tabs

// Whether something shows, and is within the width of a panel's table.
fn shows_whole(tab: BrowserTab, panel: Str, part: Str) -> Bool {
  (outer, inner) =
    (tab.bounding_box(css("{panel} .entries")), tab.bounding_box(css("{panel} {part}")))
  inner.width > 0.0
    and outer.x <= inner.x
    and (inner.x + inner.width).round() <= (outer.x + outer.width).round()
}

test "the boxes and their heading show whole in a window 1280 wide" {
  tab = open_tab("/")
  tab.resize(1280, 800)
  roofs = List.filled_by(
    12,
    at => "AP-{101 + at},2024-{(at + 1).zero_pad(2)}-28,Repairs,Brandt Builders,Roof,188956.80",
  )
  ledger = """
    Reference,Date,Account,Vendor,Memo,Amount
    R-1,2024-01-05,Rent,Landlord,Rent,1000
    AP-7,2025-03-10,Repairs,Brandt Builders,Rebuild loading dock after fire,200000
    {roofs.join("\n")}
    """
  load_deal(tab, ledger, "Claim,Amount,Entries\nDock fire,200000,AP-7", profit: "1,000,000")
  expect tab.texts(css("#recurrences thead th:last-child")) == ["Counts"]
  expect shows_whole(tab, "#recurrences", "thead th:last-child")
  for row in 1..=12 {
    expect shows_whole(tab, "#recurrences", "tbody tr:nth-child({row}) input")
  }
}
