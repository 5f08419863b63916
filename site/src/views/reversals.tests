// What the page shows and allows when money came back.
import test_tabs { BrowserTab, css }
import ../helpers {
  column, equation, limit_and_suggestion, listed, listed_in_memo, open_claim, open_deal, open_fire,
  plant_saved, worksheet,
}
import ../ledgers { lease_advice, suit_claim, suit_ledger }

with test_tabs

test "an insurer's payout that names the cost lowers the limit" {
  tab = open_fire(["CR-1,2025-08-01,Insurance recoveries,Granite Mutual,Payout for AP-7,-150000"])
  expect limit_and_suggestion(tab) == ["$50,000", "$50,000"]
  expect tab.texts(css("#queued-1 .badge")) == ["Reversal", "More than booked"]
  expect column(tab, "#reversals", 4) == ["−$150,000"] and tab.is_disabled("Count CR-1")
  tab.click("Allow the most")
  expect equation(tab) == ["$1,000,000", "$50,000", "$1,050,000", "$5,250,000"]
  expect listed_in_memo(tab) == ["Aug 1, 2025 · CR-1 · Payout for AP-7", "−$150,000"]
}

test "a payout in the next year lowers only the suggestion" {
  tab = open_fire(["CR-1,2026-02-01,Insurance recoveries,Granite Mutual,Payout for AP-7,-150000"])
  expect limit_and_suggestion(tab) == ["$200,000", "$50,000"]
  tab.click("Count CR-1")
  expect limit_and_suggestion(tab) == ["$200,000", "$200,000"]
  expect listed_in_memo(tab) == ["Feb 1, 2026 · CR-1 · Payout for AP-7 (set aside)", "−$150,000"]
}

const late_payout = "CR-1,2026-02-01,Insurance recoveries,Granite Mutual,Payout for AP-7,-150000"

test "a seller who has netted next year's payout doesn't lose it again" {
  (asked, limit, covered) = each((50_000, "$50,000", "$150,000"), (80_000, "$80,000", "$120,000"))
  tab = open_fire([late_payout], asked: asked)
  expect limit_and_suggestion(tab) == [limit, "$50,000"]
  expect column(tab, "#reversals", 4) == ["−$150,000"]

  sentence = "{covered} of what came back is covered by what the seller cites but doesn't claim."
  expect tab.is_visible(sentence)
  tab.click("Memo")
  expect tab.is_visible(sentence)
}

test "the part of a cost that a payout has used up doesn't also bear a usual year" {
  rows: List<Text> = [
    late_payout,
    "AP-3,2024-06-01,Repairs,Brandt Builders,Roof,24000",
    "R-2,2026-12-05,Rent,Landlord,Rent,1000",
  ]
  tab = open_fire(rows, asked: 50_000)
  expect tab.is_visible("A usual year, $12,000")
  expect limit_and_suggestion(tab) == ["$50,000", "$38,000"]
}

test "a journal that reverses the whole cost leaves nothing to allow" {
  tab = open_fire(["JE-1,2025-08-01,Other costs,,Reverse AP-7,-200000"])
  expect limit_and_suggestion(tab) == ["$0", "$0"]
  expect column(tab, "#reversals", 4) == ["−$200,000"]
  expect tab.texts(css(".choices button:not([disabled])")) == ["Allow none"]
}

test "a credit's own reference doesn't hide the cost that it reverses" {
  tab = open_fire(["REV-AP-7,2025-08-01,Other costs,,Rev-AP-7,-200000"])
  expect limit_and_suggestion(tab) == ["$0", "$0"]
  expect column(tab, "#reversals", 4) == ["−$200,000"]
}

test "a stranger's credit that names a bare number lowers only the suggestion" {
  payout = "CR-1,2025-08-01,Insurance recoveries,Granite Mutual,Payout for 1042,-150000"
  tab = open_fire([payout], cost: "1042")
  expect limit_and_suggestion(tab) == ["$200,000", "$50,000"]
  tab.click("Count CR-1")
  expect limit_and_suggestion(tab) == ["$200,000", "$200,000"]
  expect column(tab, "#reversals", 4) == ["−$150,000"]
}

test "the vendor's credit that names a bare number lowers the limit, however the name is spelled" {
  credit = "CR-1,2025-08-01,Refunds,Brandt Builders Inc.,Credit on 1042,-50000"
  tab = open_fire([credit], cost: "1042")
  expect limit_and_suggestion(tab) == ["$150,000", "$150,000"]
}

const paint = "AP-8,2025-03-11,Repairs,Brandt Builders,Paint,10000"
const paint_credit = "CR-1,2025-08-01,Repairs,Brandt Builders,Credit on AP-8,-50000"

fn remarks(tab: BrowserTab) -> List<Text> { tab.texts(css("#reversals .reason")) }

test "what's left of a credit lowers the suggestion, and only that part can be set aside" {
  tab = open_fire([paint, paint_credit], asked: 210_000, also_cites: "AP-8")
  expect limit_and_suggestion(tab) == ["$200,000", "$160,000"]
  expect remarks(tab)
    == ["Names AP-8. $10,000 is already off the booked cost. $40,000 is left over"]
  expect tab.texts(css(".priced .back")) == ["−$50,000"]

  tab.click("Count CR-1")
  expect limit_and_suggestion(tab) == ["$200,000", "$200,000"]
  expect remarks(tab)
    == ["Names AP-8. $10,000 is already off the booked cost. $40,000 is set aside"]
  expect tab.texts(css(".priced .back")) == ["−$10,000"] and tab.count(css(".set-aside")) == 0
  expect listed_in_memo(tab)
    == ["Aug 1, 2025 · CR-1 · Credit on AP-8 ($40,000 set aside)", "−$50,000"]
}

test "a credit that the seller cites comes off the limit in full, and only once" {
  set_time_limit(120s)
  (asked, also_cites, limit) =
    each((210_000, "AP-8;CR-1", "$160,000"), (200_000, "CR-1", "$150,000"))
  tab = open_fire([paint, paint_credit], asked: asked, also_cites: also_cites)
  expect limit_and_suggestion(tab) == [limit, limit]
  expect tab.has_text(css("#reversals"), "Already off the booked cost")
  expect tab.is_disabled("Count CR-1")
}

test "the part of a credit that came off another cost isn't said to be off this one" {
  tab = open_fire([paint, paint_credit.replace("AP-8", "AP-8 and AP-7")])
  expect limit_and_suggestion(tab) == ["$160,000", "$160,000"]
  expect remarks(tab)
    == ["Names AP-7. $40,000 is already off the booked cost. $10,000 came off other costs"]
}

const lease_refund = "CR-1,2025-07-01,Legal,Hale,Refund of AP-8,-50000"

test "the refund of a cost that the claim doesn't cite is listed, but didn't come back to it" {
  tab = open_deal(suit_ledger([lease_advice, lease_refund]), [
    suit_claim,
    each("", "Lease,50000,AP-8"),
  ])
  expect limit_and_suggestion(tab) == ["$100,000", "$50,000"]
  expect listed(tab, "#reversals") == ["CR-1"]
  expect remarks(tab) == ["Same vendor. $50,000 came off other costs"]
  expect tab.count(css(".priced .back")) == 0
  expect tab.texts(css("#queued-1 .badge")) == ["Similar in 1 other year", "Reversal"]
  if tab.is_visible(css("#queued-2")) {
    open_claim(tab, 2)
    expect limit_and_suggestion(tab)[0] == "$0"
  }
}

test "what's left of another cost's refund did come back" {
  tab = open_deal(suit_ledger([lease_advice, lease_refund.replace("50000", "70000")]), [suit_claim])
  expect worksheet(tab) == [
    "Claimed $100,000",
    "Came back later −$20,000",
    "Spent in a usual year −$50,000",
    "The evidence supports $30,000",
  ]
  expect tab.texts(css(".priced .back")) == ["−$20,000"]
}

test "another cost's refund that the seller cites comes off the limit, and not off that cost too" {
  tab = open_deal(suit_ledger([lease_advice, lease_refund]), ["{suit_claim};CR-1"])
  expect limit_and_suggestion(tab) == ["$50,000", "$50,000"]
}

test "saved work gives way to a credit that now lowers the limit" {
  tab = open_fire(["CR-1,2025-08-01,Refunds,Brandt Builders Inc.,Credit on AP-7,-50000"])
  plant_saved(tab, "rulings", `[[1,{"AP-7":150000.01}]]`)
  plant_saved(tab, "set_aside", `[[1,["CR-1"]]]`)
  expect tab.texts(css("#queued-1 .verdict")) == ["Decide again"] and equation(tab)[1] == "$0"
  expect tab.is_checked("Count CR-1") and tab.is_disabled("Count CR-1")
  expect tab.texts(css("#queued-1 .badge"))[0] == "Reversal"
  expect listed_in_memo(tab) == ["Aug 1, 2025 · CR-1 · Credit on AP-7", "−$50,000"]
}

test "the memo's shortened list keeps a credit that names the cost" {
  similar = List.filled_by(26, at => "SIM-{at},2025-08-01,Repairs,Brandt Builders,Rebate,-100")
  tab = open_fire(similar + ["CR-1,2025-09-01,Other,,For AP-7,-1"])
  expect listed_in_memo(tab).has("Sep 1, 2025 · CR-1 · For AP-7")
  expect tab.is_visible("And 1 more entry.")
}

test "the memo has the 25 largest reversals and every naming one, whatever their number and size" {
  set_time_limit(120s)
  (naming, dollars, similar_shown) = each((0, 1, 25), (3, 500, 22), (30, 1, 25), (30, 500, 0))
  rows = List.filled_by(naming, at => "CR-{at},{2025 + at % 2}-09-01,Other,,For AP-7,-{dollars}")
    + List.filled_by(27, at => "SIM-{at},2025-08-01,Repairs,Brandt Builders,Rebate,-100")
  tab = open_fire(rows)
  lines = listed_in_memo(tab)
  expect lines.count(it => it.ends_with("For AP-7")) == naming
  expect lines.count(it => it.ends_with("Rebate")) == similar_shown
  expect tab.is_visible("And {27 - similar_shown} more entries.")
}
