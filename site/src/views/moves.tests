// What the page shows and allows when a journal has moved a cost to another account.
import test_tabs { BrowserTab, css }
import ../helpers {
  equation, limit_and_suggestion, listed, open_claim, open_deal, plant_saved, verdicts, worksheet,
}
import ../ledgers { fire_ledger, ledger_csv, suit_claim, suit_ledger }

with test_tabs

const reclass: List<Text> = [
  "JE-1,2025-12-31,Repairs,,Reclass,-200000", "JE-2,2025-12-31,Exceptional,,Reclass,200000",
]

const invoice_claim = "Dock fire,200000,AP-7"
const journal_claim = "Exceptional,200000,JE-2"
const moved = "$200,000 of AP-7 was moved to JE-2, which the seller cites too. So the credit JE-1 comes off this claim's limit."
const moved_from = "The cost was moved from AP-7, so this claim is tested as if it cited that too."

fn open_moved(claims: [Text]) -> BrowserTab { open_deal(fire_ledger(reclass), claims) }

test "one claim that cites the invoice and the journal gets the cost once" {
  tab = open_moved(["Dock fire,400000,{each("AP-7;JE-2", "AP-7;JE-2;JE-1")}"])
  expect limit_and_suggestion(tab) == ["$200,000", "$200,000"]
  expect tab.is_visible(moved) and tab.is_disabled("Count JE-1")
}

test "of two claims, the one that cites the invoice gets nothing, and says where the cost went" {
  tab = open_moved([invoice_claim, journal_claim])
  expect limit_and_suggestion(tab) == ["$0", "$0"] and tab.is_visible(moved)
  open_claim(tab, 2)
  expect limit_and_suggestion(tab) == ["$200,000", "$200,000"] and not tab.is_visible(moved)
  tab.click("Allow all")
  expect equation(tab)[1] == "$200,000"
  tab.click("Memo")
  expect tab.has_text(css("#finding-1"), moved) and not tab.has_text(css("#finding-2"), "moved to")
  expect tab.has_text(css("#finding-2"), moved_from)
    and not tab.has_text(css("#finding-1"), "moved from")
}

test "two credits that could each be the move both come off, and are named together" {
  ledger = fire_ledger(reclass + ["JE-3,2025-12-31,Repairs,,Reclass,-200000"])
  tab = open_deal(ledger, ["Dock fire,400000,AP-7;JE-2"])
  expect limit_and_suggestion(tab) == ["$0", "$0"]
  expect tab.is_visible(moved.replace("credit JE-1 comes", "credits JE-1 and JE-3 come"))
  expect tab.texts(css("#cited .reason")) == ["Moved to another account", "Booked in full"]
}

test "either claim alone has the whole cost for its limit" {
  tab = open_moved([each(invoice_claim, journal_claim)])
  expect limit_and_suggestion(tab)[0] == "$200,000" and not tab.is_visible(moved)
}

test "a saved decision that's above its new limit is marked to decide again" {
  tab = open_moved([invoice_claim, journal_claim])
  plant_saved(tab, "rulings", `[[1,{"AP-7":200000}],[2,{"JE-2":200000}]]`)
  expect verdicts(tab) == ["Decide again", "Allowed"] and equation(tab)[1] == "$200,000"
}

test "a saved decision that's within its new limit stands" {
  tab = open_moved(["Dock fire,400000,AP-7;JE-2"])
  plant_saved(tab, "rulings", `[[1,{"AP-7":200000}]]`)
  expect verdicts(tab) == ["Part allowed"] and equation(tab)[1] == "$200,000"
}

// Neither claim has room for more than AP-9, which they share.
test "two earlier decisions can't both keep a moved invoice on the strength of one other cost" {
  rows: List<Text> = [
    "AP-8,2025-03-11,Legal,Hale,Suit,200000",
    "JE-3,2025-11-30,Legal,,Reclass,-200000",
    "JE-4,2025-11-30,Exceptional,,Reclass,200000",
    "AP-9,2025-03-12,Systems,Northgate,Servers,200000",
  ]
  tab = open_deal(fire_ledger(reclass + rows), [
    "Dock fire,200000,AP-7;AP-9",
    "Suit,200000,AP-8;AP-9",
    "Exceptional,400000,JE-2;JE-4",
  ])
  plant_saved(
    tab,
    "rulings",
    `[[1,{"AP-7":200000}],[2,{"AP-8":200000}],[3,{"JE-2":200000,"JE-4":200000}]]`,
  )
  expect verdicts(tab) == ["Decide again", "Decide again", "Allowed"]
  tab.click("Allow all")
  expect verdicts(tab) == ["Allowed", "Decide again", "Allowed"] and equation(tab)[1] == "$600,000"
}

const journal = """
  JE-5,2025-12-31,Legal,,Reclass,-100000
  JE-5,2025-12-31,Exceptional,,Reclass,100000
  """

const journal_only = "Lawsuit,100000,JE-5#2"

test "a claim that cites only the journal is tested by its original" {
  set_time_limit(120s)
  (memo, claims) = each(
    ("Reclass", journal_only),
    ("Reclass", "Exceptional,100000,JE-5#2"),
    ("Reclass patent lawsuit", journal_only),
    ("Reclass AP-7", journal_only),
    ("Reclass", "{journal_only}\n{suit_claim}"),
  )
  tab = open_deal(suit_ledger([journal.replace("Reclass", memo)]), [claims])
  expect limit_and_suggestion(tab) == ["$100,000", "$50,000"]
  expect tab.is_visible("No. There are similar costs in the one other year.")
  expect listed(tab, "#recurrences") == ["AP-1"] and listed(tab, "#neighbors").is_empty()
  expect listed(tab, "#cited") == ["JE-5#2"] and listed(tab, "#originals") == ["AP-7"]
  expect tab.is_visible(moved_from) and not tab.has_text(css("#reversals"), "seller cites too")
  tab.click("Memo")
  expect tab.has_text(css("#finding-1"), moved_from)
  if claims.ends_with(suit_claim) {
    expect tab.texts(css("#finding-2 .worksheet .sum dd")) == ["$0", "$0"]
  }
}

test "a payout for the original lowers the journal's suggestion, and not its limit" {
  payout = "CR-2,2025-08-01,Recoveries,Granite,Payout for AP-7,-30000"
  tab = open_deal(suit_ledger([journal, payout]), [journal_only])
  expect listed(tab, "#reversals") == ["CR-2", "JE-5#1"]
  expect worksheet(tab) == [
    "Claimed $100,000",
    "Already off the original −$30,000",
    "Spent in a usual year −$50,000",
    "The evidence supports $20,000",
  ]
  tab.click("Allow all")
  expect equation(tab)[1] == "$100,000"
}

test "the latest original is the one that was moved, and an earlier one bears the usual year" {
  earlier = "AP-6,2025-02-10,Legal,Hale,Lease advice,100000"
  tab = open_deal(suit_ledger([journal, earlier]), ["Lawsuit,200000,JE-5#2"])
  expect tab.is_visible(moved_from) and listed(tab, "#neighbors") == ["AP-6"]
  expect limit_and_suggestion(tab) == ["$100,000", "$100,000"]
}

test "the original doesn't bear another claim's usual year" {
  other = "AP-9,2025-04-01,Advisers,Hale,Tax advice,80000"
  tab = open_deal(suit_ledger([journal, other]), ["Tax,80000,AP-9", journal_only])
  expect limit_and_suggestion(tab) == ["$80,000", "$30,000"]
}

test "the limit still caps the suggestion, where the original would have raised it" {
  tab = open_deal(suit_ledger([journal]), ["Lawsuit,100000,JE-5"])
  expect limit_and_suggestion(tab) == ["$0", "$0"] and tab.is_visible(moved_from)
}

test "a cost that was moved twice is followed back to its invoice" {
  again = """
    JE-4,2025-11-30,Legal,,Reclass,-100000
    JE-4,2025-11-30,Suspense,,Reclass,100000
    {journal.replace("Legal", "Suspense")}
    """
  tab = open_deal(suit_ledger([again]), ["Exceptional,100000,JE-5#2"])
  expect listed(tab, "#originals") == ["AP-7", "JE-4#2"]
  expect limit_and_suggestion(tab) == ["$100,000", "$50,000"]
}

test "of the originals of one date, the last in the file is the one that was moved" {
  rows: List<Text> = [
    "AP-5,2025-03-10,Legal,Finch,Lease advice,100000",
    "AP-4,2025-03-09,Legal,Finch,Lease advice,100000",
    journal,
  ]
  tab = open_deal(suit_ledger(rows), [journal_only])
  expect listed(tab, "#originals") == ["AP-5"]
}

test "a claim that cites two journals is tested by both their originals" {
  flood = """
    F-1,2025-08-01,Repairs,Brandt,Flood repairs,40000
    JE-6,2025-12-31,Repairs,,Reclass,-40000
    JE-6,2025-12-31,Exceptional,,Reclass,40000
    """
  tab = open_deal(suit_ledger([journal, flood]), ["Exceptional,140000,JE-5#2;JE-6#2"])
  expect tab.texts(css("#originals h3")) == ["Where the cost was first booked"]
  expect listed(tab, "#originals") == ["AP-7", "F-1"]
  expect tab.texts(css("#originals .reason")) == List.filled(2, Text("Moved to another account"))
  expect tab.is_visible(
    "The cost was moved from AP-7 and F-1, so this claim is tested as if it cited those too."
  )
  expect tab.texts(css(".key.claimed")) == ["Cited by the seller, with its original"]
  expect limit_and_suggestion(tab) == ["$140,000", "$90,000"]
}

// These three are among README.md's limits, which have to change if they do.
test "equal fees that are moved line by line all lead back to the latest, unless they're cited" {
  rows = List.filled_by(12, at => """
    FEE-{at},2025-{(at + 1).zero_pad(2)}-15,Legal,Hale,Fee,10000
    JE-9,2025-12-31,Legal,,Reclass {at},-10000
    JE-9,2025-12-31,Exceptional,,Reclass {at},10000
    """)
  costs = List.filled_by(12, at => "JE-9#{at * 2 + 2}")
  fees = List.filled_by(12, at => "FEE-{at}")
  (cited, supported) = each((costs, "$10,000"), (costs + fees, "$120,000"))
  tab = open_deal(ledger_csv(rows), ["Fees,120000,{cited.join(";")}"])
  expect limit_and_suggestion(tab) == ["$120,000", supported]
}

test "the chart has both a moved cost and its original, and the credit as money that came back" {
  tab = open_deal(suit_ledger([journal]), [each(journal_only, "{suit_claim};JE-5#2")])
  expect tab.texts(css(".priced .total, .priced .back")) == ["$200,000", "−$100,000"]
}

test "a claim that cites only a moved invoice loses the journal's credit, until that's set aside" {
  tab = open_deal(suit_ledger([journal]), [suit_claim])
  expect listed(tab, "#reversals") == ["JE-5#1"]
  expect limit_and_suggestion(tab) == ["$100,000", "$0"]
  tab.click("Count JE-5#1")
  expect limit_and_suggestion(tab) == ["$100,000", "$50,000"]
}
