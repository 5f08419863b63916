import test_tabs { css, open_tab }
import ../helpers { equation, follow_all_evidence, open_claim, open_deal, styles }
import ../ledgers { suit_claim, suit_ledger }

with test_tabs

test "the bridge leads from reported profit to the final figure" {
  tab = open_tab("/")
  follow_all_evidence(tab)
  tab.click("See the bridge")
  expect tab.texts(css(".waterfall .profit b")) == [
    "+$66,000", "+$117,400", "+$148,500", "+$54,000", "+$102,000", "+$0", "+$65,000", "+$38,200",
  ]
  expect tab.texts(css(".waterfall .total .profit")) == ["$2,840,000", "$3,431,100", "$3,894,100"]
  expect tab.texts(css(".waterfall .price")) == [
    "$18,460,000", "+$429,000", "+$763,100", "+$965,250", "+$351,000", "+$663,000", "+$0",
    "+$422,500", "+$248,300", "$22,302,150", "$25,311,650",
  ]
  expect equation(tab) == ["$2,840,000", "$591,100", "$3,431,100", "$22,302,150"]
  expect tab.texts(css("#conclusion"))
    == ["You can defend a price of $22,302,150, which is $3,009,500 less than the seller's."]
}

// The axis runs from $2,600,000 to $4,000,000, so one percent is $14,000.
test "each bar starts where the one before it ended" {
  tab = open_tab("/")
  tab.click("Follow the evidence: $66,000")
  open_claim(tab, 3)
  tab.click("Allow all")
  tab.click("Bridge")
  expect styles(tab, ["[data-step='1'] .link-down"]) == ["left: 21.86%"]
  expect tab.texts(css(".ticks span"))
    == ["$2.6M", "$2.8M", "$3M", "$3.2M", "$3.4M", "$3.6M", "$3.8M", "$4M"]
  expect styles(tab, [
    "[data-step=reported] .bar",
    "[data-step='1'] .allowed",
    "[data-step='1'] .refused",
    "[data-step='2'] .undecided",
    "[data-step='3'] .allowed",
    "[data-step=defensible] .bar",
  ])
    == [
      "left: 0%; width: 17.14%",
      "left: 17.14%; width: 4.71%",
      "left: 21.86%; width: 8.57%",
      "left: 21.86%; width: 15.17%",
      "left: 21.86%; width: 10.61%",
      "left: 0%; width: 32.46%",
    ]
  expect tab.texts(css("#conclusion")) == [
    "So far you can defend a price of $19,854,250. There are 6 claims to decide, worth up to $4,677,400 more.",
  ]
}

test "a step shows what was found, and leads back to its claim" {
  tab = open_tab("/")
  tab.click("Bridge")
  expect tab.texts(css("[data-step='6'] .badge")) == ["Similar in 4 other years"]
  tab.click("Stock write-off")
  expect tab.is_visible("Follow the evidence: refuse")
}

test "with every claim allowed in full, the price is the seller's" {
  tab = open_deal(suit_ledger([]), [suit_claim])
  tab.click("Allow all")
  tab.click("Bridge")
  expect tab.texts(css("#conclusion"))
    == ["You can defend a price of $5,500,000, which is the same as the seller's."]
}
