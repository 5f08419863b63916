import test_tabs { css, open_tab }
import ./helpers { choose_files, equation, listed }
import ./ledgers { suit_ledger }

with test_tabs

test "README.md's example runs as it's shown" {
  tab = open_tab("/")
  claims = "Claim,Amount,Entries,Reason\nLawsuit,100000,AP-7,It has been settled"
  choose_files(tab, suit_ledger([]), claims)
  tab.type("Company", "Tiny Ltd")
  tab.type("Reported profit", "1000000")
  tab.type("Multiple of profit", "5")
  tab.click("Start the review")
  expect tab.is_visible("No. There are similar costs in the one other year.")
  expect listed(tab, "#recurrences") == ["AP-1"]
  tab.click("Follow the evidence: $50,000")
  tab.click("See the bridge")
  expect tab.is_visible(
    "You can defend a price of $5,250,000, which is $250,000 less than the seller's."
  )
}

test "the queue can be worked through by keys" {
  tab = open_tab("/")
  for key in ["k", "e", "j", "a", "j", "n", "j", "p"] { tab.press(key) }
  expect tab.is_focused("Amount to allow") and tab.value("Amount to allow") == "96,000"
  tab.press("enter")
  expect tab.texts(css(".queue .verdict"))[..5]
    == ["Part allowed", "Allowed", "Refused", "Allowed", "To decide"]
  expect equation(tab)[1] == "$374,400"
  tab.press("control+z")
  expect equation(tab)[1] == "$278,400"
}

test "a key decides nothing in a note, behind a dialog or on another screen" {
  tab = open_tab("/")
  tab.press_in("Your reasoning", "a")
  tab.click("More")
  tab.click("Keyboard shortcuts")
  expect tab.is_visible("Follow the evidence")
  tab.press("a")
  tab.press("escape")
  tab.click("Bridge")
  tab.press("a")
  expect equation(tab)[1] == "$0"
}

test "every screen fits a phone" {
  tab = open_tab("/")
  tab.resize(375, 800)
  for screen in ["Claims", "Bridge", "Memo", "Ledger"] {
    tab.click(screen)
    expect not tab.overflows_horizontally(css("html"))
  }
}

test "nothing that's pressed at random breaks the page" {
  set_time_limit(120s)
  open_tab("/").run_random_steps(80)
}
