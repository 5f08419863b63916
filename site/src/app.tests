import test_tabs { css, open_tab }
import ./helpers { equation }

with test_tabs

test "the queue can be worked through by keys" {
  tab = open_tab("/")
  for key in ["k", "e", "j", "a", "j", "n", "j", "p"] { tab.press(key) }
  expect tab.is_focused("Amount to allow") and tab.value("Amount to allow") == "96,000"
  tab.press("enter")
  expect tab.texts(css(".queue .verdict"))[..5]
    == ["Part allowed", "Allowed", "Refused", "Allowed", "To decide"]
  expect equation(tab)[1] == "$374,400"
  tab.press("control+z")
  expect equation(tab)[1] == "$278,400"
}

test "a key decides nothing in a note, behind a dialog or on another screen" {
  tab = open_tab("/")
  tab.press_in("Your reasoning", "a")
  tab.click("More")
  tab.click("Keyboard shortcuts")
  expect tab.is_visible("Follow the evidence")
  tab.press("a")
  tab.press("escape")
  tab.click("Bridge")
  tab.press("a")
  expect equation(tab)[1] == "$0"
}

test "every screen fits a phone" {
  tab = open_tab("/")
  tab.resize(375, 800)
  for screen in ["Claims", "Bridge", "Memo", "Ledger"] {
    tab.click(screen)
    expect not tab.overflows_horizontally(css("html"))
  }
}

test "nothing that's pressed at random breaks the page" {
  set_time_limit(120s)
  open_tab("/").run_random_steps(80)
}
