// A ledger with rows that are the same in every cell, which may have been exported twice.
import test_tabs { BrowserTab, css, open_tab }
import ../helpers {
  choose_files, drop_ledger, limit_and_suggestion, listed, load_deal, open_deal, open_elsewhere,
  saved_file,
}
import ../ledgers { patent_suit, suit_ledger }

with test_tabs

const double_claim = "Lawsuit,200000,AP-7"
const question = "1 row, on line 6, repeats an earlier one in every cell."
const reminder = "Choose whether to leave the repeated rows out or keep them."
const leave_out = "Leave the repeats out"
const keep = "Keep them as lines"

fn asked(tab: BrowserTab) -> List<Text> { tab.texts(css("#repeats legend")) }

test "the review doesn't start until the repeats are left out or kept" {
  set_time_limit(120s)
  (choice, count, cited, figures) = each(
    (leave_out, 4, "AP-7", "$100,000 $50,000"),
    (keep, 5, "AP-7#1 AP-7#2", "$200,000 $150,000"),
  )
  tab = open_deal(suit_ledger([patent_suit]), [double_claim])
  expect asked(tab) == [question] and tab.texts(css("#form-problem")) == [reminder]
  expect not tab.is_checked(leave_out) and not tab.is_checked(keep)
  tab.click(choice)
  expect tab.texts(css(".found"))[0].starts_with("{count} entries, from")
  tab.click("Start the review")
  expect listed(tab, "#cited").join(" ") == cited and limit_and_suggestion(tab).join(" ") == figures
  expect limit_and_suggestion(open_elsewhere(saved_file(tab))).join(" ") == figures
}

test "rows that differ in a cell are lines, with no question" {
  tab = open_deal(suit_ledger([patent_suit.replace("Patent", "Second")]), [double_claim])
  expect limit_and_suggestion(tab) == ["$200,000", "$150,000"]
}

test "the terms' form asks too, and again for another file" {
  tab = open_deal(suit_ledger([]), [double_claim])
  tab.click("Edit the terms")
  expect asked(tab).is_empty()
  drop_ledger(tab, suit_ledger([patent_suit, patent_suit]))
  expect asked(tab) == ["2 rows, on lines 6 and 7, repeat earlier ones in every cell."]
  tab.click(keep)
  drop_ledger(tab, suit_ledger([patent_suit]))
  tab.click("Save")
  expect asked(tab) == [question] and tab.texts(css("#form-problem")) == [reminder]
  tab.click(keep)
  tab.click("Save")
  expect limit_and_suggestion(tab) == ["$200,000", "$150,000"]
}

test "many repeats are counted, and the first few are named" {
  tab = open_tab("/")
  choose_files(tab, suit_ledger(List.filled(1_200, Text(patent_suit))), "")
  expect asked(tab)
    == ["1,200 rows, on lines 6, 7, 8, 9, 10, and 1,195 more, repeat earlier ones in every cell."]
}

test "if keeping the repeats has the file refused, they can still be left out" {
  tab = open_tab("/")
  ledger = suit_ledger([patent_suit, "AP-7#1,2025-03-11,Rent,Landlord,Rent,5"])
  load_deal(tab, ledger, [double_claim])
  tab.click(keep)
  expect tab.texts(css(".problems p"))
    == ["Line 7 uses the reference AP-7#1, which names a line of another bill."]
  tab.click(leave_out)
  tab.click("Start the review")
  expect limit_and_suggestion(tab) == ["$100,000", "$50,000"]
}
