import test_tabs { css, open_tab }
import ../helpers { equation, open_claim, open_elsewhere, saved_deal, saved_file }

with test_tabs

test "a saved review opens in another browser" {
  tab = open_tab("/")
  tab.click("Follow the evidence: $66,000")
  tab.type("Your reasoning", "Recurs")
  other = open_elsewhere(saved_file(tab))
  expect equation(other)[1] == "$66,000" and other.value("Your reasoning") == "Recurs"
}

test "a file that's been edited to add an invoice back twice doesn't" {
  tab = open_tab("/")
  open_claim(tab, 3)
  tab.click("Allow all")
  open_claim(tab, 4)
  tab.click("Allow the most")
  other = open_elsewhere(saved_file(tab).replace(`{"AP-2510":54000.00}`, `{"AP-2506":42000.00}`))
  expect equation(other)[1] == "$148,500"
  expect other.texts(css("#queued-4 .verdict")) == ["Decide again"]
}

test "any other file is refused" {
  tab = open_elsewhere("[1, 2]")
  expect tab.is_visible("saved.json isn't a review that was saved from this page.")
}

test "a deal whose ledger has gone keeps its decisions until that's loaded again" {
  tab = open_tab("/")
  tab.click("Allow all")
  saved = saved_deal(tab)
  tab.store(:local, "deal", saved.replace_first(`{"review"`, `{"ledger_key":"gone","review"`))
  expect tab.is_visible("This browser no longer has the ledger")
  tab.click("Load the ledger again")
  tab.click("Download an example, expenses.csv")
  tab.add_file("again.csv", "text/csv", tab.downloads()[0].body)
  tab.type(css(".slot input[type=file]"), "again.csv")
  tab.click("Save")
  expect equation(tab)[1] == "$186,000"
}

test "the sample can be started again" {
  tab = open_tab("/")
  tab.click("Allow all")
  tab.click("More")
  tab.click("Start the sample again")
  tab.click("Replace it")
  expect tab.is_visible("0 of 8 decided")
}

test "a saved review that's damaged is reported" {
  tab = open_tab("/")
  expect tab.count(css("main [role=alert]")) == 0
  tab.store(:local, "deal", "\{")
  expect tab.has_text(css("main [role=alert]"), "can't be read")
}

test "a review that was saved before claims could be sent back still opens" {
  tab = open_tab("/")
  tab.click("Allow all")
  text = saved_file(tab)
  expect text.contains(`,"sent_back":[]`)
  expect equation(open_elsewhere(text.replace(`,"sent_back":[]`, "")))[1] == "$186,000"
}

// It was renumbered by hand, so its B-1#1 and B-1#2 are rows of their own, and there's no B-1.
const saved_before_bills: List<Text> = [
  `{"review":{"terms":{"company":"Tiny Ltd","reported":1000000.00,"multiple":5.00,`,
  `"year_end":"2025-12","currency":"usd"},"requests":[{"id":1,"title":"Lawsuit","reason":"",`,
  `"asked":85000.00,"references":["B-1#1","B-1"]}],"rulings":[[1,{"B-1#1":80000.00}]],"notes":[],`,
  `"set_aside":[[1,["A-9"]]],"sent_back":[]},"ledger":{"entries":{`,
  `"A-9":{"reference":"A-9","date":"2024-03-10","account":"Legal","vendor":"Hale",`,
  `"memo":"Advice","amount":2000.00},`,
  `"B-1#1":{"reference":"B-1#1","date":"2025-03-10","account":"Legal","vendor":"Hale",`,
  `"memo":"Patent lawsuit","amount":80000.00},`,
  `"B-1#2":{"reference":"B-1#2","date":"2025-03-10","account":"Travel","vendor":"Hale",`,
  `"memo":"Flights","amount":5000.00}}}}`,
]

test "a review that was saved before bills had lines opens as it was, and is saved the same" {
  tab = open_elsewhere(saved_before_bills.join(""))
  expect equation(tab)[1] == "$80,000" and not tab.is_checked("Count A-9")
  expect tab.is_visible("The ledger has no entry B-1, which the seller cites.")
  expect saved_file(tab) == saved_before_bills.join("")
}

test "a file in which two claims have the same id is refused" {
  text = saved_file(open_tab("/"))
  expect text.contains(`"id":2,`)
  tab = open_elsewhere(text.replace(`"id":2,`, `"id":1,`))
  expect tab.is_visible("saved.json isn't a review that was saved from this page.")
}

test "a review in the browser in which two claims have the same id is reported" {
  tab = open_tab("/")
  tab.click("Allow all")
  saved = saved_deal(tab)
  tab.store(:local, "deal", saved.replace(`"id":2,`, `"id":1,`))
  expect tab.has_text(css("main"), "can't be read")
}
