import ../ledgers { claims_csv }
import ./sheet { Unreadable }

test "no text makes the reader panic" (text: Text) {
  _ = read_requests(claims_csv([text])) catch _ { return }
}

test "a space of any kind around a reference is dropped" {
  space = each(" ", "\t", "\u{a0}", "\u{202f}", "\u{feff}")
  requests = read_requests(claims_csv(["Flood,5,AP-7*;*AP-8;*"]).replace("*", space))
  expect requests[0].references.keys() == ["AP-7", "AP-8"]
}

test "a claim cites each entry once" {
  [only] = read_requests(claims_csv([`Flood,"1,500",a-1; A-1 ;b 2;`, "Total,1500,"]))
    else panic("there's one claim")
  expect (only.title, only.asked, only.references.keys()) == ("Flood", 1_500, ["A-1", "B 2"])
  expect read_requests(claims_csv(["Flood,-5,A"])) fails Unreadable { .. }
}

// A bare label is a total whatever its amount is.
table Title | text: Str               | begins_with_total: Bool | is_bare: Bool {
  bare      | "Totals"                | true                    | true
  usual     | "Total add-backs"       | true                    | false
  shouted   | "TOTALS:"               | true                    | false
  starred   | "*Total\u{a0}claimed*"  | true                    | false
  vendor    | "TotalEnergies dispute" | false                   | false
  accented  | "Totalé"                | false                   | false
  later     | "Van, a total loss"     | false                   | false
}

type Dollars = Int where 1 <= it <= 3
type Asked = sum_so_far | other(Dollars)
data ClaimRow { title: Title, asked: Asked, cites: Bool }

test "a row of the claims' file is skipped just if it's a total" (rows: List<ClaimRow>) {
  var lines: List<Text> = ["No.,Claim,Amount,Entries", "1,Fire,1,A"]
  var expected: List<(Text, Int)> = [("Fire", 1)]
  for at, row in rows.first_items(20) {
    sum = expected.sum(it => it.1)
    dollars = if row.asked is :other(amount) { amount } else { sum }
    lines.push("{at + 2},\"{row.title.text}\",{dollars},{if row.cites { "A" } else { "" }}")
    is_total = row.title.is_bare or (row.title.begins_with_total and dollars == sum)
    if row.cites or not is_total { expected.push((row.title.text, dollars)) }
  }

  expect read_requests(lines.join("\n")).map(it => (it.title, it.asked.units / 100)) == expected
}

test "a total's label can be in a column before the titles" {
  text = "No.,Claim,Amount,Entries\n1,Fire,5,A\nTotal add-backs,,*,"
  expect read_requests(text.replace("*", "5")).size == 1
  expect read_requests(text.replace("*", "6")) fails Unreadable { .. }
}
