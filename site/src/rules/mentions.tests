import ./fixtures { books_of, entry }

fn references_in(memo: Str) -> List<Text> {
  costs = ["AP-7", "AP-7/B", "AP-8", "7", "1042", "СЧ-9", "DéP 3", "ж-1", "Ж-1"].map(
    it => entry(it, "2025-01-01", 100)
  )
  ledger = books_of(costs + [entry("CR-7", "2025-02-01", -1)]).ledger
  credit = entry("OWN", "2025-03-01", -1, memo: memo)
  costs_in(credit, ledger, Index(ledger)).map(cost => cost.reference)
}

test references_in {
  "Возврат по сч-9"      => ["СЧ-9"]
  ""                     => []
  "AP-8/ap-7, then AP-8" => ["AP-8", "AP-7"]
  "AP-7/B"               => ["AP-7/B"]
  "CR-7"                 => []
  "AP-80 XAP-8 AP-8B"    => []
  "AP-8-1 ÉAP-8"         => []
  "1042.50 on 2025-7-1"  => []
}

// What a memo can say, and the cost that it names by that, if any.
table Mention | text: Str     | names: Str {
  plain       | "AP-7"        | "AP-7"
  small       | "ap-8"        | "AP-8"
  longer      | "Ap-7/b"      | "AP-7/B"
  number      | "1042"        | "1042"
  cyrillic    | "сч-9"        | "СЧ-9"
  accented    | "DÉP 3"       | "DéP 3"
  credit      | "CR-7"        | ""
  more_digits | "AP-70"       | ""
  amount      | "1042.50"     | ""
  in_a_word   | "XAP-8"       | ""
  word        | "Rückzahlung" | ""
}

table Gap | text: Str {
  space   | " "
  comma   | ", "
  bracket | " ("
  quote   | "” "
  dash    | "—"
  line    | "\n"
}

test "a memo names each cost that's in it once, in its order" (parts: List<(Mention, Gap)>) {
  var memo = "", expected = List<Text>()
  for (mention, gap) in parts {
    memo.add("{mention.text}{gap.text}")
    if mention.names != "" and not expected.has(mention.names) { expected.push(mention.names) }
  }

  expect references_in(memo) == expected
}

test "of two references that differ only in their capitals, the one that's spelled is named" {
  expect references_in("ж-1") == ["ж-1"] and references_in("Ж-1") == ["Ж-1"]
}

// A credit's reference, and the cost's that's inside it.
table Wrapper | text: Str      | holds: Str {
  before      | "REV-AP-7"     | "AP-7"
  after       | "AP-7/CR"      | "AP-7"
  around      | "CN AP-8 (2)"  | "AP-8"
  longer      | "AP-7/B-REV"   | "AP-7/B"
  cyrillic    | "ВОЗВРАТ СЧ-9" | "СЧ-9"
}

test "a longer reference hides a cost in every memo but its own" (parts: List<(Wrapper, Gap)>) {
  memo = unicode.lower(parts.map(((wrapper, gap)) => "{wrapper.text}{gap.text}").join(""))
  costs = ["AP-7", "AP-7/B", "AP-8", "СЧ-9"].map(it => entry(it, "2025-01-01", 100))
  books = books_of(costs + Wrapper.all.map(it => entry(it.text, "2025-02-01", -1, memo: memo)))
  for own in Wrapper.all {
    expected: List<Text> = if parts.any(part => part.0 == own) { [own.holds] } else { [] }
    expect books.credits.by_reference[own.text].named.map(cost => cost.reference) == expected
  }
}

// The credit is the last line of REV-AP-7.
fn lines_in(memo: Str) -> List<Text> {
  costs = ["AP-7", "B-1", "B-1", "B-1/A", "B-1/A", "СЧ-9", "СЧ-9", "REV-AP-7", "REV-AP-7"].map(
    it => entry(it, "2025-01-01", 100)
  )
  credits = [entry("B-1", "2025-01-01", -1), entry("REV-AP-7", "2025-01-01", -1, memo: memo)]
  books_of(costs + credits).credits.by_reference["REV-AP-7#3"].named.map(cost => cost.reference)
}

test lines_in {
  "Refund of b-1"   => ["B-1#1", "B-1#2"]
  "Refund of b-1#2" => ["B-1#2"]
  "B-1#2, then B-1" => ["B-1#2", "B-1#1"]
  "B-1#3"           => []
  "B-1#9"           => ["B-1#1", "B-1#2"]
  "B-1/A"           => ["B-1/A#1", "B-1/A#2"]
  "B-10 B-1-1"      => []
  "по сч-9"         => ["СЧ-9#1", "СЧ-9#2"]
  "по сч-9#2"       => ["СЧ-9#2"]
  "Rev-AP-7: B-1#2" => ["AP-7", "B-1#2", "REV-AP-7#1", "REV-AP-7#2"]
  "Rev-AP-7#2"      => ["REV-AP-7#2"]
}
