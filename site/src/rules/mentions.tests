import ./fixtures { books_of, entry }

fn named_by(memo: Str) -> List<Text> {
  costs = ["AP-7", "AP-7/B", "AP-8", "7", "1042"].map(it => entry(it, "2025-01-01", 100))
  ledger = books_of(costs + [entry("CR-7", "2025-02-01", -1)]).ledger
  costs_in(memo, ledger, longest_reference(ledger)).map(cost => cost.reference)
}

test named_by {
  ""                     => []
  "AP-8/ap-7, then AP-8" => ["AP-8", "AP-7"]
  "AP-7/B"               => ["AP-7/B"]
  "CR-7"                 => []
  "AP-80 XAP-8 AP-8B"    => []
  "AP-8-1 ÉAP-8"         => []
  "1042.50 on 2025-7-1"  => []
}
