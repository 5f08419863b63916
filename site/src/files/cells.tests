test "amounts are read as accountants write them" {
  expect read_amount("1,234.5") == 1_234.50
  expect read_amount(" $1,234 ") == 1_234
  expect read_amount("12,34,567.00") == 1_234_567
  expect read_amount("1.234,56 €", mark: :comma) == 1_234.56
  expect read_amount(each("-5", "5-", "(5.00)", "($5)", "-$5", "−5")) == -5
}

test "an amount that's in doubt is refused" {
  expect read_amount(
    each(
      "",
      "-",
      "1.234",
      "12,50",
      "0,125",
      "1234,567",
      "1e3",
      "--5",
      "(5",
      "(-5)",
      "1.2.3",
      "5 CR",
      "100000000000.01",
    )
  ) is none
}

test "an amount reads back as it's printed" (amount: Amount) {
  expect read_amount("{amount}") == amount
}

test "one amount with a decimal comma decides for the whole file" {
  expect guess_mark(["1.000", "(12,5)"]) == :comma
  expect guess_mark(["1,000", "1,000.50"]) == :point
}

test "dates are read in their usual forms" {
  fourth_of_march = Date { year: 2025, month: 3, day: 4 }
  cell = each("2025-03-04", "2025/3/4", "2025-03-04T09:30:00Z", "4-Mar-25", "March 4, 2025")
  expect read_date(cell, each(DateOrder.all)) == fourth_of_march
  expect read_date("3/4/2025 0:00", :month_first) == fourth_of_march
  expect read_date("04.03.25", :day_first) == fourth_of_march
}

test "a date that can't be right is refused" {
  expect read_date(
    each("", "2025-02-29", "2205-01-01", "13/1/2025", "March 2025", "45720"),
    :month_first,
  ) is none
}
