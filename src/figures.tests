test "amounts are read as people write them" {
  expect read_amount(each("$1,234.50", "1234.5", "$ 1,234.500", "£1234.50")) == Amount.of(1234.50)
}

test "an amount that could be misread is refused" {
  expect read_amount(each("", "$", "12,50", "1.234,50", "1.005", "-5", "1e3", ",100", "ten"))
    is none
  expect read_amount(each("1000000000.01", "99999999999999999999")) is none
}

test "a written amount reads back" (amount: Amount) {
  expect read_amount(dollars(amount)) == amount
}

test "a deduction's sign may be written in any way" {
  expect read_deduction(each("2.50", "-2.50", "2.50-", "($2.50)", "<2.50>")) == Amount.of(2.50)
  expect read_deduction(each("(2.50", "-", "--2")) is none
}

test "a quantity is a whole number, with or without a unit" {
  expect read_quantity(each("12", "12.00 EA", "12ea", "12 pairs")) == 12
  expect read_quantity(each("", "1.5", "-1", "3-4", "2 x 6", "some", "1000000001")) is none
}

test "ages are in years or months" {
  expect read_age(each("1.5", "1.5 Yrs.", "18 months")) == Age.of(1.5)
  expect read_age("New") == Age.of(0)
  expect read_age(each("", "old", "5-7", "3 weeks")) is none
}

test "money is told from other figures by its sign or its point" {
  expect has_money(each("worth $900", "900 €", "VASE 20.00", "less (2.50)"))
  expect not has_money(each("Claim 4471", "Page 1.", "2027-01-05", "Price in $"))
}

expect read_percent("12.5 %") == 12.5 and read_percent("101") is none
expect dollars(-1234.5) == "-$1,234.50"
