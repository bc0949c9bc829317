fn of(pennies: Int) -> Money { Money { pennies: big.Integer.from_int(pennies) } }

test "a rate is digits, with up to two decimal places" {
  expect read("142") == of(14_200) and read("142.5") == of(14_250) and read("0.01") == of(1)
  expect read("0") == of(0) and read("007.10") == of(710)
}

test "a rate with a sign, a space, a stray point or a third decimal place is refused" {
  expect read(each("", ".", ".5", "5.", "1.500", "1.2.", "1..2", "1,250", "1e3", "1.é")) is none
  expect read(each("-1", "+1", "1.-1", " 1", "1 ", "1. 5", "£1", "١")) is none
}

test "money has two places, and a minus if it's negative" {
  expect [0, 5, -5, 50, -100, 123_456_789].map(pennies => "{of(pennies)}")
    == ["0.00", "0.05", "-0.05", "0.50", "-1.00", "1234567.89"]
}

test "what's written reads back" (pennies: Quantity) { expect read("{of(pennies)}") == of(pennies) }

test "an amount is rounded to the nearest penny, half up" {
  expect price(499, :m, of(1)) == of(0) and price(500, :m, of(1)) == of(1)
  expect price(2500, :m2, of(1)) == of(3) and price(125, :hr, of(1850)) == of(2313)
  expect price(13_125, :m3, of(14_250)) == of(187_031) and price(3, :nr, of(7)) == of(21)
}

test "money has no limit" {
  zeros = "0".repeat(6000)
  rate = read("1{zeros}") else panic("that's a rate")
  amount = price(Int.max_value(), :m, rate)
  expect "{amount.plus(of(1))}" == "9223372036854775807{zeros[3..]}.01"
  expect "{Money.zero().minus(rate)}" == "-1{zeros}.00"
}
