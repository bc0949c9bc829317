test "a unit is read in either case, and with a raised digit" {
  expect read_unit("m3") == :m3 and read_unit("M³") == :m3 and read_unit("m²") == :m2
  expect read_unit(each("", "ft", "m4", "m3.")) is none
}

test "a quantity is a whole number of the unit's smallest part" {
  expect read("12.5", :m3) == 12_500
  expect read("12", :m) == 12_000
  expect read("0.001", :t) == 1
  expect read("7.25", :hr) == 725
  expect read("14", :nr) == 14
  expect read("0", :kg) == 0
}

// The claims take each unit's places from the same table as the code does.
test "each unit has the places that README.md gives" {
  expect Unit.all.map(unit => "{format(1, unit)} {unit.name}").join(", ")
    == "0.001 m, 0.001 m2, 0.001 m3, 0.001 l, 0.001 kg, 0.001 t, 0.01 hr, 1 nr, 1 item"
}

test "a quantity is never rounded" {
  expect read("1.0005", :m) fails :too_precise
  expect read("1.125", :hr) fails :too_precise
  expect read("2.5", :nr) fails :too_precise
  expect read("1.25000", :m) == 1250
  expect read("2.00", :nr) == 2
}

test "anything but digits with one point is refused" {
  text = each("", ".", "1.", ".5", "-1", "+1", "1,250", "1.2.3", "1e3", "1_000", "ten", "1.é")
  expect read(text, :m) fails :not_a_number
}

test "the largest quantity is read, and the next is refused" {
  expect read("9223372036854775.807", :m) == Int.max_value()
  expect read("9223372036854775.808", :m) fails :too_large
}

test "a quantity is written with all of its unit's places" {
  expect format(12_500, :m3) == "12.500"
  expect format(5, :hr) == "0.05"
  expect format(0, :m) == "0.000"
  expect format(14, :nr) == "14"
  expect format(i128(Int.max_value()) * 2, :m) == "18446744073709551.614"
}

test "what's written reads back the same" (quantity: Quantity, unit: Unit) {
  expect read(format(quantity, unit), unit) == quantity
}
