test "a code names its trade, in either case" {
  expect read("conc-010") == Code { trade: "CONC", number: "010" }
  expect read("E10-2.1a") is some(code) and code.trade == "E10" and "{code}" == "E10-2.1A"
}

test "a word that isn't a trade, a hyphen and a number isn't a code" {
  word = each("", "CONC", "CONC-", "-1", "1-1", "re-measured", "A-1-2", "A-1.", "A-1..2", "É-1")
  expect read(word) is none
}

test "codes sort as people count" {
  in_order = ["A-0", "A-2", "A-2.9", "A-2.10", "A-003", "A-010", "A-10", "A-10A", "A-11"]
  shuffled = in_order.reversed().filter_map(word => read(word))
  sorted = shuffled.sorted_by(code => code.sort_key()).map(code => "{code}")
  expect sorted.join(" ") == in_order.join(" ")
}
