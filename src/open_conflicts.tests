// Which conflicts are open, how a valuation notes them, and what --undisputed holds back for them.
import server/scenarios
import ./helpers/messages { mail }
import ./helpers/priced { describe_rows, valuation_of }
import ./helpers/samples { one_item, rates_header }
import ./helpers/tool { printed, valuation_for }

fn open_conflict(texts: [Str]) -> Int? {
  valuation_of(texts, "", 0).trades[0].items[0].open_conflict
}

test "a conflict is open until a later line is accepted with a rev above its base" {
  early = "A-1 1 nr rev 4 base 3"
  expect open_conflict([early, "A-1 1 nr rev 3 base 0"]) == 1
  expect open_conflict([early, "A-1 1 nr rev 4 base 0"]) is none
  expect open_conflict([early, "A-1 1 nr rev 3 base 0", "A-1 1 nr rev 9 base 3"]) is none

  // None of these is accepted for A-1.
  other = each("A-1 1 nr rev 9 base 8", "> A-1 1 nr rev 9 base 0", "A-2 1 nr rev 9 base 0")
  expect open_conflict([early, other]) == 1
}

test "an earlier line doesn't close a conflict, and a later one in the same email does" {
  first = "A-1 1 nr rev 1 base 0"
  stale = "A-1 2 nr rev 1 base 0"
  next = "A-1 3 nr rev 2 base 1"
  expect open_conflict([first, stale]) == 2
  expect open_conflict([first, "{next}\n{stale}"]) == 2
  expect open_conflict([first, "{stale}\n{next}"]) is none
}

test "the earliest conflict that's still open is named" {
  first = "A-1 1 nr rev 1 base 0"
  early = "A-1 1 nr rev 6 base 5"
  expect open_conflict([first, first, early, early]) == 2
  expect open_conflict([first, first, early, early, "A-1 3 nr rev 2 base 1"]) == 3
}

test "an item with a conflict and no figure is in order with the rest, and needs no rate" {
  valuation =
    valuation_of(["B-1 1 nr rev 1 base 0\nB-3 1 nr rev 1 base 0", "B-2 1 nr rev 2 base 1"], "", 0)
  expect valuation.trades[0].items.map(
    item => ("{item.code}", Int(item.rows.size), item.open_conflict)
  ) == [("B-1", 1, none), ("B-2", 0, 2), ("B-3", 1, none)]
  expect valuation.unpriced_count == 2
}

test "open conflicts are noted, even with no figure, and give 0" with scenarios {
  mailbox = mail("ann", 4, """
      A-1 10 nr rev 1 base 0
      A-2 20 nr rev 1 base 0
      A-3 30 nr rev 1 base 0
      """)
    + mail("bob", 5, """
      A-1 11 nr rev 1 base 0
      A-2 23 nr rev 3 base 2
      A-3 31 nr rev 1 base 0
      """)
    + mail("cy", 6, """
      A-1 12 nr rev 2 base 1
      A-2 22 nr rev 2 base 1
      A-3 32 nr rev 1 base 0
      B-1 5 nr rev 2 base 1
      """)

  rates = """
    Code,Description,Unit,Rate
    A-1,One,nr,1
    A-2,Two,nr,1
    A-3,Three,nr,1
    B-1,Four,nr,1

    """

  rows = """
    A-1,One,nr,1.00,10,12,10.00,12.00,2.00,
    A-2,Two,nr,1.00,20,22,20.00,22.00,2.00,re-measure (email 2)
    A-3,Three,nr,1.00,30,30,30.00,30.00,0.00,re-measure (email 2)
    Total A,,,,,,60.00,64.00,4.00,
    B-1,,,,,,,,,re-measure (email 3)
    Total B,,,,,,0.00,0.00,0.00,
    Total,,,,,,60.00,64.00,4.00,since email 2; until email 3; 0 not used; 0 with no rate
    """

  expect valuation_for("--since 2", mailbox, rates) == printed(rows)
}

fn undisputed(texts: [Str], since: Int = 0) -> List<Text> {
  describe_rows(valuation_of(texts, "A-1,,nr,1\nA-1,,item,10", since, :undisputed))
}

test "the lowest open conflict is paid for, wherever it comes, but not in an ordinary valuation" {
  counts = each([7, 8, 12], [12, 7, 8], [8, 12, 7], [7, 10, 7])
  mailbox = [10, counts[0], counts[1], counts[2]].map(count => "A-1 {count} nr rev 1 base 0")
  texts = mailbox.map(text => text[..])
  expect undisputed(texts) == ["A-1 0 to 7 of 10 nr: 0.00 + 7.00 = 7.00"]
  expect describe_rows(valuation_of(texts, "A-1,,nr,1", 0))
    == ["A-1 0 to 10 nr: 0.00 + 10.00 = 10.00"]
}

test "a conflict lowers nothing if it's no lower, closed, in another unit or for another item" {
  other = each(
    "A-1 10 nr rev 6 base 5",
    "A-1 11 nr rev 6 base 5",
    "A-1 1 nr rev 1 base 0",
    "A-1 1 item rev 6 base 5",
    "A-2 1 nr rev 6 base 5",
  )

  expect undisputed(["A-1 9 nr rev 1 base 0", other, "A-1 10 nr rev 2 base 1"])
    == ["A-1 0 to 10 nr: 0.00 + 10.00 = 10.00"]
}

test "a conflict that came before the figure counts while it's open, by the figure's unit" {
  mailbox = ["A-1 4 nr rev 4 base 3", "A-1 5 item rev 1 base 0", "A-1 6 nr rev 3 base 1"]
  expect undisputed(mailbox, 1) == ["A-1 0 to 4 of 6 nr: 0.00 + 4.00 = 4.00"]
  expect undisputed(mailbox, 2)
    == ["A-1 5 to 0 item: 50.00 + -50.00 = 0.00", "A-1 0 to 4 of 6 nr: 0.00 + 4.00 = 4.00"]
}

test "the previous amount is what was undisputed then, so what was held back is paid once" {
  mailbox = [
    "A-1 10 nr rev 1 base 0",
    "A-1 8 nr rev 1 base 0",
    "A-1 6 nr rev 1 base 0",
    "A-1 9 nr rev 2 base 1",
  ]

  expect [1, 2, 3, 4].flat_map(since => undisputed(mailbox, since)) == [
    "A-1 10 to 9 nr: 10.00 + -1.00 = 9.00",
    "A-1 8 of 10 to 9 nr: 8.00 + 1.00 = 9.00",
    "A-1 6 of 10 to 9 nr: 6.00 + 3.00 = 9.00",
    "A-1 9 to 9 nr: 9.00 + 0.00 = 9.00",
  ]

  expect undisputed(mailbox[..3], 3) == ["A-1 6 of 10 to 6 of 10 nr: 6.00 + 0.00 = 6.00"]
}

test "with --undisputed, an old unit's row takes back only what was paid for" {
  mailbox = ["A-1 10 nr rev 1 base 0", "A-1 8 nr rev 1 base 0", "A-1 2 item rev 2 base 1"]
  expect undisputed(mailbox, 2)
    == ["A-1 8 of 10 to 0 nr: 8.00 + -8.00 = 0.00", "A-1 0 to 2 item: 0.00 + 20.00 = 20.00"]
}

test "--undisputed prices a lower conflict, and still shows the figure" with scenarios {
  mailbox = mail("ann", 4, "CONC-010 12.5 m3 rev 1 base 0\nJOIN-100 14 nr rev 1 base 0")
    + mail("bob", 5, "CONC-010 13.125 m3 rev 2 base 1")
    + mail("cy", 6, "CONC-010 12.9 m3 rev 2 base 1\nJOIN-100 16 nr rev 2 base 1")

  rows = """
    CONC-010,Slab,m3,142.50,12.500,13.125,1781.25,1838.25,57.00,re-measure (email 3); priced at 12.900
    Total CONC,,,,,,1781.25,1838.25,57.00,
    JOIN-100,Door,nr,310.00,14,16,4340.00,4960.00,620.00,
    Total JOIN,,,,,,4340.00,4960.00,620.00,
    Total,,,,,,6121.25,6798.25,677.00,since email 1; until email 3; 0 not used; 0 with no rate; undisputed only
    """

  expect valuation_for("--since 1 --undisputed", mailbox) == printed(rows)
}

test "--undisputed takes the lowest conflict, and names the earliest" with scenarios {
  mailbox = mail(
    "ann",
    4,
    "CONC-010 12.5 m3 rev 1 base 0\nCONC-020 4.25 m3 rev 1 base 0\nJOIN-100 14 nr rev 1 base 0",
  )
    + mail("bob", 5, "CONC-010 12.4 m3 rev 1 base 0\nCONC-020 5 m3 rev 1 base 0")
    + mail("cy", 6, "CONC-010 12.002 m3 rev 1 base 0\nJOIN-100 14 nr rev 1 base 0")
    + mail("di", 7, "CONC-010 12.3 m3 rev 1 base 0")

  rows = """
    CONC-010,Slab,m3,142.50,0.000,12.500,0.00,1710.29,1710.29,re-measure (email 2); priced at 12.002
    CONC-020,"Pads, grid A",m3,150.00,0.000,4.250,0.00,637.50,637.50,re-measure (email 2)
    Total CONC,,,,,,0.00,2347.79,2347.79,
    JOIN-100,Door,nr,310.00,0,14,0.00,4340.00,4340.00,re-measure (email 3)
    Total JOIN,,,,,,0.00,4340.00,4340.00,
    Total,,,,,,0.00,6687.79,6687.79,since email 0; until email 4; 0 not used; 0 with no rate; undisputed only
    """

  expect valuation_for("--undisputed", mailbox) == printed(rows)
}

test "--undisputed leaves out conflicts that are closed" with scenarios {
  mailbox = mail("ann", 4, "CONC-010 12.5 m3 rev 1 base 0\nJOIN-100 14 nr rev 1 base 0")
    + mail("bob", 5, "CONC-010 10 m3 rev 1 base 0\nJOIN-100 0 nr rev 1 base 0")
    + mail("ann", 6, "CONC-010 12 m3 rev 2 base 1\nJOIN-100 15 nr rev 2 base 1")
    + mail("cy", 7, "CONC-010 11 m3 rev 2 base 1")

  rows = """
    CONC-010,Slab,m3,142.50,12.500,12.000,1781.25,1567.50,-213.75,re-measure (email 4); priced at 11.000
    Total CONC,,,,,,1781.25,1567.50,-213.75,
    JOIN-100,Door,nr,310.00,14,15,4340.00,4650.00,310.00,
    Total JOIN,,,,,,4340.00,4650.00,310.00,
    Total,,,,,,6121.25,6217.50,96.25,since email 1; until email 4; 0 not used; 0 with no rate; undisputed only
    """

  expect valuation_for("--since 1 --undisputed", mailbox) == printed(rows)
}

test "--undisputed goes by the conflicts that are open at --until, even of 0" with scenarios {
  mailbox = mail("ann", 4, "CONC-010 12.5 m3 rev 1 base 0\nJOIN-100 14 nr rev 1 base 0")
    + mail("bob", 5, "CONC-010 10 m3 rev 1 base 0\nJOIN-100 0 nr rev 1 base 0")
    + mail("ann", 6, "CONC-010 12 m3 rev 2 base 1\nJOIN-100 15 nr rev 2 base 1")
    + mail("cy", 7, "CONC-010 11 m3 rev 2 base 1")

  rows = """
    CONC-010,Slab,m3,142.50,12.500,12.500,1781.25,1425.00,-356.25,re-measure (email 2); priced at 10.000
    Total CONC,,,,,,1781.25,1425.00,-356.25,
    JOIN-100,Door,nr,310.00,14,14,4340.00,0.00,-4340.00,re-measure (email 2); priced at 0
    Total JOIN,,,,,,4340.00,0.00,-4340.00,
    Total,,,,,,6121.25,1425.00,-4696.25,since email 1; until email 2; 0 not used; 0 with no rate; undisputed only
    """

  expect valuation_for("--since 1 --until 2 --undisputed", mailbox) == printed(rows)
}

test "--undisputed leaves out a conflict in another unit" with scenarios {
  mailbox = mail("ann", 4, "CONC-030 860 kg rev 1 base 0")
    + mail("bob", 5, "CONC-030 0.95 t rev 2 base 1")
    + mail("cy", 6, "CONC-030 0.5 kg rev 2 base 1")
    + mail("di", 7, "CONC-030 0.9 t rev 2 base 1")

  rows = """
    CONC-030,Rebar,kg,1.15,860.000,0.000,989.00,0.00,-989.00,
    CONC-030,Rebar,t,1100.00,0.000,0.950,0.00,990.00,990.00,re-measure (email 3); priced at 0.900
    Total CONC,,,,,,989.00,990.00,1.00,
    Total,,,,,,989.00,990.00,1.00,since email 1; until email 4; 0 not used; 0 with no rate; undisputed only
    """

  expect valuation_for("--since 1 --undisputed", mailbox) == printed(rows)
}

test "--undisputed holds nothing back for a marked email, or an item with no rate or no figure"
    with scenarios {
  mailbox = mail("ann", 4, "CONC-010 12.5 m3 rev 1 base 0\nCONC-040 30 m2 rev 1 base 0")
    + mail("bob", 5, "CONC-040 28 m2 rev 1 base 0\nJOIN-100 9 nr rev 3 base 2")
    + mail("cy", 6, "CONC-010 1 m3 rev 1 base 0", "X-Gmail-Labels: Trash\n")

  rows = """
    CONC-010,Slab,m3,142.50,0.000,12.500,0.00,1781.25,1781.25,
    CONC-040,,m2,,0.000,30.000,,,,no rate; re-measure (email 2)
    Total CONC,,,,,,0.00,1781.25,1781.25,
    JOIN-100,,,,,,,,,re-measure (email 2)
    Total JOIN,,,,,,0.00,0.00,0.00,
    Total,,,,,,0.00,1781.25,1781.25,since email 0; until email 3; 1 not used; 1 with no rate; undisputed only
    """

  expect valuation_for("--undisputed", mailbox) == printed(rows, "1 not used, 1 with no rate")
}

test "what --undisputed held back last time is in the change once it's settled" with scenarios {
  mailbox = mail("ann", 4, "JOIN-100 14 nr rev 1 base 0")
    + mail("bob", 5, "JOIN-100 10 nr rev 1 base 0")
    + mail("ann", 6, "JOIN-100 14 nr rev 2 base 1")

  rows = """
    JOIN-100,Door,nr,310.00,14,14,3100.00,4340.00,1240.00,
    Total JOIN,,,,,,3100.00,4340.00,1240.00,
    Total,,,,,,3100.00,4340.00,1240.00,since email 2; until email 3; 0 not used; 0 with no rate; undisputed only
    """

  expect valuation_for("--since 2 --undisputed", mailbox) == printed(rows)
}

test "--undisputed notes a lower quantity even if it comes to the same amount" with scenarios {
  mailbox = one_item + mail("bob", 5, "A-1 1 nr rev 1 base 0")
  rows = """
    A-1,,nr,0.00,0,2,0.00,0.00,0.00,re-measure (email 2); priced at 1
    Total A,,,,,,0.00,0.00,0.00,
    Total,,,,,,0.00,0.00,0.00,since email 0; until email 2; 0 not used; 0 with no rate; undisputed only
    """

  expect valuation_for("--undisputed", mailbox, "{rates_header}A-1,,nr,0\n") == printed(rows)
}
