// A valuation as it's printed. Its notes on conflicts are in open_conflicts.tests.
import server/scenarios
import ./helpers/messages { mail }
import ./helpers/samples { one_item, rates_header }
import ./helpers/tool { printed, valuation_for }

test "a month's valuation" with scenarios {
  mailbox = mail("ann", 4, """
      CONC-010 12.5 m3 rev 1 base 0
      CONC-030 860 kg rev 1 base 0
      JOIN-100 16 nr rev 1 base 0
      """)
    + mail("bob", 5, "CONC-010 13.125 m3 rev 2 base 1\nCONC-020 4.25 m3 rev 1 base 0")
    + mail("cy", 6, "CONC-010 12.9 m3 rev 2 base 1\nJOIN-100 14 nr rev 2 base 1")

  rows = """
    CONC-010,Slab,m3,142.50,12.500,13.125,1781.25,1870.31,89.06,re-measure (email 3)
    CONC-020,"Pads, grid A",m3,150.00,0.000,4.250,0.00,637.50,637.50,
    CONC-030,Rebar,kg,1.15,860.000,860.000,989.00,989.00,0.00,
    Total CONC,,,,,,2770.25,3496.81,726.56,
    JOIN-100,Door,nr,310.00,16,14,4960.00,4340.00,-620.00,
    Total JOIN,,,,,,4960.00,4340.00,-620.00,
    Total,,,,,,7730.25,7836.81,106.56,since email 1; until email 3; 0 not used; 0 with no rate
    """

  expect valuation_for("--since 1", mailbox) == printed(rows)
}

test "half a penny is rounded up, and money has no limit" with scenarios {
  mailbox = mail("ann", 4, """
      A-1 0.5 m rev 1 base 0
      A-2 2.5 m2 rev 1 base 0
      A-10 1.25 hr rev 1 base 0
      B-1 9223372036854775807 nr rev 1 base 0
      """)
    + mail("ann", 5, """
      A-1 0.499 m rev 2 base 1
      A-2 3.4 m2 rev 2 base 1
      A-10 1.75 hr rev 2 base 1
      """)

  rates = "\u{feff}Code,Description,Unit,Rate\r\na-1,\"Pipe 4\"\" dia\",M,0.01\r\n,,,\r\n"
    + "\"A-2\",\"Screed\",m²,0.01\r\nA-10,,hr,18.5\r\n\r\nB-1,Nail,nr,1000"

  rows = """
    A-1,"Pipe 4"" dia",m,0.01,0.500,0.499,0.01,0.00,-0.01,
    A-2,Screed,m2,0.01,2.500,3.400,0.03,0.03,0.00,
    A-10,,hr,18.50,1.25,1.75,23.13,32.38,9.25,
    Total A,,,,,,23.17,32.41,9.24,
    B-1,Nail,nr,1000.00,9223372036854775807,9223372036854775807,9223372036854775807000.00,9223372036854775807000.00,0.00,
    Total B,,,,,,9223372036854775807000.00,9223372036854775807000.00,0.00,
    Total,,,,,,9223372036854775807023.17,9223372036854775807032.41,9.24,since email 1; until email 2; 0 not used; 0 with no rate
    """

  expect valuation_for("--since 1", mailbox, rates) == printed(rows)
}

test "a change of unit gives two rows, and a row with no rate gives 1" with scenarios {
  mailbox = mail("ann", 4, """
      STL-1 1500 kg rev 1 base 0
      STL-2 800 kg rev 1 base 0
      STL-10 3 nr rev 1 base 0
      """)
    + mail("bob", 5, "STL-1 1.6 t rev 2 base 1\nSTL-2 0.8 t rev 2 base 1")
    + mail("cy", 6, "STL-2 820 kg rev 2 base 1")

  rates = """
    Code,Description,Unit,Rate
    STL-1,Beams,kg,2.10
    STL-1,Beams by the tonne,t,2000
    STL-2,Columns,kg,2.20
    STL-010,Base plate,nr,45

    """

  rows = """
    STL-1,Beams,kg,2.10,1500.000,0.000,3150.00,0.00,-3150.00,
    STL-1,Beams by the tonne,t,2000.00,0.000,1.600,0.00,3200.00,3200.00,
    STL-2,Columns,kg,2.20,800.000,0.000,1760.00,0.00,-1760.00,
    STL-2,,t,,0.000,0.800,,,,no rate; re-measure (email 3)
    STL-10,,nr,,3,3,,,,no rate
    Total STL,,,,,,4910.00,3200.00,-1710.00,
    Total,,,,,,4910.00,3200.00,-1710.00,since email 1; until email 3; 0 not used; 2 with no rate
    """

  expect valuation_for("--since 1", mailbox, rates) == printed(rows, "0 not used, 2 with no rate")
}

test "an empty mailbox has only the job's total" with scenarios {
  rows = "Total,,,,,,0.00,0.00,0.00,since email 0; until email 0; 0 not used; 0 with no rate"
  expect valuation_for("", "") == printed(rows)
}

test "a description is quoted only if it has a comma, a quote or a line break" with scenarios {
  field = each(
    " =Door; 'oak' ",
    "\u{feff}Door",
    "\"a,b\"",
    "\"4\"\"\"",
    "\"a\nb\"",
    "\"a\r\nb\"",
    "\"a\rb\"",
  )
  rows = """
    A-1,{field},nr,0.00,0,2,0.00,0.00,0.00,
    Total A,,,,,,0.00,0.00,0.00,
    Total,,,,,,0.00,0.00,0.00,since email 0; until email 1; 0 not used; 0 with no rate
    """

  expect valuation_for("", one_item, "{rates_header}A-1,{field},nr,0\n") == printed(rows)
}
