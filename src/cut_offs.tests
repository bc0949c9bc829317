// --since and --until, for the bill and for a valuation.
import server/scenarios { CommandResult }
import ./helpers/messages { folder_data, mail }
import ./helpers/samples { first_line, one_item, rates_header, site_bill, site_mailbox, site_rates }
import ./helpers/tool { printed, refused, run, valuation_for }

test "--until leaves out later mail, whatever its date" with scenarios {
  input = mail("ann", 20, first_line)
    + mail("bob", 21, "CONC-010 130 m3 rev 2 base 1", "X-Gmail-Labels: Trash\n")
    + mail("cy", 22, "CONC-010 12.9 m3 rev 1 base 0")
    + mail(
      "bob",
      5,
      "CONC-010 13 m3 rev 2 base 1\nJOIN-100 2.5 nr rev 1 base 0\nDRN-1 4 m rev 1 base 0",
    )

  expect run("--until 1", input: input) == CommandResult {
    stdout: """
      Bill of quantities: 1 item, 0 conflicts, 0 not used

      Trade CONC
        CONC-010  12.500  m3  rev 1, from ann@site.example (email 1, 2027-01-20)
        Total     12.500  m3

      """,
  }
}

test "--until counts copies, and not a mail program's own data" with scenarios {
  input = folder_data + site_mailbox.repeat(2)
  expect run("--until {each(3, 6)}", input: input) == CommandResult { stdout: site_bill }
  expect run("--until 7", input: input) == CommandResult {
    exit_code: 2,
    stderr: "boq: --until is above the mailbox's count of emails, which is 6\n",
  }
}

test "--until 0 gives an empty bill, so long as the file is a mailbox" with scenarios {
  expect run("--until 0", input: each("", site_mailbox))
    == CommandResult { stdout: "Bill of quantities: 0 items, 0 conflicts, 0 not used\n" }
  expect run("--until 0", input: "Hello.\n").exit_code == 2
}

test "a cut-off that isn't an email's number gives 2, and no bill" with scenarios {
  cut_off = each("-1", "4", "1.5", "1.0", "x", "''", "99999999999999999999")
  outcome = run("--until {cut_off} site.mbox", mailbox: site_mailbox)
  expect outcome.exit_code == 2 and outcome.stdout == "" and outcome.stderr.contains("--until")
}

test "--until leaves out later figures, mistakes and answers to a conflict" with scenarios {
  mailbox = mail("ann", 20, "CONC-010 12.5 m3 rev 1 base 0")
    + mail("bob", 21, "CONC-010 130 m3 rev 2 base 1", "X-Gmail-Labels: Trash\n")
    + mail("cy", 22, "CONC-010 12.9 m3 rev 1 base 0")
    + mail("bob", 5, """
      CONC-010 13 m3 rev 2 base 1
      JOIN-100 2.5 nr rev 1 base 0
      DRN-1 4 m rev 1 base 0
      """)

  rows = """
    CONC-010,Slab,m3,142.50,0.000,12.500,0.00,1781.25,1781.25,re-measure (email 3)
    Total CONC,,,,,,0.00,1781.25,1781.25,
    Total,,,,,,0.00,1781.25,1781.25,since email 0; until email 3; 1 not used; 0 with no rate
    """

  expect valuation_for("--until 3", mailbox) == printed(rows, "1 not used, 0 with no rate")
}

test "copies at the end of the mailbox aren't counted in the default --until" with scenarios {
  mailbox = mail("ann", 4, """
      CONC-010 12.5 m3 rev 1 base 0
      CONC-030 860 kg rev 1 base 0
      JOIN-100 16 nr rev 1 base 0
      """)
    + mail("bob", 5, "CONC-010 13.125 m3 rev 2 base 1\nCONC-020 4.25 m3 rev 1 base 0")
    + mail("ann", 4, """
      CONC-010 12.5 m3 rev 1 base 0
      CONC-030 860 kg rev 1 base 0
      JOIN-100 16 nr rev 1 base 0
      """)
    + mail(
      "bob",
      5,
      "CONC-010 13.125 m3 rev 2 base 1\nCONC-020 4.25 m3 rev 1 base 0",
      "X-Gmail-Labels: Trash\n",
    )

  rows = """
    CONC-010,Slab,m3,142.50,13.125,13.125,1870.31,1870.31,0.00,
    CONC-020,"Pads, grid A",m3,150.00,4.250,4.250,637.50,637.50,0.00,
    CONC-030,Rebar,kg,1.15,860.000,860.000,989.00,989.00,0.00,
    Total CONC,,,,,,3496.81,3496.81,0.00,
    JOIN-100,Door,nr,310.00,16,16,4960.00,4960.00,0.00,
    Total JOIN,,,,,,4960.00,4960.00,0.00,
    Total,,,,,,8456.81,8456.81,0.00,since email 2; until email 2; 0 not used; 0 with no rate
    """

  expect valuation_for("--since 2", mailbox) == printed(rows)
}

test "a cut-off that's too high gives 2" with scenarios {
  (cut_offs, why) = each(
    ("--since 1 --until 0", "--since is above --until, which is 0"),
    ("--since 2", "--since is above --until, which is 1"),
    ("--since 3", "--since is above --until, which is 1"),
    ("--since 3 --until 3", "--until is above the mailbox's count of emails, which is 2"),
  )

  expect valuation_for(cut_offs, one_item.repeat(2)) == refused(why)
}

test "--since gives 2 without --rates, or if it isn't a whole number from 0" with scenarios {
  options = each(
    "--since 0",
    "--since 0 --until 0",
    "--rates rates.csv --since -1",
    "--rates rates.csv --since 0.0",
  )

  outcome = run(options, rates: site_rates)
  expect outcome.exit_code == 2 and outcome.stdout == "" and outcome.stderr.contains("--since")
}

fn until_first(mailbox: Str) -> CommandResult {
  run("--rates rates.csv --until 1", input: mailbox, rates: "{rates_header}A-1,Door,nr,1\n")
}

test "new mail changes nothing with --until, even if it's damaged or has no empty line above it"
    with scenarios {
  mailbox = each(one_item, one_item.trim_suffix("\n"))
  next = mail("bob", 5, "A-1 3 nr rev 2 base 1")
  more = each(next, next.trim_end(), "{next.trim_end()}{next}", "From 10:30 on 4 Jan 2027\n")
  expect until_first(mailbox).exit_code == 0
  expect until_first(mailbox + more) == until_first(mailbox)
}

// This is the exception to rule 11 in NOTES.md.
test "if new mail moves the end of an old email, the valuation before it or after it gives 1"
    with scenarios {
  next = mail("bob", 5, "Hello.")
  text = "A-1 2 nr rev 1 base 0"
  too_long = mail("ann", 4, text, "Content-Length: {text.size + 2 + next.size}\n")
  expect until_first(one_item.trim_end()).exit_code == 1
  expect until_first(one_item + next).exit_code == 0
  expect until_first(too_long).exit_code == 0
  expect until_first(too_long + next).exit_code == 1
}
