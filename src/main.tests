// The command line, its input and its exit codes. --since and --until are in cut_offs.tests.
import server/scenarios { CommandResult, start_command }
import ./helpers/messages { separator }
import ./helpers/samples { one_item, site_bill, site_mailbox, site_rates }
import ./helpers/tool { bill_for, on_machine, refused, run, valuation_for }

test "the example, from a file or from standard input" with scenarios {
  expect run("site.mbox", mailbox: site_mailbox) == CommandResult { stdout: site_bill }
  expect bill_for(site_mailbox) == CommandResult { stdout: site_bill }
  expect run("-", input: site_mailbox) == CommandResult { stdout: site_bill }
}

test "an empty mailbox gives an empty bill" with scenarios {
  expect bill_for("")
    == CommandResult { stdout: "Bill of quantities: 0 items, 0 conflicts, 0 not used\n" }
}

test "a line that isn't used gives 1, and the rest of the bill" with scenarios {
  expect bill_for("{separator}From: ann\n\nA-1 1,5 m rev 1 base 0\nA-2 3 nr rev 1 base 0\n")
    == CommandResult {
      exit_code: 1,
      stdout: """
        Bill of quantities: 1 item, 0 conflicts, 1 not used

        Trade A
          A-2    3  nr  rev 1, from ann (email 1)
          Total  3  nr

        Not used
          A-1 1,5 m rev 1 base 0, from ann (email 1)
            Reason: the quantity should be digits with at most one point, as in 1250.5.

        """,
      stderr: "boq: some figures may be missing: see \"Not used\" at the end of the bill\n",
    }
}

test "a mailbox that can't be read gives 2, and no bill" with scenarios {
  expect run("x") == CommandResult { exit_code: 2, stderr: "boq: \"x\": no such file or folder\n" }
  expect bill_for("A-1 1 m rev 1 base 0\n") == CommandResult {
    exit_code: 2,
    stderr: "boq: the file isn't an mbox, because it doesn't begin with a From line that ends in LF or CR LF\n",
  }
}

test "rates or a mailbox that can't be read give 2" with scenarios {
  expect run("--rates x site.mbox", mailbox: one_item) == refused("\"x\": no such file or folder")
  why = "the file isn't an mbox, because it doesn't begin with a From line that ends in LF or CR LF"
  expect valuation_for("", site_rates) == refused(why)
}

test "a wrong command line gives 2, and no bill" with scenarios {
  outcome = run(each("--nonsense", "site.mbox site.mbox"), mailbox: site_mailbox)
  expect outcome.exit_code == 2 and outcome.stdout == ""
}

test "--undisputed gives 2 without --rates" with scenarios {
  why = "--undisputed needs --rates (see --help)"
  expect run("--undisputed site.mbox", mailbox: one_item) == refused(why)
}

test "--help shows an item line" with scenarios {
  expect run("--help").stdout.contains("CONC-010 12.5 m3 rev 2 base 1")
}

test "a bill whose reader goes away gives 3" with scenarios {
  on_machine(site_mailbox, "", () => {
    process = start_command("site.mbox")
    process.close_output()
    expect process.wait_for_exit(1m) == 3
  })
}

test "a valuation whose reader goes away gives 3" with scenarios {
  on_machine(one_item, site_rates, () => {
    process = start_command("--rates rates.csv site.mbox")
    process.close_output()
    expect process.wait_for_exit(1m) == 3
  })
}
