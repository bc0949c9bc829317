// Runs the real main on a simulated machine.
import server/scenarios { CommandResult, run_command }
import ../main as boq
import ./samples { site_rates }

// The machine has two files, site.mbox and rates.csv.
pub fn on_machine(mailbox: Str, rates: Str, scene: fn()) {
  files = [("site.mbox", mailbox.bytes), ("rates.csv", rates.bytes)]
  scenarios.run(boq.main, autostart: false, files: files, scene)
}

// `input` is standard input, and `mailbox` and `rates` are the two files.
pub fn run(arguments: Str, input: Str = "", mailbox: Str = "", rates: Str = "") -> CommandResult {
  var outcome = CommandResult {}
  on_machine(mailbox, rates, () => { outcome = run_command(arguments, input: input) })
  outcome
}

pub fn bill_for(mailbox: Str) -> CommandResult { run("", input: mailbox) }

pub fn valuation_for(options: Str, mailbox: Str, rates: Str = site_rates) -> CommandResult {
  run("--rates rates.csv {options} site.mbox", mailbox: mailbox, rates: rates)
}

const columns =
  "Code,Description,Unit,Rate,Previous quantity,Quantity,Previous amount,Amount,Change,Note"

// What a valuation with these rows gives. `warning` has the counts, if either isn't zero.
pub fn printed(rows: Str, warning: Str? = none) -> CommandResult {
  stdout = "{columns}\n{rows}\n"
  some(counts) = warning else return CommandResult { stdout }
  CommandResult { exit_code: 1, stdout, stderr: "boq: some amounts may be missing: {counts}\n" }
}

pub fn refused(message: Str) -> CommandResult {
  CommandResult { exit_code: 2, stderr: "boq: {message}\n" }
}
