// Runs the real main on a simulated machine.
import server/scenarios { CommandResult, run_command }
import ../main as boq

// The machine has two files, site.mbox and rates.csv.
pub fn on_machine(mailbox: Str, rates: Str, scene: fn()) {
  files = [("site.mbox", mailbox.bytes), ("rates.csv", rates.bytes)]
  scenarios.run(boq.main, autostart: false, files: files, scene)
}

// `input` is standard input, and `mailbox` and `rates` are the two files.
pub fn run(arguments: Str, input: Str = "", mailbox: Str = "", rates: Str = "") -> CommandResult {
  var outcome = CommandResult {}
  on_machine(mailbox, rates, () => { outcome = run_command(arguments, input: input) })
  outcome
}

pub fn bill_for(mailbox: Str) -> CommandResult { run("", input: mailbox) }
