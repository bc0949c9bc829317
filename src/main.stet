// boq [MAILBOX]
//
// Reads the named mbox file, or standard input if there's none, and prints the bill of quantities.
import cli
import io
import system
import extra/mbox
import ./emails
import ./ledgers { Ledger }
import ./report

// Builds a bill of quantities from surveyors' emails, whose item lines look like this:
// CONC-010 12.5 m3 rev 2 base 1
data Options {
  mailbox: cli.FileOrDash?,  // an mbox file, or else standard input is read
}

Options is cli.Cli { mailbox as "MAILBOX" }

fn read_mailbox(path: Path?) -> Ledger {
  var input = io.reader_or_stdin(path), reader = mbox.Reader.new()
  reader.max_message_bytes = system.no_limit

  var ledger = Ledger.new(), email_number = 0
  while reader.next(() => input.next()) is some(message) {
    // Any sender can write the field that marks a mail program's own data, so it's read too.
    is_folder_data = message.is_folder_data()
    email = emails.read(message)
    if is_folder_data and email.is_empty() { continue }

    email_number += 1
    ledger.add(email, email_number)
  }

  ledger
}

// Prints the message on standard error, with any control characters escaped, and returns the code.
fn report_error(exit_code: u8, message: Str) -> u8 {
  io.report(exit_code, "boq: {system.unquoted_line(message)}")
}

fn main() -> u8 {
  options = cli.read<Options>("boq") catch e { return cli.report(e) }
  path = if options.mailbox is some(mailbox) { mailbox.path() } else { none }
  ledger = read_mailbox(path) catch e { return report_error(2, "{e}") }
  io.write_stdout(report.write(ledger)) catch e {
    return report_error(3, "the bill is incomplete: {e}")
  }

  if ledger.unused.is_empty() { return 0 }
  report_error(1, "some figures may be missing: see \"Not used\" at the end of the bill")
}
