// boq [--rates FILE [--since N] [--undisputed]] [--until N] [MAILBOX]
//
// Reads the named mbox file, or standard input if there's none, and prints the bill of quantities,
// or with --rates a valuation of it.
import cli
import io
import system
import extra/mbox
import ./emails { Email }
import ./ledgers { Ledger }
import ./rates
import ./report
import ./separators
import ./sheet
import ./valuations { Kind }

// An email's number, or 0 for the start of the mailbox.
type CutOff = Int where it >= 0

// The mailbox ended before the cut-off.
data TooFewEmails { count: Int }

TooFewEmails is Shown {
  fn text(self) -> Text {
    "--until is above the mailbox's count of emails, which is {@count}"
  }
}

// Builds a bill of quantities from surveyors' emails, whose item lines look like this:
// CONC-010 12.5 m3 rev 2 base 1
data Options {
  mailbox: cli.FileOrDash?,  // an mbox file, or else standard input is read
  rates: cli.File?,  // print a valuation as CSV, from these rates: Code,Description,Unit,Rate
  since: CutOff?,  // the previous valuation ended after email N, or else 0
  until: CutOff?,  // read the mailbox as if it ended after email N
  undisputed: Bool,  // price each item at the lowest of its figure and its open conflicts
}
  where since is none or rates is not none, "--since needs --rates",
    not undisputed or rates is not none, "--undisputed needs --rates"

Options is cli.Cli {
  mailbox as "MAILBOX", rates as "--rates FILE", since as "--since N", until as "--until N"
}

// Returns none for the message in which a mail program keeps its own data. Any sender can write the
// field that marks that one, so it's read too.
fn read_email(take message: mbox.Message, separator: Str) -> Email? {
  claim if result is some(email) {
    email == emails.read(message, separator)
  } else {
    message.is_folder_data()
      and emails.read(message, separator).lines.is_empty()
      and emails.read(message, separator).flaws.is_empty()
      and emails.read(message, separator).refusal() is none
  }

  is_folder_data = message.is_folder_data()
  email = emails.read(message, separator)
  if is_folder_data and email.is_empty() { none } else { email }
}

spec fn emails_so_far() -> [Email] {
  read_email.calls.flat_map(call => if call.result is some(some(email)) { [email] } else { [] })
}

fn read_mailbox(path: Path?, until: CutOff?) -> Ledger {
  claim if succeeds { result.has_read(emails_so_far()) }
  claim if succeeds and until is some(count) { emails_so_far().size == count }

  // Each message is read once, as it comes, until the cut-off or until there are no more.
  claim before read_email(message, _) {
    last mbox.Reader.next returned some(next)
      and next == message
      and read_email.calls.size == mbox.Reader.next.calls.size - 1
  }

  claim if succeeds and until is none {
    last mbox.Reader.next returned none and read_email.calls.size == mbox.Reader.next.calls.size - 1
  }

  var input = io.reader_or_stdin(path), reader = mbox.Reader.new()
  reader.max_message_bytes = system.no_limit

  var ledger = Ledger.new(), email_number = 0, recorder = separators.Recorder.new()
  while reader.next(() => recorder.record(try input.next())) is some(message) {
    invariant ledger.has_read(emails_so_far()) and email_number == emails_so_far().size
    invariant read_email.calls.size == mbox.Reader.next.calls.size

    if email_number == until { break }
    email = read_email(message, recorder.take_separator(reader.offset())) else continue
    email_number += 1
    ledger.add(email, email_number)
  }

  if until is some(count) and email_number != count { fail TooFewEmails { count: email_number } }
  ledger
}

// Prints the message on standard error, with any control characters escaped, and returns the code.
fn report_error(exit_code: u8, message: Str) -> u8 {
  io.report(exit_code, "boq: {system.unquoted_line(message)}")
}

fn print_bill(path: Path?, until: CutOff?) -> u8 {
  claim before read_mailbox(_, cut_off) { cut_off == until }

  // What's printed is the report on that ledger, and 0 means that all of it was used.
  claim before io.write_stdout(bytes) {
    last read_mailbox returned ledger and bytes == report.write(ledger).bytes
  }

  claim every read_mailbox returned ledger { result != 0 or ledger.unused.is_empty() }
  claim if result == 0 { read_mailbox never failed and io.write_stdout never failed }
  claim read_mailbox called
  claim after read_mailbox returned _ { io.write_stdout called }

  ledger = read_mailbox(path, until) catch e { return report_error(2, "{e}") }
  io.write_stdout(report.write(ledger)) catch e {
    return report_error(3, "the bill is incomplete: {e}")
  }

  if ledger.unused.is_empty() { return 0 }
  report_error(1, "some figures may be missing: see \"Not used\" at the end of the bill")
}

fn print_valuation(path: Path?, rates_path: Path, kind: Kind, since: CutOff, until: CutOff?) -> u8 {
  claim before read_mailbox(_, cut_off) { cut_off == until }

  // What's printed is the valuation of that ledger, by those rates, between those cut-offs.
  claim before valuations.value(valued, by_rates, of_kind, from, to) {
    last read_mailbox returned ledger
      and last rates.read returned prices
      and identical(valued, ledger)
      and identical(by_rates, prices)
      and of_kind == kind
      and from == since
      and to == (until else ledger.last_email)
      and from <= to
  }

  claim before io.write_stdout(bytes) {
    last valuations.value returned valuation and bytes == sheet.write(valuation).bytes
  }

  // 0 means that all was used, priced and written, and 2 that nothing was printed.
  claim every valuations.value returned valuation {
    result != 0 or (valuation.unused_count == 0 and valuation.unpriced_count == 0)
  }

  claim if result == 0 { io.write_stdout called and io.write_stdout never failed }
  claim (result == 2) == (io.write_stdout never called)

  prices = rates.read(io.read(rates_path)) catch e { return report_error(2, "{e}") }
  ledger = read_mailbox(path, until) catch e { return report_error(2, "{e}") }

  // Copies at the end are left out, so that they don't change the last row.
  last_email = until else ledger.last_email
  if since > last_email {
    return report_error(2, "--since is above --until, which is {last_email}")
  }

  valuation = valuations.value(ledger, prices, kind, since, last_email)
  io.write_stdout(sheet.write(valuation)) catch e {
    return report_error(3, "the valuation is incomplete: {e}")
  }

  if valuation.unused_count == 0 and valuation.unpriced_count == 0 { return 0 }
  counts = "{valuation.unused_count} not used, {valuation.unpriced_count} with no rate"
  report_error(1, "some amounts may be missing: {counts}")
}

fn main() -> u8 {
  // The command line chooses what's printed, and that gives the exit code.
  claim print_bill called or print_valuation called or cli.read<Options> failed _
  claim io.write_stdout.calls.size <= 1
  claim every print_bill returned exit_code { result == exit_code }
  claim every print_valuation returned exit_code { result == exit_code }
  claim before print_bill(_, until) {
    last cli.read<Options> returned options and options.rates is none and until == options.until
  }

  claim before print_valuation(_, _, kind, since, until) {
    last cli.read<Options> returned options
      and options.rates is not none
      and (kind == :undisputed) == options.undisputed
      and since == (options.since else 0)
      and until == options.until
  }

  options = cli.read<Options>("boq") catch e { return cli.report(e) }
  path = if options.mailbox is some(mailbox) { mailbox.path() } else { none }
  kind: Kind = if options.undisputed { :undisputed } else { :ordinary }
  match options.rates {
    some(file) => print_valuation(path, file.path(), kind, options.since else 0, options.until)
    none => print_bill(path, options.until)
  }
}
