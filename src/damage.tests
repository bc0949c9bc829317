// Damages a mailbox file. Whatever is then lost, nothing may be made up or go missing in silence.
import codec
import server/scenarios { CommandResult, run_command }
import ./helpers { Attempt }
import ./main as boq

type Format = plain | base64 | multipart

// How an email is parted from the one before it.
type Joint = whole | no_line_ending | no_date | covered_by_length

data Email { format: Format, joint: Joint, has_address: Bool, has_more_fields: Bool }
type Mailbox = List<Email> where 1 <= it.size <= 4

// Each email has a sender and an item of its own, which are named after its position.
fn item_line(at: Int) -> Text { "A-{at} 7 nr rev 1 base 0" }

fn Email.header(self, at: Int) -> Text {
  more = if @has_more_fields { "Received: by x\n\tfor qs\nMessage-ID: <{at}@x>\n" } else { "" }
  "{more}From: s{at}{if @has_address { "@x" } else { "" }}\n" + match @format {
    :plain => ""
    :base64 => "Content-Transfer-Encoding: base64\n"
    :multipart => "Content-Type: multipart/mixed; boundary=b{at}\n"
  }
}

fn Email.body(self, at: Int) -> Text {
  text = "{item_line(at)}\nThanks\n"
  match @format {
    :plain => text
    :base64 => "{codec.base64(text)}\n"
    :multipart => "--b{at}\n\n{text}--b{at}--\n"
  }
}

// It's written from the end, because a Content-Length may cover all that follows.
fn mbox_file(mailbox: Mailbox) -> Text {
  var rest = "", joint = Joint.whole
  for at, email in reverse mailbox {
    body = if joint == :no_line_ending {
      email.body(at).trim_end() + rest
    } else {
      email.body(at) + rest
    }

    length = if joint == :covered_by_length { "Content-Length: {body.size}\n" } else { "" }
    joint = if at == 0 { :whole } else { email.joint }
    date = if joint == :no_date { "" } else { " Mon Jan  4 09:00:00 2027" }
    rest = "From s{at}{date}\n{email.header(at)}{length}\n{body}"
  }

  rest
}

// Returns how many of the mailbox's items are in the bill.
fn expect_true_figures(outcome: CommandResult, mailbox: Mailbox) -> Int {
  rows = outcome.stdout.lines().map(line => line.words().list().join(" "))
  var count = 0
  for at in 0..mailbox.size {
    for row in rows.filter(row => row.starts_with("A-{at} 7 nr rev 1,")) {
      expect row.starts_with("A-{at} 7 nr rev 1, from s{at}")
      count += 1
    }
  }

  count
}

test "however emails run together, each figure is its sender's, or there's a warning" (
  mailbox: Mailbox,
) with scenarios {
  scenarios.run(boq.main, autostart: false, () => {
    outcome = run_command("", input: mbox_file(mailbox))
    count = expect_true_figures(outcome, mailbox)
    expect outcome.exit_code == if count == mailbox.size { 0 } else { 1 }
    if mailbox[1..].all(email => email.joint == :whole) { expect count == mailbox.size }

    // A quoted line isn't listed if it's been seen before, so that's no warning to rely on.
    expect not outcome.stdout.contains("quoted or forwarded")
  })
}

test "if a mailbox is cut in the middle of an email's line, just that email is left out" (
  mailbox: Mailbox,
  place: u16,
) with scenarios {
  file = mbox_file(mailbox.map(email => Email { ..email, joint: :whole }))
  kept = file.first_bytes(Int(place) % file.size)

  // A cut at the end of a line may leave a sound mailbox, and so may one in a separator.
  last_line = kept.cut_last('\n').1 else kept
  if last_line.starts_with("From ") or "From ".starts_with(last_line) { return }

  scenarios.run(boq.main, autostart: false, () => {
    outcome = run_command("", input: kept)
    expect outcome.exit_code == 1
    expect expect_true_figures(outcome, mailbox) == kept.count("From s") - 1
  })
}

// Ways to begin a line of text with From. The mbox reader takes all but the last for a separator.
table Opening | words: Str {
  time_first  | "From 10:30 on 4 Jan 2027"
  year_first  | "From 4 Jan 2027 at 10:30:00"
  mailbox     | "From bob Mon Jan  4 09:00:00 2027"
  dash        | "From -"
  place       | "From the east end"
}

// What the sender writes below that line.
table Sequel  | text: Str {
  nothing     | ""
  prose       | "Thanks\n"
  paragraph   | "\nThanks\n"
  field       | "Note: by tape\n\nThanks\n"
  gridlines   | "From: A\nTo: C\n"
  folder_data | "X-IMAP: 1799000000 0000000003\n"
}

data Unescaped { opening: Opening, attempt: Attempt, has_gap_above: Bool, sequel: Sequel }
type UnescapedLines = List<Unescaped> where 1 <= it.size <= 4

fn Unescaped.email(self, at: Int) -> Text {
  header = "From s{at} Mon Jan  4 09:00:00 2027\nFrom: s{at}\nMessage-ID: <{at}@x>\n"
  figure = @attempt.words.replace("A-1", "A-{at}")
  gap = if @has_gap_above { "\n" } else { "" }
  "{header}\nMorning.\n{gap}{@opening.words} {figure}\n{@sequel.text}\n"
}

test "each figure on a line that begins with From is warned of once" (
  lines: UnescapedLines,
  has_cr: Bool,
) with scenarios {
  var file = ""
  for at, line in lines {
    file += line.email(at).replace("\n", if has_cr { "\r\n" } else { "\n" })
  }

  scenarios.run(boq.main, autostart: false, () => {
    outcome = run_command("", input: file)
    expect outcome.stdout.lines().first()
      == "Bill of quantities: 0 items, 0 conflicts, {lines.size} not used"
    expect outcome.exit_code == 1
    expect run_command("", input: file.repeat(2)) == outcome
  })
}
