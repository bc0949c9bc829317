// Mailboxes for stet to draw, in which it's plain whose each figure is.
import codec
import server/scenarios { CommandResult }

pub type Format = plain | base64 | multipart

// How an email is parted from the one before it. Any but `whole` makes a joint.
pub type Start = whole | no_line_ending | no_date | covered_by_length

pub data DrawnEmail { format: Format, start: Start, has_address: Bool, has_more_fields: Bool }
pub type Mailbox = List<DrawnEmail> where 1 <= it.size <= 4

// Each email has a sender and an item of its own, which are named after its position.
pub fn numbered_line(at: Int) -> Text { "A-{at} 7 nr rev 1 base 0" }

fn DrawnEmail.header(self, at: Int) -> Text {
  more = if @has_more_fields { "Received: by x\n\tfor qs\nMessage-ID: <{at}@x>\n" } else { "" }
  "{more}From: s{at}{if @has_address { "@x" } else { "" }}\n" + match @format {
    :plain => ""
    :base64 => "Content-Transfer-Encoding: base64\n"
    :multipart => "Content-Type: multipart/mixed; boundary=b{at}\n"
  }
}

fn DrawnEmail.body(self, at: Int) -> Text {
  text = "{numbered_line(at)}\nThanks\n"
  match @format {
    :plain => text
    :base64 => "{codec.base64(text)}\n"
    :multipart => "--b{at}\n\n{text}--b{at}--\n"
  }
}

// It's written from the end, because a Content-Length may cover all that follows.
pub fn mbox_file(mailbox: Mailbox) -> Text {
  var rest = "", start = Start.whole
  for at, email in reverse mailbox {
    body = if start == :no_line_ending {
      email.body(at).trim_end() + rest
    } else {
      email.body(at) + rest
    }

    length = if start == :covered_by_length { "Content-Length: {body.size}\n" } else { "" }
    start = if at == 0 { :whole } else { email.start }
    date = if start == :no_date { "" } else { " Mon Jan  4 09:00:00 2027" }
    rest = "From s{at}{date}\n{email.header(at)}{length}\n{body}"
  }

  rest
}

// Returns how many of the mailbox's items are in the bill.
pub fn expect_true_figures(outcome: CommandResult, mailbox: Mailbox) -> Int {
  rows = outcome.stdout.lines().map(line => line.words().list().join(" "))
  var count = 0
  for at in 0..mailbox.size {
    for row in rows.filter(row => row.starts_with("A-{at} 7 nr rev 1,")) {
      expect row.starts_with("A-{at} 7 nr rev 1, from s{at}")
      count += 1
    }
  }

  count
}
