// The lines that begin emails, and lines of text that are taken for them. Separators that the mbox
// reader misses are in joints.tests.
import extra/mbox
import server/scenarios
import ./helpers/messages { folder_data, mail }
import ./helpers/samples { first_figure, first_line }
import ./helpers/tool { bill_for }
import ./helpers/values { Attempt }

type ChunkSize = Int where 1 <= it <= 200

test "each separator is recovered, wherever the input is split into chunks" (size: ChunkSize) {
  expected: List<Text> = ["From a Mon Jan  4 09:00:00 2027", "From - A-1", "From 10:30 in 2027"]
  file = each("", "\n\n") + expected.join(each("\n", "\n\n", "\nFrom: a\n\n>From b\n\n"))

  var rest = file.bytes, reader = mbox.Reader.new(), recorder = Recorder.new(), found = List<Text>()
  while reader.next(() => {
    if rest.is_empty() { return none }
    chunk = rest.first_items(size)
    rest = rest[chunk.size..]
    recorder.record(chunk)
  }) is not none {
    found.push(recorder.take_separator(reader.offset()))
  }

  expect found == expected
}

const lost_line = "From 10:30 on 4 Jan 2027 CONC-010 13 m3 rev 2 base 1"

test "a line of text that's taken for the start of an email is listed" with scenarios {
  input = mail("ann", 4, first_line) + mail("bob", 5, "Morning.\n\n{lost_line}\n\nThanks")
  outcome = bill_for(input)
  expect outcome.stdout == """
    Bill of quantities: 1 item, 0 conflicts, 1 not used

    {first_figure}

    Not used
      The whole email, from unknown sender (email 3)
        Reason: its From field should have one address.

    """
  expect outcome.exit_code == 1
}

test "two false separators are both listed, though the same words follow each" with scenarios {
  other_line = "From 10:30 on 4 Jan 2027 CONC-020 4 m3 rev 1 base 0"
  input = mail("bob", 5, "{lost_line}\n\nThanks") + mail("bob", 6, "{other_line}\n\nThanks")
  expect bill_for(input).stdout == """
    Bill of quantities: 0 items, 0 conflicts, 2 not used

    Not used
      The whole email, from unknown sender (email 2)
        Reason: its From field should have one address.
      The whole email, from unknown sender (email 4)
        Reason: its From field should have one address.

    """
}

test "a false separator's figure is listed if the next line passes for a From field"
    with scenarios {
  expect bill_for(mail("bob", 5, "{lost_line}\nFrom: A\nTo: C")).stdout == """
    Bill of quantities: 0 items, 0 conflicts, 1 not used

    Not used
      CONC-010 13.000 m3 rev 2 base 1, from A (email 2)
        Reason: it isn't in the email's plain text.

    """
}

// Ways to begin a line of text with From. The mbox reader takes all but the last for a separator.
table Opening | words: Str {
  time_first  | "From 10:30 on 4 Jan 2027"
  year_first  | "From 4 Jan 2027 at 10:30:00"
  mailbox     | "From bob Mon Jan  4 09:00:00 2027"
  dash        | "From -"
  place       | "From the east end"
}

// What the sender writes below that line.
table Sequel  | text: Str {
  nothing     | ""
  prose       | "Thanks\n"
  paragraph   | "\nThanks\n"
  field       | "Note: by tape\n\nThanks\n"
  gridlines   | "From: A\nTo: C\n"
  folder_data | "X-IMAP: 1799000000 0000000003\n"
}

data Unescaped { opening: Opening, attempt: Attempt, has_gap_above: Bool, sequel: Sequel }
type UnescapedLines = List<Unescaped> where 1 <= it.size <= 4

fn Unescaped.email(self, at: Int) -> Text {
  header = "From s{at} Mon Jan  4 09:00:00 2027\nFrom: s{at}\nMessage-ID: <{at}@x>\n"
  figure = @attempt.words.replace("A-1", "A-{at}")
  gap = if @has_gap_above { "\n" } else { "" }
  "{header}\nMorning.\n{gap}{@opening.words} {figure}\n{@sequel.text}\n"
}

test "each figure on a line that begins with From is warned of once" (
  lines: UnescapedLines,
  has_cr: Bool,
) with scenarios {
  var file = ""
  for at, line in lines {
    file += line.email(at).replace("\n", if has_cr { "\r\n" } else { "\n" })
  }

  outcome = bill_for(file)
  expect outcome.stdout.lines().first()
    == "Bill of quantities: 0 items, 0 conflicts, {lines.size} not used"
  expect outcome.exit_code == 1
  expect bill_for(file.repeat(2)) == outcome
}
