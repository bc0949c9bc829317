// A figure that an email has somewhere other than in its plain text is listed, and isn't used.
import server/scenarios
import ./emails { Flaw }
import ./helpers/messages {
  email_of, expect_only_the_item_line, from_ann, item_line, multipart, plain_part, separator,
}
import ./helpers/samples { sample, sample_reading }
import ./helpers/tool { bill_for }
import ./helpers/values { Attempt, figure }
import ./item_lines { Reading }

fn find_anywhere(other: Str) -> List<Reading> { item_lines.find_only_in([other], "", []) }

test "a figure is found anywhere in a text, and a part with no amount isn't" {
  text = each(sample, "Re: {sample} again", sample.replace(" ", "\n"))
  expect find_anywhere(text) == [sample_reading]
  expect find_anywhere("A-1 1 yd rev 1 base 0 {sample}")
    == [:mistyped("A-1 1 yd rev 1 base 0", :unknown_unit), sample_reading]
  expect find_anywhere("CONC-010 12.5 m3 rev 2 base")
    == [:mistyped("CONC-010 12.5 m3", :wrong_form)]
  expect find_anywhere(each("", "base", "rev 2 base 1")).is_empty()
}

test "a figure isn't taken for another that has the same digits" {
  text = "A-1 15 m rev 2 base 1"
  other = each("A-1 1,5 m", "A-1 1.5 m", "A-11 5 m", "A-1 15 m2")
  expect item_lines.find_only_in([other], text, item_lines.find(text))
    == [:mistyped(other, :wrong_form)]
}

const other_line = "B-1 2 m3 rev 1 base 0"
const other_line_is_outside = Flaw.outside_text(:valid(figure("B-1", 2000).measurement))

test "a measurement that's only in the HTML version is a flaw" {
  text = each("", "Please read this in HTML.", item_line)
  page = each(
    "<p>{other_line}</p><p>{other_line}</p>",
    "<div>Hello<br><b>B-</b><span>1</span>&nbsp;2 m&sup3; rev 1 base 0</div>",
    "<tr><td>B-1<td>2<td>m<sup>3</sup><td>rev 1<td>base 0<!-- end --></tr>",
  )

  email = email_of(multipart("alternative", [
    "Content-Type: text/plain\n\n{text}",
    "Content-Type: text/html\n\n{page}",
  ]))

  expect email.lines == item_lines.find(text) and email.flaws == [other_line_is_outside]
}

test "a measurement only in the subject, another plain version or around the parts is a flaw" {
  email = email_of(
    each(
      "{from_ann}Subject: Re: {other_line}\n\n{item_line}",
      multipart("alternative", ["\n{other_line}", plain_part]),
      multipart("mixed", [plain_part]).replace("\n\n--b", "\n\n{other_line}\n--b"),
      multipart("mixed", [plain_part]) + other_line,
    )
  )

  expect email.lines == item_lines.find(item_line) and email.flaws == [other_line_is_outside]
}

type Place = subject | page | table_row | preamble | epilogue

// Returns an email whose plain text is `text`, and which has `words` somewhere else.
fn with_words_in(place: Place, words: Str, text: Str) -> Text {
  plain = "Content-Type: text/plain\n\n{text}"
  page = "Content-Type: text/html\n\n"
  match place {
    :subject => "{from_ann}Subject: Re:{words}\n\n{text}"
    :page => multipart("alternative", [plain, "{page}<p>Hello</p><p>&#8203;{words}</p>"])
    :table_row => multipart("alternative", [plain, "{page}<td>{words.replace(" ", "<td>")}"])
    :preamble => multipart("mixed", [plain]).replace("\n\n--b\n", "\n\n{words}\n--b\n")
    :epilogue => multipart("mixed", [plain]) + words
  }
}

test "however and wherever a figure is written, it's a flaw just if the plain text lacks it" (
  attempt: Attempt,
  place: Place,
) {
  // An earlier figure for the same item doesn't stand in for it.
  text = each("Thanks", item_line, "> {item_line}")
  expect email_of(with_words_in(place, attempt.words, text)).flaws is [:outside_text(_)]
  expect email_of(with_words_in(place, attempt.words, "{text}\n{attempt.words}")).flaws.is_empty()
}

test "a subject that repeats an item line, or only names an item, is no flaw" {
  subject = each(
    item_line,
    "Re: a-1 2.50 M rev 1 base 0",
    "A-1 rev 1",
    "A-1 rev 1 base 0",
    "A-1: 2.5m",
    "[{item_line}]",
    "A-1 4 Jan",
  )
  expect_only_the_item_line(email_of("{from_ann}Subject: {subject}\n\n{item_line}"))
}

test "a figure in the subject is listed, even with a full stop or a mistake" with scenarios {
  subject = each("A-1 12.5 m3 rev 1 base 0.", "A-1 12,5 m3 rev 1 base 0")
  outcome = bill_for("{separator}From: ann\nSubject: {subject}\n\nThanks\n")
  expect outcome.stdout == """
    Bill of quantities: 0 items, 0 conflicts, 1 not used

    Not used
      {subject}, from ann (email 1)
        Reason: it isn't in the email's plain text.

    """
  expect outcome.exit_code == 1
}
