// A mailbox that's cut short or garbled. Nothing may be made up, or go missing in silence. Emails
// that have run together are in joints.tests.
import codec
import tasks
import extra/mbox
import server/scenarios
import ./emails
import ./helpers/drawn_mail { DrawnEmail, Mailbox, expect_true_figures, mbox_file }
import ./helpers/messages {
  email_of, folder_data, from_ann, item_line, mail, multipart, plain_part, separator,
}
import ./helpers/samples { first_line, site_bill, site_mailbox }
import ./helpers/tool { bill_for }
import ./helpers/values { ledger_of }
import ./report

test "none of a damaged email is used" {
  email = email_of(
    each(
      multipart("mixed", [plain_part]).replace("--b--\n", ""),
      "{from_ann}Content-Transfer-Encoding: base64\n\n{codec.base64(item_line)}\nQ\n",
      "{from_ann}Content-Type: text/plain; charset=unheard-of\n\n{item_line}\n",
    )
  )

  expect email.lines.is_empty() and email.flaws is [:damaged(_)]
}

test "a mailbox that's cut short in the middle of a number doesn't revise the item" with scenarios {
  whole = "{site_mailbox}{separator}From: di\n\nCONC-020 9 m3 rev 13 base 12\n"
  outcome = bill_for(whole.trim_suffix("2\n"))
  expect outcome.stdout == site_bill.replace("0 not used", "1 not used") + """

    Not used
      The whole email, from di (email 4)
        Reason: it can't be read: the mailbox ends in the middle of a line.

    """
  expect outcome.exit_code == 1
}

test "a cut last email is the only damage, below folder data and a subject like a separator"
    with scenarios {
  input = folder_data
    + "{separator}Subject: From 10:30 on 4 Jan 2027\nFrom: ann@site.example\n"
    + "Date: 4 Jan 2027 09:00:00 +0000\n\n{first_line}\n\n"
    + mail("bob", 5, "CONC-010 13 m3 rev 13 base 1").trim_end()
  outcome = bill_for(input)
  expect outcome.stdout == """
    Bill of quantities: 1 item, 0 conflicts, 1 not used

    Trade CONC
      CONC-010  12.500  m3  rev 1, from ann@site.example (email 1, 2027-01-04)
      Total     12.500  m3

    Not used
      The whole email, from bob@site.example (email 2, 2027-01-05)
        Reason: it can't be read: the mailbox ends in the middle of a line.

    """
  expect outcome.exit_code == 1
}

test "if a mailbox is cut in the middle of an email's line, just that email is left out" (
  mailbox: Mailbox,
  place: u16,
) with scenarios {
  file = mbox_file(mailbox.map(email => DrawnEmail { ..email, start: :whole }))
  kept = file.first_bytes(Int(place) % file.size)

  // A cut at the end of a line may leave a sound mailbox, and so may one in a separator.
  last_line = kept.cut_last('\n').1 else kept
  if last_line.starts_with("From ") or "From ".starts_with(last_line) { return }

  outcome = bill_for(kept)
  expect outcome.exit_code == 1
  expect expect_true_figures(outcome, mailbox) == kept.count("From s") - 1
}

// Changes one byte of a valid mailbox, or truncates it there.
test "damaged input doesn't hang or crash the program" (position: u16, new_byte: u8?) {
  var input = copy site_mailbox.bytes
  index = Int(position) % input.size
  if new_byte is some(byte) { input[index] = byte } else { input.truncate(index) }
  _ = tasks.isolated(limits: tasks.Limits { cpu: :total(1s), memory: 1 << 28 }, () => {
    messages = mbox.parse(input) catch _ { [] }
    report.write(ledger_of(messages.map(message => emails.read(message, separator)))).size
  })
}
