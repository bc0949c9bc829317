// An email that's in the mailbox twice counts once. model.tests tries that on drawn mailboxes.
import server/scenarios { CommandResult }
import ./helpers/messages {
  attached, email_of, from_ann, gmail_labels, html_part, in_parts, item_line, mail, multipart,
  plain_part,
}
import ./helpers/samples { first_figure, first_line, second_figure, site_bill, site_mailbox }
import ./helpers/tool { bill_for }

test "a copy of an email equals it, and a new email with the same lines doesn't" {
  original = "{from_ann}Message-ID: <1@x>\nDate: 5 Jan 2027 09:00 +0000\n\n{item_line}\n"
  expect email_of("Received: by x\nStatus: RO\n{original}".replace("\n", "\r\n"))
    == email_of(original)
  expect email_of(original.replace("<1@x>", "<2@x>")) != email_of(original)
  expect email_of(original.replace("09:00", "09:01")) != email_of(original)
}

test "with no Message-ID, emails that differ only in what wasn't read aren't copies" {
  original = each(
    "{from_ann}{html_part}\n",
    multipart("mixed", [plain_part, attached("text/csv", "more")]),
    "Subject: From nobody\n\n{item_line}\n",
  )

  expect email_of("Status: RO\n{original}\n".replace("\n", "\r\n")) == email_of(original)
  changed = if original.contains("B-1") {
    original.replace("B-1", "B-2")
  } else {
    original.replace("A-1", "A-2")
  }

  expect email_of(changed) != email_of(original)
}

test "the bill is the same if the emails are there twice, or have CR LF" with scenarios {
  input = each(site_mailbox.repeat(2), site_mailbox.replace("\n", "\r\n"))
  expect bill_for(input) == CommandResult { stdout: site_bill }
}

test "a marked copy of an email that was used is passed over" with scenarios {
  input = mail("ann", 4, first_line)
    + mail("ann", 4, first_line, "X-Mozilla-Status: 0009\n")
    + mail("ann", 4, first_line, gmail_labels("Trash"))
    + mail("bob", 5, "CONC-010 13 m3 rev 2 base 1")
  trade = second_figure.replace("email 3, 2027-01-06", "email 4, 2027-01-05")
  expect bill_for(input)
    == CommandResult { stdout: "Bill of quantities: 1 item, 0 conflicts, 0 not used\n\n{trade}\n" }
}

test "if a marked copy comes first, it's listed, and the first unmarked one is used"
    with scenarios {
  input = mail("ann", 4, first_line, gmail_labels("Spam"))
    + mail("ann", 4, first_line, gmail_labels("Trash"))
    + mail("ann", 4, first_line).repeat(2)
  outcome = bill_for(input)
  expect outcome.stdout == """
    Bill of quantities: 1 item, 0 conflicts, 1 not used

    {first_figure.replace("email 1", "email 3")}

    Not used
      The whole email, from ann@site.example (email 1, 2027-01-04)
        Reason: it's marked as spam.

    """
  expect outcome.exit_code == 1
}

test "a marked email with other item lines isn't a copy" with scenarios {
  input = mail("ann", 4, first_line)
    + mail("ann", 4, "CONC-010 12.6 m3 rev 1 base 0", gmail_labels("Trash"))
  outcome = bill_for(input)
  expect outcome.stdout == """
    Bill of quantities: 1 item, 0 conflicts, 1 not used

    {first_figure}

    Not used
      The whole email, from ann@site.example (email 2, 2027-01-04)
        Reason: it's marked as deleted.

    """
  expect outcome.exit_code == 1
}

fn sheet_with_no_id(row: Str) -> Text {
  parts = "--b\n\nSheet attached.\n--b\nContent-Type: text/csv; name=dims.csv\n\n{row}\n--b--"
  mail("bob", 5, parts, in_parts).replace("Message-ID: <5@site.example>\n", "")
}

test "with no Message-ID, an attachment is listed again only if it has changed" with scenarios {
  input =
    mail("ann", 4, first_line) + sheet_with_no_id("slab,13").repeat(2) + sheet_with_no_id("slab,14")
  outcome = bill_for(input)
  expect outcome.stdout == """
    Bill of quantities: 1 item, 0 conflicts, 2 not used

    Trade CONC
      CONC-010  12.500  m3  rev 1, from ann@site.example (email 1, 2027-01-04)
      Total     12.500  m3

    Not used
      The attachment dims.csv, from bob@site.example (email 2, 2027-01-05)
        Reason: attachments aren't read.
      The attachment dims.csv, from bob@site.example (email 4, 2027-01-05)
        Reason: attachments aren't read.

    """
  expect outcome.exit_code == 1
}
