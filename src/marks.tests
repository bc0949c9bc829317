import server/scenarios { CommandResult }
import ./emails { Email }
import ./helpers/messages {
  attached, email_of, from_ann, gmail_labels, html_part, item_line, mail, multipart, plain_part,
}
import ./helpers/samples { first_figure, first_line, second_figure }
import ./helpers/tool { bill_for }

fn mark_of(header: Str) -> Mark? {
  var message = mbox.Message { bytes: concat([header, "\n\nHello\n"]) }
  flags = message.take_flags()
  read(flags, mime.Headers.parse(message.bytes))
}

fn labeled(labels: Str) -> Mark? { mark_of("X-Gmail-Labels: {labels}") }

test "the mailbox's own flags mark a deleted email and a draft" {
  expect mark_of(each("X-Status: D", "X-Status: TD", "X-Mozilla-Status: 0009")) == :deleted
  expect mark_of("X-Status: T") == :draft
  expect mark_of(each("Status: RO", "X-Status: AF", "X-Keywords: $Junk", "Subject: Spam")) is none
}

test "a label is a mark in any case, wherever it is in the list" {
  (before, after) = (each("", "Inbox,", ",", "Inbox,\n\t"), each("", ",Opened", "  , Opened", ","))
  for label in ["Trash", "bin"] { expect labeled("{before}{label}{after}") == :deleted }
  expect labeled("{before}SPAM{after}") == :spam
  for label in ["Draft", "dRAFTS"] { expect labeled("{before}{label}{after}") == :draft }
}

test "a label has to match whole" {
  expect labeled(each("", "Site/Trash", "Bin store", "Spam;Inbox", "Drafted", "Tr ash")) is none
}

test "labels may be encoded, or in several fields" {
  expect labeled("=?UTF-8?Q?Caf=C3=A9,Trash?=") == :deleted
  expect labeled("Inbox\nx-gmail-labels: Spam") == :spam
}

test "deleted comes before spam, and spam before a draft" {
  expect labeled(each("Spam,bin", "Drafts,Trash", "Spam\nX-Status: D", "Bin\nX-Status: T"))
    == :deleted
  expect labeled(each("Draft, SPAM", "Spam\nX-Status: T")) == :spam
}

test "a deleted email isn't used" {
  email = email_of("{from_ann}{each("X-Status: D", "X-Mozilla-Status: 0009")}\n\n{item_line}\n")
  expect email.refusal() == :marked(:deleted) and email.flaws.is_empty()
}

test "a mark makes no other difference to an email, and item lines count even if it's refused" {
  original = each("", "Message-ID: <1@x>\n")
    + each(
      "{from_ann}\n{item_line}\n",
      "Subject: From nobody\n\n{item_line}\n",
      multipart("mixed", [plain_part, attached("text/csv", "more")]),
    )

  marked = each("X-Status: T\n", "X-Gmail-Labels: Spam\n") + original
  expect email_of(marked).mark is not none
  expect Email { ..email_of(marked), mark: none } == email_of(original)
  expect email_of(marked.replace("A-1", "A-2")) != email_of(marked)
}

test "with no item lines, a marked email is read as any other is" {
  original = each("{from_ann}\nAt one?\n", "{from_ann}{html_part}", "At one?\n")
  expect email_of("X-Gmail-Labels: Spam\n{original}") == email_of(original)
}

test "a figure in the Trash doesn't get in the way of the right one" with scenarios {
  input = mail("ann", 4, first_line)
    + mail("bob", 5, "CONC-010 130 m3 rev 2 base 1", gmail_labels("Trash,Opened"))
    + mail("bob", 6, "CONC-010 13 m3 rev 2 base 1", gmail_labels("Inbox"))
  outcome = bill_for(input)
  expect outcome.stdout == """
    Bill of quantities: 1 item, 0 conflicts, 1 not used

    {second_figure}

    Not used
      The whole email, from bob@site.example (email 2, 2027-01-05)
        Reason: it's marked as deleted.

    """
  expect outcome.exit_code == 1
}

test "a marked email is listed with the first reason that fits" with scenarios {
  input = mail("ann", 4, first_line)
    + mail("qs", 5, "CONC-010 14 m3 rev 2 base 1", gmail_labels("Drafts"))
    + mail("qs", 6, "CONC-020 4 m3 rev 1 base 0", "X-Status: T\n")
    + mail("cy", 7, "CONC-010 15 m3 rev 1 base 0", gmail_labels("Draft, SPAM"))
    + mail("cy", 8, "CONC-010 16 m3 rev 2 base 1", gmail_labels("Spam,bin"))
  outcome = bill_for(input)
  expect outcome.stdout == """
    Bill of quantities: 1 item, 0 conflicts, 4 not used

    {first_figure}

    Not used
      The whole email, from qs@site.example (email 2, 2027-01-05)
        Reason: it's marked as a draft.
      The whole email, from qs@site.example (email 3, 2027-01-06)
        Reason: it's marked as a draft.
      The whole email, from cy@site.example (email 4, 2027-01-07)
        Reason: it's marked as spam.
      The whole email, from cy@site.example (email 5, 2027-01-08)
        Reason: it's marked as deleted.

    """
  expect outcome.exit_code == 1
}

test "spam with no item lines keeps its number, and other labels aren't marks" with scenarios {
  input = mail("ann", 4, first_line)
    + mail("cy", 5, "Cheap scaffolding for hire.", gmail_labels("Spam"))
    + mail("bob", 6, "CONC-010 13 m3 rev 2 base 1", gmail_labels("Inbox,Site/Trash,Bin store"))
  expect bill_for(input) == CommandResult {
    stdout: "Bill of quantities: 1 item, 0 conflicts, 0 not used\n\n{second_figure}\n",
  }
}
