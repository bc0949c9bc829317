import codec
import server/scenarios { CommandResult }
import ./helpers/messages {
  email_of, expect_only_the_item_line, folder_data, from_ann, html_part, item_line,
}
import ./helpers/samples { site_bill, site_mailbox }
import ./helpers/tool { bill_for }

test "an email gives its surveyor, its day and its item lines" {
  email = email_of("{from_ann}Date: Tue, 5 Jan 2027 23:30:00 -0500\n\nHello,\n{item_line}\n")
  expect email.surveyor == "ann@site.example"
  expect email.date() == time.Date.of(2027, 1, 5)
  expect_only_the_item_line(email)
}

test "an email needs no date" {
  email = email_of("{from_ann}{each("", "Date: soon\n")}\n{item_line}\n")
  expect email.date() is none
  expect_only_the_item_line(email)
}

test "encoded text is decoded" {
  expect_only_the_item_line(
    email_of(
      from_ann + each(
        "Content-Transfer-Encoding: base64\n\n{codec.base64(item_line)}\n",
        "Content-Type: text/plain; charset=iso-8859-1\nContent-Transfer-Encoding: quoted-printable\n\nA-1=A02.=\n5 m rev 1 base 0\n",
      )
    )
  )
}

test "item lines need exactly one sender" {
  from =
    each("", "From:\n", "From: <>\n", "From: a@x, b@x\n", "From: a@x\nFrom: b@x\n", "From: <a@x\n")
  email = email_of("{from}Subject: Figures\n\n{item_line}\n")
  expect email.refusal() == :no_sender and email.flaws.is_empty()
}

fn listed(message: Str) -> List<Flaw> {
  email = email_of(message)
  if email.refusal() is some(refusal) { email.flaws + [refusal] } else { email.flaws }
}

test "with no item lines, a sender is only missed if there's no From field at all" {
  lunch = "Subject: Lunch\n\nAt one?\n"
  from = each("From:\n", "From: <>\n", "From: a@x, b@x\n", "From: a@x\nFrom: b@x\n", "From: <a@x\n")
  expect listed(from + lunch).is_empty()
  expect listed(lunch) == [:no_sender]
  expect listed(html_part) == [:html_only, :no_sender]
}

test "an email with no From field is listed just once if it's damaged or deleted" {
  expect listed("At one?\n") is [:damaged(_)]
  expect listed("X-Status: D\n\n{item_line}\n") == [:marked(:deleted)]
  expect listed("X-Status: D\n\nAt one?\n") == [:no_sender]
}

test "a mail program's own data isn't counted as an email" with scenarios {
  input = folder_data + site_mailbox
  expect bill_for(input) == CommandResult { stdout: site_bill }
}

test "an email with item lines is used even if it claims to be a mail program's own data"
    with scenarios {
  field = each("Subject: First measure", "Subject: Slab and doors")
  input = site_mailbox.replace(field, "X-IMAP: 1799000000 0000000003\n{field}")
  expect bill_for(input) == CommandResult { stdout: site_bill }
}
