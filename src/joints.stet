// Finds where two emails have run together, as when delivery stops in the middle of a line and
// another email is added. It looks at the bytes as they're stored, since the joint may be anywhere.
import extra/mime { Part }
import ./separators { Form, Missed }

// Any field may have a From field below it, so one like "Subject: From 10:30 on 4 Jan 2027" has to
// be told from a joint. `usual_form` is that of the separator that began the email.
fn may_be_own_words(missed: Missed, usual_form: Form?, sender_count: Size) -> Bool {
  // Postfix keeps a separator that it was sent in this field.
  if missed.before == "X-Mailbox-Line: " { return true }

  missed.form is :loose_date | :no_date
    and missed.form != usual_form
    and not missed.is_mid_word()
    and sender_count == 1
}

// Whether there's a joint in the message's header, or in the `separator` above it.
pub fn is_in_header(separator: Str, message: [u8]) -> Bool {
  headers = mime.Headers.parse(message)
  found = separators.find_missed(concat([separator.trim_prefix("From "), "\n", headers.raw]))
  if found.is_empty() { return false }

  usual_form = separators.form_of(separator)
  sender_count = headers.get_all("from").size
  not found.all(missed => may_be_own_words(missed, usual_form, sender_count))
}

fn declares_boundary(text: [u8], boundary: [u8]) -> Bool {
  lowered = text.utf8_lossy().lower_ascii()
  lowered.split_text("boundary=").list()[1..].any(rest => {
    value = if rest.strip_prefix("\"") is some(quoted) {
      quoted.cut('"').0
    } else {
      rest[..rest.bytes.find_in(ascii_set("; \t\r\n")) else rest.size]
    }

    boundary.equals_no_case_ascii(value)
  })
}

// An email that's properly attached may have a separator too. But after a joint, the boundary that
// seems to end the attachment is really the second email's, so that email declares it. (If it has
// none or another, the first email is never closed, and the MIME reader says so.)
fn is_in_attachment(attachment: Part, message: Part) -> Bool {
  inside = separators.find_missed(attachment.body)
  first = inside.first() else return false
  line_below = message.body[attachment.end - message.body_start..].trim_start().cut('\n').0
  match line_below.trim_end().strip_prefix("--") {
    some(boundary) => declares_boundary(attachment.body[first.end..], boundary)
    none => inside.any(missed => not missed.begins_line())  // The file is the whole email.
  }
}

pub fn is_in_body(message: Part, attachments: [Part]) -> Bool {
  offsets = separators.find_missed(message.body).map(missed => message.body_start + missed.end)
  if offsets.is_empty() { return false }
  offsets.any(at => not attachments.any(file => file.body_start <= at < file.end))
    or attachments.any(file => is_in_attachment(file, message))
}
