// What must never happen to the people who rely on the bill. These claims speak only of the mailbox
// and of what's reported, so they'd catch a mistake that the code and rules.stet had in common.
part proofs/harms

import ./bills { Figure, Measurement, Source, revision_of }
import ./codes { Code }
import ./emails { Email }
import ./item_lines { ItemLine }
import ./ledgers { Ledger, Reason, Unused }
import ./marks { Mark }
import ./rules { Content, Entry }

spec fn is_usable(email: Email) -> Bool { email.mark is none and not email.lacks_sender }

// Whether `source` names the sender of the email at its place, which is usable and has `line`.
spec fn was_sent(line: ItemLine, source: Source, mailbox: [Email]) -> Bool {
  email = mailbox.get(source.email_number - 1) else return false
  source.surveyor == email.surveyor and has_content(email, :line(line))
}

spec fn has_content(email: Email, content: Content) -> Bool {
  match content {
    :flaw(flaw) => email.flaws.has(flaw)
    :line(line) => email.lines.has(line) and is_usable(email)
  }
}

spec fn is_genuine(figure: Figure, mailbox: [Email]) -> Bool {
  own_line = ItemLine { reading: :valid(figure.measurement), is_quoted: false }
  was_sent(own_line, figure.source, mailbox)
}

// Nobody is named for a figure that they didn't write, or that's from a marked email, in the bill
// or on either side of a conflict.
pub proof fn no_figure_is_made_up(ledger: Ledger, mailbox: [Email], code: Code) {
  require ledger.has_read(mailbox)
  claim every figure in ledger.bill.history_of(code) { is_genuine(figure, mailbox) }
  claim every conflict in ledger.bill.conflicts {
    is_genuine(conflict.rejected, mailbox)
      and if conflict.standing is some(figure) { is_genuine(figure, mailbox) }
  }

  entries_were_sent(mailbox)
  history_is_genuine(ledger.entries, mailbox, code)
  conflicts_are_genuine(ledger.entries, mailbox)
}

spec fn is_reported(content: Content, source: Source, ledger: Ledger) -> Bool {
  match content {
    :flaw(flaw) => ledger.unused.has(Unused { source, reason: :flawed_email(flaw) })
    :line(line) if line.is_quoted => true
    :line(ItemLine { reading: :mistyped(text, mistake), .. }) =>
      ledger.unused.has(Unused { source, reason: :mistyped(text, mistake) })
    :line(ItemLine { reading: :valid(measurement), .. }) => ledger.bill.history_of(measurement.code)
        .has(Figure { measurement, source })
      or ledger.bill.conflicts.any(conflict => conflict.rejected == Figure { measurement, source })
      or ledger.unused.has(Unused { source, reason: :not_newer(measurement) })
  }
}

// Each flaw, and each line that a sender wrote in a usable email, is reported in that sender's
// name.
pub proof fn nothing_goes_missing(
  ledger: Ledger,
  mailbox: [Email],
  email: Email,
  content: Content,
) {
  require ledger.has_read(mailbox), mailbox.has(email), has_content(email, content)
  claim any entry in ledger.entries {
    entry.source.surveyor == email.surveyor and is_reported(content, entry.source, ledger)
  }

  content_has_an_entry(mailbox, email, content)
  prove every at in 0..ledger.entries.size {
    is_reported(ledger.entries[at].content, ledger.entries[at].source, ledger)
  } by {
    entry_is_reported(ledger, at)
  }
}

spec fn is_listed_whole(email_number: Int, unused: [Unused]) -> Bool {
  any entry in unused {
    entry.source.email_number == email_number
      and entry.reason is :flawed_email(:marked(_) | :no_sender)
  }
}

// Any other email is listed whole, or else a copy of it is listed whole or is usable.
pub proof fn no_email_is_left_out_in_silence(ledger: Ledger, mailbox: [Email], email: Email) {
  require ledger.has_read(mailbox), mailbox.has(email)
  claim any at in 0..mailbox.size {
    Email { ..mailbox[at], mark: email.mark } == email
      and (is_usable(mailbox[at]) or is_listed_whole(at + 1, ledger.unused))
  }

  first_copy_is_listed(mailbox, email)
}

// This is ordinary code only because a spec function can't rely on a call that edits the ledger.
fn after_second_reading(ledger: Ledger, mailbox: [Email]) -> Ledger {
  claim if ledger.has_read(mailbox) { identical(result, ledger) }

  var after = ledger
  for at, email in mailbox { after.add(email, mailbox.size + at + 1) }

  after
}

// Going through a mailbox a second time changes nothing.
pub proof fn a_second_reading_changes_nothing(ledger: Ledger, mailbox: [Email]) {
  require ledger.has_read(mailbox)
  claim identical(after_second_reading(ledger, mailbox), ledger)
}

// Throwing away a second copy of an email changes no figure, and adds no warning.
pub proof fn a_marked_copy_changes_nothing(
  before: Ledger,
  after: Ledger,
  mailbox: [Email],
  email: Email,
  mark: Mark,
  code: Code,
) {
  require mailbox.has(email)
  require before.has_read(mailbox), after.has_read(mailbox + [Email { ..email, mark }])
  claim after.bill.history_of(code) == before.bill.history_of(code)
  claim after.bill.conflicts == before.bill.conflicts and after.unused == before.unused
}

// A line is only put aside for its revision number if that isn't higher than its own base.
pub proof fn no_higher_revision_is_put_aside(ledger: Ledger) {
  claim every unused in ledger.unused {
    if unused.reason is :not_newer(measurement) { measurement.revision <= measurement.base }
  }
}

// More mail never takes an item back to an earlier revision, or rewrites what has been reported.
pub proof fn more_mail_only_adds(
  before: Ledger,
  after: Ledger,
  mailbox: [Email],
  more: [Email],
  code: Code,
) {
  require before.has_read(mailbox), after.has_read(mailbox + more)
  claim revision_of(after.bill.history_of(code).last())
    >= revision_of(before.bill.history_of(code).last())
  claim before.bill.history_of(code).is_prefix_of(after.bill.history_of(code))
  claim before.bill.conflicts.is_prefix_of(after.bill.conflicts)
  claim before.unused.is_prefix_of(after.unused)

  entries_only_grow(mailbox, more)
  answers_only_grow(after.entries, before.entries.size, code)
  lists_only_grow(after.entries, before.entries.size)
}
