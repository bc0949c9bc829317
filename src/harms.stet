// What must never happen to the people who rely on the bill. These claims speak only of the mailbox
// and of what's reported, so they'd catch a mistake that the code and rules.stet had in common.
part proofs/harms

import ./bills { Figure, Measurement, Source, revision_of }
import ./codes { Code }
import ./emails { Email }
import ./item_lines { ItemLine }
import ./ledgers { Ledger, Reason, Unused }
import ./rules { Content, Entry }

// Whether `source` names the sender of the email at its place, and that email has `content`.
spec fn was_sent(content: Content, source: Source, mailbox: [Email]) -> Bool {
  email = mailbox.get(source.email_number - 1) else return false
  source.surveyor == email.surveyor and has_content(email, content)
}

spec fn has_content(email: Email, content: Content) -> Bool {
  match content {
    :flaw(flaw) => email.flaws.has(flaw)
    :line(line) => email.lines.has(line)
  }
}

spec fn is_genuine(figure: Figure, mailbox: [Email]) -> Bool {
  own_line = ItemLine { reading: :valid(figure.measurement), is_quoted: false }
  was_sent(:line(own_line), figure.source, mailbox)
}

// Nobody is named for a figure that they didn't write, in the bill or on either side of a conflict.
pub proof fn no_figure_is_made_up(ledger: Ledger, mailbox: [Email], code: Code) {
  require ledger.has_read(mailbox)
  claim every figure in ledger.bill.history_of(code) { is_genuine(figure, mailbox) }
  claim every conflict in ledger.bill.conflicts {
    is_genuine(conflict.rejected, mailbox)
      and if conflict.standing is some(figure) { is_genuine(figure, mailbox) }
  }

  entries_were_sent(mailbox)
  history_is_genuine(ledger.entries, mailbox, code)
  conflicts_are_genuine(ledger.entries, mailbox)
}

spec fn is_reported(content: Content, source: Source, ledger: Ledger) -> Bool {
  match content {
    :flaw(flaw) => ledger.unused.has(Unused { source, reason: :flawed_email(flaw) })
    :line(line) if line.is_quoted => true
    :line(ItemLine { reading: :mistyped(text, mistake), .. }) =>
      ledger.unused.has(Unused { source, reason: :mistyped(text, mistake) })
    :line(ItemLine { reading: :valid(measurement), .. }) => ledger.bill.history_of(measurement.code)
        .has(Figure { measurement, source })
      or ledger.bill.conflicts.any(conflict => conflict.rejected == Figure { measurement, source })
      or ledger.unused.has(Unused { source, reason: :not_newer(measurement) })
  }
}

// Each flaw, and each line that a sender wrote, is reported in that sender's name.
pub proof fn nothing_goes_missing(
  ledger: Ledger,
  mailbox: [Email],
  email: Email,
  content: Content,
) {
  require ledger.has_read(mailbox), mailbox.has(email), has_content(email, content)
  claim any entry in ledger.entries {
    entry.source.surveyor == email.surveyor and is_reported(content, entry.source, ledger)
  }

  content_has_an_entry(mailbox, email, content)
  prove every at in 0..ledger.entries.size {
    is_reported(ledger.entries[at].content, ledger.entries[at].source, ledger)
  } by {
    entry_is_reported(ledger, at)
  }
}

// A line is only put aside for its revision number if that isn't higher than its own base.
pub proof fn no_higher_revision_is_put_aside(ledger: Ledger) {
  claim every unused in ledger.unused {
    if unused.reason is :not_newer(measurement) { measurement.revision <= measurement.base }
  }
}

// More mail never takes an item back to an earlier revision, or rewrites what has been reported.
pub proof fn more_mail_only_adds(
  before: Ledger,
  after: Ledger,
  mailbox: [Email],
  more: [Email],
  code: Code,
) {
  require before.has_read(mailbox), after.has_read(mailbox + more)
  claim revision_of(after.bill.history_of(code).last())
    >= revision_of(before.bill.history_of(code).last())
  claim before.bill.history_of(code).is_prefix_of(after.bill.history_of(code))
  claim before.bill.conflicts.is_prefix_of(after.bill.conflicts)
  claim before.unused.is_prefix_of(after.unused)

  entries_only_grow(mailbox, more)
  answers_only_grow(after.entries, before.entries.size, code)
  lists_only_grow(after.entries, before.entries.size)
}
