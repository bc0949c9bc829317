// The inductions behind harms.stet.
part of harms

spec fn were_sent(entries: [Entry], mailbox: [Email]) -> Bool {
  every entry in entries {
    if entry.content is :line(line) { was_sent(line, entry.source, mailbox) }
  }
}

proof fn entries_were_sent(mailbox: [Email]) {
  claim were_sent(rules.entries_in(mailbox), mailbox)

  if mailbox.last() is some(email) { entries_were_sent(mailbox[..mailbox.size - 1]) }
}

proof fn history_is_genuine(entries: [Entry], mailbox: [Email], code: Code) {
  require were_sent(entries, mailbox)
  claim every figure in rules.history(entries, code) { is_genuine(figure, mailbox) }

  if entries.size > 0 {
    history_is_genuine(entries[..entries.size - 1], mailbox, code)
  }
}

proof fn conflicts_are_genuine(entries: [Entry], mailbox: [Email]) {
  require were_sent(entries, mailbox)
  claim every conflict in rules.conflicts(entries) {
    is_genuine(conflict.rejected, mailbox)
      and if conflict.standing is some(figure) { is_genuine(figure, mailbox) }
  }

  if entries.last() is some(entry) {
    earlier = entries[..entries.size - 1]
    conflicts_are_genuine(earlier, mailbox)
    if rules.figure_in(entry) is some(figure) {
      history_is_genuine(earlier, mailbox, figure.measurement.code)
    }
  }
}

proof fn content_has_an_entry(mailbox: [Email], email: Email, content: Content) {
  require mailbox.has(email), has_content(email, content), mailbox.size <= Int.max_value()
  claim any entry in rules.entries_in(mailbox) {
    entry.content == content and entry.source.surveyor == email.surveyor
  }

  earlier = mailbox[..mailbox.size - 1]
  if earlier.has(email) {
    content_has_an_entry(earlier, email, content)
  } else if email.mark is not none
      and earlier.first_where(other => rules.is_copy(email, other)) is some(other) {
    content_has_an_entry(earlier, other, content)
  }
}

proof fn first_copy_is_listed(mailbox: [Email], email: Email) {
  require any other in mailbox { rules.is_copy(email, other) }
  require mailbox.size <= Int.max_value()
  claim any at in 0..mailbox.size {
    rules.is_copy(email, mailbox[at])
      and (is_usable(mailbox[at])
        or is_listed_whole(at + 1, rules.unused(rules.entries_in(mailbox))))
  }

  earlier = mailbox[..mailbox.size - 1]
  if earlier.any(other => rules.is_copy(email, other)) {
    first_copy_is_listed(earlier, email)
    lists_only_grow(rules.entries_in(mailbox), rules.entries_in(earlier).size)
  }
}

proof fn answers_only_grow(entries: [Entry], count: Int, code: Code) {
  require 0 <= count <= entries.size
  claim rules.history(entries[..count], code).is_prefix_of(rules.history(entries, code))
  claim revision_of(rules.history(entries, code).last())
    >= revision_of(rules.history(entries[..count], code).last())

  if count < entries.size { answers_only_grow(entries[..entries.size - 1], count, code) }
}

proof fn lists_only_grow(entries: [Entry], count: Int) {
  require 0 <= count <= entries.size
  claim rules.conflicts(entries[..count]).is_prefix_of(rules.conflicts(entries))
  claim rules.unused(entries[..count]).is_prefix_of(rules.unused(entries))

  if count < entries.size { lists_only_grow(entries[..entries.size - 1], count) }
}

proof fn entry_is_reported(ledger: Ledger, at: Int) {
  require 0 <= at < ledger.entries.size
  claim is_reported(ledger.entries[at].content, ledger.entries[at].source, ledger)

  // It's reported as it arrives, and nothing that comes later takes that back.
  lists_only_grow(ledger.entries, at + 1)
  if rules.figure_in(ledger.entries[at]) is some(figure) {
    answers_only_grow(ledger.entries, at + 1, figure.measurement.code)
  }
}

proof fn entries_only_grow(mailbox: [Email], more: [Email]) {
  claim rules.entries_in(mailbox).is_prefix_of(rules.entries_in(mailbox + more))

  if more.size > 0 { entries_only_grow(mailbox, more[..more.size - 1]) }
}
