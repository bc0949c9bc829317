// What a mailbox should come to, for claims to compare the ledger with. None of this is built, and
// it keeps no state: each answer is worked out afresh from all that has been sent.
import ./bills { Conflict, Figure, Source, follows, revision_of }
import ./codes { Code }
import ./emails { Email, Flaw }
import ./item_lines { ItemLine, Reading }
import ./ledgers { Reason, Unused }

pub type Content = flaw(Flaw) | line(ItemLine)

// One thing in an email that has to be accounted for.
pub data Entry { content: Content, source: Source }

pub spec fn entries_from(source: Source, flaws: [Flaw], lines: [ItemLine]) -> [Entry] {
  flaws.map(flaw => Entry { content: :flaw(flaw), source })
    + lines.map(line => Entry { content: :line(line), source })
}

// `number` is the email's place in the mailbox.
pub spec fn entries_of(email: Email, number: Int) -> [Entry] {
  email_number = Int.of(number) else return []
  source = Source { surveyor: email.surveyor, email_number, date: email.date() }
  if email.mark is some(mark) {
    return entries_from(source, email.flaws + [:marked(mark)], [])
  }

  if email.lacks_sender { return entries_from(source, email.flaws + [:no_sender], []) }
  entries_from(source, email.flaws, email.lines)
}

pub spec fn is_copy(email: Email, other: Email) -> Bool {
  Email { ..email, mark: other.mark } == other
}

// A marked email gives way to any earlier copy, but an unmarked one only to an unmarked copy.
pub spec fn is_passed_over(email: Email, earlier: [Email]) -> Bool {
  if email.mark is none { earlier.has(email) } else { earlier.any(other => is_copy(email, other)) }
}

// The number of the last email that isn't passed over, or 0.
pub spec fn last_email(mailbox: [Email]) -> Int {
  claim 0 <= result <= mailbox.size

  email = mailbox.last() else return 0
  earlier = mailbox[..mailbox.size - 1]
  if is_passed_over(email, earlier) { last_email(earlier) } else { mailbox.size }
}

// Everything in the mailbox, in order, apart from second copies of an email.
pub spec fn entries_in(mailbox: [Email]) -> [Entry] {
  email = mailbox.last() else return []
  earlier = mailbox[..mailbox.size - 1]
  entries_in(earlier)
    + if is_passed_over(email, earlier) { [] } else { entries_of(email, mailbox.size) }
}

// Only a valid line that's the sender's own offers a figure.
pub spec fn figure_in(entry: Entry) -> Figure? {
  :line(ItemLine { reading: :valid(measurement), is_quoted: false }) =
    entry.content else return none
  Figure { measurement, source: entry.source }
}

// An item's figures, oldest first. The last is the current one.
pub spec fn history(entries: [Entry], code: Code) -> [Figure] {
  entry = entries.last() else return []
  before = history(entries[..entries.size - 1], code)
  if figure_in(entry) is some(figure)
      and figure.measurement.code == code
      and follows(figure, before.last()) {
    before + [figure]
  } else {
    before
  }
}

// The conflict that `entry` causes, when it comes after `earlier`.
pub spec fn conflict_for(entry: Entry, earlier: [Entry]) -> Conflict? {
  figure = figure_in(entry) else return none
  standing = history(earlier, figure.measurement.code).last()
  if figure.measurement.base == revision_of(standing) { return none }
  Conflict { rejected: figure, standing }
}

pub spec fn conflicts(entries: [Entry]) -> [Conflict] {
  entry = entries.last() else return []
  earlier = entries[..entries.size - 1]
  conflicts(earlier) + if conflict_for(entry, earlier) is some(conflict) { [conflict] } else { [] }
}

pub spec fn mentions(entries: [Entry], reading: Reading) -> Bool {
  entries.any(entry => entry.content is :line(line) and line.reading == reading)
}

// Why `entry` is listed as not used, when it comes after `earlier`.
pub spec fn reason_for(entry: Entry, earlier: [Entry]) -> Reason? {
  match entry.content {
    :flaw(flaw) => :flawed_email(flaw)
    :line(line) if line.is_quoted => if mentions(earlier, line.reading) {
      none
    } else {
      :only_quoted(line.reading)
    }
    :line(ItemLine { reading: :mistyped(text, mistake), .. }) => :mistyped(text, mistake)
    :line(ItemLine { reading: :valid(measurement), .. }) => if conflict_for(entry, earlier) is none
        and measurement.revision <= measurement.base {
      :not_newer(measurement)
    } else {
      none
    }
  }
}

pub spec fn unused(entries: [Entry]) -> [Unused] {
  entry = entries.last() else return []
  earlier = entries[..entries.size - 1]
  unused(earlier)
    + if reason_for(entry, earlier) is some(reason) {
      [Unused { source: entry.source, reason }]
    } else {
      []
    }
}
