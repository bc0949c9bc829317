// Applies emails to the bill in order, and lists whatever in them couldn't be used.
import ./bills { Bill, Figure, Measurement, Source }
import ./codes { Code }
import ./emails { Email, Flaw }
import ./item_lines { ItemLine, Mistake, Reading }
import ./rules { Entry }

pub type Reason =
  | flawed_email(Flaw)
  | mistyped(text: Text, Mistake)
  | only_quoted(Reading)
  | not_newer(Measurement)

pub data Unused { source: Source, reason: Reason }

pub type Ledger {
  pub readonly bill: Bill = Bill.new(),
  pub readonly unused: List<Unused> = [],
  pub readonly last_email: Int = 0,       // the number of the last one that wasn't passed over
  seen_emails: Map<Email, Bool> = Map(),  // each without its mark, and whether a copy had none
  seen_lines: Set<Reading> = Set(),
  pub readonly entries: ProofOnly<List<Entry>> = proof_only([]),  // all that it has been given
}
  claim every code: Code { @bill.history_of(code) == rules.history(@entries, code) }
  claim @bill.conflicts == rules.conflicts(@entries)
  claim @unused == rules.unused(@entries)
  claim every reading: Reading {
    @seen_lines.has(reading) == rules.mentions(@entries, reading)
  }

pub fn Ledger.new() -> Ledger { Ledger {} }

// Whether it has been given just these emails, in this order, each with its place as its number.
pub spec fn Ledger.has_read(self, mailbox: [Email]) -> Bool {
  @entries == rules.entries_in(mailbox)
    and @last_email == rules.last_email(mailbox)
    and every email: Email { @passes_over(email) == rules.is_passed_over(email, mailbox) }
}

// A second copy of an email is passed over. Otherwise it would conflict with its own figures, or
// bring in a revision that was rejected the first time for arriving before its base. But the first
// unmarked copy isn't, since the marked ones before it gave no figures.
fn Ledger.passes_over(self, email: Email) -> Bool {
  has_come_unmarked = @seen_emails.get(Email { ..email, mark: none }) else return false
  has_come_unmarked or email.mark is not none
}

fn Ledger.add_flaw(edit self, flaw: Flaw, source: Source) {
  claim @entries == old @entries + [Entry { content: :flaw(flaw), source }]

  @entries = proof_only(@entries + [Entry { content: :flaw(flaw), source }])
  @unused.push(Unused { source, reason: :flawed_email(flaw) })
}

fn Ledger.add_line(edit self, line: ItemLine, source: Source) {
  claim @entries == old @entries + [Entry { content: :line(line), source }]

  // A reply never revises an item, or causes a conflict, by quoting it.
  claim if line.is_quoted { identical(@bill, old @bill) }

  @entries = proof_only(@entries + [Entry { content: :line(line), source }])
  is_new = @seen_lines.add(line.reading)
  if line.is_quoted {
    if is_new {
      @unused.push(Unused { source, reason: :only_quoted(line.reading) })
    }

    return
  }

  match line.reading {
    :mistyped(text, mistake) => @unused.push(Unused { source, reason: :mistyped(text, mistake) })
    :valid(measurement) => match @bill.revise(Figure { measurement, source }) {
      :accepted | :conflict => {}
      :not_newer => @unused.push(Unused { source, reason: :not_newer(measurement) })
    }
  }
}

pub fn Ledger.add(edit self, email: Email, email_number: Int) {
  claim if (old self).passes_over(email) { identical(self, old self) }
  claim if email.mark is not none or email.lacks_sender { identical(@bill, old @bill) }

  // A new email's lines are all given to the rules, in order, in its own sender's name.
  claim if not (old self).passes_over(email) {
    @entries == old @entries + rules.entries_of(email, email_number) and @last_email == email_number
  }

  // Only a copy is passed over.
  claim every other: Email {
    @passes_over(other) == ((old self).passes_over(other) or rules.is_passed_over(other, [email]))
  }

  if @passes_over(email) { return }
  @seen_emails[Email { ..email, mark: none }] = email.mark is none
  @last_email = email_number

  source = Source { surveyor: email.surveyor, email_number, date: email.date() }
  for at, flaw in email.flaws {
    invariant @entries == old @entries + rules.entries_from(source, email.flaws[..at], [])

    @add_flaw(flaw, source)
  }

  if email.refusal() is some(refusal) {
    @add_flaw(refusal, source)
    return
  }

  for at, line in email.lines {
    invariant @entries == old @entries + rules.entries_from(source, email.flaws, email.lines[..at])

    @add_line(line, source)
  }
}
