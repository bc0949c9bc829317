// Compares the whole program with a plain model of the spec, which calls none of its code.
import server/scenarios { run_command }
import ./main as boq

// Few values, so that revisions often meet.
type Surveyor = ann | bob
type Revision = Int where 0 <= it <= 3
type Parts = Int where 0 <= it <= 99_999

table Work | code: Str | trade: Str {
  slab     | "A-1"     | "A"
  wall     | "A-2"     | "A"
  drain    | "B-1"     | "B"
}

table Unit | places: Int | scale: Int {
  m        | 3           | 1000
  t        | 3           | 1000
  hr       | 2           | 100
  nr       | 0           | 1
}

data Line { work: Work, parts: Parts, unit: Unit, revision: Revision, base: Revision }

// A surveyor may also quote a line, or give it one decimal place too many.
type Written = own(Line) | quoted(Line) | too_precise(Line)

// An email with no surveyor has no From field.
data Email { surveyor: Surveyor?, lines: List<Written>, has_spreadsheet: Bool }
  where lines.size <= 4

table Mark | field: Str                      | reason: Str {
  deleted  | "X-Status: D"                   | "deleted"
  trash    | "X-Gmail-Labels: Opened, trash" | "deleted"
  spam     | "X-Gmail-Labels: Drafts,Spam"   | "spam"
  draft    | "X-Status: T"                   | "a draft"
}

// `repeats` picks an earlier email, to store again in place of `email`.
data Drawn { email: Email, repeats: u8?, mark: Mark? }
type Mailbox = List<Drawn> where it.size <= 10

// Copies have the same `id`.
data Stored { id: Int, email: Email, mark: Mark? }

fn store(mailbox: Mailbox) -> List<Stored> {
  var stored = List<Stored>()
  for at, drawn in mailbox {
    next = if at > 0 and drawn.repeats is some(pick) {
      Stored { ..stored[Int(pick) % at], mark: drawn.mark }
    } else {
      Stored { id: at, email: drawn.email, mark: drawn.mark }
    }

    stored.push(next)
  }

  stored
}

data Sent { line: Line, from: Text }

fn decimal(parts: Int, unit: Unit) -> Text {
  if unit == :nr { return "{parts}" }
  "{parts / unit.scale}.{(parts % unit.scale).zero_pad(unit.places)}"
}

fn Line.amount(self) -> Text { "{decimal(@parts, @unit)} {@unit.name}" }

fn Line.written(self) -> Text { "{@work.code} {@amount()} rev {@revision} base {@base}" }

fn Written.text(self) -> Text {
  match self {
    :own(line) => line.written()
    :quoted(line) => "> {line.written()}"
    :too_precise(line) => {
      extra_place = if line.unit == :nr { ".5" } else { "5" }
      line.written().replace(" {line.unit.name} ", "{extra_place} {line.unit.name} ")
    }
  }
}

fn Sent.described(self) -> Text { "{@line.amount()} at rev {@line.revision}, from {@from}" }

fn mbox_file(mailbox: [Stored]) -> Text {
  var file = ""
  for stored in mailbox {
    email = stored.email
    file.add("From x Mon Jan  4 09:00:00 2027\nMessage-ID: <{stored.id}@x>\n")
    if email.surveyor is some(surveyor) { file.add("From: {surveyor.name}\n") }
    if stored.mark is some(mark) { file.add("{mark.field}\n") }
    if email.has_spreadsheet {
      file.add("Content-Type: multipart/mixed; boundary=b\n\n--b\n")
    }

    file.add("\nToday's figures:\n")
    for line in email.lines { file.add("{line.text()}\n") }
    if email.has_spreadsheet {
      file.add("--b\nContent-Type: application/vnd.ms-excel; name=rest.xls\n\nMore\n--b--\n")
    }

    file.add("\n")
  }

  file
}

fn latest(accepted: [Sent], work: Work) -> Sent? {
  accepted.filter(sent => sent.line.work == work).last()
}

fn trade_lines(trade: Str, accepted: [Sent]) -> List<Text> {
  current = Work.all.filter(work => work.trade == trade).filter_map(work => latest(accepted, work))
  if current.is_empty() { return [] }

  var lines: List<Text> = ["Trade {trade}"]
  for sent in current {
    line = sent.line
    lines.push("{line.work.code} {line.amount()} rev {line.revision}, from {sent.from}")
    history = accepted.filter(other => other.line.work == line.work).reversed()
    for earlier in history[1..] { lines.push("was {earlier.described()}") }
  }

  for unit in Unit.all {
    parts = current.filter(sent => sent.line.unit == unit).map(sent => Int(sent.line.parts))
    if not parts.is_empty() { lines.push("Total {decimal(parts.sum(), unit)} {unit.name}") }
  }

  lines
}

// Returns the report's lines without their spacing, and the exit code.
fn expected(mailbox: [Stored]) -> (List<Text>, Int) {
  var accepted = List<Sent>(), conflicts = List<(Sent, Sent?)>(), refused = List<(Text, Text)>()
  var seen = List<Line>()
  for at, stored in mailbox {
    email = stored.email
    copies = mailbox[..at].filter(other => other.id == stored.id)
    is_first_to_use = not email.lines.is_empty()
      and stored.mark is none
      and copies.all(other => other.mark is not none)
    if not copies.is_empty() and not is_first_to_use { continue }

    name = if email.surveyor is some(surveyor) { surveyor.name } else { "unknown sender" }
    from = "{name} (email {at + 1})"
    if email.has_spreadsheet {
      refused.push(("The attachment rest.xls, from {from}", "attachments aren't read"))
    }

    if stored.mark is some(mark) and not email.lines.is_empty() {
      refused.push(("The whole email, from {from}", "it's marked as {mark.reason}"))
      continue
    }

    if email.surveyor is none {
      refused.push(("The whole email, from {from}", "its From field should have one address"))
      continue
    }

    for written in email.lines {
      (:own(line) | :quoted(line)) = written else {
        refused.push(
          ("{written.text()}, from {from}", "the quantity is finer than the unit's smallest part")
        )
        continue
      }

      is_new = not seen.has(line)
      seen.push(line)
      what = "{line.written()}, from {from}"
      if written is :quoted(_) {
        if is_new {
          refused.push((what, "it's quoted or forwarded, and no earlier email has it"))
        }

        continue
      }

      sent = Sent { line, from }
      standing = latest(accepted, line.work)
      if line.base != (standing?.line.revision else 0) {
        conflicts.push((sent, standing))
      } else if line.revision > line.base {
        accepted.push(sent)
      } else {
        refused.push((what, "rev should be higher than base"))
      }
    }
  }

  items = Work.all.count(work => latest(accepted, work) is not none).with_noun("item", "items")
  var lines: List<Text> = [
    "Bill of quantities: {items}, {conflicts.size.with_noun("conflict", "conflicts")}, {refused.size} not used",
  ]

  lines += trade_lines("A", accepted) + trade_lines("B", accepted)
  if not conflicts.is_empty() { lines.push("Conflicts") }
  for (sent, standing) in conflicts {
    lines.push("{sent.line.written()}, from {sent.from}")
    lines.push(match standing {
      some(then) => "The figure then was {then.described()}."
      none => "The item had no figure yet, so only base 0 would have matched."
    })

    if latest(accepted, sent.line.work) is some(now) and standing != now {
      lines.push("The figure now is {now.described()}.")
    }
  }

  if not refused.is_empty() { lines.push("Not used") }
  for (what, why) in refused {
    lines.push(what)
    lines.push("Reason: {why}.")
  }

  (lines, if refused.is_empty() { 0 } else { 1 })
}

test "the report matches the model, for a mailbox and for two copies of it" (drawn: Mailbox)
    with scenarios {
  // With every email in use, revisions meet more often.
  all_in_use = drawn.map(next => Drawn {
    email: Email { ..next.email, surveyor: next.email.surveyor else :ann },
    repeats: none,
    mark: none,
  })

  mailbox = store(each(drawn, all_in_use))
  (lines, exit_code) = expected(mailbox)
  scenarios.run(boq.main, autostart: false, () => {
    once = run_command("", input: mbox_file(mailbox))
    printed =
      once.stdout.lines().filter(line => line != "").map(line => line.words().list().join(" "))
    expect printed == lines
    expect once.exit_code == exit_code
    expect run_command("", input: mbox_file(mailbox).repeat(2)) == once
  })
}

test "marked copies at the end of the mailbox change nothing" (
  drawn: Mailbox,
  mark: Mark,
  has_ids: Bool,
) with scenarios {
  mailbox = store(drawn)
  marked = mailbox.map(stored => Stored { ..stored, mark })
  id_field = if has_ids { "Message-ID" } else { "X-Other" }
  scenarios.run(boq.main, autostart: false, () => {
    expect run_command("", input: mbox_file(mailbox + marked).replace("Message-ID", id_field))
      == run_command("", input: mbox_file(mailbox).replace("Message-ID", id_field))
  })
}

test "--until gives the report on a mailbox that ends there" (drawn: Mailbox, pick: u8)
    with scenarios {
  mailbox = store(drawn)
  until = Int(pick) % (mailbox.size + 1)
  scenarios.run(boq.main, autostart: false, () => {
    expect run_command("--until {until}", input: mbox_file(mailbox))
      == run_command("", input: mbox_file(mailbox[..until]))
  })
}
