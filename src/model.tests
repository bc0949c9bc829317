// Compares the whole program with a plain model of the spec, which calls none of its code.
import server/scenarios { run_command }
import ./main as boq

// Few values, so that revisions often meet.
type Surveyor = ann | bob
type Revision = Int where 0 <= it <= 3
type Thousandths = Int where 0 <= it <= 99_999

table Work | code: Str | trade: Str {
  slab     | "A-1"     | "A"
  wall     | "A-2"     | "A"
  drain    | "B-1"     | "B"
}

type Unit = m | t
data Line { work: Work, parts: Thousandths, unit: Unit, revision: Revision, base: Revision }
data Email { surveyor: Surveyor, lines: List<Line> } where lines.size <= 4
type Mailbox = List<Email> where it.size <= 10

data Sent { line: Line, from: Text }

fn decimal(parts: Int) -> Text { "{parts / 1000}.{(parts % 1000).zero_pad(3)}" }

fn Line.written(self) -> Text {
  "{@work.code} {decimal(@parts)} {@unit.name} rev {@revision} base {@base}"
}

fn Sent.described(self) -> Text {
  "{decimal(@line.parts)} {@line.unit.name} at rev {@line.revision}, from {@from}"
}

fn mbox_file(mailbox: Mailbox) -> Text {
  var file = ""
  for at, email in mailbox {
    file.add(
      "From x Mon Jan  4 09:00:00 2027\nFrom: {email.surveyor.name}\nMessage-ID: <{at}@x>\n\n"
    )
    for line in email.lines { file.add("{line.written()}\n") }
    file.add("\n")
  }

  file
}

fn latest(accepted: [Sent], work: Work) -> Sent? {
  accepted.filter(sent => sent.line.work == work).last()
}

fn trade_lines(trade: Str, accepted: [Sent]) -> List<Text> {
  current = Work.all.filter(work => work.trade == trade).filter_map(work => latest(accepted, work))
  if current.is_empty() { return [] }

  var lines: List<Text> = ["Trade {trade}"]
  for sent in current {
    line = sent.line
    lines.push(
      "{line.work.code} {decimal(line.parts)} {line.unit.name} rev {line.revision}, from {sent.from}"
    )
    history = accepted.filter(other => other.line.work == line.work).reversed()
    for earlier in history[1..] { lines.push("was {earlier.described()}") }
  }

  for unit in Unit.all {
    parts = current.filter(sent => sent.line.unit == unit).map(sent => Int(sent.line.parts))
    if not parts.is_empty() { lines.push("Total {decimal(parts.sum())} {unit.name}") }
  }

  lines
}

// Returns the report's lines without their spacing, and the exit code.
fn expected(mailbox: Mailbox) -> (List<Text>, Int) {
  var accepted = List<Sent>(), conflicts = List<(Sent, Sent?)>(), refused = List<Sent>()
  for at, email in mailbox {
    for line in email.lines {
      sent = Sent { line, from: "{email.surveyor.name} (email {at + 1})" }
      standing = latest(accepted, line.work)
      if line.base != (standing?.line.revision else 0) {
        conflicts.push((sent, standing))
      } else if line.revision > line.base {
        accepted.push(sent)
      } else {
        refused.push(sent)
      }
    }
  }

  items = Work.all.count(work => latest(accepted, work) is not none).with_noun("item", "items")
  var lines: List<Text> = [
    "Bill of quantities: {items}, {conflicts.size.with_noun("conflict", "conflicts")}, {refused.size} not used",
  ]

  lines += trade_lines("A", accepted) + trade_lines("B", accepted)
  if not conflicts.is_empty() { lines.push("Conflicts") }
  for (sent, standing) in conflicts {
    lines.push("{sent.line.written()}, from {sent.from}")
    lines.push(match standing {
      some(then) => "The figure then was {then.described()}."
      none => "The item had no figure yet, so only base 0 would have matched."
    })

    if latest(accepted, sent.line.work) is some(now) and standing != now {
      lines.push("The figure now is {now.described()}.")
    }
  }

  if not refused.is_empty() { lines.push("Not used") }
  for sent in refused {
    lines.push("{sent.line.written()}, from {sent.from}")
    lines.push("Reason: rev should be higher than base.")
  }

  (lines, if refused.is_empty() { 0 } else { 1 })
}

test "the report matches the model, for a mailbox and for two copies of it" (mailbox: Mailbox)
    with scenarios {
  (lines, exit_code) = expected(mailbox)
  scenarios.run(boq.main, autostart: false, () => {
    once = run_command("", input: mbox_file(mailbox))
    printed =
      once.stdout.lines().filter(line => line != "").map(line => line.words().list().join(" "))
    expect printed == lines
    expect once.exit_code == exit_code
    expect run_command("", input: mbox_file(mailbox).repeat(2)) == once
  })
}
