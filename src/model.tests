// Compares the whole program with a plain model of the spec, which calls none of its code.
import random
import server/scenarios
import ./helpers/tool { bill_for, run, valuation_for }

// Few values, so that revisions often meet.
type Surveyor = ann | bob
type Revision = Int where 0 <= it <= 3
type Parts = Int where 0 <= it <= 99_999

table Work | code: Str | trade: Str {
  slab     | "A-1"     | "A"
  wall     | "A-2"     | "A"
  drain    | "B-1"     | "B"
}

table Unit | places: Int | scale: Int {
  m        | 3           | 1000
  t        | 3           | 1000
  hr       | 2           | 100
  nr       | 0           | 1
}

data Line { work: Work, parts: Parts, unit: Unit, revision: Revision, base: Revision }

// A surveyor may also quote a line, or give it one decimal place too many.
type Written = own(Line) | quoted(Line) | too_precise(Line)

// An email with no surveyor has no From field.
data Email { surveyor: Surveyor?, lines: List<Written>, has_spreadsheet: Bool }
  where lines.size <= 4

table Mark | field: Str                      | reason: Str {
  deleted  | "X-Status: D"                   | "deleted"
  trash    | "X-Gmail-Labels: Opened, trash" | "deleted"
  spam     | "X-Gmail-Labels: Drafts,Spam"   | "spam"
  draft    | "X-Status: T"                   | "a draft"
}

// `repeats` picks an earlier email, to store again in place of `email`.
data Drawn { email: Email, repeats: u8?, mark: Mark? }
type Mailbox = List<Drawn> where it.size <= 10

// Copies have the same `id`.
data Stored { id: Int, email: Email, mark: Mark? }

fn store(mailbox: Mailbox) -> List<Stored> {
  var stored = List<Stored>()
  for at, drawn in mailbox {
    next = if at > 0 and drawn.repeats is some(pick) {
      Stored { ..stored[Int(pick) % at], mark: drawn.mark }
    } else {
      Stored { id: at, email: drawn.email, mark: drawn.mark }
    }

    stored.push(next)
  }

  stored
}

data Sent { line: Line, from: Text }

fn decimal(parts: Int, unit: Unit) -> Text {
  if unit == :nr { return "{parts}" }
  "{parts / unit.scale}.{(parts % unit.scale).zero_pad(unit.places)}"
}

fn Line.amount(self) -> Text { "{decimal(@parts, @unit)} {@unit.name}" }

fn Line.written(self) -> Text { "{@work.code} {@amount()} rev {@revision} base {@base}" }

fn Written.text(self) -> Text {
  match self {
    :own(line) => line.written()
    :quoted(line) => "> {line.written()}"
    :too_precise(line) => {
      extra_place = if line.unit == :nr { ".5" } else { "5" }
      line.written().replace(" {line.unit.name} ", "{extra_place} {line.unit.name} ")
    }
  }
}

fn Sent.described(self) -> Text { "{@line.amount()} at rev {@line.revision}, from {@from}" }

fn mbox_file(mailbox: [Stored]) -> Text {
  var file = ""
  for stored in mailbox {
    email = stored.email
    file.add("From x Mon Jan  4 09:00:00 2027\nMessage-ID: <{stored.id}@x>\n")
    if email.surveyor is some(surveyor) { file.add("From: {surveyor.name}\n") }
    if stored.mark is some(mark) { file.add("{mark.field}\n") }
    if email.has_spreadsheet {
      file.add("Content-Type: multipart/mixed; boundary=b\n\n--b\n")
    }

    file.add("\nToday's figures:\n")
    for line in email.lines { file.add("{line.text()}\n") }
    if email.has_spreadsheet {
      file.add("--b\nContent-Type: application/vnd.ms-excel; name=rest.xls\n\nMore\n--b--\n")
    }

    file.add("\n")
  }

  file
}

fn latest(accepted: [Sent], work: Work) -> Sent? {
  accepted.filter(sent => sent.line.work == work).last()
}

fn trade_lines(trade: Str, accepted: [Sent]) -> List<Text> {
  current = Work.all.filter(work => work.trade == trade).filter_map(work => latest(accepted, work))
  if current.is_empty() { return [] }

  var lines: List<Text> = ["Trade {trade}"]
  for sent in current {
    line = sent.line
    lines.push("{line.work.code} {line.amount()} rev {line.revision}, from {sent.from}")
    history = accepted.filter(other => other.line.work == line.work).reversed()
    for earlier in history[1..] { lines.push("was {earlier.described()}") }
  }

  for unit in Unit.all {
    parts = current.filter(sent => sent.line.unit == unit).map(sent => Int(sent.line.parts))
    if not parts.is_empty() { lines.push("Total {decimal(parts.sum(), unit)} {unit.name}") }
  }

  lines
}

// `accepted_before` is how many lines had been accepted by then, for any item.
data Conflict { sent: Sent, standing: Sent?, email_number: Int, accepted_before: Size }

data Outcome {
  accepted: List<Sent>,
  conflicts: List<Conflict>,
  refused: List<(Text, Text)>,
  last_email: Int,
}

fn apply(mailbox: [Stored]) -> Outcome {
  var accepted = List<Sent>(), conflicts = List<Conflict>(), refused = List<(Text, Text)>()
  var seen = List<Line>(), last_email = 0
  for at, stored in mailbox {
    email = stored.email
    copies = mailbox[..at].filter(other => other.id == stored.id)
    is_first_to_use = not email.lines.is_empty()
      and stored.mark is none
      and copies.all(other => other.mark is not none)
    if not copies.is_empty() and not is_first_to_use { continue }
    last_email = at + 1

    name = if email.surveyor is some(surveyor) { surveyor.name } else { "unknown sender" }
    from = "{name} (email {at + 1})"
    if email.has_spreadsheet {
      refused.push(("The attachment rest.xls, from {from}", "attachments aren't read"))
    }

    if stored.mark is some(mark) and not email.lines.is_empty() {
      refused.push(("The whole email, from {from}", "it's marked as {mark.reason}"))
      continue
    }

    if email.surveyor is none {
      refused.push(("The whole email, from {from}", "its From field should have one address"))
      continue
    }

    for written in email.lines {
      (:own(line) | :quoted(line)) = written else {
        refused.push(
          ("{written.text()}, from {from}", "the quantity is finer than the unit's smallest part")
        )
        continue
      }

      is_new = not seen.has(line)
      seen.push(line)
      what = "{line.written()}, from {from}"
      if written is :quoted(_) {
        if is_new {
          refused.push((what, "it's quoted or forwarded, and no earlier email has it"))
        }

        continue
      }

      sent = Sent { line, from }
      standing = latest(accepted, line.work)
      if line.base != (standing?.line.revision else 0) {
        conflicts.push(Conflict {
          sent,
          standing,
          email_number: at + 1,
          accepted_before: accepted.size,
        })
      } else if line.revision > line.base {
        accepted.push(sent)
      } else {
        refused.push((what, "rev should be higher than base"))
      }
    }
  }

  Outcome { accepted, conflicts, refused, last_email }
}

// Returns the report's lines without their spacing, and the exit code.
fn expected(mailbox: [Stored]) -> (List<Text>, Int) {
  Outcome { accepted, conflicts, refused, .. } = apply(mailbox)
  items = Work.all.count(work => latest(accepted, work) is not none).with_noun("item", "items")
  var lines: List<Text> = [
    "Bill of quantities: {items}, {conflicts.size.with_noun("conflict", "conflicts")}, {refused.size} not used",
  ]

  lines += trade_lines("A", accepted) + trade_lines("B", accepted)
  if not conflicts.is_empty() { lines.push("Conflicts") }
  for Conflict { sent, standing, .. } in conflicts {
    lines.push("{sent.line.written()}, from {sent.from}")
    lines.push(match standing {
      some(then) => "The figure then was {then.described()}."
      none => "The item had no figure yet, so only base 0 would have matched."
    })

    if latest(accepted, sent.line.work) is some(now) and standing != now {
      lines.push("The figure now is {now.described()}.")
    }
  }

  if not refused.is_empty() { lines.push("Not used") }
  for (what, why) in refused {
    lines.push(what)
    lines.push("Reason: {why}.")
  }

  (lines, if refused.is_empty() { 0 } else { 1 })
}

// With every email in use, revisions meet more often.
fn all_in_use(drawn: Mailbox) -> Mailbox {
  drawn.map(next => Drawn {
    email: Email { ..next.email, surveyor: next.email.surveyor else :ann },
    repeats: none,
    mark: none,
  })
}

test "the report matches the model, for a mailbox and for two copies of it" (drawn: Mailbox)
    with scenarios {
  mailbox = store(each(drawn, all_in_use(drawn)))
  (lines, exit_code) = expected(mailbox)
  once = bill_for(mbox_file(mailbox))
  printed =
    once.stdout.lines().filter(line => line != "").map(line => line.words().list().join(" "))
  expect printed == lines
  expect once.exit_code == exit_code
  expect bill_for(mbox_file(mailbox).repeat(2)) == once
}

test "marked copies at the end of the mailbox change nothing" (
  drawn: Mailbox,
  mark: Mark,
  has_ids: Bool,
) with scenarios {
  mailbox = store(drawn)
  marked = mailbox.map(stored => Stored { ..stored, mark })
  id_field = if has_ids { "Message-ID" } else { "X-Other" }
  expect bill_for(mbox_file(mailbox + marked).replace("Message-ID", id_field))
    == bill_for(mbox_file(mailbox).replace("Message-ID", id_field))
}

test "--until gives the report on a mailbox that ends there" (drawn: Mailbox, pick: u8)
    with scenarios {
  mailbox = store(drawn)
  until = Int(pick) % (mailbox.size + 1)
  expect run("--until {until}", input: mbox_file(mailbox)) == bill_for(mbox_file(mailbox[..until]))
}

// Drawn mailboxes are mostly short, and seldom revise an item. This one has eight emails, and half
// of its lines are on the right base. With one unit, an item often has several open conflicts.
fn busy(seed: u64, units: [Unit]) -> List<Stored> {
  var rng = random.new(seed), mailbox = List<Stored>()
  for id in 0..8 {
    mailbox.push(Stored {
      id,
      email: Email { surveyor: :ann, lines: [], has_spreadsheet: false },
      mark: none,
    })

    for _ in 0..=rng.below(2) {
      work = Work.all[rng.below(3)]
      right_base = latest(apply(mailbox).accepted, work)?.line.revision else 0
      base = if rng.below(2) == 0 { right_base } else { rng.below(4) }
      parts = rng.below(2000) * 25
      unit = units[rng.below(units.size)]
      mailbox[id].email.lines.push(:own(Line {
        work,
        parts,
        unit,
        revision: min(base + 1, 3),
        base,
      }))
    }
  }

  mailbox
}

type Pennies = Int where 0 <= it <= 20_000

// Each kind of work has its own rate in each unit, apart from the one that's `missing`.
data Rates { pennies: Pennies, missing: Unit? }

fn Rates.of(self, work: Work, unit: Unit) -> Int? {
  if unit == @missing { none } else { @pennies + 5 * Int(work) + 50 * Int(unit) }
}

fn pounds(pennies: Int) -> Text {
  sign = if pennies < 0 { "-" } else { "" }
  "{sign}{pennies.abs() / 100}.{(pennies.abs() % 100).zero_pad(2)}"
}

fn Rates.file(self) -> Text {
  var file = "Code,Description,Unit,Rate\n"
  for work in Work.all {
    for unit in Unit.all {
      rate = @of(work, unit) else continue
      file.add("{work.code},{work.name},{unit.name},{pounds(rate)}\n")
    }
  }

  file
}

fn amounts(previous: Int, current: Int) -> Text {
  "{pounds(previous)},{pounds(current)},{pounds(current - previous)}"
}

fn open_conflicts(work: Work, outcome: Outcome) -> List<Conflict> {
  outcome.conflicts.filter(
    conflict => conflict.sent.line.work == work
      and not outcome.accepted[conflict.accepted_before..].any(
        later => later.line.work == work and later.line.revision > conflict.sent.line.base
      )
  )
}

fn remeasure_note(work: Work, outcome: Outcome) -> Text? {
  earliest = try open_conflicts(work, outcome).first()
  "re-measure (email {earliest.email_number})"
}

// Returns the lowest of `parts` and the quantities of the item's open conflicts in that unit.
fn lowest(parts: Int, work: Work, unit: Unit, outcome: Outcome) -> Int {
  in_unit = open_conflicts(work, outcome).filter(conflict => conflict.sent.line.unit == unit)
  min(parts, in_unit.map(conflict => Int(conflict.sent.line.parts)).min() else parts)
}

table Kind   | option: Str     | note: Str {
  ordinary   | ""              | ""
  undisputed | " --undisputed" | "; undisputed only"
}

// Returns the unit and the two quantities of each of the item's rows.
fn rows(before: Line?, now: Line?) -> List<(Unit, Int, Int)> {
  match (before, now) {
    (_, none) => []
    (none, some(new)) => [(new.unit, 0, new.parts)]
    (some(was), some(new)) if was.unit == new.unit => [(new.unit, was.parts, new.parts)]
    (some(was), some(new)) => [(was.unit, was.parts, 0), (new.unit, 0, new.parts)]
  }
}

// Returns the valuation's lines below the first, and the exit code.
fn expected_valuation(
  mailbox: [Stored],
  rates: Rates,
  kind: Kind,
  since: Int,
  until: Int,
) -> (Text, Int) {
  before = apply(mailbox[..since])
  now = apply(mailbox[..until])
  var lines = List<Text>(), job = (0, 0), no_rate = 0
  for trade in ["A", "B"] {
    var total = (0, 0)
    lines_above = lines.size
    for work in Work.all.filter(work => work.trade == trade) {
      remeasure = remeasure_note(work, now)
      item_rows = rows(latest(before.accepted, work)?.line, latest(now.accepted, work)?.line)
      if item_rows.is_empty() and remeasure is some(note) {
        lines.push("{work.code},,,,,,,,,{note}")
      }

      for at, (unit, previous, current) in item_rows {
        note = if at + 1 == item_rows.size { remeasure else "" } else { "" }
        figures = "{decimal(previous, unit)},{decimal(current, unit)}"
        rate = rates.of(work, unit) else {
          gap = if note == "" { "" } else { "; " }
          lines.push("{work.code},,{unit.name},,{figures},,,,no rate{gap}{note}")
          no_rate += 1
          continue
        }

        paid = if kind == :undisputed { lowest(previous, work, unit, before) } else { previous }
        due = if kind == :undisputed { lowest(current, work, unit, now) } else { current }
        priced_at = if due < current { "; priced at {decimal(due, unit)}" } else { "" }
        was = (2 * paid * rate + unit.scale) / (2 * unit.scale)
        amount = (2 * due * rate + unit.scale) / (2 * unit.scale)
        total = (total.0 + was, total.1 + amount)
        priced = "{work.code},{work.name},{unit.name},{pounds(rate)}"
        lines.push("{priced},{figures},{amounts(was, amount)},{note}{priced_at}")
      }
    }

    if lines.size > lines_above {
      lines.push("Total {trade},,,,,,{amounts(total.0, total.1)},")
    }

    job = (job.0 + total.0, job.1 + total.1)
  }

  counts = "{now.refused.size} not used; {no_rate} with no rate"
  lines.push(
    "Total,,,,,,{amounts(job.0, job.1)},since email {since}; until email {until}; {counts}{kind.note}"
  )
  (lines.join("\n") + "\n", if now.refused.is_empty() and no_rate == 0 { 0 } else { 1 })
}

fn below_first_line(text: Str) -> Str? { text.cut('\n').1 }

test "a valuation matches the model, whatever mail comes after --until" (
  drawn: Mailbox,
  seed: u64,
  rates: Rates,
  picks: (u8, u8),
) with scenarios {
  mailbox = each(store(drawn), busy(seed, Unit.all), busy(seed, [:m]))
  until = mailbox.size - Int(picks.0) % (mailbox.size + 1)
  since = Int(picks.1) % (until + 1)
  kind = each(Kind.all)
  (rows_text, exit_code) = expected_valuation(mailbox, rates, kind, since, until)
  options = "--since {since} --until {until}{kind.option}"
  at_the_time = valuation_for(options, mbox_file(mailbox[..until]), rates.file())
  expect below_first_line(at_the_time.stdout) == rows_text and at_the_time.exit_code == exit_code
  expect valuation_for(options, mbox_file(mailbox), rates.file()) == at_the_time
}

test "with no cut-offs, a valuation matches the model whatever copies are at the end" (
  drawn: Mailbox,
  rates: Rates,
  mark: Mark,
) with scenarios {
  mailbox = store(drawn)
  marked = mailbox.map(stored => Stored { ..stored, mark })
  kind = each(Kind.all)
  (rows_text, exit_code) = expected_valuation(mailbox, rates, kind, 0, apply(mailbox).last_email)
  once = valuation_for(kind.option, mbox_file(mailbox), rates.file())
  expect below_first_line(once.stdout) == rows_text and once.exit_code == exit_code
  expect valuation_for(kind.option, mbox_file(mailbox + marked + mailbox), rates.file()) == once
}

// Adds a column's pennies to `sums`, by the code or the total that begins each row.
fn add_column(edit sums: Map<Text, Int>, valuation: Str, column: Size) {
  for line in valuation.lines()[1..] {
    fields = line.split(',').list()
    if fields[column] == "" { continue }
    pennies = fields[column].replace(".", "").to_int() else panic("that's money")
    sums.get_or_insert(fields[0], 0) += pennies
  }
}

test "the printed changes of back-to-back valuations add up to the last one's amounts" (
  seed: u64,
  rates: Rates,
  picks: (u8, u8),
) with scenarios {
  mailbox = each(busy(seed, Unit.all), busy(seed, [:m]))
  kind = each(Kind.all)
  cut_offs =
    [0, Int(picks.0) % (mailbox.size + 1), Int(picks.1) % (mailbox.size + 1), mailbox.size].sorted()
  var changes = Map<Text, Int>()
  for at in 1..cut_offs.size {
    options = "--since {cut_offs[at - 1]} --until {cut_offs[at]}{kind.option}"
    valuation = valuation_for(options, mbox_file(mailbox), rates.file()).stdout
    var latest_amounts = Map<Text, Int>()
    add_column(edit changes, valuation, 8)
    add_column(edit latest_amounts, valuation, 7)
    expect changes.all((name, change) => change == (latest_amounts.get(name) else 0))
  }
}
