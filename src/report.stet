// Writes the bill, its conflicts and whatever wasn't used as plain text.
import printf
import unicode
import ./bills { Bill, Conflict, Figure, Measurement, Source }
import ./item_lines { Reading }
import ./ledgers { Ledger, Unused }
import ./quantities
import ./trades { Trade }

fn amount(measurement: Measurement) -> Text {
  "{quantities.format(measurement.quantity, measurement.unit)} {measurement.unit.name}"
}

fn as_item_line(measurement: Measurement) -> Text {
  "{measurement.code} {amount(measurement)} rev {measurement.revision} base {measurement.base}"
}

fn sender(source: Source) -> Text {
  date = source.date.map(day => ", {day}") else ""
  "{source.surveyor} (email {source.email_number}{date})"
}

fn describe_figure(figure: Figure) -> Text {
  "{amount(figure.measurement)} at rev {figure.measurement.revision}, from {sender(figure.source)}"
}

// Only current figures go in the column of quantities, so that it adds up to the totals below it.
fn trade_section(trade: Trade) -> Text {
  var rows = List<List<Text>>()
  for item in trade.items {
    Figure { measurement, source } = item.current
    rows.push([
      "  {measurement.code}",
      quantities.format(measurement.quantity, measurement.unit),
      measurement.unit.name,
      "rev {measurement.revision}, from {sender(source)}",
    ])

    for _, figure in reverse item.superseded {
      rows.push(["", "", "", "was {describe_figure(figure)}"])
    }
  }

  for total in trade.totals {
    rows.push(["  Total", quantities.format(total.parts, total.unit), total.unit.name])
  }

  "Trade {trade.name}\n{unicode.format_table(rows, [:left, :right])}"
}

fn conflict_lines(conflict: Conflict, bill: Bill) -> List<Text> {
  Figure { measurement, source } = conflict.rejected
  var lines: List<Text> = ["{as_item_line(measurement)}, from {sender(source)}"]
  lines.push(match conflict.standing {
    some(figure) => "  The figure then was {describe_figure(figure)}."
    none => "  The item had no figure yet, so only base 0 would have matched."
  })

  if bill.items.get(measurement.code) is some(item) and conflict.standing != item.current {
    lines.push("  The figure now is {describe_figure(item.current)}.")
  }

  lines
}

fn describe_reading(reading: Reading) -> Text {
  match reading {
    :valid(measurement) => as_item_line(measurement)
    :mistyped(text, _) => text
  }
}

// Returns what wasn't used, and why.
fn describe_unused(unused: Unused) -> (Text, Text) {
  match unused.reason {
    :flawed_email(:damaged(detail)) => ("The whole email", "it can't be read: {detail}")
    :flawed_email(:html_only) => ("Text in HTML", "only plain text is read")
    :flawed_email(:attachment(name)) => ("The attachment {name}", "attachments aren't read")
    :flawed_email(:outside_text(reading)) =>
      (describe_reading(reading), "it isn't in the email's plain text")
    :flawed_email(:no_sender) => ("The whole email", "its From field should have one address")
    :flawed_email(:marked(mark)) => ("The whole email", "it's marked as {mark.description}")
    :mistyped(text, mistake) => (text, mistake.message)
    :only_quoted(reading) =>
      (describe_reading(reading), "it's quoted or forwarded, and no earlier email has it")
    :not_newer(measurement) => (as_item_line(measurement), "rev should be higher than base")
  }
}

fn unused_lines(unused: Unused) -> List<Text> {
  (what, why) = describe_unused(unused)
  ["{what}, from {sender(unused.source)}", "  Reason: {why}."]
}

// The lines hold what senders wrote, which mustn't reach a terminal as control characters.
fn list_section(title: Str, lines: [Text]) -> Text {
  var section = "{title}\n"
  for line in lines {
    section.add("  {printf.replace_control_chars(line.replace("\t", " "))}\n")
  }

  section
}

pub fn write(ledger: Ledger) -> Text {
  bill = ledger.bill
  item_count = bill.items.size.with_noun("item", "items")
  conflict_count = bill.conflicts.size.with_noun("conflict", "conflicts")
  var sections: List<Text> = [
    "Bill of quantities: {item_count}, {conflict_count}, {ledger.unused.size.with_commas()} not used\n",
  ]

  for trade in trades.group(bill) { sections.push(trade_section(trade)) }
  if not bill.conflicts.is_empty() {
    lines = bill.conflicts.flat_map(conflict => conflict_lines(conflict, bill))
    sections.push(list_section("Conflicts", lines))
  }

  if not ledger.unused.is_empty() {
    sections.push(list_section("Not used", ledger.unused.flat_map(unused_lines)))
  }

  sections.join("\n")
}
