// Writes a valuation as CSV, for a spreadsheet.
import ./quantities
import ./valuations { Amounts, Item, Row, Valuation }

const header =
  "Code,Description,Unit,Rate,Previous quantity,Quantity,Previous amount,Amount,Change,Note\n"

// The csv package would also quote a field that begins with a byte order mark.
fn quoted_if_needed(field: Str) -> Text {
  if not field.bytes.any(byte => byte is ',' | '"' | '\r' | '\n') { return field }
  "\"{field.replace("\"", "\"\"")}\""
}

fn line(fields: [Text]) -> Text { "{fields.map(quoted_if_needed).join(",")}\n" }

fn amount_fields(amounts: Amounts?) -> List<Text> {
  some(known) = amounts else return ["", "", ""]
  ["{known.previous}", "{known.current}", "{known.change()}"]
}

// A line with nothing in the columns from Description to Quantity.
fn summary_line(title: Str, amounts: Amounts?, note: Str) -> Text {
  line([Text(title), "", "", "", "", ""] + amount_fields(amounts) + [Text(note)])
}

fn row_line(item: Item, row: Row, remeasure: Text?) -> Text {
  var notes = List<Text>()
  if row.pricing is none { notes.push("no rate") }
  if remeasure is some(note) { notes.push(note) }
  if row.pricing is not none and row.current.payable < row.current.measured {
    notes.push("priced at {quantities.format(row.current.payable, row.unit)}")
  }

  fields: List<Text> = [
    "{item.code}",
    row.pricing?.rate.description else "",
    row.unit.name,
    row.pricing.map(pricing => "{pricing.rate.price}") else "",
    quantities.format(row.previous.measured, row.unit),
    quantities.format(row.current.measured, row.unit),
  ]

  line(fields + amount_fields(row.pricing?.amounts) + [notes.join("; ")])
}

fn item_lines(item: Item) -> Text {
  remeasure = item.open_conflict.map(email_number => "re-measure (email {email_number})")
  if item.rows.is_empty() and remeasure is some(note) {
    return summary_line("{item.code}", none, note)
  }

  var lines = ""
  for at, row in item.rows {
    lines += row_line(item, row, if at == item.rows.size - 1 { remeasure } else { none })
  }

  lines
}

pub fn write(valuation: Valuation) -> Text {
  var text = Text(header)
  for trade in valuation.trades {
    for item in trade.items { text += item_lines(item) }
    text += summary_line("Total {trade.name}", trade.total, "")
  }

  cut_offs = "since email {valuation.since}; until email {valuation.until}"
  counts = "{valuation.unused_count} not used; {valuation.unpriced_count} with no rate"
  kind = if valuation.kind == :undisputed { "; undisputed only" } else { "" }
  text + summary_line("Total", valuation.total, "{cut_offs}; {counts}{kind}")
}
