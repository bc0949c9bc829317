// Writes a valuation as CSV, for a spreadsheet.
import ./quantities
import ./valuations { Amounts, Item, Row, Valuation }

const header =
  "Code,Description,Unit,Rate,Previous quantity,Quantity,Previous amount,Amount,Change,Note\n"

// The csv package would also quote a field that begins with a byte order mark.
fn quoted_if_needed(field: Str) -> Text {
  if not field.bytes.any(byte => byte is ',' | '"' | '\r' | '\n') { return field }
  "\"{field.replace("\"", "\"\"")}\""
}

fn csv_row(fields: [Text]) -> Text { "{fields.map(quoted_if_needed).join(",")}\n" }

fn amount_fields(amounts: Amounts?) -> List<Text> {
  some(known) = amounts else return ["", "", ""]
  ["{known.previous}", "{known.current}", "{known.change()}"]
}

// A row with nothing in the columns from Description to Quantity.
fn summary_row(title: Str, amounts: Amounts?, note: Str) -> Text {
  csv_row([Text(title), "", "", "", "", ""] + amount_fields(amounts) + [Text(note)])
}

fn quantity_row(item: Item, row: Row, remeasure: Text?) -> Text {
  var notes = List<Text>()
  if row.pricing is none { notes.push("no rate") }
  if remeasure is some(note) { notes.push(note) }
  if row.pricing is not none and row.current.payable < row.current.measured {
    notes.push("priced at {quantities.format(row.current.payable, row.unit)}")
  }

  fields: List<Text> = [
    "{item.code}",
    row.pricing?.rate.description else "",
    row.unit.name,
    row.pricing.map(pricing => "{pricing.rate.price}") else "",
    quantities.format(row.previous.measured, row.unit),
    quantities.format(row.current.measured, row.unit),
  ]

  csv_row(fields + amount_fields(row.pricing?.amounts) + [notes.join("; ")])
}

fn item_rows(item: Item) -> Text {
  remeasure = item.open_conflict.map(email_number => "re-measure (email {email_number})")
  if item.rows.is_empty() and remeasure is some(note) {
    return summary_row("{item.code}", none, note)
  }

  var text = ""
  for at, row in item.rows {
    text += quantity_row(item, row, if at == item.rows.size - 1 { remeasure } else { none })
  }

  text
}

pub fn write(valuation: Valuation) -> Text {
  var text = Text(header)
  for trade in valuation.trades {
    for item in trade.items { text += item_rows(item) }
    text += summary_row("Total {trade.name}", trade.total, "")
  }

  cut_offs = "since email {valuation.since}; until email {valuation.until}"
  counts = "{valuation.unused_count} not used; {valuation.unpriced_count} with no rate"
  kind = if valuation.kind == :undisputed { "; undisputed only" } else { "" }
  text + summary_row("Total", valuation.total, "{cut_offs}; {counts}{kind}")
}
