// Reads the rates, from CSV as a spreadsheet saves it.
import csv
import ./codes { Code }
import ./money { Price }
import ./quantities { Unit }

// `price` is for one whole unit.
pub data Rate { description: Text, price: Price }

// A rate prices only its code in its unit.
pub type Rates = Map<(Code, Unit), Rate>

type Problem =
  | not_utf8
  | not_csv(csv.ErrorKind)
  | wrong_first_row
  | wrong_field_count
  | bad_code
  | unknown_unit
  | bad_rate
  | repeated(Code, Unit)

pub type BadRates { line: Int, problem: Problem }

const header: List<Text> = ["Code", "Description", "Unit", "Rate"]

pub BadRates is Shown {
  fn text(self) -> Text {
    why = match @problem {
      :not_utf8 => "it isn't UTF-8"
      :not_csv(kind) => "{kind.message()}"
      :wrong_first_row => "the first row should be {header.join(",")}"
      :wrong_field_count => "a row should have {header.size} fields"
      :bad_code => codes.bad_code_message
      :unknown_unit => quantities.unknown_unit_message
      :bad_rate => "the rate should be digits with up to two decimal places, as in 142.50"
      :repeated(code, unit) => "{code} already has a rate in {unit.name}"
    }

    "line {@line} of the rates: {why}"
  }
}

// Moves to the next row that has anything in it, or returns false if there's none.
fn next_row(edit reader: csv.Reader) -> Bool {
  while (reader.next() catch e { fail BadRates { line: e.line, problem: :not_csv(e.kind) } }) {
    if reader.row.any(field => not field.is_empty()) { return true }
  }

  false
}

fn add_row(edit rates: Rates, row: [Text]) {
  [code_field, description, unit_field, rate_field] = row else fail Problem.wrong_field_count
  code = codes.read(code_field) else fail Problem.bad_code
  unit = quantities.read_unit(unit_field) else fail Problem.unknown_unit
  price = money.read(rate_field) else fail Problem.bad_rate
  if rates.has((code, unit)) { fail Problem.repeated(code, unit) }
  rates[(code, unit)] = Rate { description, price }
}

pub fn read(file: [u8]) -> Rates {
  text = file.utf8() else {
    at = file.find_invalid_utf8() else panic("it isn't UTF-8")
    fail BadRates { line: file[..at].count(byte => byte == '\n') + 1, problem: :not_utf8 }
  }

  var reader = csv.reader(text, ','), rates: Rates = Map()
  if not next_row(edit reader) { fail BadRates { line: 1, problem: :wrong_first_row } }
  if reader.row != header {
    fail BadRates { line: reader.line, problem: :wrong_first_row }
  }

  while next_row(edit reader) {
    add_row(edit rates, reader.row) catch problem { fail BadRates { line: reader.line, problem } }
  }

  rates
}
