// Units, and quantities as whole numbers of a unit's smallest part.
part proofs/quantities

// `places` is how many decimal places the unit has, so the smallest part of a metre is 0.001 m.
pub table Unit | places: Size {
  m            | 3
  m2           | 3
  m3           | 3
  l            | 3
  kg           | 3
  t            | 3
  hr           | 2
  nr           | 0
  item         | 0
}

// A count of a unit's smallest part.
pub type Quantity = Int where it >= 0

pub type QuantityError = not_a_number | too_precise | too_large

pub const unknown_unit_message = "the unit isn't known"

// Returns the text as units are named: in small letters, and with ² and ³ as plain digits.
pub fn plain_spelling(text: Str) -> Text { text.lower_ascii().replace("²", "2").replace("³", "3") }

pub fn read_unit(word: Str) -> Unit? { Unit.from_name(plain_spelling(word)) }

pub fn is_digits(text: Str) -> Bool { not text.is_empty() and text.bytes.all(b => b.is_digit()) }

spec fn are_digits(text: [u8]) -> Bool {
  every byte in text { '0' <= byte <= '9' }
}

// Digits, which a point and more digits may follow.
pub spec fn is_number(text: [u8]) -> Bool {
  (whole, after_point) = text.cut('.')
  decimals = after_point else "0"
  whole.size > 0 and are_digits(whole) and decimals.size > 0 and are_digits(decimals)
}

// Whether the text is a number of whole units that's exactly `parts` of the smallest part. For
// example, "12.5" m is 12,500 parts, because 125 / 10 = 12,500 / 1,000. Nothing here divides, so
// nothing can round.
pub spec fn is_exactly(text: [u8], parts: Int, unit: Unit) -> Bool {
  (whole, after_point) = text.cut('.')
  decimals = after_point else "0"
  is_number(text)
    and value_of_digits(whole + decimals, 10) * Int(10).power(unit.places)
      == parts * Int(10).power(decimals.size)
}

// Reads a number of whole units, such as "12.5". It never rounds. A comma is refused, because
// "1,250" means different numbers to different people.
pub fn read(text: Str, unit: Unit) -> Quantity {
  claim if succeeds { is_exactly(text, result, unit) }
  claim (fails :not_a_number) == not is_number(text)

  // A number is only refused if no quantity is exactly that.
  claim every quantity: Quantity {
    if is_exactly(text, quantity, unit) { succeeds and result == quantity }
  }

  (whole, after_point) = text.cut('.')
  decimals = after_point else "0"
  if not is_digits(whole) or not is_digits(decimals) { fail QuantityError.not_a_number }

  kept = decimals.first_bytes(unit.places)
  proof counting_parts(whole, decimals, unit.places)
  if decimals.bytes[kept.size..].any(digit => digit != '0') { fail QuantityError.too_precise }

  "{whole}{kept.pad_end(unit.places, '0')}".parse_digits(10) else fail QuantityError.too_large
}

// Writes a count of smallest parts as a number of whole units, with all of the unit's places.
pub fn format(parts: i128, unit: Unit) -> Text {
  require parts >= 0
  claim is_exactly(result, parts, unit)
  claim (result.cut('.').1 else "").size == unit.places

  proof placing_the_point(parts, unit)
  if unit.places == 0 { return "{parts}" }
  digits = "{parts}".pad_start(unit.places + 1, '0')
  point = digits.size - unit.places
  "{digits[..point]}.{digits[point..]}"
}

pub proof fn what_is_written_reads_back(quantity: Quantity, unit: Unit) {
  claim read(format(quantity, unit), unit) == quantity
}
