// The arithmetic behind reading and writing a quantity exactly.
part of quantities

spec fn value(digits: [u8]) -> Int { value_of_digits(digits, 10) }

spec fn ten_to(exponent: Int) -> Int { Int(10).power(exponent) }

proof fn value_of_joined(high: [u8], low: [u8]) {
  claim value(high + low) == value(high) * ten_to(low.size) + value(low)

  if low.size > 0 { value_of_joined(high, low[..low.size - 1]) }
}

proof fn value_range(digits: [u8]) {
  require are_digits(digits)
  claim 0 <= value(digits) < ten_to(digits.size)
  claim (value(digits) == 0) == every digit in digits { digit == '0' }

  if digits.size > 0 { value_range(digits[..digits.size - 1]) }
}

proof fn ascii_char_count(digits: [u8]) {
  require are_digits(digits)
  claim digits.char_count() == digits.size
}

proof fn no_remainder(high: Int, low: Int, scale: Int, unit_scale: Int, parts: Int) {
  require 0 <= low < scale, unit_scale > 0
  claim ((high * scale + low) * unit_scale == parts * (scale * unit_scale))
    == (low == 0 and parts == high)
}

// A number is a whole count of parts just when it has only zeros beyond the unit's places. That
// count is its digits up to there.
proof fn is_count(whole: [u8], decimals: [u8], places: Int, parts: Int) {
  require are_digits(decimals), places >= 0

  spec kept = decimals[..min(places, decimals.size)]
  spec beyond = decimals[kept.size..]
  spec zeros = repeated_byte('0', places - kept.size)
  claim (value(whole + decimals) * ten_to(places) == parts * ten_to(decimals.size))
    == ((every digit in beyond { digit == '0' }) and parts == value(whole + kept + zeros))

  if decimals.size <= places {
    prove kept == decimals
    value_of_joined(whole + decimals, zeros)
    value_range(zeros)
    power_of_sum(10, zeros.size, decimals.size)
  } else {
    value_of_joined(whole + kept, beyond)
    value_range(beyond)
    power_of_sum(10, beyond.size, places)
    no_remainder(value(whole + kept), value(beyond), ten_to(beyond.size), ten_to(places), parts)
  }
}

// What `read` needs: `is_count` for every quantity, in terms of the text that it parses.
proof fn counting_parts(whole: [u8], decimals: [u8], places: Int) {
  require are_digits(decimals), places >= 0

  spec kept = decimals[..min(places, decimals.size)]
  spec count = value(whole + kept.pad_end(places, '0'))
  claim are_digits(kept.pad_end(places, '0'))
  claim every parts: Int {
    (value(whole + decimals) * ten_to(places) == parts * ten_to(decimals.size))
      == ((every digit in decimals[kept.size..] { digit == '0' }) and parts == count)
  } by {
    is_count(whole, decimals, places, parts)
  }

  ascii_char_count(kept)
}

proof fn cut_at_point(whole: [u8], decimals: [u8]) {
  require are_digits(whole)
  claim whole.cut('.') == (whole, none)
  claim (whole + "." + decimals).cut('.') == (whole, some(decimals))
}

// What `format` needs: leading zeros and a point leave a number's value as it was.
proof fn placing_the_point(parts: Int, unit: Unit) {
  require parts >= 0

  spec digits = decimal(parts).pad_start(unit.places + 1, '0')
  spec point = digits.size - unit.places
  spec written = if unit.places == 0 {
    decimal(parts)
  } else {
    digits[..point] + "." + digits[point..]
  }

  claim point > 0 and is_exactly(written, parts, unit)
  claim (written.cut('.').1 else "").size == unit.places

  spec zeros = repeated_byte('0', unit.places + 1 - decimal(parts).size)
  decimal_back(parts)
  ascii_char_count(decimal(parts))
  if unit.places > 0 {
    value_of_joined(zeros, decimal(parts))
    value_range(zeros)
    cut_at_point(digits[..point], digits[point..])
  }
}
