// Item codes, such as CONC-010, which name the item's trade.

// Both parts are in capitals, so that a code has one spelling.
pub type Code { pub readonly trade: Text, pub readonly number: Text }

pub Code is Shown {
  fn text(self) -> Text { "{@trade}-{@number}" }
}

fn is_alphanumeric(byte: u8) -> Bool { byte.is_letter() or byte.is_digit() }

fn is_trade(text: Str) -> Bool {
  text.get(0) is some(first) and first.is_letter() and text.bytes.all(is_alphanumeric)
}

fn is_number(text: Str) -> Bool {
  text.get(0) is some(first)
    and first.is_digit()
    and text.split('.').all(part => not part.is_empty() and part.bytes.all(is_alphanumeric))
}

pub const bad_code_message = "the code should be a trade, a hyphen and a number, as in CONC-010"

pub fn read(word: Str) -> Code? {
  (trade, some(number)) = word.cut('-') else return none
  if not is_trade(trade) or not is_number(number) { return none }
  Code { trade: trade.upper_ascii(), number: number.upper_ascii() }
}

// Orders the codes of one trade as people count: 2, 2.9, 2.10, 10, 10A. Each part of the number is
// compared without its leading zeros, and the spelling settles a tie.
pub fn Code.sort_key(self) -> (List<(Int, Text)>, Text) {
  parts = @number.split('.').map(part => {
    significant = part[part.bytes.skip(0, "0")..]
    digit_count = significant.bytes.find_where(b => not b.is_digit()) else significant.size
    (Int(digit_count), Text(significant))
  })

  (parts, @number)
}
