// Tells an attempt at a measurement from prose. It leans toward yes, since a false alarm costs less
// than a lost figure.
import unicode
import ./codes
import ./quantities

const digits_and_point = ascii_set("0123456789.")

// How many words a passage may have, which leaves room for labels and a short description.
const max_passage_words = 16

// `text` has no punctuation at its ends. The word is at `start..end`, with any that it had.
data Word { text: Str, start: Int, end: Int }

fn is_gap(c: Char) -> Bool { c.is_space() or c is ',' | ':' | ';' | '|' | '=' }

fn is_padding(c: Char) -> Bool {
  unicode.is_punctuation_or_symbol(c) or unicode.is_default_ignorable(c)
}

fn split_words(text: Str) -> List<Word> {
  var words = List<Word>(), start = 0
  for piece in unicode.split_where(text, is_gap) {
    end = start + piece.size
    word = Word { text: unicode.trim_where(piece, is_padding), start, end }
    if not word.text.is_empty() { words.push(word) }
    (_, gap_size) = text.bytes.decode_char(end) else break
    start = end + gap_size
  }

  words
}

fn is_unit(word: Str) -> Bool { quantities.read_unit(word) is not none }

fn starts_with_digit(word: Str) -> Bool { word.get(0) is some(first) and first.is_digit() }

// Whether the words have something like "rev 2" or "rev2".
fn has_number_after(label: Str, words: [Str]) -> Bool {
  for at, word in words {
    rest = word.strip_prefix(label) else continue
    number = if rest.is_empty() { words.get(at + 1) else "" } else { rest }
    if starts_with_digit(number) { return true }
  }

  false
}

// Whether the words have something like "12.5 m3" or "12.5m3".
fn has_amount(words: [Str]) -> Bool {
  for at, word in words {
    if not starts_with_digit(word) { continue }
    rest = word[word.bytes.skip(0, digits_and_point)..]
    unit = if rest.is_empty() { words.get(at + 1) else "" } else { rest }
    if is_unit(unit) { return true }
  }

  false
}

fn is_code(word: Str) -> Bool { codes.read(word) is not none }

pub fn looks_like_item_line(line: Str) -> Bool {
  lowered = line.lower_ascii()
  words = split_words(lowered).map(word => word.text)
  if words is [first, second, ..] and is_code(first) and starts_with_digit(second) { return true }
  signs = [
    words.any(is_code),
    has_amount(words),
    has_number_after("rev", words),
    has_number_after("base", words),
  ]
  signs.count(is_present => is_present) >= 2
}

// Whether the words have a rev number, a base number and one more for the quantity.
fn has_three_numbers(words: [Str]) -> Bool {
  has_number_after("base", words)
    and has_number_after("rev", words)
    and words.count(word => word.bytes.any(b => b.is_digit()) and not is_unit(word)) >= 3
}

// Returns how many of the words after a code belong to its figure, or none if they're prose.
fn figure_size(words: [Str]) -> Int? {
  for size in 1..=words.size {
    if has_three_numbers(words[..size]) { return size }
  }

  // An amount is enough if it comes first. With a comma, as in "12,5 m3", it's three words.
  if not starts_with_digit(words.first() else "") { return none }
  for size in 1..=min(words.size, 3) {
    if has_amount(words[..size]) { return size }
  }

  none
}

// Returns each passage that begins with a code and goes on to give a figure, as one line. It may be
// in the middle of a line, or over several. It takes more to be one than to look like an item line,
// because a whole text has more stray numbers than a line has.
pub fn find_passages(text: Str) -> List<Text> {
  lowered = text.lower_ascii()
  words = split_words(lowered)
  var passages = List<Text>()
  for at, code in words {
    if not is_code(code.text) { continue }
    following = words[at + 1..].first_items(max_passage_words - 1).map(word => word.text)
    size = figure_size(following[..following.find_where(is_code) else following.size]) else continue
    passages.push(unicode.words(text[code.start..words[at + size].end]).join(" "))
  }

  passages
}

// Returns the passage's first word, its first two and so on, without regard to case, spacing or
// punctuation. So one passage repeats the start of another if its last is among the other's.
pub fn beginnings(passage: Str) -> List<Text> {
  plain = quantities.plain_spelling(passage)
  var found = List<Text>(), so_far = ""
  for word in split_words(plain) {
    // Two numbers mustn't run together, or 1,5 would pass for 15.
    if starts_with_digit(so_far.last_bytes(1)) and starts_with_digit(word.text) { so_far += " " }
    so_far += word.text
    found.push(so_far)
  }

  found
}
