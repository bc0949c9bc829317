// Finds where a reply or a forward begins to repeat an earlier email with no > before its lines.
import unicode

// How far below From a mail program may put Sent or Subject, with other fields and wrapping.
const max_header_lines = 6

// How many lines "On Monday, Ann wrote:" may be wrapped over.
const max_intro_lines = 3

// Whether the line is a header field called `name`. Bold type comes as *From:* in plain text.
fn is_field(line: Str, name: Str) -> Bool {
  (label, some(_)) = line.cut(':') else return false
  label.trim_chars(ascii_set("* ")).equals_no_case_ascii(name)
}

fn is_alphanumeric(c: Char) -> Bool { unicode.is_letter(c) or c.is_digit() }

// A domain's last part begins with a letter, which tells an address from bars at T12@200.
fn is_address(word: Str) -> Bool {
  (user, some(domain)) = word.cut_last('@') else return false
  ending = domain.trim_chars(".").split('.').last() else ""
  not user.is_empty() and ending.chars.first() is some(c) and unicode.is_letter(c)
}

fn has_address(line: Str) -> Bool {
  line.has('@')
    and unicode
      .split_where(line, c => not is_alphanumeric(c) and c is not '@' | '.' | '-' | '_' | '+')
      .any(is_address)
}

fn is_title(line: Str) -> Bool {
  line.trim_chars(ascii_set("- :")).lower_ascii() is "original message" | "forwarded message"
    | "begin forwarded message"
}

// From alone isn't enough, since surveyors also write "From: gridline A" and "To: gridline C".
fn starts_header(line: Str, below: [Str]) -> Bool {
  if not is_field(line, "from") { return false }
  if line.has('@') or (below.first() is some(next) and is_field(next, "date")) { return true }

  for other in below.first_items(max_header_lines) {
    if is_field(other, "from") { return false }
    if is_field(other, "sent") or is_field(other, "subject") { return true }
  }

  false
}

// Looks for "On Monday, Ann wrote:". If > follows it, that marks the quote, and the sender may
// write more below.
fn starts_unmarked_quote(line: Str, below: [Str]) -> Bool {
  if not line.starts_with("On ") { return false }

  var last = line
  for next in below.first_items(max_intro_lines) {
    if next.starts_with(">") { return false }
    if last.ends_with("wrote:") { return true }
    last = next
  }

  false
}

fn ends_in_wrote(line: Str) -> Bool {
  (words, _) = unicode.split_suffix_where(line, c => c.is_space() or c is ':' | '-' | '–' | '—')
  unicode.split_suffix_where(words, unicode.is_letter).1 == "wrote"
}

// Looks for "Ann <ann@site.example> wrote:" or ">>> Ann <ann@site.example> 09:00 >>>". As with the
// one above, the sender may write more below if > follows.
fn is_unmarked_byline(line: Str, below: [Str]) -> Bool {
  has_form = if line.starts_with(">") {
    line.starts_with(">>>") and line.ends_with(">>>")
  } else {
    ends_in_wrote(line)
  }

  has_form and has_address(line) and below.first() is some(next) and not next.starts_with(">")
}

// `below` has the lines after `line`. All are trimmed, and the blank ones are left out.
pub fn starts_earlier_email(line: Str, below: [Str]) -> Bool {
  is_title(line)
    or starts_header(line, below)
    or starts_unmarked_quote(line, below)
    or is_unmarked_byline(line, below)
}
