// Finds where a reply or a forward begins to repeat an earlier email with no > before its lines.
import unicode
import ./attempts

// How far below From a mail program may put Sent or Subject, with other fields and wrapping.
const max_header_lines = 6

// How many lines "On Monday, Ann wrote:" may be wrapped over.
const max_intro_lines = 3

// Whether the line begins with `name` and a colon. Bold type comes as *From:* in plain text.
fn has_label(line: Str, name: Str) -> Bool {
  (label, some(_)) = line.cut(':') else return false
  label.trim_chars(ascii_set("* ")).equals_no_case_ascii(name)
}

fn is_alphanumeric(c: Char) -> Bool { unicode.is_letter(c) or c.is_digit() }

// A domain's last part begins with a letter, which tells an address from bars at T12@200.
fn is_address(word: Str) -> Bool {
  (user, some(domain)) = word.cut_last('@') else return false
  ending = domain.trim_chars(".").split('.').last() else ""
  not user.is_empty() and ending.chars.first() is some(c) and unicode.is_letter(c)
}

fn has_address(line: Str) -> Bool {
  line.has('@')
    and unicode
      .split_where(line, c => not is_alphanumeric(c) and c is not '@' | '.' | '-' | '_' | '+')
      .any(is_address)
}

fn gives_figure(text: Str) -> Bool { not attempts.find_passages(text).is_empty() }

// An item line is never inside a heading, even if it's mistyped or spread over several lines.
fn has_item_line(lines: [Str]) -> Bool {
  lines.any(attempts.looks_like_item_line) or gives_figure(lines.join("\n"))
}

fn is_title(line: Str) -> Bool {
  line.trim_chars(ascii_set("- :")).lower_ascii() is "original message" | "forwarded message"
    | "begin forwarded message"
}

// From alone isn't enough, since surveyors also write "From: gridline A" and "To: gridline C". The
// field that settles it may give a figure, as a subject often does.
fn starts_header(lines: [Str]) -> Bool {
  if not has_label(lines[0], "from") { return false }
  if has_address(lines[0]) { return true }

  for at in 1..min(lines.size, max_header_lines + 1) {
    line = lines[at]
    if has_label(line, "from") { return false }
    if has_label(line, "sent")
        or has_label(line, "subject")
        or (at == 1 and has_label(line, "date")) {
      return not has_item_line(lines[..at])
    }
  }

  false
}

// Looks for "On Monday, Ann wrote:". Its last line may name an item, so long as it gives no figure.
fn starts_intro(lines: [Str]) -> Bool {
  if not lines[0].starts_with("On ") { return false }
  last = lines.find_where(line => line.ends_with("wrote:")) else return false
  not has_item_line(lines[..last]) and not gives_figure(lines[last])
}

fn ends_in_wrote(line: Str) -> Bool {
  (words, _) = unicode.split_suffix_where(line, c => c.is_space() or c is ':' | '-' | '–' | '—')
  unicode.split_suffix_where(words, unicode.is_letter).1 == "wrote"
}

// Looks for "Ann <ann@site.example> wrote:" or ">>> Ann <ann@site.example> 09:00 >>>".
fn is_byline(line: Str) -> Bool {
  has_form = if line.starts_with(">") {
    line.starts_with(">>>") and line.ends_with(">>>")
  } else {
    ends_in_wrote(line)
  }

  has_form and has_address(line) and not gives_figure(line)
}

// An intro or a byline counts unless > follows it. That marks where the quote ends, and the sender
// may write more below. So they're only looked for in lines that have an unmarked one next.
fn starts_attribution(lines: [Str]) -> Bool {
  below = lines[1..].first_items(max_intro_lines)
  size = below.find_where(line => line.starts_with(">")) else below.size
  size > 0 and (starts_intro(lines[..size]) or is_byline(lines[0]))
}

// Whether a heading begins at the first of `lines`, which go on to the end of the text. All are
// trimmed, and the blank ones are left out.
pub fn starts_earlier_email(lines: [Str]) -> Bool {
  require not lines.is_empty()

  is_title(lines[0]) or starts_header(lines) or starts_attribution(lines)
}
