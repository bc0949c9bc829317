// Finds the item lines in an email's text. They look like this:
//
//     CONC-010 12.5 m3 rev 2 base 1
import unicode
import ./attempts
import ./bills { Measurement, Revision }
import ./codes
import ./quantities
import ./quotes

pub table Mistake    | message: Str {
  wrong_form         | "expected CODE QUANTITY UNIT rev NUMBER base NUMBER"
  bad_code           | codes.bad_code_message
  unknown_unit       | quantities.unknown_unit_message
  bad_quantity       | "the quantity should be digits with at most one point, as in 1250.5"
  too_precise        | "the quantity is finer than the unit's smallest part"
  quantity_too_large | "the quantity is too large"
  bad_revision       | "rev and base should be whole numbers"
  revision_too_large | "rev or base is too large"
  split_over_lines   | "it should all be on one line"
}

pub type Reading = valid(Measurement) | mistyped(text: Text, Mistake)

// A quoted line is one that the sender repeats from another email, in a reply or a forward.
pub data ItemLine { reading: Reading, is_quoted: Bool }

fn read_revision(word: Str) -> Revision {
  if not quantities.is_digits(word) { fail Mistake.bad_revision }
  word.parse_digits(10) else fail Mistake.revision_too_large
}

fn read_measurement(line: Str) -> Measurement {
  // Each part comes from its own word, and no number is changed on the way.
  claim if succeeds {
    unicode.words(line.lower_ascii())
        is [code_word, quantity_word, unit_word, "rev", revision, "base", base]
      and codes.read(code_word) == result.code
      and quantities.read_unit(unit_word) == result.unit
      and quantities.is_exactly(quantity_word, result.quantity, result.unit)
      and revision.parse_digits(10) == result.revision
      and base.parse_digits(10) == result.base
  }

  lowered = line.lower_ascii()
  [code_word, quantity_word, unit_word, "rev", revision, "base", base] =
    unicode.words(lowered) else fail Mistake.wrong_form

  code = codes.read(code_word) else fail Mistake.bad_code
  unit = quantities.read_unit(unit_word) else fail Mistake.unknown_unit
  quantity = quantities.read(quantity_word, unit) catch e {
    fail match e {
      :not_a_number => Mistake.bad_quantity
      :too_precise => Mistake.too_precise
      :too_large => Mistake.quantity_too_large
    }
  }

  Measurement { code, quantity, unit, revision: read_revision(revision), base: read_revision(base) }
}

// Returns none for prose.
fn read_line(line: Str) -> Reading? {
  measurement = read_measurement(line) catch mistake {
    return if attempts.looks_like_item_line(line) { :mistyped(line, mistake) } else { none }
  }

  :valid(measurement)
}

fn is_invisible(c: Char) -> Bool { c.is_space() or unicode.is_default_ignorable(c) }

// Lines that each pass as prose may give a figure between them, as a table's cells do.
fn find_split(prose: [Str], is_quoted: Bool) -> List<ItemLine> {
  if prose.size < 2 { return [] }
  attempts.find_passages(prose.join("\n"))
    .map(passage => ItemLine { reading: :mistyped(passage, :split_over_lines), is_quoted })
}

// Returns the item lines of `text` in order, including those that are mistyped.
pub fn find(text: Str) -> List<ItemLine> {
  lines =
    text.lines().map(line => unicode.trim_where(line, is_invisible)).filter(line => line != "")
  var found = List<ItemLine>(), is_in_earlier_email = false
  var prose = List<Str>(), is_prose_quoted = false
  for at, line in lines {
    if quotes.starts_earlier_email(lines[at..]) { is_in_earlier_email = true }
    (quote_marks, rest) = unicode.split_prefix_where(line, c => c == '>' or is_invisible(c))
    is_quoted = is_in_earlier_email or not quote_marks.is_empty()
    reading = read_line(rest)
    if reading is not none or is_quoted != is_prose_quoted {
      found += find_split(prose, is_prose_quoted)
      prose.clear()
      is_prose_quoted = is_quoted
    }

    match reading {
      some(item) => found.push(ItemLine { reading: item, is_quoted })
      none => prose.push(rest)
    }
  }

  found + find_split(prose, is_prose_quoted)
}

fn read_passage(passage: Str) -> Reading {
  :valid(read_measurement(passage) catch mistake { return :mistyped(passage, mistake) })
}

// Returns each figure that's written anywhere in `others`, and that `text` lacks. `lines` are the
// item lines of `text`.
pub fn find_only_in(others: [Text], text: Str, lines: [ItemLine]) -> List<Reading> {
  outside = others.flat_map(attempts.find_passages).map(read_passage)

  // Nearly always there are none, or they're the item lines again. Then `text` needn't be searched.
  if outside.is_empty() or outside == lines.map(line => line.reading) { return [] }

  inside = attempts.find_passages(text)
  var known = Set.of(inside.map(passage => read_passage(unicode.trim_where(passage, is_invisible))))
  beginnings = Set.of(inside.flat_map(attempts.beginnings))
  outside.filter(reading => match reading {
    :valid(_) => known.add(reading)
    :mistyped(passage, _) => {
      whole = attempts.beginnings(passage).last() else panic("a passage begins with a code")
      not beginnings.has(whole) and known.add(reading)
    }
  })
}
