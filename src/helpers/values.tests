// Short ways for tests to make values.
import ../bills { Figure, Measurement, Source }
import ../codes { Code }
import ../emails { Email }
import ../item_lines
import ../ledgers { Ledger }
import ../quantities { Quantity, Unit }

pub fn code(word: Str) -> Code { codes.read(word) else panic("that's a code") }

// Ways to write a figure for A-1, in seven words or fewer. Only the first is right.
pub table Attempt | words: Str {
  right           | "A-1 12.5 m3 rev 2 base 1"
  comma           | "A-1 12,5 m3 rev 2 base 1"
  too_precise     | "A-1 12.5555 m3 rev 2 base 1"
  unknown_unit    | "A-1 12.5 yd rev 2 base 1"
  no_spaces       | "A-1 12.5m3 rev2 base1"
  punctuated      | "(A-1: 12.5 m3, rev 2, base 1.)"
  swapped         | "A-1 base 1 rev 2 12.5 m3"
  described       | "A-1 slab 12.5m3 rev 2 base 1"
  labeled         | "Code:A-1 Quantity: 12.5 Rev: 2 Base: 1"
  under_headings  | "A-1 12.5 m3 2 1"
  no_base         | "A-1 12.5 m3 rev 2"
}

pub fn figure(
  word: Str,
  quantity: Quantity,
  revision: bills.Revision = 1,
  base: bills.Revision = 0,
  unit: Unit = :m3,
  surveyor: Str = "ann",
) -> Figure {
  Figure {
    measurement: Measurement { code: code(word), quantity, unit, revision, base },
    source: Source { surveyor, email_number: 1, date: none },
  }
}

// An email as it is once it's been read. Two that are alike are copies, unless their `id`s differ.
pub fn email(text: Str, surveyor: Str = "ann", id: Int = 0) -> Email {
  Email { identity: concat(["{id}"]), sent: "", surveyor, lines: item_lines.find(text), flaws: [] }
}

pub fn ledger_of(mailbox: [Email]) -> Ledger {
  var ledger = Ledger.new()
  for at, next in mailbox { ledger.add(next, at + 1) }
  ledger
}
