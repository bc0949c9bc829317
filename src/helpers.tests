// Short ways for tests to make values.
import ./bills { Figure, Measurement, Source }
import ./codes { Code }
import ./quantities { Quantity, Unit }

pub fn code(word: Str) -> Code { codes.read(word) else panic("that's a code") }

pub fn figure(
  word: Str,
  quantity: Quantity,
  revision: bills.Revision = 1,
  base: bills.Revision = 0,
  unit: Unit = :m3,
  surveyor: Str = "ann",
) -> Figure {
  Figure {
    measurement: Measurement { code: code(word), quantity, unit, revision, base },
    source: Source { surveyor, email_number: 1, date: none },
  }
}
