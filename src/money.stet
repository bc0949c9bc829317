// Sums of money, which are exact and have no limit.
import big
import system
import ./quantities { Quantity, Unit }

pub data Money { pennies: big.Integer }

pub type Price = Money where not it.pennies.negative

pub Money is Shown {
  fn text(self) -> Text {
    sign = if @pennies.negative { "-" } else { "" }
    digits = @pennies.magnitude.decimal().pad_start(3, '0')
    point = digits.size - 2
    "{sign}{digits[..point]}.{digits[point..]}"
  }
}

pub spec fn Money.value(self) -> Int { @pennies.value() }

pub fn Money.zero() -> Money { Money { pennies: big.Integer.from_int(0) } }

pub fn Money.plus(self, other: Money) -> Money { Money { pennies: @pennies.add(other.pennies) } }

pub fn Money.minus(self, other: Money) -> Money { Money { pennies: @pennies.sub(other.pennies) } }

// Reads digits with up to two decimal places, such as "142.5".
pub fn read(text: Str) -> Price? {
  (whole, after_point) = text.cut('.')
  decimals = after_point else "0"
  if whole.is_empty() or not 1 <= decimals.size <= 2 { return none }
  pennies = try big.Nat.parse_decimal("{whole}{decimals.pad_end(2, '0')}", system.no_limit)
  Money { pennies: pennies.to_integer() }
}

// Quantity times rate, in pennies. Half a penny is added, and then any fraction is dropped.
pub spec fn pennies_for(quantity: Quantity, unit: Unit, rate: Price) -> Int {
  parts_in_unit = Int(10).power(unit.places)
  (2 * quantity * rate.value() + parts_in_unit) / (2 * parts_in_unit)
}

// What a quantity comes to at `rate` for each whole unit, to the nearest penny, half up.
pub fn price(quantity: Quantity, unit: Unit, rate: Price) -> Money {
  claim result.value() == pennies_for(quantity, unit, rate)

  parts_in_unit = big.Integer.from_int(10).pow(unit.places)
  pennies = rate.pennies.mul_int(quantity).div_rounded(parts_in_unit, :half_up)
    else panic("a power of ten isn't 0")
  Money { pennies }
}
