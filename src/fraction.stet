// Exact fractions of any size, which are never negative. Quantities and unit prices are kept in
// these, so nothing is rounded until it's printed.
import big { Nat }

// It isn't kept in lowest terms, so compare with `equals` and not `==`.
pub data Fraction { numerator: Nat, denominator: Nat } where not denominator.is_zero()

pub fn ratio(numerator: u64, denominator: u64) -> Fraction {
  require denominator > 0

  Fraction { numerator: Nat.from_u64(numerator), denominator: Nat.from_u64(denominator) }
}

pub fn whole(number: u64) -> Fraction { ratio(number, 1) }

pub fn Fraction.is_zero(self) -> Bool { @numerator.is_zero() }

pub fn Fraction.is_whole(self) -> Bool {
  @numerator.div_rem(@denominator) is some(division) and division.remainder.is_zero()
}

pub fn Fraction.plus(self, other: Fraction) -> Fraction {
  Fraction {
    numerator: @numerator.mul(other.denominator).add(other.numerator.mul(@denominator)),
    denominator: @denominator.mul(other.denominator),
  }
}

pub fn Fraction.times(self, other: Fraction) -> Fraction {
  Fraction {
    numerator: @numerator.mul(other.numerator),
    denominator: @denominator.mul(other.denominator),
  }
}

pub fn Fraction.over(self, other: Fraction) -> Fraction {
  require not other.is_zero()

  @times(Fraction { numerator: other.denominator, denominator: other.numerator })
}

fn Fraction.compare(self, other: Fraction) -> Int {
  @numerator.mul(other.denominator).compare(other.numerator.mul(@denominator))
}

pub fn Fraction.equals(self, other: Fraction) -> Bool { @compare(other) == 0 }
pub fn Fraction.is_below(self, other: Fraction) -> Bool { @compare(other) < 0 }

// Rounds half up to three places, and leaves off any zeros at the end.
pub fn Fraction.rounded_text(self) -> Text {
  scaled = @times(whole(1000)).plus(ratio(1, 2))
  division = scaled.numerator.div_rem(scaled.denominator) else panic("a denominator isn't zero")
  digits = division.quotient.decimal().pad_start(4, '0')
  "{digits[..digits.size - 3]}.{digits.last_bytes(3)}".without_trailing_zeros()
}
