// Kinds of measure, the units that titles use, and exact unit prices.
import ./fraction { Fraction, ratio, whole }

pub type Measure = weight | volume | pieces

// `size` is the unit's legal definition, as a fraction of a kilogram or a liter.
pub table Unit | measure: Measure | is_metric: Bool | size: (u64, u64) {
  gram         | :weight          | true            | (1, 1000)
  kilogram     | :weight          | true            | (1, 1)
  ounce        | :weight          | false           | (45_359_237, 1_600_000_000)
  pound        | :weight          | false           | (45_359_237, 100_000_000)
  milliliter   | :volume          | true            | (1, 1000)
  centiliter   | :volume          | true            | (1, 100)
  liter        | :volume          | true            | (1, 1)
  fluid_ounce  | :volume          | false           | (3_785_411_784, 128_000_000_000)
  pint         | :volume          | false           | (3_785_411_784, 8_000_000_000)
  quart        | :volume          | false           | (3_785_411_784, 4_000_000_000)
  gallon       | :volume          | false           | (3_785_411_784, 1_000_000_000)
}

// `word` is in lower case. The two words of "fl oz" are left to the grammar.
pub fn Unit.spelled(word: Str) -> Unit? {
  match word {
    "g" | "gr" | "gm" | "gram" | "grams" => :gram
    "kg" | "kgs" | "kilo" | "kilos" | "kilogram" | "kilograms" => :kilogram
    "oz" | "ounce" | "ounces" => :ounce
    "lb" | "lbs" | "pound" | "pounds" => :pound
    "ml" | "milliliter" | "milliliters" | "millilitre" | "millilitres" => :milliliter
    "cl" => :centiliter
    "l" | "lt" | "ltr" | "liter" | "liters" | "litre" | "litres" => :liter
    "floz" => :fluid_ounce
    "pt" | "pint" | "pints" => :pint
    "qt" | "quart" | "quarts" => :quart
    "gal" | "gallon" | "gallons" => :gallon
    else => none
  }
}

// `amount` is in kilograms, liters or pieces.
pub data Quantity { measure: Measure, amount: Fraction }

pub fn Unit.quantity(self, number: Fraction) -> Quantity {
  Quantity { measure: @measure, amount: number.times(ratio(@size.0, @size.1)) }
}

pub fn Quantity.times(self, factor: Fraction) -> Quantity {
  Quantity { measure: @measure, amount: @amount.times(factor) }
}

pub fn Quantity.text(self) -> Text {
  (large, small) = match @measure {
    :weight => ("kg", "g")
    :volume => ("L", "ml")
    :pieces => return if @amount.equals(whole(1)) {
      "1 piece"
    } else {
      "{@amount.rounded_text()} pieces"
    }
  }

  if @amount.is_below(whole(1)) { return "{@amount.times(whole(1000)).rounded_text()} {small}" }
  "{@amount.rounded_text()} {large}"
}

// What a pack holds. It's never nothing, so a price can be divided by it.
pub type Contents = Quantity where not it.amount.is_zero()

pub type Usd = Decimal(2)
pub type Price = Usd where it >= 0, "can't be negative"

// The price of one kilogram, liter or piece.
pub data UnitPrice { measure: Measure, dollars: Fraction }

pub fn unit_price(price: Price, contents: Contents) -> UnitPrice {
  claim result.measure == contents.measure

  // Nothing is rounded: it's exactly the price over the contents.
  claim result.dollars.numerator.value() == price.units * contents.amount.denominator.value()
  claim result.dollars.denominator.value() == 100 * contents.amount.numerator.value()

  UnitPrice {
    measure: contents.measure,
    dollars: ratio(u64(price.units), 100).over(contents.amount),
  }
}
