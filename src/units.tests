fn Quantity.equals(self, other: Quantity) -> Bool {
  @measure == other.measure and @amount.equals(other.amount)
}

fn makes_one(number: u64, small: Unit, large: Unit) -> Bool {
  small.quantity(whole(number)).equals(large.quantity(whole(1)))
}

test "units convert exactly" {
  expect makes_one(1000, :gram, :kilogram) and makes_one(16, :ounce, :pound)
  expect makes_one(1000, :milliliter, :liter) and makes_one(100, :centiliter, :liter)
  expect makes_one(16, :fluid_ounce, :pint) and makes_one(2, :pint, :quart)
  expect makes_one(4, :quart, :gallon)
  expect Unit.pound.quantity(whole(100_000)).equals(Unit.gram.quantity(whole(45_359_237)))
}

test "a gallon is 231 cubic inches" {
  inch = ratio(254, 100)
  milliliters = whole(231).times(inch).times(inch).times(inch)
  expect Unit.gallon.quantity(whole(1)).equals(Unit.milliliter.quantity(milliliters))
}

test "a liter isn't a kilogram" { expect not makes_one(1, :liter, :kilogram) }

test "a unit price isn't rounded" {
  expect unit_price(1.00, Unit.gram.quantity(whole(300))).dollars.equals(ratio(10, 3))
}

expect Unit.ounce.quantity(whole(1)).text() == "28.35 g"
expect Unit.liter.quantity(whole(10)).text() == "10 L"
expect Quantity { measure: :pieces, amount: whole(12) }.text() == "12 pieces"
