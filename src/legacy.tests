// These tests call the real Python, in its sandbox.
import ./fraction { ratio }

test "prices are formatted by the old module" {
  expect Legacy.format_prices([0.00, 1234.50]) == ["$0.00", "$1,234.50"]
}

test "an exact unit price is rounded only once" {
  texts = Legacy.format_unit_prices([
    UnitPrice { measure: :weight, dollars: ratio(1005, 1000) },
    none,
    UnitPrice { measure: :volume, dollars: ratio(10, 3) },
    UnitPrice { measure: :pieces, dollars: ratio(1, 80) },
  ])

  expect texts.map(text => text else "none") == ["$1.01/kg", "none", "$3.33/L", "1.3¢ each"]
}

test "the old reading points at the right words after an accent" {
  title = "Café crème 2 x 250g"
  label = Legacy.old_labels([(title, 5.00)])[0]
  expect highlight.marked(title, label.spans) == "Café crème «2» x 250«g»"
  expect label.unit_price == "$2,500.00/kg"
  expect label.place == Place { measure: :weight, rank: 1 }
}

test "the old module gives no place without a number to divide by" {
  label = Legacy.old_labels([(each("Bananas", "0% Fat Yogurt 500g", ""), 1.00)])[0]
  expect label.place is none and label.unit_price is none
}

type Divisor = u64 where 1 <= it <= 2000

fn dollars_text(cents: Int) -> Text { "${(cents / 100).with_commas()}.{(cents % 100).zero_pad(2)}" }

test "each price gets its own text, to the cent" (prices: List<Price>) {
  expect Legacy.format_prices(prices) == prices.map(price => dollars_text(price.units))
}

test "each unit price gets its own text, with a half rounded up" (shares: List<(u16, Divisor)>) {
  texts = Legacy.format_unit_prices(shares.map(((cents, kilos)) => some(UnitPrice {
    measure: :weight,
    dollars: ratio(cents, 100 * kilos),
  })))

  for at, (cents, kilos) in shares {
    mills = (20 * Int(cents) + Int(kilos)) / (2 * Int(kilos))
    rounded = (2 * Int(cents) + Int(kilos)) / (2 * Int(kilos))
    expected = if mills < 100 { "{mills / 10}.{mills % 10}¢" } else { dollars_text(rounded) }
    expect texts[at] == "{expected}/kg"
  }
}
