import ./fraction { ratio }

fn ranks(prices: [UnitPrice]) -> List<Int> {
  places(prices.map(price => some(price))).map(place => place?.rank else panic("it has a price"))
}

fn per(measure: Measure, dollars: u64, amount: u64) -> UnitPrice {
  UnitPrice { measure, dollars: ratio(dollars, amount) }
}

expect ranks([]).is_empty()

test "equal prices share a rank, and the next rank is skipped" {
  prices = [per(:weight, 2, 6), per(:weight, 5, 1), per(:weight, 1, 3), per(:weight, 1, 4)]
  expect ranks(prices) == [2, 4, 2, 1]
}

test "each measure has its own first place" {
  expect ranks([per(:pieces, 1, 1), per(:weight, 3, 1), per(:volume, 2, 1)]) == [1, 1, 1]
}

test "prices that round to the same cent don't tie" {
  expect ranks([per(:weight, 1000, 999), per(:weight, 1, 1)]) == [2, 1]
}

// With so few numbers, ties are common.
type Small = u64 where 1 <= it <= 4
data Offer { measure: Measure, dollars: Small, amount: Small }

test "a rank is one more than the number of better offers" (offers: List<Offer>) {
  found = ranks(offers.map(offer => per(offer.measure, offer.dollars, offer.amount)))
  for at, offer in offers {
    rivals = offers.filter(other => other.measure == offer.measure)
    expect found[at]
      == 1 + rivals.count(other => other.dollars * offer.amount < offer.dollars * other.amount)
  }
}

test "a product with no unit price takes no place, and a tie at the edge of the row gets in" {
  found =
    places([none, per(:weight, 2, 1), per(:weight, 1, 1), per(:weight, 4, 2), per(:weight, 3, 1)])
  expect found.map(place => has_badge(place, 2)) == [false, true, true, true, false]
}
