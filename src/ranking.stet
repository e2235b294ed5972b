// Ranks unit prices, each among those with its own kind of measure.
import ./units { Measure, UnitPrice }

pub type Rank = Int where it >= 1, "must be at least 1"

// Where a product stands, and in which ranking.
pub data Place { measure: Measure, rank: Rank }

// Whether `a` is the better deal. A price per liter is neither better nor worse than one per
// kilogram.
pub spec fn beats(a: UnitPrice, b: UnitPrice) -> Bool {
  a.measure == b.measure
    and a.dollars.numerator.value() * b.dollars.denominator.value()
      < b.dollars.numerator.value() * a.dollars.denominator.value()
}

// Groups prices by their measure, with the cheapest of each first.
spec fn precedes(a: UnitPrice, b: UnitPrice) -> Bool {
  Int(a.measure) < Int(b.measure) or beats(a, b)
}

fn comes_before(a: UnitPrice, b: UnitPrice) -> Bool {
  claim result == precedes(a, b)

  if a.measure == b.measure {
    a.dollars.is_below(b.dollars)
  } else {
    Int(a.measure) < Int(b.measure)
  }
}

// If one price beats another, any third is dearer than the first or cheaper than the second.
proof fn no_price_ties_with_both(low: UnitPrice, high: UnitPrice, third: UnitPrice) {
  claim if beats(low, high) and third.measure == low.measure {
    beats(low, third) or beats(third, high)
  }
}

// Returns the rank of each price. Equal prices share a rank, as in 1, 2, 2, 4.
pub fn ranks(prices: [UnitPrice]) -> List<Int> {
  claim result.size == prices.size
  claim every at, price in prices { result[at] == 1 + prices.count(other => beats(other, price)) }

  sorted = in_order(prices)
  prices.map(price => rank_among(sorted, price))
}

fn in_order(prices: [UnitPrice]) -> List<UnitPrice> {
  claim result.sorted(precedes) and is_permutation(result, prices)

  var sorted = copy prices
  sorted.sort_with(comes_before)

  // The sort's own guarantee doesn't cover a comparison of big numbers, so its order is checked.
  for at, price in sorted {
    invariant sorted[..at].sorted(precedes)

    if at > 0 and comes_before(price, sorted[at - 1]) { panic("the prices were just sorted") }
    prove every earlier in 0..at { not precedes(price, sorted[earlier]) } by {
      no_price_ties_with_both(price, sorted[earlier], sorted[at - 1])
    }
  }

  sorted
}

proof fn count_between<T: Exact>(items: [T], from: Int, to: Int, passes: fn(T) -> Bool) {
  require 0 <= from <= to <= items.size
  require every at, item in items { passes(item) == (from <= at < to) }
  claim items.count(passes) == to - from

  if items.size > 0 {
    last = items.size - 1
    count_between(items[..last], min(from, last), min(to, last), passes)
  }
}

fn rank_among(sorted: [UnitPrice], price: UnitPrice) -> Int {
  proved require sorted.sorted(precedes)
  claim result == 1 + sorted.count(other => beats(other, price))

  first_of_measure = sorted.partition_point(other => Int(other.measure) < Int(price.measure))
  first_tie = count_before(sorted, price)
  proof count_between(sorted, first_of_measure, first_tie, other => beats(other, price))
  1 + first_tie - first_of_measure
}

// A binary search. As with the sort, partition_point guarantees nothing for this comparison.
fn count_before(sorted: [UnitPrice], price: UnitPrice) -> Int {
  proved require sorted.sorted(precedes)
  claim 0 <= result <= sorted.size
  claim every at, other in sorted { precedes(other, price) == (at < result) }

  var low = 0, high = sorted.size
  while low < high {
    invariant 0 <= low <= high <= sorted.size
    invariant every at in 0..low { precedes(sorted[at], price) }
    invariant every at in high..sorted.size { not precedes(sorted[at], price) }

    middle = (low + high) / 2
    if comes_before(sorted[middle], price) {
      prove every at in 0..middle { precedes(sorted[at], price) } by {
        no_price_ties_with_both(sorted[middle], price, sorted[at])
      }

      low = middle + 1
    } else {
      prove every at in middle + 1..sorted.size { not precedes(sorted[at], price) } by {
        no_price_ties_with_both(sorted[at], price, sorted[middle])
      }

      high = middle
    }
  }

  low
}
