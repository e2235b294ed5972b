// Ranks unit prices, each among those with its own kind of measure.
import ./units { Measure, UnitPrice }

pub type Rank = Int where it >= 1, "must be at least 1"

// Where a product stands, and in which ranking.
pub data Place { measure: Measure, rank: Rank }

// Whether `a` is the better deal. A price per liter is neither better nor worse than one per
// kilogram.
pub spec fn beats(a: UnitPrice, b: UnitPrice) -> Bool {
  a.measure == b.measure
    and a.dollars.numerator.value() * b.dollars.denominator.value()
      < b.dollars.numerator.value() * a.dollars.denominator.value()
}

// Groups prices by their measure, with the cheapest of each first.
spec fn precedes(a: UnitPrice, b: UnitPrice) -> Bool {
  Int(a.measure) < Int(b.measure) or beats(a, b)
}

fn comes_before(a: UnitPrice, b: UnitPrice) -> Bool {
  claim result == precedes(a, b)

  if a.measure == b.measure {
    a.dollars.is_below(b.dollars)
  } else {
    Int(a.measure) < Int(b.measure)
  }
}

// If one price beats another, any third is dearer than the first or cheaper than the second.
proof fn no_price_ties_with_both(low: UnitPrice, high: UnitPrice, third: UnitPrice) {
  claim if beats(low, high) and third.measure == low.measure {
    beats(low, third) or beats(third, high)
  }
}

pub spec fn rank_of(price: UnitPrice, prices: [UnitPrice?]) -> Int {
  1 + prices.count(other => other is some(rival) and beats(rival, price))
}

// Returns the place of each product that has a unit price. Equal prices share a rank, as in
// 1, 2, 2, 4.
pub fn places(prices: [UnitPrice?]) -> List<Place?> {
  claim result.size == prices.size
  claim every at, price in prices { is_place_of(result[at], price, prices) }

  var known = List<UnitPrice>()
  for at, price in prices {
    invariant every mine: UnitPrice {
      1 + known.count(other => beats(other, mine)) == rank_of(mine, prices[..at])
    }

    if price is some(found) { known.push(found) }
  }

  sorted = in_order(known)
  var placed = List<Place?>()
  for at, price in prices {
    invariant placed.size == at
    invariant every done in 0..at { is_place_of(placed[done], prices[done], prices) }

    placed.push(
      if price is some(found) {
        Place { measure: found.measure, rank: rank_among(sorted, found) }
      } else {
        none
      }
    )
  }

  placed
}

pub spec fn is_place_of(place: Place?, price: UnitPrice?, prices: [UnitPrice?]) -> Bool {
  mine = price else return place is none
  place is some(found) and found.measure == mine.measure and found.rank == rank_of(mine, prices)
}

// Within a measure, a product ranks ahead of another exactly when it's cheaper, by however little.
pub proof fn only_cheaper_ranks_ahead(a: UnitPrice, b: UnitPrice, prices: [UnitPrice?]) {
  require a.measure == b.measure
  claim if not beats(b, a) { rank_of(a, prices) <= rank_of(b, prices) }
  claim if beats(a, b) and prices.has(a) { rank_of(a, prices) < rank_of(b, prices) }

  if prices.size > 0 { only_cheaper_ranks_ahead(a, b, prices[..prices.size - 1]) }
}

// Whether a place is in a best value row of `top` ranks.
pub fn has_badge(place: Place?, top: Rank) -> Bool {
  claim if place is none { not result }
  claim if place is some(found) { result == (found.rank <= top) }

  place is some(found) and found.rank <= top
}

fn in_order(prices: [UnitPrice]) -> List<UnitPrice> {
  claim result.sorted(precedes) and is_permutation(result, prices)

  var sorted = copy prices
  sorted.sort_with(comes_before)

  // The sort's own guarantee doesn't cover a comparison of big numbers, so its order is checked.
  for at, price in sorted {
    invariant sorted[..at].sorted(precedes)

    if at > 0 and comes_before(price, sorted[at - 1]) { panic("the prices were just sorted") }
    prove every earlier in 0..at { not precedes(price, sorted[earlier]) } by {
      no_price_ties_with_both(price, sorted[earlier], sorted[at - 1])
    }
  }

  sorted
}

proof fn count_between<T: Exact>(items: [T], from: Int, to: Int, passes: fn(T) -> Bool) {
  require 0 <= from <= to <= items.size
  require every at, item in items { passes(item) == (from <= at < to) }
  claim items.count(passes) == to - from

  if items.size > 0 {
    last = items.size - 1
    count_between(items[..last], min(from, last), min(to, last), passes)
  }
}

fn rank_among(sorted: [UnitPrice], price: UnitPrice) -> Int {
  proved require sorted.sorted(precedes)
  claim result == 1 + sorted.count(other => beats(other, price))

  first_of_measure = sorted.partition_point(other => Int(other.measure) < Int(price.measure))
  first_tie = count_before(sorted, price)
  proof count_between(sorted, first_of_measure, first_tie, other => beats(other, price))
  1 + first_tie - first_of_measure
}

// A binary search. As with the sort, partition_point guarantees nothing for this comparison.
fn count_before(sorted: [UnitPrice], price: UnitPrice) -> Int {
  proved require sorted.sorted(precedes)
  claim 0 <= result <= sorted.size
  claim every at, other in sorted { precedes(other, price) == (at < result) }

  var low = 0, high = sorted.size
  while low < high {
    middle = (low + high) / 2
    if comes_before(sorted[middle], price) {
      prove every at in 0..middle { precedes(sorted[at], price) } by {
        no_price_ties_with_both(sorted[middle], price, sorted[at])
      }

      low = middle + 1
    } else {
      high = middle
    }
  }

  low
}
