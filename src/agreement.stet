// Decides whether the totals that a title states are one quantity, said in several ways.
import ./fraction { ratio }
import ./units { Quantity }

pub data Total { quantity: Quantity, is_metric: Bool }

// A label rounds when it converts between systems, as in "14 oz (400 g)", so those may be 2% apart.
// Within one system, they have to be equal.
pub fn agree(a: Total, b: Total) -> Bool {
  claim result == (a.quantity.measure == b.quantity.measure and is_near(a, b) and is_near(b, a))

  if a.quantity.measure != b.quantity.measure { return false }
  if a.is_metric == b.is_metric { return a.quantity.amount.equals(b.quantity.amount) }
  not is_far_above(a.quantity, b.quantity) and not is_far_above(b.quantity, a.quantity)
}

spec fn is_near(a: Total, b: Total) -> Bool {
  is_within(a.quantity, if a.is_metric == b.is_metric { 100 } else { 102 }, b.quantity)
}

// Whether `a` is at most `percent` percent of `b`.
spec fn is_within(a: Quantity, percent: Int, b: Quantity) -> Bool {
  100 * a.amount.numerator.value() * b.amount.denominator.value()
    <= percent * b.amount.numerator.value() * a.amount.denominator.value()
}

fn is_far_above(a: Quantity, b: Quantity) -> Bool {
  claim result == not is_within(a, 102, b)

  b.amount.times(ratio(102, 100)).is_below(a.amount)
}

// Returns the total to go by, or none if there's a conflict. A metric one is preferred, so that
// the order of the words doesn't change a unit price.
pub fn agreed(totals: [Total]) -> Total? {
  claim if result is some(chosen) {
    every total in totals {
      total.quantity.measure == chosen.quantity.measure
        and is_near(total, chosen)
        and is_near(chosen, total)
    }
  }

  metric = totals.first_where(total => total.is_metric)
  customary = totals.first_where(total => not total.is_metric)
  chosen = try (metric else customary)
  for total in totals {
    if not agree(total, chosen) { return none }
    if customary is some(other) and not agree(total, other) { return none }
  }

  chosen
}
