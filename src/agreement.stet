// Decides whether the totals that a title states are one quantity, said in several ways.
import ./fraction { Fraction, ratio }
import ./units { Measure, Quantity }

pub data Total { quantity: Quantity, is_metric: Bool }

pub fn Total.times(self, factor: Fraction) -> Total {
  Total { quantity: @quantity.times(factor), is_metric: @is_metric }
}

// A total in a proof's numbers, which have no limit.
pub spec data ExactTotal { measure: Measure, is_metric: Bool, numerator: Int, denominator: Int }

pub spec fn exact_total(quantity: Quantity, is_metric: Bool) -> ExactTotal {
  ExactTotal {
    measure: quantity.measure,
    is_metric,
    numerator: quantity.amount.numerator.value(),
    denominator: quantity.amount.denominator.value(),
  }
}

pub spec fn Total.exact(self) -> ExactTotal { exact_total(@quantity, @is_metric) }

// A label rounds when it converts between systems, as in "14 oz (400 g)", so those may be 2% apart.
// Within one system, they have to be equal.
pub fn agree(a: Total, b: Total) -> Bool {
  claim result == is_same(a.exact(), b.exact())

  if a.quantity.measure != b.quantity.measure { return false }
  if a.is_metric == b.is_metric { return a.quantity.amount.equals(b.quantity.amount) }
  not is_far_above(a.quantity, b.quantity) and not is_far_above(b.quantity, a.quantity)
}

pub spec fn is_same(a: ExactTotal, b: ExactTotal) -> Bool {
  percent = if a.is_metric == b.is_metric { 100 } else { 102 }
  a.measure == b.measure and is_within(a, percent, b) and is_within(b, percent, a)
}

// Whether `a` is at most `percent` percent of `b`.
spec fn is_within(a: ExactTotal, percent: Int, b: ExactTotal) -> Bool {
  100 * a.numerator * b.denominator <= percent * b.numerator * a.denominator
}

fn is_far_above(a: Quantity, b: Quantity) -> Bool {
  claim result == not is_within(exact_total(a, true), 102, exact_total(b, true))

  b.amount.times(ratio(102, 100)).is_below(a.amount)
}

// Returns the total to go by, or none if there's a conflict. A metric one is preferred, so that
// the order of the words doesn't change a unit price.
pub fn agreed(totals: [Total]) -> Total? {
  // There's a conflict exactly when some two of the totals disagree.
  claim (result is not none) == (not totals.is_empty() and all_agree(totals))
  claim if result is some(chosen) {
    totals.has(chosen) and chosen.is_metric == any total in totals { total.is_metric }
  }

  metric = totals.first_where(total => total.is_metric)
  customary = totals.first_where(total => not total.is_metric)
  chosen = try (metric else customary)
  for total in totals {
    if not agree(total, chosen) { return none }
    if customary is some(other) and not agree(total, other) { return none }
  }

  prove every a in totals {
    every b in totals { is_same(a.exact(), b.exact()) }
  } by {
    if a.is_metric == chosen.is_metric {
      equals_agree_alike(a.exact(), chosen.exact(), b.exact())
    } else if customary is some(other) {
      equals_agree_alike(a.exact(), other.exact(), b.exact())
    }
  }

  chosen
}

spec fn all_agree(totals: [Total]) -> Bool {
  every a in totals {
    every b in totals { is_same(a.exact(), b.exact()) }
  }
}

proof fn equals_agree_alike(a: ExactTotal, equal: ExactTotal, b: ExactTotal) {
  require a.denominator > 0 and equal.denominator > 0 and b.denominator > 0
  require a.is_metric == equal.is_metric and is_same(a, equal) and is_same(b, equal)
  claim is_same(a, b)
}
