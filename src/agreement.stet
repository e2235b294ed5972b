// Decides whether the measurements that a title states are one quantity, said in several ways.
import ./fraction { Fraction, ratio }
import ./units { Measure, Quantity }

// A quantity, and the system of units in which a title gives it.
pub data Measurement { quantity: Quantity, is_metric: Bool }

pub fn Measurement.times(self, factor: Fraction) -> Measurement {
  Measurement { quantity: @quantity.times(factor), is_metric: @is_metric }
}

// A measurement in a proof's numbers, which have no limit.
pub spec data ExactMeasurement {
  measure: Measure,
  is_metric: Bool,
  numerator: Int,
  denominator: Int,
}

pub spec fn exact_measurement(quantity: Quantity, is_metric: Bool) -> ExactMeasurement {
  ExactMeasurement {
    measure: quantity.measure,
    is_metric,
    numerator: quantity.amount.numerator.value(),
    denominator: quantity.amount.denominator.value(),
  }
}

pub spec fn Measurement.exact(self) -> ExactMeasurement { exact_measurement(@quantity, @is_metric) }

// A label rounds when it converts between systems, as in "14 oz (400 g)", so those may be 2% apart.
// Within one system, they have to be equal.
pub fn agree(a: Measurement, b: Measurement) -> Bool {
  claim result == is_same(a.exact(), b.exact())

  if a.quantity.measure != b.quantity.measure { return false }
  if a.is_metric == b.is_metric { return a.quantity.amount.equals(b.quantity.amount) }
  not is_far_above(a.quantity, b.quantity) and not is_far_above(b.quantity, a.quantity)
}

pub spec fn is_same(a: ExactMeasurement, b: ExactMeasurement) -> Bool {
  percent = if a.is_metric == b.is_metric { 100 } else { 102 }
  a.measure == b.measure and is_within(a, percent, b) and is_within(b, percent, a)
}

// Whether `a` is at most `percent` percent of `b`.
spec fn is_within(a: ExactMeasurement, percent: Int, b: ExactMeasurement) -> Bool {
  100 * a.numerator * b.denominator <= percent * b.numerator * a.denominator
}

fn is_far_above(a: Quantity, b: Quantity) -> Bool {
  claim result == not is_within(exact_measurement(a, true), 102, exact_measurement(b, true))

  b.amount.times(ratio(102, 100)).is_below(a.amount)
}

// Returns the measurement to go by, or none if there's a conflict. A metric one is preferred, so
// that the order of the words doesn't change a unit price.
pub fn agreed(measurements: [Measurement]) -> Measurement? {
  // There's a conflict exactly when some two of the measurements disagree.
  claim (result is not none) == (not measurements.is_empty() and all_agree(measurements))
  claim if result is some(chosen) {
    measurements.has(chosen)
      and chosen.is_metric == any measurement in measurements { measurement.is_metric }
  }

  metric = measurements.first_where(measurement => measurement.is_metric)
  customary = measurements.first_where(measurement => not measurement.is_metric)
  chosen = try (metric else customary)
  for measurement in measurements {
    if not agree(measurement, chosen) { return none }
    if customary is some(other) and not agree(measurement, other) { return none }
  }

  prove every a in measurements {
    every b in measurements { is_same(a.exact(), b.exact()) }
  } by {
    if a.is_metric == chosen.is_metric {
      equals_agree_alike(a.exact(), chosen.exact(), b.exact())
    } else if customary is some(other) {
      equals_agree_alike(a.exact(), other.exact(), b.exact())
    }
  }

  chosen
}

spec fn all_agree(measurements: [Measurement]) -> Bool {
  every a in measurements {
    every b in measurements { is_same(a.exact(), b.exact()) }
  }
}

proof fn equals_agree_alike(a: ExactMeasurement, equal: ExactMeasurement, b: ExactMeasurement) {
  require a.denominator > 0 and equal.denominator > 0 and b.denominator > 0
  require a.is_metric == equal.is_metric and is_same(a, equal) and is_same(b, equal)
  claim is_same(a, b)
}
