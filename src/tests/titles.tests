// Helpers for the tests of how a title is read.
import ../fraction { Fraction, ratio, whole }
import ../highlight
import ../pack_contents { Outcome }
import ../pack_sizes
import ../reading
import ../units { Measure, Quantity, Unit }

pub const no_quantity: Outcome = :refused(:missing)
pub const conflicting: Outcome = :refused(:conflicting)
pub const unclear: Outcome = :refused(:unclear)

pub fn holding(amount: Fraction, measure: Measure) -> Outcome {
  :holds(Quantity { measure, amount })
}

pub fn grams(number: u64) -> Outcome { holding(ratio(number, 1000), :weight) }
pub fn ml(number: u64) -> Outcome { holding(ratio(number, 1000), :volume) }
pub fn pieces(number: u64) -> Outcome { holding(whole(number), :pieces) }
pub fn measured(number: Fraction, unit: Unit) -> Outcome { :holds(unit.quantity(number)) }

pub fn answer(title: Str, pack_size: Text? = none) -> Outcome {
  pack_sizes.read_product(title, pack_size).outcome
}

pub fn marked(title: Str) -> Text { highlight.marked(title, reading.read_title(title).spans) }

// The quantity or the problem, rounded as `labels` prints it.
pub fn printed(outcome: Outcome) -> Text {
  match outcome {
    :holds(contents) => contents.text()
    :refused(problem) => problem.message
  }
}

pub fn is_exactly(found: Outcome, expected: Outcome) -> Bool {
  (:holds(a), :holds(b)) = (found, expected) else return found == expected
  a.measure == b.measure and a.amount.equals(b.amount)
}

// The comparison is exact. The texts are there so that a failure shows the title and both answers.
pub fn expect_answer(title: Str, expected: Outcome, pack_size: Text? = none) {
  found = answer(title, pack_size)
  expect (title, printed(found), is_exactly(found, expected)) == (title, printed(expected), true)
}
