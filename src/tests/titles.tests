// Helpers for the tests of how a title is read.
import ../fraction { Fraction, ratio, whole }
import ../highlight
import ../pack_contents { Outcome }
import ../pack_sizes
import ../reading
import ../units { Measure, Quantity, Unit }

pub const no_quantity: Outcome = :refused(:missing)
pub const conflicting: Outcome = :refused(:conflicting)
pub const unclear: Outcome = :refused(:unclear)

pub fn holding(amount: Fraction, measure: Measure) -> Outcome {
  :holds(Quantity { measure, amount })
}

pub fn grams(number: u64) -> Outcome { holding(ratio(number, 1000), :weight) }
pub fn ml(number: u64) -> Outcome { holding(ratio(number, 1000), :volume) }
pub fn pieces(number: u64) -> Outcome { holding(whole(number), :pieces) }
pub fn measured(number: Fraction, unit: Unit) -> Outcome { :holds(unit.quantity(number)) }

pub fn answer(title: Str, pack_size: Text? = none) -> Outcome {
  pack_sizes.read_product(title, pack_size).outcome
}

pub fn marked(title: Str) -> Text { highlight.marked(title, reading.read_title(title).spans) }

// The quantity or the problem, rounded as `labels` prints it.
pub fn printed(outcome: Outcome) -> Text {
  match outcome {
    :holds(contents) => contents.text()
    :refused(problem) => problem.message
  }
}

pub fn is_exactly(found: Outcome, expected: Outcome) -> Bool {
  (:holds(a), :holds(b)) = (found, expected) else return found == expected
  a.measure == b.measure and a.amount.equals(b.amount)
}

// The comparison is exact. The texts are there so that a failure shows the title and both answers.
pub fn expect_answer(title: Str, expected: Outcome, pack_size: Text? = none) {
  found = answer(title, pack_size)
  expect (title, printed(found), is_exactly(found, expected)) == (title, printed(expected), true)
}

// Numbers for generated titles.
pub type Numeral = Int where 2 <= it <= 999
pub type Boxes = u64 where 2 <= it <= 9
pub type PerBox = u64 where 10 <= it <= 99

// Titles of many kinds, for the tests that add a phrase to each.
pub const foods: [Str] = [
  "Bananas",
  "Bar 60g",
  "60g Protein Bar",
  "Mints 50g Sugar Free",
  "Bars , 12 Count",
  "12 Large Eggs",
  "6 x Cola 330ml",
  "Cola 6 x 330ml",
  "Cola 330ml x 6",
  "COLA 330ML X24",
  "Soda 12 fl oz 12 pack",
  "Bars 60g ( Pack of 12 )",
  "12 Bars 60g each",
  "12 pack 720g total",
  "Bars 12 x 60g (720g)",
  "Coffee 500g + 100g free",
  "Coffee 600g 20% extra free",
  "Beans 400g , 240g drained",
  "Ham 1 lb 8 oz",
  "Spaghetti No. 5 500g",
  "100 x 4g Sugar",
  "Chews up to 12 kg",
  "Oil 250ml + Vinegar 250ml",
  "Pasta 300g with 300g sauce",
  "44 Nappies 9 kg",
  "40 Trash Bags 13 Gallon",
  "Squash 1L makes up to 20 x 250ml",
  "Cola 24-12 fl oz cans",
  "Cola six pack 330ml",
  "Beans 400g Pack of Four",
]
