// The numbers and words that stand between a title's quantities.
import ../token_cursor { Cursor }
import ./prices
import ./size_numbers

// These start a second thing, as in "Oil 250ml + Vinegar 250ml" and "with 1g sugar".
pub const joiners: [Str] = ["+", "&", "and", "plus", "with"]

// A number that says nothing about the pack: "Size 4", "3 in 1", "$5" or "per 100g". A model
// number needs no rule, since the cursor never gives its value.
pub fn aside(edit cursor: Cursor) -> Bool {
  cursor.matches(size_numbers.size_number)
    or cursor.matches(blend)
    or cursor.matches(prices.price)
    or cursor.matches(prices.priced_hundred)
    or (cursor.accept(["per"]) and cursor.number() is not none)
}

fn blend(edit cursor: Cursor) -> Bool {
  cursor.number() is not none and cursor.accept(["in"]) and cursor.accept(["1"])
}
