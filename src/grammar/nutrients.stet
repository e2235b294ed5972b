// Takes the nutrients out of a title before it's read, so that none can be taken for a size, join
// the phrase beside it or split one in two.
import ../fraction { whole }
import ../highlight { Span }
import ../token_cursor { Cursor }
import ./amounts { Amount }
import ./asides
import ./factors
import ./nouns
import ./ranges
import ./yields

const names: [Str] = ["protein", "fiber", "fibre", "carbs"]

// These are also sold, as in "500g Sugar", so only a few grams of one are a nutrient.
const foods: [Str] = ["sugar", "sugars", "fat"]
const food_limit_grams = 100

// Each returns the gaps that are left between the other tokens. Brackets have to go first, or the
// 60g of "60g Protein (0g fat) Bar" would pass for a nutrient.
pub fn remove_bracketed(edit cursor: Cursor) -> List<Span> { remove(edit cursor, bracketed) }
pub fn remove_unbracketed(edit cursor: Cursor) -> List<Span> { remove(edit cursor, unbracketed) }

fn remove(edit cursor: Cursor, rule: fn(edit Cursor) -> Bool) -> List<Span> {
  if not cursor.has_any(word => names.has(word) or foods.has(word) or word == "serving") {
    return []
  }

  cursor.remove_all(rule, other_phrase)
}

// A phrase with a number that can't start a nutrient: "per 20g", "100 x 4g", "1 lb 4 oz", or the
// count in "Pack of 12 + 1g sugar".
fn other_phrase(edit cursor: Cursor) -> Bool {
  if cursor.matches(asides.aside) or cursor.matches(serving_made) { return true }
  is_multipack = cursor.matches(factors.dimensions)
  cursor.matches(ranges.ignored_amount)
    or is_multipack
    or (cursor.accept(["of", "x"]) and cursor.number() is not none and cursor.sees(["+"]))
}

// "makes 250ml per serving". Without its amount, "makes" would reach the next size.
fn serving_made(edit cursor: Cursor) -> Bool {
  yields.phrase(edit cursor) and sees_per_serving(cursor)
}

// "(3g net carbs)", "[20g protein, 1g sugar]"
fn bracketed(edit cursor: Cursor) -> Bool {
  if not cursor.accept(["(", "["]) { return false }
  while nutrient(edit cursor) {
    if cursor.accept([")", "]"]) { return true }
    cursor.skip_all([",", ";", "/"])
  }

  false
}

// At the start, its punctuation goes too, so that "6 x" starts the rest of "0g Sugar, 6 x Cola".
fn unbracketed(edit cursor: Cursor) -> Bool {
  if cursor.at > 0 { return nutrient(edit cursor) }
  while cursor.matches(nutrient) { cursor.skip_all([",", ";", "/", "-", ":", ".", "!", "|"]) }
  cursor.at > 0
}

// "20g protein", "with up to 3g of added sugar per bar", "30g per serving"
fn nutrient(edit cursor: Cursor) -> Bool {
  if not named_amount(edit cursor) { return false }
  if cursor.accept(["each"]) or portion(edit cursor) or cursor.matches(slashed_portion) {
    return true
  }

  // Any other word after it makes it the product, as in "60g Protein Bar" and "50g Sugar Free",
  // unless that starts the next nutrient, as in "20g protein and 1g sugar".
  not sees_own_word(edit cursor) or cursor.would_match(named_amount)
}

// The "makes" of "makes 5L" says nothing about the amount before it.
fn sees_own_word(edit cursor: Cursor) -> Bool {
  cursor.sees_word() and not cursor.would_match(yields.phrase)
}

fn named_amount(edit cursor: Cursor) -> Bool {
  _ = cursor.accept(asides.joiners)
  _ = cursor.matches((edit next) => next.accept(["total"]) and next.accept(["of"]))
  _ = cursor.accept(["<"]) or cursor.matches(ranges.up_to)
  _ = cursor.matches(ranges.start_of_nutrient)
  amount = amounts.amount(edit cursor) else return false
  sees_per_serving(cursor) or name(edit cursor, amount)
}

fn sees_per_serving(cursor: Cursor) -> Bool {
  is_rate = cursor.sees(["per"]) or (cursor.sees(["/"]) and cursor.is_unspaced())
  is_rate and cursor.sees(["serving"], 1)
}

fn name(edit cursor: Cursor, amount: Amount) -> Bool {
  cursor.skip_all(["of"])
  cursor.skip_all(["added", "net", "total"])
  if cursor.accept(names) { return true }
  is_small = amount.unit == :gram and amount.number.is_below(whole(food_limit_grams))
  is_small and cursor.accept(foods) and not cursor.would_match(hyphenated_word)
}

// The end of "Sugar-Free"
fn hyphenated_word(edit cursor: Cursor) -> Bool {
  cursor.is_unspaced() and cursor.accept(["-"]) and cursor.sees_word()
}

// "per scoop", "per 100g", "per 60g bar". The count in "per pack of 6" is left to be read.
fn portion(edit cursor: Cursor) -> Bool {
  if not cursor.accept(["per"]) { return false }
  if cursor.matches(ranges.ignored_amount) or cursor.number() is not none {
    if nouns.is_noun(cursor.peek()) or cursor.sees(nouns.items) or cursor.sees(["serving"]) {
      cursor.skip()
    }
  } else if sees_own_word(edit cursor) and not cursor.sees(["of"], 1) {
    cursor.skip()
  }

  true
}

// "/100g", "/bar". Before anything else, the slash only separates, as in "Bar/20g protein/60g".
fn slashed_portion(edit cursor: Cursor) -> Bool {
  if not (cursor.is_unspaced() and cursor.accept(["/"])) { return false }
  cursor.accept(["serving"])
    or cursor.accept(nouns.items)
    or (cursor.accept(["100"]) and cursor.accept(["g", "ml"]))
}
