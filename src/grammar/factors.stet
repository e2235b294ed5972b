// The numbers that multiply a size or a count, as in "6 x" and "x 6".
import ../fraction { Fraction, whole }
import ../token_cursor { Cursor }
import ./amounts
import ./nouns

// The product of any that come next, as in "2 x 6 x".
pub fn multipliers(edit cursor: Cursor) -> Fraction? {
  claim if amounts.sees_size(old cursor) { cursor.at == old cursor.at }

  var product = try cursor.attempt(multiplier)
  while cursor.attempt(multiplier) is some(number) { product = product.times(number) }
  product
}

// "6 x", "12 bars x", "4 cans of"
pub fn multiplier(edit cursor: Cursor) -> Fraction? {
  number = try whole_number(edit cursor)
  has_piece_noun = cursor.matches(nouns.piece_noun)
  if not has_piece_noun and is_like_name(number) { return none }
  has_noun = has_piece_noun or cursor.matches(nouns.pack_noun)
  is_singular = cursor.sees(["pack", "pk"], -1)

  // "6 rolls x 10m" is a count, with a length after it.
  if has_noun and cursor.would_match(link_to_other_measure) { return none }
  if cursor.accept(["x"]) { return number }
  if not has_noun or not cursor.accept(["of"]) { return none }

  // "6 pack of 330ml" multiplies, but "Heinz 57 Pack of 6" doesn't.
  if is_singular and not cursor.would_match((edit next) => amounts.amount(edit next) is not none) {
    return none
  }

  number
}

fn link_to_other_measure(edit cursor: Cursor) -> Bool {
  cursor.accept(["x", "of"])
    and not cursor.would_match((edit next) => amounts.amount(edit next) is not none)
    and cursor.number() is not none
    and amounts.any_unit(edit cursor)
}

// Multipliers that lead to no quantity, as in "30 x 40 cm". Skipping them all at once saves
// reading a long run again from each of its numbers.
pub fn dimensions(edit cursor: Cursor) -> Bool { multipliers(edit cursor) is not none }

// "x 6", but not the second half of "30cm x 40cm"
pub fn times_suffix(edit cursor: Cursor) -> Fraction? {
  if cursor.accept(["x"]) { number_of_packs(edit cursor) } else { none }
}

pub fn number_of_packs(edit cursor: Cursor) -> Fraction? {
  number = try whole_number(edit cursor)
  if is_like_name(number) { none } else { number }
}

// Four digits make it a name, as in "Kronenbourg 1664 Bottles".
pub fn is_like_name(number: Fraction) -> Bool { not number.is_below(whole(1000)) }

// A number of things, so one with no unit after it.
pub fn whole_number(edit cursor: Cursor) -> Fraction? {
  claim if amounts.sees_size(old cursor) { result is none }

  number = try amounts.sum(edit cursor)
  if number.is_whole() and not cursor.would_match(amounts.any_unit) { number } else { none }
}
