// The words that lead up to a count, as in "Pack of 6", and how they differ.
import ../token_cursor { Cursor }

// - `is_multipack`: The word is the trade's own for a multipack. Only then may the count be in
//   words, or repeat a multipack's first number.
// - `multiplies`: The count may be of all that came before it, as in "80 ct (Set of 4)". "Box of
//   80" only says what's in one box.
// - `may_lead_to_size`: Loose goods come in these, so the next number may be a measurement. "Tray
//   of 10 1/2 oz" is one weight, while "Pack of 10 1/2 oz" starts with a count.
pub table Holder | is_multipack: Bool | multiplies: Bool | may_lead_to_size: Bool {
  pack           | true               | true             | false
  case           | true               | true             | false
  set            | false              | true             | false
  box            | false              | false            | false
  bag            | false              | false            | true
  tray           | false              | false            | true
}

// The "Pack" of a "Pack of" that comes just before a nearby token.
pub fn holder_before(cursor: Cursor, ahead: Int = 0) -> Holder? {
  if cursor.sees(["of"], ahead - 1) { Holder.from_name(cursor.peek(ahead - 2)) } else { none }
}

// Whether a nearby number is taken for a count, though it could start a size or a length.
pub fn favors_count(cursor: Cursor, ahead: Int = 0) -> Bool {
  holder_before(cursor, ahead) is some(holder) and not holder.may_lead_to_size
}
