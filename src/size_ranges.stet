// Finds the ranges that have a unit at both ends, as in "1kg-2kg". Read as two sizes, those could
// pass for an item's and the pack's.
import ./agreement
import ./grammar { PackSize }
import ./token_cursor { Cursor }

// Whether the rest of the title has one.
pub fn is_ahead(edit cursor: Cursor) -> Bool {
  if not cursor.has_any(word => word is "-" | "/" | "to" | "or" | "between") { return false }
  while not cursor.is_done() {
    if cursor.matches(grammar.aside) { continue }
    is_between = cursor.sees(["between"], -1)
    if cursor.attempt(range_end) is some(low) {
      if cursor.would_match((edit next) => rest_of_range(edit next, low, is_between)) {
        return true
      }
    } else if not cursor.matches(grammar.dimensions) {
      cursor.skip()
    }
  }

  false
}

// The link after `low`, and a larger size.
pub fn rest_of_range(edit cursor: Cursor, low: PackSize, is_between: Bool) -> Bool {
  is_word = cursor.accept(["to", "or"]) or (is_between and cursor.accept(["and", "&"]))
  if not is_word and not cursor.accept(["-", "/"]) { return false }
  high = range_end(edit cursor) else return false
  if low.copies is not none or low.scope != :unstated or high.scope != :unstated { return false }

  // "330ml - 6 x 330ml" says one size twice, but "1kg or 2 x 1kg" is a choice.
  is_said_twice =
    agreement.agree(low.stated(), high.stated()) or (not is_word and is_same_item(low, high))
  low.item.measure == high.item.measure
    and low.quantity().amount.is_below(high.quantity().amount)
    and not is_said_twice
}

// "1kg", "1kg (2.2 lb)", "1kg/2.2 lb each"
fn range_end(edit cursor: Cursor) -> PackSize? {
  size = try grammar.pack_size(edit cursor)
  other = cursor.attempt((edit next) => conversion(edit next, size)) else return size
  if size.scope == :unstated { PackSize { ..size, scope: other.scope } } else { size }
}

fn conversion(edit cursor: Cursor, size: PackSize) -> PackSize? {
  has_bracket = cursor.sees(["("])
  if not cursor.accept(["(", "/"]) { return none }
  other = try grammar.pack_size(edit cursor)
  if has_bracket and not cursor.accept([")"]) { return none }
  if other.copies is none and is_same_item(size, other) { other } else { none }
}

fn is_same_item(a: PackSize, b: PackSize) -> Bool {
  agreement.agree(PackSize { ..a, copies: none }.stated(), PackSize { ..b, copies: none }.stated())
}
