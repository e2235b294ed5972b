// Finds the ranges that have a unit at both ends, as in "1kg-2kg" and "8ct-16ct". Read apart, the
// ends could pass for an item's and the pack's.
import ./agreement
import ./grammar { Count, PackSize }
import ./token_cursor { Cursor }
import ./tokens
import ./units { Unit }

// Whether the rest of the title has one.
pub fn is_ahead(edit cursor: Cursor) -> Bool {
  if not cursor.has_any(word => word is "-" | "/" | "to" | "or" | "between") { return false }
  while not cursor.is_done() {
    if cursor.matches(grammar.aside) { continue }
    is_between = cursor.sees(["between"], -1)
    if cursor.attempt(range_end) is some(low) {
      if cursor.would_match((edit next) => larger_size(edit next, low, is_between)) { return true }
    } else if cursor.attempt(grammar.count) is some(low) {
      if cursor.would_match((edit next) => larger_count(edit next, low)) { return true }
    } else if not cursor.matches(grammar.dimensions) {
      cursor.skip()
    }
  }

  false
}

// The link after `low`, and a larger size.
pub fn larger_size(edit cursor: Cursor, low: PackSize, is_between: Bool) -> Bool {
  is_word = cursor.accept(["to", "or"]) or (is_between and cursor.accept(["and", "&"]))
  if not is_word and not cursor.accept(["-", "/"]) { return false }
  high = range_end(edit cursor) else return false
  if low.copies is not none or not is_end(low, is_word) or not is_end(high, is_word) {
    return false
  }

  // "330ml - 6 x 330ml" says one size twice, but "1kg or 2 x 1kg" is a choice.
  is_said_twice =
    agreement.agree(low.stated(), high.stated()) or (not is_word and is_same_item(low, high))
  low.item.measure == high.item.measure
    and low.quantity().amount.is_below(high.quantity().amount)
    and not is_said_twice
}

// A container says "each" in "330ml cans - 1.98L", but not in "5 oz cans or 10 oz".
fn is_end(size: PackSize, is_linked_by_word: Bool) -> Bool {
  match size.scope {
    :unstated => true
    :per_item => size.has_container and is_linked_by_word
    :overall => false
  }
}

// The rest of "8 ct - 16 ct" or "Pack of 2 or Pack of 4", but not of "Pack of 4 - Case of 6"
fn larger_count(edit cursor: Cursor, low: Count) -> Bool {
  noun: Text = cursor.peek(-1)
  is_word = cursor.accept(["to", "or"])
  if not is_word and not cursor.accept(["-"]) { return false }
  high = grammar.count(edit cursor) else return false
  are_alike = if low.is_pack_of { is_word and high.is_pack_of } else { cursor.peek(-1) == noun }
  are_alike and low.number.is_below(high.number) and not high.is_total
}

// Whether a token is a code like the "kg-2" of "1 kg-2 kg", or the "ct-16ct" of "8ct-16ct".
pub fn hides_link(code: Str) -> Bool {
  tokens.before_hyphen(code) is some(word)
    and (Unit.spelled(word) is not none or grammar.is_noun(word) or word is "pack" | "pk")
}

// "1kg", "1kg (2.2 lb)", "1kg/2.2 lb each"
fn range_end(edit cursor: Cursor) -> PackSize? {
  size = try grammar.pack_size(edit cursor)
  other = cursor.attempt((edit next) => conversion(edit next, size)) else return size
  if size.scope == :unstated { PackSize { ..size, scope: other.scope } } else { size }
}

fn conversion(edit cursor: Cursor, size: PackSize) -> PackSize? {
  has_bracket = cursor.sees(["("])
  if not cursor.accept(["(", "/"]) { return none }
  other = try grammar.pack_size(edit cursor)
  if has_bracket and not cursor.accept([")"]) { return none }
  if other.copies is none and is_same_item(size, other) { other } else { none }
}

fn is_same_item(a: PackSize, b: PackSize) -> Bool {
  agreement.agree(PackSize { ..a, copies: none }.stated(), PackSize { ..b, copies: none }.stated())
}
