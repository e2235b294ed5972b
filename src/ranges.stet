// Finds the ranges that have a unit at both ends, as in "1kg-2kg" and "8ct-16ct". Read apart, the
// ends could pass for an item's and the pack's.
import ./agreement
import ./grammar { Count, PackSize }
import ./token_cursor { Cursor }
import ./tokens
import ./units { Unit }
import ./conflicts

// Whether the rest of the title has one.
pub fn is_ahead(edit cursor: Cursor) -> Bool {
  if not cursor.has_any(word => word is "-" | "/" | "to" | "or" | "between") { return false }
  while not cursor.is_done() {
    if cursor.matches(grammar.aside) { continue }
    is_between = cursor.sees(["between"], -1)
    if cursor.attempt(range_end) is some(low) {
      if cursor.would_match((edit next) => larger_size(edit next, low, is_between)) { return true }
    } else if cursor.attempt(grammar.count) is some(low) {
      if cursor.would_match((edit next) => larger_count(edit next, low)) { return true }
    } else if not cursor.matches(grammar.dimensions) {
      cursor.skip()
    }
  }

  false
}

// The link after `low`, and a larger size.
pub fn larger_size(edit cursor: Cursor, low: PackSize, is_between: Bool) -> Bool {
  is_word = cursor.accept(["to", "or"]) or (is_between and cursor.accept(["and", "&"]))
  if not is_word and not cursor.accept(["-", "/"]) { return false }
  high = range_end(edit cursor) else return false
  if low.copies is not none or not is_end(low, is_word) or not is_end(high, is_word) {
    return false
  }

  // "330ml - 6 x 330ml" says one size twice, but "1kg or 2 x 1kg" is a choice.
  is_said_twice =
    agreement.agree(low.stated(), high.stated()) or (not is_word and is_same_item(low, high))
  low.item.measure == high.item.measure
    and low.quantity().amount.is_below(high.quantity().amount)
    and not is_said_twice
}

// A container says "each" in "330ml cans - 1.98L", but not in "5 oz cans or 10 oz".
fn is_end(size: PackSize, is_linked_by_word: Bool) -> Bool {
  match size.scope {
    :unstated => true
    :per_item => size.has_container and is_linked_by_word
    :overall => false
  }
}

// The rest of "8 ct - 16 ct" or "Pack of 2 or Pack of 4", but not of "Pack of 4 - Case of 6"
fn larger_count(edit cursor: Cursor, low: Count) -> Bool {
  noun: Text = cursor.peek(-1)
  is_word = cursor.accept(["to", "or"])
  if not is_word and not cursor.accept(["-"]) { return false }
  high = grammar.count(edit cursor) else return false
  are_alike = if low.is_pack_of { is_word and high.is_pack_of } else { cursor.peek(-1) == noun }
  are_alike and low.number.is_below(high.number) and not high.is_total
}

// Whether a token is a code like the "kg-2" of "1 kg-2 kg", or the "ct-16ct" of "8ct-16ct".
pub fn hides_link(code: Str) -> Bool {
  tokens.before_hyphen(code) is some(word)
    and (Unit.spelled(word) is not none or grammar.is_noun(word) or word is "pack" | "pk")
}

// "1kg", "1kg (2.2 lb)", "1kg/2.2 lb each"
fn range_end(edit cursor: Cursor) -> PackSize? {
  size = try grammar.pack_size(edit cursor)
  other = cursor.attempt((edit next) => conversion(edit next, size)) else return size
  if size.scope == :unstated { PackSize { ..size, scope: other.scope } } else { size }
}

fn conversion(edit cursor: Cursor, size: PackSize) -> PackSize? {
  has_bracket = cursor.sees(["("])
  if not cursor.accept(["(", "/"]) { return none }
  other = try grammar.pack_size(edit cursor)
  if has_bracket and not cursor.accept([")"]) { return none }
  if other.copies is none and is_same_item(size, other) { other } else { none }
}

fn is_same_item(a: PackSize, b: PackSize) -> Bool {
  agreement.agree(PackSize { ..a, copies: none }.stated(), PackSize { ..b, copies: none }.stated())
}

// "1.2-1.5kg", "400/240g", "8 to 10 pieces", "between 1 and 2 kg"
pub fn range(edit cursor: Cursor) -> Bool {
  start_of_range(edit cursor)
    and (cursor.attempt(grammar.amount) is not none or grammar.count(edit cursor) is not none)
}

// A range's first number and its link, if another number follows.
pub fn start_of_range(edit cursor: Cursor) -> Bool {
  is_between = cursor.sees(["between"], -1)
  low = cursor.number() else return false
  is_choice = cursor.accept(["/", "or"]) or (is_between and cursor.accept(["and", "&"]))
  if not is_choice and not cursor.accept(["-", "to"]) { return false }

  // After a larger number, a dash only ends a name, as in "Kronenbourg 1664 - 330ml".
  high = cursor.peek_number() else return false
  is_choice or low.is_below(high)
}

// A slash or a spaced dash, which may link a range or only separate two things.
pub fn sees_separator(cursor: Cursor) -> Bool {
  cursor.sees(["/"]) or (cursor.sees(["-"]) and not cursor.is_unspaced())
}

pub fn up_to(edit cursor: Cursor) -> Bool { cursor.accept(["up"]) and cursor.accept(["to"]) }

// Whether the rest of the title has a range of sizes, even inside another phrase.
pub fn size_range_ahead(edit cursor: Cursor) -> Bool {
  claim every at: Int {
    if at >= old cursor.at and conflicts.ends_size_range(old cursor, at) { result }
  }

  while not cursor.is_done() {
    invariant every at in old cursor.at..cursor.at { not conflicts.ends_size_range(old cursor, at) }

    if cursor.would_match(upper_end) { return true }
    cursor.skip()
  }

  false
}

// Whether a size comes next, straight after "up to" or the lower end of a range. That end may have
// been read as part of another phrase, as in "Bag of 1-2kg".
fn upper_end(edit cursor: Cursor) -> Bool {
  claim if conflicts.ends_size_range(old cursor, old cursor.at) { result }

  is_limit = cursor.sees(["to"], -1) and cursor.sees(["up"], -2)
  (is_limit or follows_lower_end(cursor)) and grammar.starts_size(edit cursor)
}

// The "-3" after "Pack of 2"
pub fn rest_of_range(edit cursor: Cursor) -> Bool {
  cursor.skip()
  follows_lower_end(cursor)
    and (cursor.attempt(grammar.count) is not none or grammar.whole_number(edit cursor) is not none)
}

// Whether the next number follows a smaller one, as in "2-3", "2 to 3" or "2 or 3", but not "$2-3".
pub fn follows_lower_end(cursor: Cursor) -> Bool {
  has_link = cursor.sees(["to", "or"], -1) or (cursor.sees(["-"], -1) and cursor.is_unspaced(-1))
  has_link
    and not grammar.starts_price(cursor, -3)
    and cursor.peek_number(-2) is some(low)
    and cursor.peek_number() is some(high)
    and low.is_below(high)
}

// "13 Gallon", "9-14kg"
pub fn size_or_range(edit cursor: Cursor) -> Bool {
  _ = cursor.matches(lower_end)
  grammar.amount(edit cursor) is not none
}

// The "9-" of "9-14kg", or "9 to". A spaced dash or a slash may only end a count, as in "Pack of
// 20 - 50L", but not after a multiplier, as in "20 x 30/50L".
pub fn lower_end(edit cursor: Cursor) -> Bool {
  is_multiplied = cursor.sees(["x"], -1) and cursor.sees_digits(-2)
  low = cursor.number() else return false
  has_link = cursor.accept(["to"])
    or (cursor.is_unspaced() and cursor.accept(["-"]))
    or (is_multiplied and cursor.accept(["-", "/", "or"]))
  has_link and cursor.peek_number() is some(high) and low.is_below(high)
}
