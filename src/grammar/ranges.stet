// All the rules for ranges. The pack's own range makes its title conflict, while that of a
// capacity, a nutrient or what a product makes is ignored. Which links make a range depends on what
// else they could mean there, so each rule names its own, and says why.
import ../agreement
import ../conflicts
import ../token_cursor { Cursor }
import ../tokens
import ../units { Unit }
import ./amounts
import ./asides
import ./count_phrases { Count }
import ./factors
import ./nouns
import ./prices
import ./size_phrases { SizePhrase }

// What stands between a range's ends. The ends of a choice may come in either order. A link that
// may separate is also used as a comma is, as in "Pack of 6 - 330ml".
table Link    | is_word: Bool | is_choice: Bool | may_separate: Bool {
  word_to     | true          | false           | false
  word_or     | true          | true            | false
  word_and    | true          | true            | false
  tight_dash  | false         | false           | false
  spaced_dash | false         | false           | true
  slash       | false         | true            | true
}

// "And" is only a link in a range that starts with "between".
fn peek_link(cursor: Cursor, ahead: Int = 0, is_between: Bool = false) -> Link? {
  match cursor.peek(ahead) {
    "to" => :word_to
    "or" => :word_or
    "and" | "&" if is_between => :word_and
    "-" => if cursor.is_unspaced(ahead) { :tight_dash } else { :spaced_dash }
    "/" => :slash
    else => none
  }
}

fn read_link(edit cursor: Cursor, is_between: Bool = false) -> Link? {
  link = try peek_link(cursor, 0, is_between)
  cursor.skip()
  link
}

pub fn up_to(edit cursor: Cursor) -> Bool { cursor.accept(["up"]) and cursor.accept(["to"]) }

// A range that's a phrase of its own: "1.2-1.5kg", "400/240g", "between 8 and 10 pieces"
pub fn phrase(edit cursor: Cursor) -> Bool {
  first_number(edit cursor)
    and (cursor.attempt(amounts.amount) is not none or count_phrases.count(edit cursor) is not none)
}

// A range's first number and its link, if another number follows. No other phrase has a use for
// that number, so any link will do.
pub fn first_number(edit cursor: Cursor) -> Bool {
  is_between = cursor.sees(["between"], -1)
  low = cursor.number() else return false
  link = read_link(edit cursor, is_between) else return false

  // After a larger number, a dash only ends a name, as in "Kronenbourg 1664 - 330ml".
  high = cursor.peek_number() else return false
  link.is_choice or low.is_below(high)
}

// Whether the rest of the title has a range of sizes, even inside another phrase.
pub fn size_range_ahead(edit cursor: Cursor) -> Bool {
  claim every at: Int {
    if at >= old cursor.at and conflicts.ends_size_range(old cursor, at) { result }
  }

  while not cursor.is_done() {
    invariant every at in old cursor.at..cursor.at { not conflicts.ends_size_range(old cursor, at) }

    if cursor.would_match(upper_end) { return true }
    cursor.skip()
  }

  false
}

// Whether a size comes next, straight after "up to" or the lower end of a range. That end may have
// been read as part of another phrase, as in "Bag of 1-2kg".
fn upper_end(edit cursor: Cursor) -> Bool {
  claim if conflicts.ends_size_range(old cursor, old cursor.at) { result }

  is_limit = cursor.sees(["to"], -1) and cursor.sees(["up"], -2)
  (is_limit or follows_lower_end(cursor)) and size_phrases.starts_size(edit cursor)
}

// The "-3" after "Pack of 2"
pub fn rest_of_range(edit cursor: Cursor) -> Bool {
  cursor.skip()
  follows_lower_end(cursor)
    and (cursor.attempt(count_phrases.count) is not none
      or factors.whole_number(edit cursor) is not none)
}

// Whether the next number follows a smaller one, as in "2-3", "2 to 3" or "2 or 3", but not "$2-3".
// The smaller one may be a count, as in "Pack of 6 - 330ml", so a link that may separate won't do.
pub fn follows_lower_end(cursor: Cursor) -> Bool {
  peek_link(cursor, -1) is some(link)
    and not link.may_separate
    and not prices.starts_price(cursor, -3)
    and cursor.peek_number(-2) is some(low)
    and cursor.peek_number() is some(high)
    and low.is_below(high)
}

// Whether the rest of the title has a range with a unit at both ends, as in "1kg-2kg" and
// "8ct-16ct". Read apart, the ends could pass for an item's and the pack's.
pub fn rising_ends_ahead(edit cursor: Cursor) -> Bool {
  if not cursor.has_any(word => word is "-" | "/" | "to" | "or" | "between") { return false }
  while not cursor.is_done() {
    if cursor.matches(asides.aside) { continue }
    is_between = cursor.sees(["between"], -1)
    if cursor.attempt(range_end) is some(low) {
      if cursor.would_match((edit next) => larger_size(edit next, low, is_between)) { return true }
    } else if cursor.attempt(count_phrases.count) is some(low) {
      if cursor.would_match((edit next) => larger_count(edit next, low)) { return true }
    } else if not cursor.matches(factors.dimensions) {
      cursor.skip()
    }
  }

  false
}

// Whether a token is a code like the "kg-2" of "1 kg-2 kg", or the "ct-16ct" of "8ct-16ct".
pub fn hides_link(code: Str) -> Bool {
  tokens.before_hyphen(code) is some(word)
    and (Unit.spelled(word) is not none or nouns.is_noun(word) or word is "pack" | "pk")
}

// The link after `low`, and a larger size. Any link will do, since a pack can't be both sizes. But
// a symbol may also stand between an item's size and the pack's, as a word can't.
fn larger_size(edit cursor: Cursor, low: SizePhrase, is_between: Bool) -> Bool {
  link = read_link(edit cursor, is_between) else return false
  high = range_end(edit cursor) else return false
  if low.copies is not none or not is_end(low, link) or not is_end(high, link) { return false }

  // "330ml - 6 x 330ml" says one size twice, but "1kg or 2 x 1kg" is a choice.
  is_said_twice =
    agreement.agree(low.stated(), high.stated()) or (not link.is_word and is_same_item(low, high))
  low.item.measure == high.item.measure
    and low.quantity().amount.is_below(high.quantity().amount)
    and not is_said_twice
}

// A container says "each" in "330ml cans - 1.98L", but not in "5 oz cans or 10 oz".
fn is_end(size: SizePhrase, link: Link) -> Bool {
  match size.scope {
    :unstated => true
    :per_item => size.has_container and link.is_word
    :all_items | :stated_total => false
  }
}

// "1kg", "1kg (2.2 lb)", "1kg/2.2 lb each"
fn range_end(edit cursor: Cursor) -> SizePhrase? {
  size = try size_phrases.size_phrase(edit cursor)
  other = cursor.attempt((edit next) => item_again(edit next, size)) else return size
  if size.scope == :unstated { SizePhrase { ..size, scope: other.scope } } else { size }
}

// This compares just one item, or the 1kg of "2 x 2.2 lb/1kg - 2kg" would start a range.
fn item_again(edit cursor: Cursor, size: SizePhrase) -> SizePhrase? {
  other = try size_phrases.second_size(edit cursor)
  if other.copies is none and is_same_item(size, other) { other } else { none }
}

fn is_same_item(a: SizePhrase, b: SizePhrase) -> Bool {
  agreement.agree(
    SizePhrase { ..a, copies: none }.stated(),
    SizePhrase { ..b, copies: none }.stated(),
  )
}

// The rest of "8 ct - 16 ct" or "Pack of 2 or Pack of 4", but not of "Pack of 4 - Case of 6".
// Across a slash or an "and", both counts are read, and are left to conflict as any two do.
fn larger_count(edit cursor: Cursor, low: Count) -> Bool {
  noun: Text = cursor.peek(-1)
  link = read_link(edit cursor) else return false
  if link == :slash { return false }
  high = count_phrases.count(edit cursor) else return false
  are_alike = if low.is_pack_of {
    link.is_word and high.is_pack_of
  } else {
    cursor.peek(-1) == noun
  }

  are_alike and low.number.is_below(high.number) and not high.is_total
}

// An amount that's to be ignored, with any range: "13 Gallon", "9-14kg"
pub fn ignored_amount(edit cursor: Cursor) -> Bool {
  _ = cursor.matches(ignored_number)
  amounts.amount(edit cursor) is not none
}

// The "9-" or "9 to" before such an amount. It's ignored too, so only the plainest links will do,
// or "Pack of 20 - 50L" would lose its count. In "20 x 30/50L" the count has come already.
fn ignored_number(edit cursor: Cursor) -> Bool {
  is_multiplied = cursor.sees(["x"], -1) and cursor.sees_digits(-2)
  low = cursor.number() else return false
  link = read_link(edit cursor) else return false
  (is_multiplied or link is :word_to | :tight_dash)
    and cursor.peek_number() is some(high)
    and low.is_below(high)
}

// The "20-" of "20-25g protein", or the "10g-" of "10g-20g protein"
pub fn start_of_nutrient(edit cursor: Cursor) -> Bool {
  cursor.matches(ignored_number) or ignored_size(edit cursor)
}

// Outside brackets, a link that may separate could end the pack's own size, as in "Jerky 25g - 36g
// protein per 100g".
fn ignored_size(edit cursor: Cursor) -> Bool {
  is_bracketed = cursor.sees(["(", "["], -1)
  is_between = cursor.accept(["between"])
  low = size_phrases.size_phrase(edit cursor) else return false
  link = peek_link(cursor, 0, is_between) else return false
  if link.may_separate and not is_bracketed { return false }
  is_range = cursor.would_match((edit next) => larger_size(edit next, low, is_between))
  cursor.skip()
  is_range
}

// The "to 1L" of "makes 500ml to 1L". `size` reads what a product makes.
pub fn rest_of_yield(
  edit cursor: Cursor,
  first: SizePhrase,
  is_between: Bool,
  size: fn(edit Cursor) -> SizePhrase?,
) -> Bool {
  link = read_link(edit cursor, is_between) else return false
  last = size(edit cursor) else return false
  if last.item.measure != first.item.measure { return false }
  item_rises = first.item.amount.is_below(last.item.amount)
  all_rises = first.quantity().amount.is_below(last.quantity().amount)

  // In "makes 20 x 250ml - 1L" and "makes 5L - 6 x 1L", the last size is the pack's.
  if link.may_separate {
    item_rises and all_rises
  } else {
    link.is_choice or item_rises or all_rises
  }
}

// The link of "Sizes 4-5" or "Size 4/5". Beside a space, a symbol ends the size number, as in
// "Size 4 - 44 Nappies".
pub fn link_of_size_numbers(edit cursor: Cursor) -> Bool {
  read_link(edit cursor) is some(link) and (link.is_word or cursor.is_unspaced(-1))
}

// The link of "10 1/2 to 12 in". Among lengths, a slash is a fraction's.
pub fn link_of_lengths(edit cursor: Cursor) -> Bool {
  read_link(edit cursor) is some(link) and link != :slash
}
