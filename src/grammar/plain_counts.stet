// Rewrites "24-12 fl oz cans" and "six pack" as the tokens of "24 x 12 fl oz cans" and "6 pack", so
// that every rule of the grammar reads the two spellings alike.
import ../fraction { whole }
import ../token_cursor { Cursor }
import ../tokens { Token }
import ../units { Unit }
import ./amounts
import ./count_phrases
import ./factors
import ./nouns
import ./pack_of
import ./prices
import ./ranges

const tens: [Str] = ["twenty", "thirty", "forty", "fifty", "sixty", "seventy", "eighty", "ninety"]

pub fn rewrite(edit cursor: Cursor, title: Str) {
  if cursor.has_any(word => word is "pack" | "case") {
    cursor.replace_all((edit next) => count_in_digits(edit next, title))
  }

  cursor.replace_all(dashed_count)
}

// The "24-" of "24-12 fl oz cans", which means "24 x". After "Pack of" or the like, it's a count
// already.
fn dashed_count(edit cursor: Cursor) -> List<Token>? {
  if not (cursor.sees(["-"], 1) and cursor.is_unspaced(1)) { return none }
  if pack_of.holder_before(cursor) is not none or prices.starts_price(cursor, -1) { return none }
  if cursor.attempt(amounts.mixed_ounces) is not none { return none }

  number = try cursor.number()
  if not number.is_whole() or factors.is_like_name(number) { return none }
  span = cursor.last_span()
  cursor.skip()
  if ranges.follows_lower_end(cursor) or not cursor.would_match(size_of_containers) { return none }
  count = Token { kind: :number(number), text: cursor.peek(-2), span }
  [count, Token { kind: :symbol, text: "x", span: cursor.last_span() }]
}

// "12 fl. oz. cans". Bags are only containers here, since those of "80 bags 250g" are pieces.
fn size_of_containers(edit cursor: Cursor) -> Bool {
  if amounts.amount(edit cursor) is none { return false }
  cursor.skip_all(["."])
  cursor.accept(nouns.containers) or cursor.accept(["bags"])
}

// The "six-12" of "Pack of six-12 oz cans" is one code, so it gives several tokens.
fn count_in_digits(edit cursor: Cursor, title: Str) -> List<Token>? {
  if not is_beside_pack(cursor) or is_in_larger_number(cursor) or would_be_code(cursor, title) {
    return none
  }

  cursor.skip()
  parts = tokens.split_at_hyphen(title, cursor.last_span())
  number = try count_phrases.value_of_word(parts[0].text)
  if number == 1 { return none }
  [Token { kind: :number(whole(number)), text: "{number}", span: parts[0].span }] + parts[1..]
}

// Whether the next token is before "pack" or "-pack", or after "pack of" or "case of".
fn is_beside_pack(cursor: Cursor) -> Bool {
  has_dash = cursor.sees(["-"], 1) and cursor.is_attached(2)
  (cursor.sees_word() and cursor.sees(["pack"], if has_dash { 2 } else { 1 }))
    or (pack_of.holder_before(cursor) is some(holder) and holder.is_multipack)
}

// "Twenty Four Pack" isn't four, and "Pack of Two Dozen" isn't two.
fn is_in_larger_number(cursor: Cursor) -> Bool {
  has_dash = cursor.sees(["-"], 1) and cursor.is_unspaced(1)
  cursor.sees(tens, -1) or cursor.sees(["dozen", "hundred"], if has_dash { 2 } else { 1 })
}

// Whether digits in place of the next token would be joined to a word, as in "XR-6 Pack".
fn would_be_code(cursor: Cursor, title: Str) -> Bool {
  if not (cursor.sees(["-"], -1) and cursor.is_unspaced(-1)) { return false }
  dash = cursor.last_span()
  title[dash.start..dash.end].chars.all(tokens.is_hyphen)
    and cursor.sees_word_or_code(-2)
    and Unit.spelled(cursor.peek(-2)) is none
}
