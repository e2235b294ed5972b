// Rewrites a length's fraction, as in "10 3/4 in" or "3/16 in", as one number. Every rule of the
// grammar then reads it as it does a decimal, and none can take a part of it for a count.
import ../fraction { Fraction, whole }
import ../grammar
import ./ranges
import ../token_cursor { Cursor }
import ../tokens { Token }

pub fn join_fractions(edit cursor: Cursor, title: Str) {
  cursor.replace_all((edit next) => fractional_length(edit next, title))
}

fn fractional_length(edit cursor: Cursor, title: Str) -> Token? {
  start = cursor.at
  follows_length = grammar.follows_length(cursor)
  value = try split_fraction(edit cursor)
  is_length = cursor.would_match(ends_in_length)
    or (follows_length and not cursor.would_match(grammar.any_unit))

  // The word of "Pack of six 1/2 in bolts" doesn't start a mixed number.
  span = cursor.span_from(start)
  if not is_length or title[span.start].is_letter() { return none }
  Token { kind: :number(value), text: title[span.start..span.end], span }
}

// The unit may only come after the last of three sides, as in "10 1/2 x 12 x 3 in".
fn ends_in_length(edit cursor: Cursor) -> Bool {
  _ = cursor.matches(next_side) and cursor.matches(next_side)
  grammar.length_unit(edit cursor)
}

fn next_side(edit cursor: Cursor) -> Bool {
  (cursor.accept(["x", "by"]) or ranges.link_of_lengths(edit cursor))
    and (cursor.attempt(split_fraction) else cursor.number()) is not none
}

// A fraction that has several tokens.
fn split_fraction(edit cursor: Cursor) -> Fraction? {
  cursor.attempt(mixed_number) else slashed(edit cursor)
}

// "10 3/4", "10-¾", "2 and 3/16"
fn mixed_number(edit cursor: Cursor) -> Fraction? {
  units = try cursor.number()
  _ = (cursor.is_unspaced() and cursor.accept(["-"])) or cursor.accept(["and", "&"])
  if cursor.peek().has('.') or cursor.peek().has(',') { return none }
  part = try (cursor.attempt(slashed) else cursor.number())
  if units.is_whole() and part.is_below(whole(1)) { units.plus(part) } else { none }
}

// "3/16", but not the count and the length of "Pack of 12/8 in"
fn slashed(edit cursor: Cursor) -> Fraction? {
  may_be_count = cursor.sees(["of"], -1)
  top = try cursor.number()
  if not (cursor.is_unspaced() and cursor.accept(["/"])) { return none }
  bottom = try cursor.number()
  if not top.is_whole() or not bottom.is_whole() or bottom.is_zero() { return none }
  if may_be_count and not top.is_below(bottom) { none } else { top.over(bottom) }
}
