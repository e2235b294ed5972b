// Tells a length from a count, as in "x 27 inches" and "Pack of 10 3/4 in".
import ../fraction { Fraction, whole }
import ../token_cursor { Cursor }
import ../tokens { Token }
import ./amounts
import ./pack_of
import ./ranges

// A number before one of these is a length, and not a count.
const length_units: [Str] = [
  "mm", "millimeter", "millimeters", "millimetre", "millimetres", "cm", "centimeter", "centimeters",
  "centimetre", "centimetres", "m", "mtr", "mtrs", "meter", "meters", "metre", "metres", "\"", "in",
  "ins", "inch", "inches", "ft", "feet", "yd", "yds", "yards", "sq", "mil", "micron", "microns",
]

// These only mean a length if they're joined to the number, as in 25' and 24W x 33H.
const length_marks: [Str] = ["'", "’", "′", "”", "\u{2033}", "w", "h", "d"]

// These aren't read as numbers, but may end a length's.
const rare_fractions: [Str] = ["⅕", "⅖", "⅗", "⅘", "⅙", "⅚", "⅐", "⅑", "⅒"]

// Before one of these, "foot" or "yard" starts a product's name, as in "x 6 Foot Soaks".
const foot_and_yard_goods: [Str] = [
  "bags", "balm", "balms", "care", "cream", "creams", "file", "files", "lotion", "lotions", "mask",
  "masks", "pads", "patches", "peel", "peels", "powder", "powders", "scrub", "scrubs", "soak",
  "soaks", "spray", "sprays", "warmers", "wash", "waste", "wipes",
]

pub fn length_unit(edit cursor: Cursor) -> Bool {
  if closes_quote(cursor) { return false }
  cursor.skip_all(rare_fractions)
  if cursor.is_attached() and cursor.sees(length_marks) {
    return not (cursor.is_attached(1) and cursor.sees(["s"], 1))  // "x 80's" is a count.
  }

  if cursor.would_match(name_like_length) { return false }
  if cursor.is_unspaced() { cursor.skip_all(["-"]) }
  cursor.skip_all(["square"])
  cursor.sees(length_units) or cursor.sees(["foot", "yard"])
}

// The words after the count in "x 6 Foot Soaks" or "Pack of 6 Foot Long Franks"
fn name_like_length(edit cursor: Cursor) -> Bool {
  is_counted = pack_of.favors_count(cursor, -1)
  not cursor.is_attached()
    and cursor.accept(["foot", "yard"])
    and (cursor.sees(foot_and_yard_goods) or (is_counted and cursor.sees_word()))
}

// The last mark of “Pack of 6”
fn closes_quote(cursor: Cursor) -> Bool {
  cursor.sees(["”", "’", "'", "\""]) and cursor.sees(["of"], -2) and cursor.has_opening_quote()
}

// Rewrites a length's fraction, as in "10 3/4 in" or "3/16 in", as one number. Every rule of the
// grammar then reads it as it does a decimal, and none can take a part of it for a count.
pub fn join_fractions(edit cursor: Cursor, title: Str) {
  cursor.replace_all((edit next) => fractional_length(edit next, title))
}

fn fractional_length(edit cursor: Cursor, title: Str) -> List<Token>? {
  start = cursor.at
  is_later_side = follows_length(cursor)
  value = try split_fraction(edit cursor)
  is_length = cursor.would_match(ends_in_length)
    or (is_later_side and not cursor.would_match(amounts.any_unit))

  // The word of "Pack of six 1/2 in bolts" doesn't start a mixed number.
  span = cursor.span_from(start)
  if not is_length or title[span.start].is_letter() { return none }
  [Token { kind: :number(value), text: title[span.start..span.end], span }]
}

// Whether a length and an "x" come just before the cursor, as in "12 in. x".
fn follows_length(cursor: Cursor) -> Bool {
  if not cursor.sees(["x"], -1) { return false }
  word = cursor.peek(if cursor.sees(["."], -2) { -3 } else { -2 })
  length_units.has(word) or length_marks.has(word) or word is "foot" | "yard"
}

// The unit may only come after the last of three sides, as in "10 1/2 x 12 x 3 in".
fn ends_in_length(edit cursor: Cursor) -> Bool {
  _ = cursor.matches(next_side) and cursor.matches(next_side)
  length_unit(edit cursor)
}

fn next_side(edit cursor: Cursor) -> Bool {
  (cursor.accept(["x", "by"]) or ranges.link_of_lengths(edit cursor))
    and (cursor.attempt(split_fraction) else cursor.number()) is not none
}

// A fraction that has several tokens.
fn split_fraction(edit cursor: Cursor) -> Fraction? {
  cursor.attempt(mixed_number) else slashed(edit cursor)
}

// "10 3/4", "10-¾", "2 and 3/16"
fn mixed_number(edit cursor: Cursor) -> Fraction? {
  units = try cursor.number()
  _ = (cursor.is_unspaced() and cursor.accept(["-"])) or cursor.accept(["and", "&"])
  if cursor.peek().has('.') or cursor.peek().has(',') { return none }
  part = try (cursor.attempt(slashed) else cursor.number())
  if units.is_whole() and part.is_below(whole(1)) { units.plus(part) } else { none }
}

// "3/16", but not the count and the length of "Pack of 12/8 in"
fn slashed(edit cursor: Cursor) -> Fraction? {
  may_be_count = cursor.sees(["of"], -1)
  top = try cursor.number()
  if not (cursor.is_unspaced() and cursor.accept(["/"])) { return none }
  bottom = try cursor.number()
  if not top.is_whole() or not bottom.is_whole() or bottom.is_zero() { return none }
  if may_be_count and not top.is_below(bottom) { none } else { top.over(bottom) }
}
