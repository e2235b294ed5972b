// The phrases in which titles state quantities. Each rule reads one at the cursor, and may leave
// the cursor anywhere if it doesn't match, so call it through `attempt` or `matches`.
import ./agreement { Total }
import ./conflicts
import ./fraction { Fraction, ratio, whole }
import ./grammar/amounts
import ./grammar/lengths
import ./grammar/nouns
import ./grammar/pack_of
import ./grammar/ranges
import ./highlight { Span }
import ./token_cursor { Cursor }
import ./units { Quantity, Unit }

pub const joiners: [Str] = ["+", "&", "and", "plus", "with"]

const number_words: [Str] = [
  "one", "two", "three", "four", "five", "six", "seven", "eight", "nine", "ten", "eleven", "twelve",
]

// The X24 of "COLA 330ML X24", which may be a count or a model.
pub fn count_or_model(edit cursor: Cursor) -> Bool {
  digits = cursor.peek().strip_prefix("x") else return false
  if digits.size > 2 or digits.to_u64() is none or Unit.spelled(cursor.peek(-1)) is none {
    return false
  }

  cursor.skip()

  // "1L X10 1/2 in" ends in a length.
  not cursor.would_match(
    (edit next) => next.number() is some(part)
      and part.is_below(whole(1))
      and lengths.length_unit(edit next)
  )
}

// A size in the title of a product that's sold by the piece. It's never a sum, which would take the
// count from "Pack of 40 +16kg".
pub fn capacity(edit cursor: Cursor) -> Bool {
  if not cursor.sees(["+"], 1) { return ranges.ignored_amount(edit cursor) }

  // "35+ lbs"
  cursor.number() is not none and cursor.accept(["+"]) and amounts.unit(edit cursor) is not none
}

// "free", "extra free". With a word after them they describe a product, as in "extra virgin" and
// "free range".
pub fn bonus_words(edit cursor: Cursor) -> Bool {
  start = cursor.at
  cursor.skip_all(["extra", "free", "bonus", "gratis"])
  is_hyphenated = cursor.sees(["-"]) and cursor.is_unspaced() and not cursor.sees([","], 1)
  cursor.at > start and not is_hyphenated and (not cursor.sees_word() or cursor.sees(["x"]))
}

// Whether a size is said to be that of each item, or of the whole pack.
pub type Scope = unstated | per_item | overall

// A weight or a volume. In "6 x 330ml", the item is 330 ml and there are 6 copies.
pub data PackSize {
  item: Quantity,
  copies: Fraction?,
  first_factor: Fraction?,     // the 4 of "4 x 6 x 330ml"
  bonus: Fraction = whole(0),  // added once, and not to each copy
  scope: Scope,
  is_total: Bool,       // overall, and not just by a word before it that may be a brand
  has_container: Bool,  // a plural one, as in "5 oz cans"
  is_metric: Bool,
  span: Span,
}

// The whole of what the phrase states.
pub fn PackSize.quantity(self) -> Quantity {
  Quantity {
    measure: @item.measure,
    amount: @item.amount.times(@copies else whole(1)).plus(@bonus),
  }
}

pub fn PackSize.stated(self) -> Total {
  claim result.exact() == conflicts.stated(self)

  Total { quantity: @quantity(), is_metric: @is_metric }
}

// "500g", "2 x 6 x 330ml", "330ml cans x 6", "60g each", "total 2 L"
pub fn pack_size(edit cursor: Cursor) -> PackSize? {
  start = cursor.at
  has_total_of = follows_total_of(cursor)
  has_label = label(edit cursor, "total")
  var first_factor = cursor.preview(multiplier), copies = multipliers(edit cursor)
  found = try amounts.amount(edit cursor)
  cursor.skip_all(["."])
  has_container = cursor.sees(nouns.containers)
  is_per_item = cursor.matches(per_item)
  while cursor.attempt(times_suffix) is some(number) {
    first_factor = first_factor else number
    copies = number.times(copies else whole(1))
  }

  is_total =
    copies is none and (has_total_of or (not is_per_item and cursor.would_match(total_words)))
  is_overall = has_label
    or (cursor.matches((edit next) => trailing_label(edit next, "total"))
      and not cursor.would_match(of_amount))
  scope: Scope = if is_overall or is_total {
    :overall
  } else if is_per_item {
    :per_item
  } else {
    :unstated
  }

  PackSize {
    item: found.unit.quantity(found.number),
    copies,
    first_factor,
    scope,
    is_total,
    has_container,
    is_metric: found.unit.is_metric,
    span: cursor.span_from(start),
  }
}

// "drained weight 240g", "240g drained", "240g (drained)"
pub fn drained_weight(edit cursor: Cursor) -> PackSize? {
  has_label = label(edit cursor, "drained")
  first = try pack_size(edit cursor)
  size = cursor.attempt((edit next) => with_conversion(edit next, first)) else first
  if has_label { return size }
  has_bracket = cursor.accept(["("])
  if trailing_label(edit cursor, "drained") and (not has_bracket or cursor.accept([")"])) {
    size
  } else {
    none
  }
}

// One label covers both sizes of "8.5 oz (240g)" or "240g/8.5 oz". Returns the metric one.
pub fn with_conversion(edit cursor: Cursor, first: PackSize) -> PackSize? {
  second = try second_size(edit cursor)
  if not agreement.agree(first.stated(), second.stated()) { return none }
  if first.is_metric { first } else { second }
}

// The "(240g)" or "/8.5 oz" that may say the size before it again
pub fn second_size(edit cursor: Cursor) -> PackSize? {
  has_bracket = cursor.sees(["("])
  if not cursor.accept(["(", "/"]) { return none }
  second = try pack_size(edit cursor)
  if has_bracket and not cursor.accept([")"]) { none } else { second }
}

// "total", "total net wt.:"
fn label(edit cursor: Cursor, word: Str) -> Bool {
  if not cursor.accept([word]) { return false }
  cursor.skip_all(["net", "weight", "wt", "volume", ".", ":"])
  true
}

// A label between two sizes belongs to the second, as in "6 x 330ml total 1.98 L", unless that has
// its own, as in "240g drained 400g net".
fn trailing_label(edit cursor: Cursor, word: Str) -> Bool {
  label(edit cursor, word)
    and not cursor.would_match((edit next) => starts_size(edit next) and not next.sees(["net"]))
}

fn follows_total_of(cursor: Cursor) -> Bool {
  cursor.sees(["of"], -1) and cursor.sees(["total"], -2)
}

// "total", "in total" or "(total)", unless it belongs to an amount after it
fn total_words(edit cursor: Cursor) -> Bool {
  cursor.skip_all(["."])
  has_bracket = cursor.accept(["("])
  _ = cursor.accept(["in"])
  if has_bracket { return cursor.accept(["total"]) and cursor.accept([")"]) }
  label(edit cursor, "total")
    and not cursor.would_match(starts_size)
    and not cursor.would_match(of_amount)
}

// The end of "total of 600g" or "total of 168 wipes"
fn of_amount(edit cursor: Cursor) -> Bool {
  cursor.accept(["of"])
    and (cursor.matches(starts_size)
      or (plain_count(edit cursor) is some(found) and can_be_total(cursor, found)))
}

pub fn starts_size(edit cursor: Cursor) -> Bool {
  claim if amounts.sees_size(old cursor) { result }

  _ = multipliers(edit cursor)
  amounts.amount(edit cursor) is not none
}

// "each", "per bar", or the plural in "330ml cans"
fn per_item(edit cursor: Cursor) -> Bool {
  cursor.accept(["each", "ea"])
    or cursor.accept(nouns.containers)
    or (cursor.accept(["per"]) and cursor.accept(nouns.items))
}

// The product of any that come next, as in "2 x 6 x".
fn multipliers(edit cursor: Cursor) -> Fraction? {
  claim if amounts.sees_size(old cursor) { cursor.at == old cursor.at }

  var product = try cursor.attempt(multiplier)
  while cursor.attempt(multiplier) is some(number) { product = product.times(number) }
  product
}

// "6 x", "12 bars x", "4 cans of"
fn multiplier(edit cursor: Cursor) -> Fraction? {
  number = try whole_number(edit cursor)
  has_piece_noun = cursor.matches(nouns.piece_noun)
  if not has_piece_noun and is_like_name(number) { return none }
  has_noun = has_piece_noun or cursor.matches(nouns.pack_noun)
  is_singular = cursor.sees(["pack", "pk"], -1)

  // "6 rolls x 10m" is a count, with a length after it.
  if has_noun and cursor.would_match(link_to_other_measure) { return none }
  if cursor.accept(["x"]) { return number }
  if not has_noun or not cursor.accept(["of"]) { return none }

  // "6 pack of 330ml" multiplies, but "Heinz 57 Pack of 6" doesn't.
  if is_singular and not cursor.would_match((edit next) => amounts.amount(edit next) is not none) {
    return none
  }

  number
}

fn link_to_other_measure(edit cursor: Cursor) -> Bool {
  cursor.accept(["x", "of"])
    and not cursor.would_match((edit next) => amounts.amount(edit next) is not none)
    and cursor.number() is not none
    and amounts.any_unit(edit cursor)
}

// Multipliers that lead to no quantity, as in "30 x 40 cm". Skipping them all at once saves
// reading a long run again from each of its numbers.
pub fn dimensions(edit cursor: Cursor) -> Bool { multipliers(edit cursor) is not none }

// "x 6", but not the second half of "30cm x 40cm"
fn times_suffix(edit cursor: Cursor) -> Fraction? {
  if cursor.accept(["x"]) { number_of_packs(edit cursor) } else { none }
}

fn number_of_packs(edit cursor: Cursor) -> Fraction? {
  number = try whole_number(edit cursor)
  if is_like_name(number) { none } else { number }
}

// Four digits make it a name, as in "Kronenbourg 1664 Bottles".
pub fn is_like_name(number: Fraction) -> Bool { not number.is_below(whole(1000)) }

pub type CountKind =
  | pieces  // "12 ct", "12 large eggs", "2 dozen", "4 x 80 wipes"
  | packs   // "6 pack", "12 cans", "twin pack", "box of 12"
  | suffix  // "pack of 6" or "x 6", which multiplies what came before it
  | prefix  // "6 x" at the start of a title, which multiplies the rest

pub data Count {
  number: Fraction,
  kind: CountKind,
  first_factor: Fraction? = none,  // the 3 of "3 x 56 wipes"
  is_pack_of: Bool = false,        // "Pack of 3" or "Case of 3"
  is_total: Bool = false,
}

pub fn Count.is_of_boxes(self) -> Bool { @kind is :prefix | :suffix }

pub fn count(edit cursor: Cursor) -> Count? {
  has_total_of = follows_total_of(cursor)
  first_factor = cursor.preview(multiplier)
  found = try plain_count(edit cursor)
  says_total = has_total_of or cursor.would_match((edit next) => {
    _ = next.matches(nouns.piece_noun)  // "2 dozen eggs total"
    total_words(edit next) and (next.sees([")"], -1) or not larger_number(edit next, found.number))
  })

  is_total = says_total and first_factor is none and can_be_total(cursor, found)
  Count { ..found, first_factor, is_total }
}

// The real total in "56 Count total of 168" or "2 Rolls Total 200 sq ft"
fn larger_number(edit cursor: Cursor, smaller: Fraction) -> Bool {
  _ = cursor.accept(["of"])
  cursor.number() is some(number) and smaller.is_below(number) and not cursor.sees(["%"])
}

// Whether the count that was just read is of pieces or containers, and not of packs.
fn can_be_total(cursor: Cursor, found: Count) -> Bool {
  not found.is_of_boxes() and not cursor.sees(["pack", "packs", "pk"], -1)
}

fn plain_count(edit cursor: Cursor) -> Count? {
  if pack_of.holder_before(cursor, 2) is some(holder) {
    cursor.skip()
    return Count {
      number: try of_number(edit cursor),
      kind: if holder.multiplies { :suffix } else { :packs },
      is_pack_of: holder.is_multipack,
    }
  }

  if (cursor.attempt(dozens) else cursor.attempt(pieces)) is some(number) {
    return Count { number, kind: :pieces }
  }

  if cursor.attempt(packs) is some(number) { return Count { number, kind: :packs } }
  if cursor.attempt(suffix) is some(number) { return Count { number, kind: :suffix } }
  if cursor.attempt(prefix) is some(number) { return Count { number, kind: :prefix } }
  Count { number: try copies_of_capacity(edit cursor), kind: :packs }
}

// The "20 x" of "Bin Liners 20 x 50L", once the capacity is masked.
pub fn copies_of_capacity(edit cursor: Cursor) -> Fraction? {
  copies = try multipliers(edit cursor)
  if cursor.sees_masked() { copies } else { none }
}

fn pieces(edit cursor: Cursor) -> Fraction? {
  copies = multipliers(edit cursor)
  if copies is not none and cursor.matches(nouns.piece_noun) { return copies }  // "12 x eggs"

  // "44 x 9-14kg Diapers"
  if copies is not none and cursor.would_match(noun_after_capacity) { return copies }

  // "80 wipes x 4" and "4 packs of 80" have had their noun already.
  had_noun = copies is not none and not cursor.sees_digits(-2)
  number = try whole_number(edit cursor)
  has_noun = cursor.matches(nouns.piece_noun) or cursor.matches(nouns.piece_name)
  if has_noun or had_noun { number.times(copies else whole(1)) } else { none }
}

fn noun_after_capacity(edit cursor: Cursor) -> Bool {
  while cursor.sees_masked() or cursor.sees(["-"]) { cursor.skip() }
  nouns.piece_noun(edit cursor)
}

fn packs(edit cursor: Cursor) -> Fraction? {
  copies = multipliers(edit cursor) else whole(1)
  number = if cursor.accept(["twin"]) {
    whole(2)
  } else if cursor.accept(["triple"]) {
    whole(3)
  } else {
    try number_of_packs(edit cursor)
  }

  // In "Heinz 57 Pack of 6", the word belongs to the 6.
  if nouns.pack_noun(edit cursor)
      and not cursor.would_match((edit next) => of_number(edit next) is not none) {
    number.times(copies)
  } else {
    none
  }
}

fn suffix(edit cursor: Cursor) -> Fraction? {
  if cursor.sees_digits(-1) { none } else { times_suffix(edit cursor) }
}

// "of 6", unless the number starts a phrase of its own, as in "of 80 tea bags" or "of 2 x 500g"
fn of_number(edit cursor: Cursor) -> Fraction? {
  if not cursor.accept(["of"]) or cursor.would_match(starts_size) { return none }
  number = try whole_number(edit cursor)
  if cursor.would_match(nouns.piece_noun) { none } else { number }
}

fn prefix(edit cursor: Cursor) -> Fraction? {
  if cursor.at > 0 { return none }
  number = try number_of_packs(edit cursor)
  is_strength = cursor.sees(
    ["concentrated", "concentrate", "strength", "stronger", "ultra", "more", "caffeine", "spicy"],
    1,
  )
  if cursor.accept(["x"]) and not is_strength and cursor.peek_number() is none {
    number
  } else {
    none
  }
}

// "dozen", "half a dozen", "two dozen", "2 x 1 dozen"
fn dozens(edit cursor: Cursor) -> Fraction? {
  if cursor.would_match((edit next) => prefix(edit next) is not none) { return none }
  copies = multipliers(edit cursor) else whole(1)
  stated = cursor.attempt(number_of_dozens) else whole(1)
  if not cursor.accept(["dozen"]) { return none }
  number = stated.times(whole(12))
  if number.is_whole() { number.times(copies) } else { none }
}

fn number_of_dozens(edit cursor: Cursor) -> Fraction? {
  if cursor.accept(["half"]) {
    cursor.skip_all(["a", "-"])
    return ratio(1, 2)
  }

  number = try (cursor.number() else number_word(edit cursor))
  if cursor.is_unspaced() { cursor.skip_all(["-"]) }
  number
}

fn number_word(edit cursor: Cursor) -> Fraction? {
  number = try value_of_word(cursor.peek())
  cursor.skip()
  whole(number)
}

pub fn value_of_word(word: Str) -> u64? { number_words.find(word).map(at => u64(at + 1)) }

// A number of things, so one with no unit after it.
pub fn whole_number(edit cursor: Cursor) -> Fraction? {
  claim if amounts.sees_size(old cursor) { result is none }

  number = try amounts.sum(edit cursor)
  if number.is_whole() and not cursor.would_match(amounts.any_unit) { number } else { none }
}
