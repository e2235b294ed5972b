// The phrases that state a number of pieces or of packs.
import ../fraction { Fraction, ratio, whole }
import ../token_cursor { Cursor }
import ../units { Unit }
import ./factors
import ./lengths
import ./nouns
import ./pack_of
import ./size_phrases
import ./total_words

const number_words: [Str] = [
  "one", "two", "three", "four", "five", "six", "seven", "eight", "nine", "ten", "eleven", "twelve",
]

pub type CountKind =
  | pieces  // "12 ct", "12 large eggs", "2 dozen", "4 x 80 wipes"
  | packs   // "6 pack", "12 cans", "twin pack", "box of 12"
  | suffix  // "pack of 6" or "x 6", which multiplies what came before it
  | prefix  // "6 x" at the start of a title, which multiplies the rest

pub data Count {
  number: Fraction,
  kind: CountKind,
  first_factor: Fraction? = none,  // the 3 of "3 x 56 wipes"
  is_pack_of: Bool = false,        // "Pack of 3" or "Case of 3"
  is_total: Bool = false,
}

pub fn Count.is_of_boxes(self) -> Bool { @kind is :prefix | :suffix }

pub fn count(edit cursor: Cursor) -> Count? {
  has_total_of = total_words.follows_total_of(cursor)
  first_factor = cursor.preview(factors.multiplier)
  found = try plain_count(edit cursor)
  says_total = has_total_of
    or cursor.would_match((edit next) => total_words.after_count(edit next, found.number))
  is_total = says_total and first_factor is none and total_words.can_be_total(cursor, found)
  Count { ..found, first_factor, is_total }
}

pub fn plain_count(edit cursor: Cursor) -> Count? {
  // "Pack of 6", whose number is two tokens ahead
  if pack_of.holder_before(cursor, 2) is some(holder) {
    cursor.skip()
    return Count {
      number: try of_number(edit cursor),
      kind: if holder.multiplies { :suffix } else { :packs },
      is_pack_of: holder.is_multipack,
    }
  }

  if (cursor.attempt(dozens) else cursor.attempt(pieces)) is some(number) {
    return Count { number, kind: :pieces }
  }

  if cursor.attempt(packs) is some(number) { return Count { number, kind: :packs } }
  if cursor.attempt(suffix) is some(number) { return Count { number, kind: :suffix } }
  if cursor.attempt(prefix) is some(number) { return Count { number, kind: :prefix } }
  Count { number: try copies_of_capacity(edit cursor), kind: :packs }
}

// The "20 x" of "Bin Liners 20 x 50L", once the capacity is masked.
pub fn copies_of_capacity(edit cursor: Cursor) -> Fraction? {
  copies = try factors.multipliers(edit cursor)
  if cursor.sees_masked() { copies } else { none }
}

fn pieces(edit cursor: Cursor) -> Fraction? {
  copies = factors.multipliers(edit cursor)
  if copies is not none and cursor.matches(nouns.piece_noun) { return copies }  // "12 x eggs"

  // "44 x 9-14kg Diapers"
  if copies is not none and cursor.would_match(noun_after_capacity) { return copies }

  // "80 wipes x 4" and "4 packs of 80" have had their noun already.
  had_noun = copies is not none and not cursor.sees_digits(-2)
  number = try factors.whole_number(edit cursor)
  has_noun = cursor.matches(nouns.piece_noun) or cursor.matches(nouns.piece_name)
  if has_noun or had_noun { number.times(copies else whole(1)) } else { none }
}

fn noun_after_capacity(edit cursor: Cursor) -> Bool {
  while cursor.sees_masked() or cursor.sees(["-"]) { cursor.skip() }
  nouns.piece_noun(edit cursor)
}

fn packs(edit cursor: Cursor) -> Fraction? {
  copies = factors.multipliers(edit cursor) else whole(1)
  number = if cursor.accept(["twin"]) {
    whole(2)
  } else if cursor.accept(["triple"]) {
    whole(3)
  } else {
    try factors.number_of_packs(edit cursor)
  }

  // In "Heinz 57 Pack of 6", the word belongs to the 6.
  if nouns.pack_noun(edit cursor)
      and not cursor.would_match((edit next) => of_number(edit next) is not none) {
    number.times(copies)
  } else {
    none
  }
}

fn suffix(edit cursor: Cursor) -> Fraction? {
  if cursor.sees_digits(-1) { none } else { factors.times_suffix(edit cursor) }
}

// "of 6", unless the number starts a phrase of its own, as in "of 80 tea bags" or "of 2 x 500g"
fn of_number(edit cursor: Cursor) -> Fraction? {
  if not cursor.accept(["of"]) or cursor.would_match(size_phrases.starts_size) { return none }
  number = try factors.whole_number(edit cursor)
  if cursor.would_match(nouns.piece_noun) { none } else { number }
}

fn prefix(edit cursor: Cursor) -> Fraction? {
  if cursor.at > 0 { return none }
  number = try factors.number_of_packs(edit cursor)
  is_strength = cursor.sees(
    ["concentrated", "concentrate", "strength", "stronger", "ultra", "more", "caffeine", "spicy"],
    1,
  )
  if cursor.accept(["x"]) and not is_strength and cursor.peek_number() is none {
    number
  } else {
    none
  }
}

// "dozen", "half a dozen", "two dozen", "2 x 1 dozen"
fn dozens(edit cursor: Cursor) -> Fraction? {
  if cursor.would_match((edit next) => prefix(edit next) is not none) { return none }
  copies = factors.multipliers(edit cursor)
  stated = cursor.attempt(number_of_dozens)
  if not cursor.accept(["dozen"]) { return none }
  number = (stated else whole(1)).times(whole(12))
  if number.is_whole() { number.times(copies else whole(1)) } else { none }
}

fn number_of_dozens(edit cursor: Cursor) -> Fraction? {
  if cursor.accept(["half"]) {
    cursor.skip_all(["a", "-"])
    return ratio(1, 2)
  }

  number = try (cursor.number() else number_word(edit cursor))
  if cursor.is_unspaced() { cursor.skip_all(["-"]) }
  number
}

fn number_word(edit cursor: Cursor) -> Fraction? {
  number = try value_of_word(cursor.peek())
  cursor.skip()
  whole(number)
}

pub fn value_of_word(word: Str) -> u64? { number_words.find(word).map(at => u64(at + 1)) }

// The X24 of "COLA 330ML X24", which may be a count or a model.
pub fn count_or_model(edit cursor: Cursor) -> Bool {
  digits = cursor.peek().strip_prefix("x") else return false
  if digits.size > 2 or digits.to_u64() is none or Unit.spelled(cursor.peek(-1)) is none {
    return false
  }

  cursor.skip()

  // "1L X10 1/2 in" ends in a length.
  not cursor.would_match(
    (edit next) => next.number() is some(part)
      and part.is_below(whole(1))
      and lengths.length_unit(edit next)
  )
}
