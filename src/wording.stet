// Prepares a title for the grammar: takes out its nutrients and what it makes, gives its lengths
// and counts one spelling, and masks any capacities.
import ./grammar/amounts
import ./grammar/lengths
import ./grammar/nutrients
import ./grammar/plain_counts
import ./grammar/ranges
import ./grammar/yields
import ./highlight { Span }
import ./token_cursor { Cursor }

pub data Words {
  cursor: Cursor,
  gaps: List<Span>,  // where nutrients were, which may be inside a phrase
  is_sold_by_piece: Bool,
}

pub fn words_of(title: Str) -> Words {
  claim result.cursor.at == 0
  claim if Cursor(title).has_piece_name() { result.is_sold_by_piece }

  var cursor = Cursor(title)
  had_name = cursor.has_piece_name()
  var gaps = nutrients.remove_bracketed(edit cursor)

  // A count in words can decide what's a nutrient, as in "0g Sugar six pack". A nutrient can also
  // stand between "Pack of" and its word.
  respell(edit cursor, title)
  gaps += nutrients.remove_unbracketed(edit cursor)
  if not gaps.is_empty() { respell(edit cursor, title) }
  yields.hide(edit cursor)

  // A nutrient may have stood between the two words of a name.
  is_sold_by_piece = had_name or (not gaps.is_empty() and cursor.has_piece_name())
  if is_sold_by_piece { cursor.mask_all(capacity, :masked) }
  Words { cursor, gaps, is_sold_by_piece }
}

// Gives each length and each count the one spelling that the grammar knows.
fn respell(edit cursor: Cursor, title: Str) {
  lengths.join_fractions(edit cursor, title)
  plain_counts.rewrite(edit cursor, title)
}

// A size in the title of a product that's sold by the piece. It's never a sum, which would take the
// count from "Pack of 40 +16kg".
fn capacity(edit cursor: Cursor) -> Bool {
  if not cursor.sees(["+"], 1) { return ranges.ignored_amount(edit cursor) }

  // "35+ lbs"
  cursor.number() is not none and cursor.accept(["+"]) and amounts.unit(edit cursor) is not none
}
