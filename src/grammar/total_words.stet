// The words that make a size or a count the stated total of its pack.
import ../fraction { Fraction }
import ../token_cursor { Cursor }
import ./count_phrases { Count }
import ./nouns
import ./size_phrases

pub fn follows_total_of(cursor: Cursor) -> Bool {
  cursor.sees(["of"], -1) and cursor.sees(["total"], -2)
}

// "total", "in total" or "(total)", unless it belongs to an amount after it
pub fn after_amount(edit cursor: Cursor) -> Bool {
  cursor.skip_all(["."])
  has_bracket = cursor.accept(["("])
  _ = cursor.accept(["in"])
  if has_bracket { return cursor.accept(["total"]) and cursor.accept([")"]) }
  size_phrases.label(edit cursor, "total")
    and not cursor.would_match(size_phrases.starts_size)
    and not cursor.would_match(of_amount)
}

// The end of "total of 600g" or "total of 168 wipes"
pub fn of_amount(edit cursor: Cursor) -> Bool {
  cursor.accept(["of"])
    and (cursor.matches(size_phrases.starts_size)
      or (count_phrases.plain_count(edit cursor) is some(found) and can_be_total(cursor, found)))
}

// The same, after a count of `number`: "2 dozen eggs total"
pub fn after_count(edit cursor: Cursor, number: Fraction) -> Bool {
  _ = cursor.matches(nouns.piece_noun)
  after_amount(edit cursor) and (cursor.sees([")"], -1) or not larger_number(edit cursor, number))
}

// The real total in "56 Count total of 168" or "2 Rolls Total 200 sq ft"
fn larger_number(edit cursor: Cursor, smaller: Fraction) -> Bool {
  _ = cursor.accept(["of"])
  cursor.number() is some(number) and smaller.is_below(number) and not cursor.sees(["%"])
}

// Whether the count that was just read is of pieces or containers, and not of packs.
pub fn can_be_total(cursor: Cursor, found: Count) -> Bool {
  not found.is_of_boxes() and not cursor.sees(["pack", "packs", "pk"], -1)
}
