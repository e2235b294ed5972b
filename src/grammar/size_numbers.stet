// The number of "Size 4", which names a model and says nothing about the pack.
import ../token_cursor { Cursor }
import ./amounts
import ./nouns
import ./ranges
import ./size_phrases

// After one of these and "Size", a number may be the pack's or a size number.
const kinds_of_size: [Str] = [
  "pack", "case", "box", "travel", "bite", "mini", "small", "medium", "large", "jumbo", "regular",
  "standard",
]

// "Size 4" names a model, but "Family Size 12 Pack" and "Size 500g" don't.
pub fn size_number(edit cursor: Cursor) -> Bool {
  if cursor.sees(["family", "party", "king", "fun", "snack", "value", "full"], -1) { return false }
  if cursor.matches(size_before_name) { return true }
  may_be_pack = cursor.sees(kinds_of_size, -1)
  cursor.accept(["size"])
    and not (may_be_pack and cursor.would_match(starts_pack))
    and cursor.attempt(amounts.mixed_ounces) is none
    and cursor.number() is not none
    and amounts.unit(edit cursor) is none
}

// "24 x 330ml", "12 ct", "6-pack", but not the 4 of "Size 4 Filters" or "Size 4 x 44 Nappies"
fn starts_pack(edit cursor: Cursor) -> Bool {
  if cursor.matches(size_phrases.starts_size) { return true }
  if cursor.number() is none { return false }
  cursor.skip_all(["-"])
  cursor.accept(["ct", "count"]) or nouns.pack_noun(edit cursor)
}

// "Size: 4 Nappies" or "Sizes 4-5 Diapers", whose last number would otherwise be a count.
fn size_before_name(edit cursor: Cursor) -> Bool {
  if not cursor.accept(["size", "sizes"]) { return false }
  cursor.skip_all([":", "-"])
  if cursor.number() is none { return false }
  if cursor.matches(ranges.link_of_size_numbers) { _ = cursor.number() }
  nouns.piece_name(edit cursor)
}
