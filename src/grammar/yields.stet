// The phrases for what a mix or a concentrate makes, which isn't what its pack holds.
import ../token_cursor { Cursor }
import ./count_phrases
import ./factors
import ./ranges
import ./size_phrases { SizePhrase }

// Each leaves a blank symbol, since a masked token would make a count of the "20 x" before it.
pub fn hide(edit cursor: Cursor) {
  if cursor.has_any(word => word == "makes") { cursor.mask_all(phrase, :symbol) }
}

// "makes 8 quarts", "makes up to 20 x 250ml", "makes between 4L and 5L"
pub fn phrase(edit cursor: Cursor) -> Bool {
  if not cursor.accept(["makes"]) { return false }
  _ = cursor.matches(ranges.up_to)
  is_between = cursor.accept(["between"])
  first = size(edit cursor) else return false
  _ = cursor.matches((edit next) => ranges.rest_of_yield(edit next, first, is_between, size))
  true
}

// "5L", "4-5L", "20 x 200-250ml", "8 quarts (7.57L)"
fn size(edit cursor: Cursor) -> SizePhrase? {
  while not cursor.would_match(size_phrases.starts_size) and cursor.matches(leading_number) {}
  found = try (cursor.attempt(size_phrases.size_phrase) else size_of_each(edit cursor))
  _ = cursor.attempt((edit next) => size_phrases.with_conversion(edit next, found))
  found
}

// The "20 x" or the "200-" of "20 x 200-250ml". Even "1000 x" is one, though elsewhere it's a name.
fn leading_number(edit cursor: Cursor) -> Bool {
  cursor.matches(ranges.first_number)
    or cursor.matches(factors.dimensions)
    or (cursor.number() is not none and cursor.accept(["x"]))
}

// "30 bottles 750ml" or "12 bars 60g each". In "12 bars 500g", the size may be the mix's own.
fn size_of_each(edit cursor: Cursor) -> SizePhrase? {
  count = try count_phrases.count(edit cursor)
  found = try size_phrases.size_phrase(edit cursor)
  is_each = found.scope == :per_item or (count.kind == :packs and found.item.measure == :volume)
  if is_each { SizePhrase { ..found, copies: count.number } } else { none }
}
