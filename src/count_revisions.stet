// Revises a count whose meaning depends on the other phrases of its title.
import ./agreement
import ./fraction { Fraction }
import ./grammar/count_phrases { Count }
import ./phrases { Phrases }

// "Pack of 8" only multiplies when it follows all the other phrases. Anywhere else it says no more
// than "8 pack" does.
pub fn demote_suffix(edit found: Phrases) {
  last = found.counts.find_last_where(count => not count.is_total) else return
  if found.counts[last].kind == :suffix { found.counts[last].kind = :packs }
}

// Makes way for another size or count. "Pack of 3" still multiplies if that's a total, as in "56
// Count (Pack of 3), 168 Count Total".
pub fn before_phrase(edit found: Phrases, is_total: Bool) {
  if not (is_total and has_items(found)) { demote_suffix(edit found) }
}

// Whether there's a count for "Pack of 8" to multiply.
fn has_items(found: Phrases) -> Bool {
  found.counts.any(count => not count.is_of_boxes())
    or found.sizes.any(size => size.copies is not none)
}

// The revisions that need all of a title's phrases. Containers come first, or "3 x 8 ct, 6.7 oz
// Boxes (Pack of 3)" would lose the count that makes it unclear.
pub fn after_last_phrase(edit found: Phrases) {
  if has_unclear_containers(found) {
    take_packs_for_boxes(edit found)
  } else {
    restate_repeats(edit found)
  }

  // This is asked again, since a restated count may now be the first number of pieces.
  found.has_two_readings = has_unclear_containers(found)
}

// Beside "3 x 56 wipes", "Pack of 3" only says that multipack again.
pub fn restate_repeats(edit found: Phrases) {
  if not found.counts.any(count => count.is_pack_of) { return }
  (first, multipack) = nested_multipack(found) else return
  for edit count in found.counts {
    if count.is_pack_of and count.number.equals(first) { count = multipack }
  }
}

// The first number and the whole count of a multipack in which those differ.
fn nested_multipack(found: Phrases) -> (Fraction, Count)? {
  for count in found.counts {
    first = count.first_factor else continue
    if not count.is_of_boxes() and not first.equals(count.number) { return (first, count) }
  }

  for size in found.sizes + found.drained {
    (some(first), some(number)) = (size.first_factor, size.copies) else continue
    if not first.equals(number) { return (first, Count { number, kind: :packs }) }
  }

  none
}

// The weight is that of all the pieces in "Bars, 8-Count 6.7-Ounce Boxes (Pack of 12)", but that of
// each in "Raisins 6 Count 1 oz Boxes (Pack of 12)".
fn has_unclear_containers(found: Phrases) -> Bool {
  weight = found.sizes.first_where(size => size.has_container and size.scope == :per_item)
    else return false
  pieces = number_of_pieces(found) else return false
  weight.item.measure == :weight
    and found.counts.any(count => count.kind != :pieces and not count.number.equals(pieces))
    and (found.sizes + found.drained).all(
      size => size.copies is none and agreement.agree(size.stated(), weight.stated())
    )
}

fn number_of_pieces(found: Phrases) -> Fraction? {
  found.counts.first_where(count => count.kind == :pieces)?.number
}

// Beside unclear containers, "12 Pack" doesn't contradict "8 Count" any more than "Pack of 12"
// does.
fn take_packs_for_boxes(edit found: Phrases) {
  pieces = number_of_pieces(found) else return
  for edit count in found.counts {
    if count.kind == :packs and not count.number.equals(pieces) {
      count = Count { number: count.number, kind: :suffix }
    }
  }
}
