// Adds a bonus to the size or the count that comes before it.
import ./agreement
import ./count_revisions
import ./fraction { Fraction, whole }
import ./grammar/bonus { Bonus }
import ./highlight { Span }
import ./phrases { Phrases }
import ./units { Quantity }
import ./grammar/count_phrases

pub fn add(edit found: Phrases, added: Bonus, span: Span) {
  match added {
    :size(extra) => add_free_size(edit found, extra.quantity(), span)
    // A second percentage may repeat the first, add to it or compound it.
    :share(_) if found.has_percent_bonus => refuse(edit found, span)
    :share(share) => {
      found.has_percent_bonus = true
      factor = whole(1).plus(share)
      if found.sizes.is_empty() {
        scale_counts(edit found, factor, span)
      } else {
        scale_sizes(edit found, factor)
      }
    }
    :items(number) => add_items(edit found, number, span)
  }
}

fn refuse(edit found: Phrases, span: Span) {
  found.unclear_bonuses.push(span)
  found.problem = found.problem else :unclear
}

// The last size grows, and so does the one before if it's the same in the other system of units.
fn add_free_size(edit found: Phrases, extra: Quantity, span: Span) {
  // After "330ml (Pack of 6)", it may come once or six times.
  is_unclear = found.counts.last()?.kind == :suffix and found.sizes.last()?.copies is none
  if is_unclear { found.unclear_bonuses.push(span) } else { found.free_sizes.push(span) }
  count_revisions.demote_suffix(edit found)
  last = found.sizes[found.sizes.size - 1].stated()
  if extra.measure != last.quantity.measure { found.problem = :conflicting }
  is_converted = found.sizes.get(found.sizes.size - 2) is some(before)
    and before.is_metric != last.is_metric
    and agreement.agree(before.stated(), last)

  for at in found.sizes.size - (if is_converted { 2 } else { 1 })..found.sizes.size {
    found.sizes[at].bonus = found.sizes[at].bonus.plus(extra.amount)
  }
}

// The last size grows, with any that restate it. That's both in "500g (17.6 oz) + 20% free", but
// only the second in "600g (500g + 20% free)".
fn scale_sizes(edit found: Phrases, factor: Fraction) {
  base = found.sizes[found.sizes.size - 1].stated()
  for edit size in found.sizes {
    if agreement.agree(size.stated(), base) { size.item = size.item.times(factor) }
  }
}

// The last count grows, with any that restate it.
fn scale_counts(edit found: Phrases, factor: Fraction, span: Span) {
  // This can't wait for the end of the title. Once it had grown, the last 3 of "3 x 56 wipes (Pack
  // of 3) + 100% free" would no longer look like a repeat, and would multiply the rest.
  count_revisions.restate_repeats(edit found)
  last = found.counts[found.counts.size - 1]
  grown = last.number.times(factor)

  // In "6 ct (Pack of 4) + 50% free", six boxes would pass for a repeat of the 6.
  if found.counts.any(
    count => count.is_of_boxes() != last.is_of_boxes() and count.number.equals(grown)
  ) {
    refuse(edit found, span)
  }

  for edit count in found.counts {
    // More packs make a larger total.
    if count.number.equals(last.number) or (count.is_total and last.kind != :pieces) {
      count.number = count.number.times(factor)
    }
  }
}

fn add_items(edit found: Phrases, number: Fraction, span: Span) {
  if found.counts.last() is some(count) and can_add_to(found, count, number) {
    found.counts[found.counts.size - 1].number = count.number.plus(number)
  } else if found.counts.is_empty()
      and found.sizes.last()?.copies is some(copies)
      and not copies.is_below(number) {
    found.sizes[found.sizes.size - 1].copies = copies.plus(number)
  } else {
    // "500g + 1 free" may be another pack, or a spoon. "2 x 250g + 40 bags free" isn't 42 packs.
    refuse(edit found, span)
  }
}

// Whether `free` more things are the kind that `count` counts. In "80 ct (Pack of 4) + 2 free",
// they may be the boxes or what's in them.
fn can_add_to(found: Phrases, count: count_phrases.Count, free: Fraction) -> Bool {
  if count.kind == :pieces { return true }
  has_other_count = found.counts.size > 1 or found.sizes.any(size => size.copies is not none)
  not count.number.is_below(free) and not (count.is_of_boxes() and has_other_count)
}
