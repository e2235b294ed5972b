// A stated total is the whole pack's, so the title's other counts can only account for it.
part of reading

// The number of pieces that the title gives as its total. "120 Bags Total" outranks "6 Boxes
// Total".
fn total_count(found: Phrases) -> Count? {
  totals = found.counts.filter(count => count.is_total)
  only_count(totals.filter(count => count.kind == :pieces)) else only_count(totals)
}

// What a pack of `total` pieces holds, if its title has other numbers too.
fn pack_with_total(found: Phrases, total: Count) -> Quantity {
  others = found.counts.filter(count => not count.number.equals(total.number))
  copies = copies_of_sizes(found).filter(count => not count.number.equals(total.number))
  items = only_count(others.filter(count => count.kind == :pieces) + copies)
  packs = only_count(others.filter(count => count.kind == :packs))
  boxes = only_count(found.counts.filter(count => count.is_of_boxes()))
  if not can_come_to(total.number, items?.number, packs?.number, boxes?.number) {
    fail Problem.conflicting
  }

  sizes = found.sizes + found.drained
  if sizes.is_empty() { return one_box(found, total) }

  // "6 x 40g (Pack of 2), 12 Bars Total" is read just as it is without the total.
  if (items else packs) is some(inner)
      and boxes is some(outer)
      and inner.number.times(outer.number).equals(total.number) {
    return all_boxes(found, inner, outer)
  }

  quantity = one_box(found, total)
  if copies.is_empty() and sizes.any(size => size.scope == :overall) { return quantity }

  // In "3 Packs, 50g each, 150 Pieces Total", the size may go with either count.
  if (items else packs) is not none { fail Problem.unclear }

  // The 250g of "160 Tea Bags Total, 250g (Pack of 2)" doesn't come from the total, and is a box's.
  is_lone_weight = total.kind == :pieces
    and sizes.all(size => size.scope == :unstated and size.copies is none)
    and found.sizes.all(size => agreement.agree(size.stated(), sizes[0].stated()))
  if is_lone_weight and boxes is some(outer) { quantity.times(outer.number) } else { quantity }
}

// Whether the numbers of "56 Count", "3 Packs" and "Pack of 3" fit a total. With no number of
// items, the packs may hold any.
fn can_come_to(total: Fraction, items: Fraction?, packs: Fraction?, boxes: Fraction?) -> Bool {
  if items is some(in_box) {
    outer = (boxes else packs) else return false
    is_third = packs is some(number) and not number.equals(in_box) and not number.equals(outer)
    return not is_third and in_box.times(outer).equals(total)
  }

  inner = packs else return true
  if boxes is some(outer) and not outer.equals(inner) {
    all = inner.times(outer)
    return not all.is_zero() and total.over(all).is_whole()
  }

  inner.is_below(total)
}

// What several boxes of several items hold, if some size says "total".
fn boxes_with_total(found: Phrases, items: Count, boxes: Count) -> Quantity {
  // A "total" that only comes before a size may be a box's, or a brand.
  total = found.sizes.first_where(size => size.is_total) else fail Problem.unclear
  totals = found.sizes.map(size => across_boxes(size, items.number, boxes.number, total.stated()))
  if agreement.agreed(totals) is some(chosen) {
    if not found.drained.is_empty() { fail Problem.unclear }
    return chosen.quantity
  }

  // A total that fits one box may be meant as that box's, but not after "Pack of 2".
  _ = one_box(found, items)
  if boxes.kind == :suffix and found.spans.last() == total.span { fail Problem.conflicting }
  fail Problem.unclear
}

// What a size makes of all the boxes. Where its words allow, that's `expected`.
fn across_boxes(size: PackSize, items: Fraction, boxes: Fraction, expected: Total) -> Total {
  as_whole = size.stated()
  if size.scope == :overall { return as_whole }
  as_box = as_whole.times(boxes)
  if size.copies is not none or agreement.agree(as_box, expected) { return as_box }
  if size.scope == :unstated and agreement.agree(as_whole, expected) { return as_whole }
  as_box.times(items)
}
