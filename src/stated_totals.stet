// A stated total is the whole pack's, so the title's other counts can only account for it.
part of pack_contents

import ./grammar/size_phrases { SizePhrase }

// The number of pieces that the title gives as its total. "120 Bags Total" outranks "6 Boxes
// Total".
fn total_count(found: Phrases) -> Count? {
  claim if succeeds and result is some(total) {
    found.counts.has(total) and total.is_total and conflicts.is_every_total(found, total.number)
  }

  claim if succeeds and result is none {
    every count in found.counts { not count.is_total }
  }

  totals = found.counts.filter(count => count.is_total)
  only_count(totals.filter(count => count.kind == :pieces)) else only_count(totals)
}

// What a pack of `total` pieces holds, if its title has other numbers too.
fn pack_with_total(found: Phrases, total: Count) -> Quantity {
  proved require found.counts.has(total)
  claim if succeeds { conflicts.are_parts_of(found, total.number) }
  claim if succeeds { conflicts.is_pack(found, result) }
  claim if succeeds { conflicts.keeps_total_size(found, result) }
  claim if succeeds { conflicts.keeps_measure(found, result) }
  claim if succeeds and found.has_no_size() { result.amount == total.number }

  Parts { items, boxes } = parts_of(found, total.number)
  sizes = found.sizes + found.drained
  if sizes.is_empty() { return one_box(found, total) }

  // "6 x 40g (Pack of 2), 12 Bars Total" is read just as it is without the total.
  if items is some(inner)
      and boxes is some(outer)
      and inner.number.times(outer.number).equals(total.number) {
    return all_boxes(found, inner, outer)
  }

  quantity = one_box(found, total)
  if sizes.any(size => size.scope.covers_all_items()) and sizes.all(size => size.copies is none) {
    return quantity
  }

  // In "3 Packs, 50g each, 150 Pieces Total", the size may go with either count.
  if items is not none { fail Problem.unclear }

  // The 250g of "160 Tea Bags Total, 250g (Pack of 2)" doesn't come from the total, and is a box's.
  is_lone_weight = total.kind == :pieces
    and sizes.all(size => size.scope == :unstated and size.copies is none)
    and found.sizes.all(size => agreement.agree(size.stated(), sizes[0].stated()))
  if is_lone_weight and boxes is some(outer) { quantity.times(outer.number) } else { quantity }
}

// The numbers of items in a box, and of boxes, that a title gives beside its total.
data Parts { items: Count?, boxes: Count? }

fn parts_of(found: Phrases, total: Fraction) -> Parts {
  claim if succeeds { conflicts.are_parts_of(found, total) }
  claim if succeeds and result.items is some(count) { conflicts.can_be_count(found, count.number) }
  claim if succeeds and result.boxes is some(count) {
    found.counts.has(count) and conflicts.counts_boxes(count)
  }

  others = found.counts.filter(count => not count.number.equals(total))
  copies = copies_of_sizes(found).filter(count => not count.number.equals(total))
  items = only_count(others.filter(count => count.kind == :pieces) + copies)
  packs = only_count(others.filter(count => count.kind == :packs))
  boxes = only_count(found.counts.filter(count => count.is_of_boxes()))
  if not can_come_to(total, items?.number, packs?.number, boxes?.number) {
    fail Problem.conflicting
  }

  prove if items is some(inner) and (boxes else packs) is some(outer) {
    found.counts.has(outer)
      and outer.kind != :pieces
      and conflicts.is_product(inner.number, outer.number, total)
  }

  prove every number: Fraction {
    if items is some(inner) and conflicts.are_equal(number, inner.number) {
      conflicts.comes_to(found, number, total)
    }
  }

  prove every count in found.counts {
    if count.kind == :pieces and not conflicts.are_equal(count.number, total) {
      items is some(inner) and conflicts.are_equal(count.number, inner.number)
    }
  }

  prove every size in found.sizes + found.drained {
    if size.copies is some(number) and not conflicts.are_equal(number, total) {
      copies_of_sizes(found).has(Count { number, kind: :packs })
        and items is some(inner)
        and conflicts.are_equal(number, inner.number)
    }
  }

  Parts { items: items else packs, boxes }
}

// Whether the numbers of "56 Count", "3 Packs" and "Pack of 3" fit a total. With no number of
// items, the packs may hold any.
fn can_come_to(total: Fraction, items: Fraction?, packs: Fraction?, boxes: Fraction?) -> Bool {
  claim if result and items is some(number) {
    (boxes else packs) is some(factor) and conflicts.is_product(number, factor, total)
  }

  if items is some(in_box) {
    outer = (boxes else packs) else return false
    is_third = packs is some(number) and not number.equals(in_box) and not number.equals(outer)
    return not is_third and in_box.times(outer).equals(total)
  }

  inner = packs else return true
  if boxes is some(outer) and not outer.equals(inner) {
    all = inner.times(outer)
    return not all.is_zero() and total.over(all).is_whole()
  }

  inner.is_below(total)
}

// What several boxes of several items hold, if some size says "total".
fn boxes_with_total(found: Phrases, items: Count, boxes: Count) -> Quantity {
  claim if succeeds {
    conflicts.all_come_to(found.sizes, items.number, boxes.number, result)
  }

  // A "total" that only comes before a size may be a box's, or a brand.
  total = found.sizes.first_where(size => size.scope == :stated_total) else fail Problem.unclear
  meanings = found.sizes.map(size => across_boxes(size, items.number, boxes.number, total.stated()))
  if agreement.agreed(meanings) is some(chosen) {
    if not found.drained.is_empty() { fail Problem.unclear }
    prove chosen.is_metric == any size in found.sizes { size.is_metric }
    prove every at, size in found.sizes {
      conflicts.can_mean_in_boxes(size, items.number, boxes.number, chosen.exact())
    } by {
      prove agreement.is_same(meanings[at].exact(), chosen.exact())
    }

    return chosen.quantity
  }

  // A total that fits one box may be meant as that box's, but not after "Pack of 2".
  _ = one_box(found, items)
  if boxes.kind == :suffix and found.spans.last() == total.span { fail Problem.conflicting }
  fail Problem.unclear
}

// What a size makes of all the boxes. Where its words allow, that's `expected`.
fn across_boxes(
  size: SizePhrase,
  items: Fraction,
  boxes: Fraction,
  expected: Measurement,
) -> Measurement {
  as_whole = size.stated()
  if size.scope.covers_all_items() { return as_whole }
  as_box = as_whole.times(boxes)
  if size.copies is not none or agreement.agree(as_box, expected) { return as_box }
  if size.scope == :unstated and agreement.agree(as_whole, expected) { return as_whole }
  as_box.times(items)
}
