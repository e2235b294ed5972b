// What it means for the phrases of a title to conflict. Only claims use this, and it shares no
// arithmetic with the code that they check.
import ./agreement { ExactMeasurement, exact_measurement, is_same }
import ./fraction { Fraction }
import ./grammar/count_phrases { Count }
import ./grammar/size_phrases { SizePhrase }
import ./phrases { Phrases }
import ./token_cursor { Cursor }
import ./units { Measure, Quantity, Unit }

pub spec fn are_equal(a: Fraction, b: Fraction) -> Bool {
  a.numerator.value() * b.denominator.value() == b.numerator.value() * a.denominator.value()
}

pub spec fn is_less(a: Fraction, b: Fraction) -> Bool {
  a.numerator.value() * b.denominator.value() < b.numerator.value() * a.denominator.value()
}

pub spec fn is_one(number: Fraction) -> Bool {
  number.numerator.value() == number.denominator.value()
}

pub spec fn times(size: ExactMeasurement, factor: Fraction) -> ExactMeasurement {
  ExactMeasurement {
    ..size,
    numerator: size.numerator * factor.numerator.value(),
    denominator: size.denominator * factor.denominator.value(),
  }
}

// All that a size's phrase states, with its copies and its bonus.
pub spec fn stated(size: SizePhrase) -> ExactMeasurement {
  opaque

  claim result.measure == size.item.measure and result.is_metric == size.is_metric

  item = exact_measurement(size.item, size.is_metric)
  all = if size.copies is some(copies) { times(item, copies) } else { item }
  ExactMeasurement {
    ..all,
    numerator: all.numerator * size.bonus.denominator.value()
      + size.bonus.numerator.value() * all.denominator,
    denominator: all.denominator * size.bonus.denominator.value(),
  }
}

// Whether `contents` is the size itself, or `count` times that, as far as the size's words allow.
pub spec fn can_mean(size: SizePhrase, count: Fraction, contents: ExactMeasurement) -> Bool {
  (may_be_whole(size, count) and is_same(stated(size), contents))
    or (may_be_each(size, count) and is_same(times(stated(size), count), contents))
}

pub spec fn may_be_whole(size: SizePhrase, count: Fraction) -> Bool {
  size.copies is not none or size.scope != :per_item or is_one(count)
}

pub spec fn may_be_each(size: SizePhrase, count: Fraction) -> Bool {
  size.copies is none and size.scope is :unstated | :per_item and not is_one(count)
}

pub spec fn all_mean(sizes: [SizePhrase], count: Fraction, contents: Quantity) -> Bool {
  is_metric = any size in sizes { size.is_metric }
  every size in sizes {
    can_mean(size, count, exact_measurement(contents, is_metric))
  }
}

// A drained weight is a weight, and isn't above the net one.
pub spec fn can_drain_to(net: Quantity, drained: Quantity) -> Bool {
  drained.measure == :weight
    and not (net.measure == :weight and is_less(net.amount, drained.amount))
}

// Whether every size is true of a box of `count` items that holds `contents`.
pub spec fn fits_box(found: Phrases, count: Fraction, contents: Quantity) -> Bool {
  match (found.sizes.is_empty(), found.drained.is_empty()) {
    (true, true) => contents.measure == :pieces and contents.amount == count
    (false, true) => all_mean(found.sizes, count, contents)
    (true, false) => all_mean(found.drained, count, contents)
    (false, false) => all_mean(found.drained, count, contents) and any net: Quantity {
      all_mean(found.sizes, count, net) and can_drain_to(net, contents)
    }
  }
}

pub spec fn counts_boxes(count: Count) -> Bool { count.kind is :prefix | :suffix }

// There's at most one number of boxes, and one number of items in each.
pub spec fn counts_agree(found: Phrases) -> Bool {
  sizes = found.sizes + found.drained
  (every a in found.counts {
    every b in found.counts {
      if counts_boxes(a) == counts_boxes(b) { are_equal(a.number, b.number) }
    }
  })
    and every size in sizes {
      if size.copies is some(copies) {
        (every count in found.counts { counts_boxes(count) or are_equal(count.number, copies) })
          and every other in sizes {
            if other.copies is some(number) { are_equal(number, copies) }
          }
      }
    }
}

pub spec fn has_one_count(found: Phrases) -> Bool {
  every a in found.counts {
    every b in found.counts { are_equal(a.number, b.number) }
  }
}

// The counts agree, or else they differ only as a stated total and its parts do.
pub spec fn counts_fit(found: Phrases) -> Bool {
  counts_agree(found)
    or any total in found.counts { total.is_total and are_parts_of(found, total.number) }
}

// Apart from the total, there's one number of each kind, and any number of items comes to it.
pub spec fn are_parts_of(found: Phrases, total: Fraction) -> Bool {
  (every a in found.counts {
    every b in found.counts {
      if a.kind == b.kind or (counts_boxes(a) and counts_boxes(b)) {
        are_equal(a.number, b.number) or are_equal(a.number, total) or are_equal(b.number, total)
      }
    }
  })
    and (every count in found.counts {
      if count.kind == :pieces { comes_to(found, count.number, total) }
    })
    and every size in found.sizes + found.drained {
      if size.copies is some(copies) { comes_to(found, copies, total) }
    }
}

pub spec fn comes_to(found: Phrases, items: Fraction, total: Fraction) -> Bool {
  are_equal(items, total) or any packs in found.counts {
    packs.kind != :pieces and any number: Fraction {
      are_equal(items, number) and is_product(number, packs.number, total)
    }
  }
}

pub spec fn is_product(a: Fraction, b: Fraction, product: Fraction) -> Bool {
  a.numerator.value() * b.numerator.value() * product.denominator.value()
    == product.numerator.value() * a.denominator.value() * b.denominator.value()
}

// Whether `contents` is just what the title gives as its total.
pub spec fn keeps_totals(found: Phrases, contents: Quantity) -> Bool {
  keeps_total_size(found, contents) and keeps_total_pieces(found, contents)
}

// A drained weight takes the place of a total size.
pub spec fn keeps_total_size(found: Phrases, contents: Quantity) -> Bool {
  is_metric = any size in found.sizes { size.is_metric }
  not found.drained.is_empty() or every size in found.sizes {
    if size.scope is :all_items | :stated_total {
      is_same(stated(size), exact_measurement(contents, is_metric))
    }
  }
}

// Any size takes the place of a number of pieces.
pub spec fn keeps_total_pieces(found: Phrases, contents: Quantity) -> Bool {
  not found.has_no_size() or is_every_total(found, contents.amount)
}

pub spec fn is_every_total(found: Phrases, number: Fraction) -> Bool {
  every count in found.counts {
    if count.is_total and count.kind == :pieces { are_equal(count.number, number) }
  }
}

// Unless there's a drained weight, a pack is measured as all its sizes are.
pub spec fn keeps_measure(found: Phrases, contents: Quantity) -> Bool {
  not found.drained.is_empty()
    or every size in found.sizes { size.item.measure == contents.measure }
}

// A box has as many items as the title says, or one if it doesn't say.
pub spec fn can_be_count(found: Phrases, number: Fraction) -> Bool {
  sizes = found.sizes + found.drained
  if found.counts.is_empty() and every size in sizes { size.copies is none } {
    return is_one(number)
  }

  (any count in found.counts { count.number == number })
    or any size in sizes { size.copies == number }
}

pub spec fn is_box(found: Phrases, contents: Quantity) -> Bool {
  any count: Fraction {
    can_be_count(found, count) and fits_box(found, count, contents)
  }
}

// A pack is one such box, or a stated number of them.
pub spec fn is_pack(found: Phrases, contents: Quantity) -> Bool {
  is_box(found, contents) or is_total_of_boxes(found, contents) or any boxes in found.counts {
    counts_boxes(boxes) and any box: Quantity {
      is_box(found, box)
        and exact_measurement(contents, true) == times(exact_measurement(box, true), boxes.number)
    }
  }
}

// Whether the title states the total size of several boxes, and every other size comes to that.
pub spec fn is_total_of_boxes(found: Phrases, contents: Quantity) -> Bool {
  found.drained.is_empty()
    and (any size in found.sizes { size.scope == :stated_total })
    and any boxes in found.counts {
      counts_boxes(boxes) and any items: Fraction {
        can_be_count(found, items) and all_come_to(found.sizes, items, boxes.number, contents)
      }
    }
}

pub spec fn all_come_to(
  sizes: [SizePhrase],
  items: Fraction,
  boxes: Fraction,
  contents: Quantity,
) -> Bool {
  is_metric = any size in sizes { size.is_metric }
  every size in sizes {
    can_mean_in_boxes(size, items, boxes, exact_measurement(contents, is_metric))
  }
}

// Whether the size is that of the whole pack, of a box or of an item, as far as its words allow.
pub spec fn can_mean_in_boxes(
  size: SizePhrase,
  items: Fraction,
  boxes: Fraction,
  contents: ExactMeasurement,
) -> Bool {
  if size.scope is :all_items | :stated_total { return is_same(stated(size), contents) }
  all_boxes = times(stated(size), boxes)
  is_same(all_boxes, contents)
    or (size.copies is none and size.scope == :unstated and is_same(stated(size), contents))
    or (size.copies is none and is_same(times(all_boxes, items), contents))
}

// A bonus that's included is less than the whole, and isn't a weight of a volume or the reverse.
pub spec fn can_include(contents: Quantity, part: Quantity) -> Bool {
  if part.measure == contents.measure { return is_less(part.amount, contents.amount) }
  not are_weight_and_volume(part.measure, contents.measure)
}

// Whether all that a title says is true of a pack that holds `contents`.
pub spec fn all_agree_on(found: Phrases, contents: Quantity) -> Bool {
  found.problem is none
    and counts_fit(found)
    and is_pack(found, contents)
    and every part in found.included { can_include(contents, part) }
}

// Whether it's more than 50 kg or 50 L.
pub spec fn is_too_much(size: ExactMeasurement) -> Bool {
  size.measure is :weight | :volume and size.numerator > 50 * size.denominator
}

pub spec fn is_impossible(quantity: Quantity) -> Bool {
  is_too_much(exact_measurement(quantity, true))
}

// Whether a title gives just one size, perhaps several times or in both systems.
pub spec fn has_one_size(found: Phrases) -> Bool {
  found.problem is none
    and found.counts.is_empty()
    and found.drained.is_empty()
    and found.included.is_empty()
    and are_one_size(found.sizes)
}

pub spec fn are_one_size(sizes: [SizePhrase]) -> Bool {
  not sizes.is_empty() and every a in sizes {
    stated(a).numerator > 0
      and a.copies is none
      and every b in sizes { is_same(stated(a), stated(b)) }
  }
}

// Whether a title gives two different sizes, and no count that could explain them.
pub spec fn has_two_sizes(found: Phrases) -> Bool {
  found.counts.is_empty()
    and (every size in found.sizes + found.drained { size.copies is none })
    and some_differ(found.sizes)
}

pub spec fn some_differ(sizes: [SizePhrase]) -> Bool {
  any a in sizes {
    any b in sizes { not is_same(stated(a), stated(b)) }
  }
}

// Only a drained weight may stand beside a volume.
pub spec fn has_weight_and_volume(found: Phrases) -> Bool {
  found.drained.is_empty() and any size in found.sizes {
    (any other in found.sizes { other.item.measure != size.item.measure })
      or any part in found.included { are_weight_and_volume(part.measure, size.item.measure) }
  }
}

spec fn are_weight_and_volume(a: Measure, b: Measure) -> Bool {
  (a == :weight and b == :volume) or (a == :volume and b == :weight)
}

// Whether the token at `at` is the 2 of "up to 2 kg", "1-2 kg", "1 to 2 kg" or "1 or 2 kg".
pub spec fn ends_size_range(title: Cursor, at: Int) -> Bool {
  high = title.number_at(at) else return false
  if Unit.spelled(title.text_at(at + 1)) is none { return false }
  link = title.text_at(at - 1)
  if link == "to" and title.text_at(at - 2) == "up" { return true }
  is_dash = link == "-" and title.is_attached_at(at - 1) and title.is_attached_at(at)
  (is_dash or link is "to" | "or")
    and title.number_at(at - 2) is some(low)
    and is_less(low, high)
    and not is_price(title, at - 2)
}

// A sign between two numbers is the first one's, unless it's joined to the second.
spec fn is_price(title: Cursor, at: Int) -> Bool {
  title.text_at(at - 1) is "$" | "£" | "€"
    and (title.is_attached_at(at) or not title.has_digits_at(at - 2))
}
