// Works out what a pack holds from the phrases in its title.
part stated_totals

import ./agreement { Measurement }
import ./conflicts
import ./fraction { Fraction, whole }
import ./grammar/count_phrases { Count, CountKind }
import ./grammar/size_phrases { Scope, SizePhrase }
import ./phrases { Phrases, Problem }
import ./units { Contents, Measure, Quantity }

pub type Outcome = holds(Contents) | refused(Problem)

// Ranges and the limit on a pack's size are left to `reading.read_title`.
pub fn combine(found: Phrases) -> Outcome {
  claim if result is :holds(contents) { conflicts.all_agree_on(found, contents) }
  claim if result is :holds(contents) { conflicts.keeps_totals(found, contents) }
  claim if conflicts.has_two_sizes(found) { result is :refused(_) }
  claim if conflicts.has_weight_and_volume(found) { result is :refused(_) }
  claim if conflicts.has_one_size(found) and not found.has_two_readings { result is :holds(_) }

  quantity = checked_quantity(found) catch failure {
    problem = match failure {
      Problem(reason) => reason
      UnclearFreeSize(_) => Problem.unclear
    }

    return :refused(problem)
  }

  contents = Contents.of(quantity) else return :refused(:missing)
  :holds(contents)
}

fn checked_quantity(found: Phrases) -> Quantity {
  if found.problem is some(problem) { fail problem }
  quantity = whole_pack(found)
  for part in found.included {
    // Pieces can't be compared with a size, as in "8 bars 240g (2 bars free)".
    if (part.measure == :pieces) != (quantity.measure == :pieces) { continue }
    if part.measure != quantity.measure or not part.amount.is_below(quantity.amount) {
      fail Problem.conflicting
    }
  }

  if found.has_two_readings { fail Problem.unclear }
  quantity
}

fn whole_pack(found: Phrases) -> Quantity {
  claim if succeeds { conflicts.counts_fit(found) }
  claim if succeeds { conflicts.keeps_totals(found, result) }
  claim if succeeds { conflicts.is_pack(found, result) }
  claim if succeeds { conflicts.keeps_measure(found, result) }
  claim if conflicts.has_two_sizes(found) { fails }
  claim if conflicts.has_one_size(found) { succeeds and not result.amount.is_zero() }

  counts = found.counts + copies_of_sizes(found)
  if total_count(found) is some(total)
      and counts.any(count => not count.number.equals(total.number)) {
    pack_with_total(found, total)
  } else {
    counted_pack(found)
  }
}

fn counted_pack(found: Phrases) -> Quantity {
  claim if succeeds { conflicts.counts_agree(found) }
  claim if succeeds { conflicts.is_pack(found, result) }
  claim if succeeds { conflicts.keeps_total_size(found, result) }
  claim if succeeds { conflicts.keeps_measure(found, result) }
  claim if conflicts.has_two_sizes(found) { fails }
  claim if conflicts.has_one_size(found) { succeeds and not result.amount.is_zero() }
  claim if succeeds and found.has_no_size() and conflicts.has_one_count(found) {
    every count in found.counts { conflicts.are_equal(count.number, result.amount) }
  }

  outer = only_count(found.counts.filter(count => count.kind is :prefix | :suffix))
  inner = only_count(
    found.counts.filter(count => count.kind is :pieces | :packs) + copies_of_sizes(found)
  )

  // "12 ct (pack of 2)" is two boxes of twelve, but "6 x 330ml (pack of 6)" only repeats itself.
  if outer is some(boxes) and inner is some(items) and not boxes.number.equals(items.number) {
    return all_boxes(found, items, boxes)
  }

  one_box(found, inner else outer)
}

fn copies_of_sizes(found: Phrases) -> List<Count> {
  sizes = found.sizes + found.drained
  sizes.filter_map(size => size.copies.map(number => Count { number, kind: :packs }))
}

fn all_boxes(found: Phrases, items: Count, boxes: Count) -> Quantity {
  proved require conflicts.can_be_count(found, items.number)
  proved require found.counts.has(boxes) and conflicts.counts_boxes(boxes)
  claim if succeeds { conflicts.is_pack(found, result) }
  claim if succeeds { conflicts.keeps_total_size(found, result) }
  claim if succeeds { conflicts.keeps_measure(found, result) }

  if is_single(boxes) { return one_box(found, items) }
  if (found.sizes + found.drained).any(size => size.scope.covers_all_items()) {
    return boxes_with_total(found, items, boxes)
  }

  one_box(found, items).times(boxes.number)
}

// A count may be repeated, but not contradicted.
fn only_count(counts: [Count]) -> Count? {
  claim if succeeds { result == counts.first() }
  claim succeeds == every a in counts {
    every b in counts { conflicts.are_equal(a.number, b.number) }
  }

  first = try counts.first()
  if not counts.all(count => count.number.equals(first.number)) { fail Problem.conflicting }
  first
}

fn is_single(count: Count) -> Bool { count.number.equals(whole(1)) }

fn one_box(found: Phrases, stated_count: Count?) -> Quantity {
  claim if succeeds and stated_count is some(count) {
    conflicts.fits_box(found, count.number, result)
  }

  claim if succeeds and stated_count is none {
    any one: Fraction {
      conflicts.is_one(one) and conflicts.fits_box(found, one, result)
    }
  }

  claim if conflicts.has_two_sizes(found) and stated_count is none { fails }
  claim if conflicts.has_one_size(found) and stated_count is none {
    succeeds and not result.amount.is_zero()
  }

  count = stated_count else Count { number: whole(1), kind: :packs }
  match (found.sizes.is_empty(), found.drained.is_empty()) {
    (true, true) => Quantity {
      measure: :pieces,
      amount: stated_count?.number else fail Problem.missing,
    }
    (false, true) => box_size(found.sizes, count)
    (true, false) => box_size(found.drained, count)
    (false, false) => drained_box_size(found.drained, box_size(found.sizes, count), count)
  }
}

fn drained_box_size(drained: [SizePhrase], net: Quantity, count: Count) -> Quantity {
  claim if succeeds {
    conflicts.all_mean(drained, count.number, result) and conflicts.can_drain_to(net, result)
  }

  weight = box_size(
    drained.map(size => SizePhrase { ..size, scope: drained_scope(size, net, count) }),
    count,
  )
  if weight.measure != :weight or (net.measure == :weight and net.amount.is_below(weight.amount)) {
    fail Problem.conflicting
  }

  weight
}

// In "4 x 145g (102g drained)", the drained weight fits in one can, so it's taken as each can's.
// Pieces, as in "6 pieces 400g (60g drained)", share their can.
fn drained_scope(size: SizePhrase, net: Quantity, count: Count) -> Scope {
  if size.scope != :unstated or net.measure != :weight or count.kind == :pieces {
    return size.scope
  }

  if net.amount.is_below(size.quantity().amount.times(count.number)) {
    :all_items
  } else {
    :per_item
  }
}

// Whether a size beside a count is that of each item, where the title doesn't say. It's none where
// sellers mean it both ways, as with "Sausages 8 pack 454g" and "Crisps 6 pack 25g".
table is_per_item_by_custom(kind: CountKind, measure: Measure) -> Bool? {
  :prefix or :suffix | _       => true
  :packs             | :volume => true
  :pieces            | :weight => false
  _                  | _       => none
}

// In "6 pack 330ml + 330ml free", the bonus may come once or six times.
type UnclearFreeSize {}

pub fn has_unclear_free_size(found: Phrases) -> Bool {
  _ = whole_pack(found.as_if_clear()) catch failure { return failure is UnclearFreeSize(_) }
  false
}

fn for_all(size: SizePhrase, count: Count) -> Measurement {
  claim if succeeds {
    result.exact() == conflicts.times(conflicts.stated(size), count.number)
  }

  if not size.bonus.is_zero() and count.kind is :pieces | :packs { fail UnclearFreeSize {} }
  size.stated().times(count.number)
}

// What a size makes the box hold, if its own words settle that.
fn explicit_box_size(size: SizePhrase, count: Count) -> Measurement? {
  claim if conflicts.is_one(count.number) { succeeds and result is not none }

  if size.copies is not none or size.scope.covers_all_items() or is_single(count) {
    return size.stated()
  }

  if size.scope == :per_item { for_all(size, count) } else { none }
}

// What the box holds, where no size settles it.
fn implied_box_size(sizes: [SizePhrase], count: Count) -> Measurement {
  first = sizes[0]

  // Two different sizes can only be the item's and the pack's, as in "12 bars, 60g (720g)".
  if sizes.first_where(size => not agreement.agree(size.stated(), first.stated())) is some(other) {
    larger = if first.quantity().amount.is_below(other.quantity().amount) { other } else { first }
    return larger.stated()
  }

  is_per_item = is_per_item_by_custom(count.kind, first.item.measure) else fail Problem.unclear
  if is_per_item { for_all(first, count) } else { first.stated() }
}

// What a box of `count` items holds. Every size has to lead to that.
fn box_size(sizes: [SizePhrase], count: Count) -> Quantity {
  claim if succeeds { conflicts.all_mean(sizes, count.number, result) }
  claim if conflicts.some_differ(sizes) and conflicts.is_one(count.number) { fails }
  claim if conflicts.are_one_size(sizes) and conflicts.is_one(count.number) {
    succeeds and not result.amount.is_zero()
  }

  explicit = sizes.filter_map(size => explicit_box_size(size, count))
  prove if conflicts.is_one(count.number) and not sizes.is_empty() {
    explicit_box_size(sizes[0], count) is not none and not explicit.is_empty()
  }

  expected = explicit.first() else implied_box_size(sizes, count)
  meanings = sizes.map(size => meant_box_size(size, count, expected))
  prove every at, size in sizes { is_meant(meanings[at], size, count) }
  prove every at, size in sizes { meanings[at].is_metric == size.is_metric }
  prove if conflicts.is_one(count.number) {
    every at, meant in meanings { meant.exact() == conflicts.stated(sizes[at]) }
  }

  chosen = agreement.agreed(meanings) else fail Problem.conflicting
  prove chosen.is_metric == any size in sizes { size.is_metric }
  prove every at, size in sizes { conflicts.can_mean(size, count.number, chosen.exact()) } by {
    prove agreement.is_same(meanings[at].exact(), chosen.exact())
  }

  chosen.quantity
}

// What a size makes the box hold, if the others lead us to expect `expected`.
fn meant_box_size(size: SizePhrase, count: Count, expected: Measurement) -> Measurement {
  claim if succeeds { is_meant(result, size, count) }
  claim if conflicts.is_one(count.number) { succeeds }

  if explicit_box_size(size, count) is some(meant) { return meant }
  if agreement.agree(size.stated(), expected) { size.stated() } else { for_all(size, count) }
}

spec fn is_meant(meant: Measurement, size: SizePhrase, count: Count) -> Bool {
  stated = conflicts.stated(size)
  (conflicts.may_be_whole(size, count.number) and meant.exact() == stated)
    or (conflicts.may_be_each(size, count.number)
      and meant.exact() == conflicts.times(stated, count.number))
}
