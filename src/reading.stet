// Works out what a pack holds from the phrases in its title.
part stated_totals

import ./agreement { Measurement }
import ./conflicts
import ./fraction { Fraction, whole }
import ./grammar/count_phrases { Count, CountKind }
import ./grammar/size_phrases { Scope, SizePhrase }
import ./highlight { Span }
import ./phrases { Phrases, Problem }
import ./units { Contents, Measure, Quantity }
import ./wording { words_of }

// The most that a pack can hold, in kilograms or liters. Any more is taken for a misreading.
const max_size = 50

pub type Outcome = holds(Contents) | refused(Problem)

// `spans` has the words behind the quantity, or behind the problem.
pub data Reading { outcome: Outcome, spans: List<Span> }

pub fn read_title(title: Str) -> Reading {
  // A title only has a quantity if every phrase that's found in it is true of that quantity.
  claim if result.outcome is :holds(contents) {
    conflicts.all_agree_on(phrases.find(title), contents)
  }

  // Two different sizes with no count, or a weight beside a volume, are always refused.
  claim if conflicts.has_two_sizes(phrases.find(title)) { result.outcome is :refused(_) }
  claim if conflicts.has_weight_and_volume(phrases.find(title)) { result.outcome is :refused(_) }

  // A range conflicts, whatever is around it.
  claim if phrases.find(title).range is not none { result.outcome == :refused(:conflicting) }
  claim every at: Int {
    if conflicts.ends_size_range(words_of(title).cursor, at) {
      result.outcome == :refused(:conflicting)
    }
  }

  // A stated total is never multiplied.
  claim if result.outcome is :holds(contents) {
    conflicts.keeps_totals(phrases.find(title), contents)
  }

  // No pack holds more than 50 kg or 50 L.
  claim if result.outcome is :holds(contents) { not conflicts.is_impossible(contents) }

  // A title that comes to more is unclear, and the limit changes no other answer.
  claim if phrases.find(title).range is none {
    combined = combine(phrases.find(title))
    if combined == :refused(:unclear) and conflicts_when_reread(title, phrases.find(title)) {
      result.outcome == :refused(:conflicting)
    } else {
      is_over = combined is :holds(contents) and conflicts.is_impossible(contents)
      result.outcome == if is_over { :refused(:unclear) } else { combined }
    }
  }

  // A title with just one size is never refused, unless that's over the limit.
  claim if conflicts.has_one_size(phrases.find(title)) and phrases.find(title).range is none {
    result.outcome is :holds(_)
      or any size in phrases.find(title).sizes { conflicts.is_too_much(conflicts.stated(size)) }
  }

  claim if words_of(title).is_sold_by_piece and result.outcome is :holds(contents) {
    contents.measure == :pieces
  }

  found = phrases.find(title)
  if found.range is some(range) {
    // "Up to 25 lb" is marked just as "25 lb" is.
    has_quantity = range == :across_phrases and combine(found) is :holds(_)
    return Reading { outcome: :refused(:conflicting), spans: words_behind(found, has_quantity) }
  }

  combined = combine(found)
  proof only_size_is_too_much(found, combined)
  spans = words_behind(found, has_quantity: combined is :holds(_))

  // A pack size can correct an unclear title, so being unclear mustn't hide a conflict.
  if combined == :refused(:unclear) and conflicts_when_reread(title, found) {
    return Reading { outcome: :refused(:conflicting), spans }
  }

  Reading { outcome: limited(combined), spans }
}

fn limited(outcome: Outcome) -> Outcome {
  is_too_large = outcome is :holds(contents)
    and contents.measure != :pieces
    and whole(max_size).is_below(contents.amount)
  if is_too_large { :refused(:unclear) } else { outcome }
}

proof fn only_size_is_too_much(found: Phrases, outcome: Outcome) {
  require if outcome is :holds(contents) { conflicts.is_pack(found, contents) }
  claim if outcome is :holds(contents)
      and conflicts.is_impossible(contents)
      and conflicts.has_one_size(found) {
    any size in found.sizes { conflicts.is_too_much(conflicts.stated(size)) }
  }
}

// Rewrites an unclear title in each way that it may be meant, and reads it again. Says whether it
// conflicts in all of them.
fn conflicts_when_reread(title: Str, found: Phrases) -> Bool {
  if found.unclear_counts.is_empty() { return conflicts_without_bonus(title, found) }
  as_model = highlight.rewritten(title, found.unclear_counts, _ => " ")
  as_count = highlight.rewritten(title, found.unclear_counts, code => "x {code[1..]}")
  [as_model, as_count].all(meant => conflicts_without_bonus(meant, phrases.find(meant)))
}

// Whether a title conflicts as it stands, or without its unclear bonuses.
fn conflicts_without_bonus(title: Str, found: Phrases) -> Bool {
  if is_conflicting(found) { return true }
  var bonuses = found.unclear_bonuses
  if has_unclear_free_size(found) { bonuses += found.free_sizes }
  if bonuses.is_empty() { return is_conflicting(found.as_if_clear()) }
  is_conflicting(phrases.find(highlight.rewritten(title, bonuses, _ => " ")).as_if_clear())
}

fn is_conflicting(found: Phrases) -> Bool {
  found.range is not none or combine(found) == :refused(:conflicting)
}

fn has_unclear_free_size(found: Phrases) -> Bool {
  _ = whole_pack(found.as_if_clear()) catch failure { return failure is UnclearFreeSize(_) }
  false
}

// In a quantity, a drained weight takes the place of a net size, unless that also gives the number
// of cans.
fn words_behind(found: Phrases, has_quantity: Bool) -> List<Span> {
  if not has_quantity or found.drained.is_empty() {
    return highlight.without(found.spans, found.gaps)
  }

  replaced = Set.of(found.sizes.filter(size => size.copies is none).map(size => size.span.start))
  highlight.without(found.spans.filter(span => not replaced.has(span.start)), found.gaps)
}

// What the phrases come to, whatever its size, and without regard to any range.
fn combine(found: Phrases) -> Outcome {
  claim if result is :holds(contents) { conflicts.all_agree_on(found, contents) }
  claim if result is :holds(contents) { conflicts.keeps_totals(found, contents) }
  claim if conflicts.has_two_sizes(found) { result is :refused(_) }
  claim if conflicts.has_weight_and_volume(found) { result is :refused(_) }
  claim if conflicts.has_one_size(found) and not found.has_two_readings { result is :holds(_) }

  quantity = checked_quantity(found) catch failure {
    problem = match failure {
      Problem(reason) => reason
      UnclearFreeSize(_) => Problem.unclear
    }

    return :refused(problem)
  }

  contents = Contents.of(quantity) else return :refused(:missing)
  :holds(contents)
}

fn checked_quantity(found: Phrases) -> Quantity {
  if found.problem is some(problem) { fail problem }
  quantity = whole_pack(found)
  for part in found.included {
    // Pieces can't be compared with a size, as in "8 bars 240g (2 bars free)".
    if (part.measure == :pieces) != (quantity.measure == :pieces) { continue }
    if part.measure != quantity.measure or not part.amount.is_below(quantity.amount) {
      fail Problem.conflicting
    }
  }

  if found.has_two_readings { fail Problem.unclear }
  quantity
}

fn whole_pack(found: Phrases) -> Quantity {
  claim if succeeds { conflicts.counts_fit(found) }
  claim if succeeds { conflicts.keeps_totals(found, result) }
  claim if succeeds { conflicts.is_pack(found, result) }
  claim if succeeds { conflicts.keeps_measure(found, result) }
  claim if conflicts.has_two_sizes(found) { fails }
  claim if conflicts.has_one_size(found) { succeeds and not result.amount.is_zero() }

  counts = found.counts + copies_of_sizes(found)
  if total_count(found) is some(total)
      and counts.any(count => not count.number.equals(total.number)) {
    pack_with_total(found, total)
  } else {
    counted_pack(found)
  }
}

fn counted_pack(found: Phrases) -> Quantity {
  claim if succeeds { conflicts.counts_agree(found) }
  claim if succeeds { conflicts.is_pack(found, result) }
  claim if succeeds { conflicts.keeps_total_size(found, result) }
  claim if succeeds { conflicts.keeps_measure(found, result) }
  claim if conflicts.has_two_sizes(found) { fails }
  claim if conflicts.has_one_size(found) { succeeds and not result.amount.is_zero() }
  claim if succeeds and found.has_no_size() and conflicts.has_one_count(found) {
    every count in found.counts { conflicts.are_equal(count.number, result.amount) }
  }

  outer = only_count(found.counts.filter(count => count.kind is :prefix | :suffix))
  inner = only_count(
    found.counts.filter(count => count.kind is :pieces | :packs) + copies_of_sizes(found)
  )

  // "12 ct (pack of 2)" is two boxes of twelve, but "6 x 330ml (pack of 6)" only repeats itself.
  if outer is some(boxes) and inner is some(items) and not boxes.number.equals(items.number) {
    return all_boxes(found, items, boxes)
  }

  one_box(found, inner else outer)
}

fn copies_of_sizes(found: Phrases) -> List<Count> {
  sizes = found.sizes + found.drained
  sizes.filter_map(size => size.copies.map(number => Count { number, kind: :packs }))
}

fn all_boxes(found: Phrases, items: Count, boxes: Count) -> Quantity {
  proved require conflicts.can_be_count(found, items.number)
  proved require found.counts.has(boxes) and conflicts.counts_boxes(boxes)
  claim if succeeds { conflicts.is_pack(found, result) }
  claim if succeeds { conflicts.keeps_total_size(found, result) }
  claim if succeeds { conflicts.keeps_measure(found, result) }

  if is_single(boxes) { return one_box(found, items) }
  if (found.sizes + found.drained).any(size => size.scope.covers_all_items()) {
    return boxes_with_total(found, items, boxes)
  }

  one_box(found, items).times(boxes.number)
}

// A count may be repeated, but not contradicted.
fn only_count(counts: [Count]) -> Count? {
  claim if succeeds { result == counts.first() }
  claim succeeds == every a in counts {
    every b in counts { conflicts.are_equal(a.number, b.number) }
  }

  first = try counts.first()
  if not counts.all(count => count.number.equals(first.number)) { fail Problem.conflicting }
  first
}

fn is_single(count: Count) -> Bool { count.number.equals(whole(1)) }

fn one_box(found: Phrases, stated_count: Count?) -> Quantity {
  claim if succeeds and stated_count is some(count) {
    conflicts.fits_box(found, count.number, result)
  }

  claim if succeeds and stated_count is none {
    any one: Fraction {
      conflicts.is_one(one) and conflicts.fits_box(found, one, result)
    }
  }

  claim if conflicts.has_two_sizes(found) and stated_count is none { fails }
  claim if conflicts.has_one_size(found) and stated_count is none {
    succeeds and not result.amount.is_zero()
  }

  count = stated_count else Count { number: whole(1), kind: :packs }
  match (found.sizes.is_empty(), found.drained.is_empty()) {
    (true, true) => Quantity {
      measure: :pieces,
      amount: stated_count?.number else fail Problem.missing,
    }
    (false, true) => box_size(found.sizes, count)
    (true, false) => box_size(found.drained, count)
    (false, false) => drained_box_size(found.drained, box_size(found.sizes, count), count)
  }
}

fn drained_box_size(drained: [SizePhrase], net: Quantity, count: Count) -> Quantity {
  claim if succeeds {
    conflicts.all_mean(drained, count.number, result) and conflicts.can_drain_to(net, result)
  }

  weight = box_size(
    drained.map(size => SizePhrase { ..size, scope: drained_scope(size, net, count) }),
    count,
  )
  if weight.measure != :weight or (net.measure == :weight and net.amount.is_below(weight.amount)) {
    fail Problem.conflicting
  }

  weight
}

// In "4 x 145g (102g drained)", the drained weight fits in one can, so it's taken as each can's.
// Pieces, as in "6 pieces 400g (60g drained)", share their can.
fn drained_scope(size: SizePhrase, net: Quantity, count: Count) -> Scope {
  if size.scope != :unstated or net.measure != :weight or count.kind == :pieces {
    return size.scope
  }

  if net.amount.is_below(size.quantity().amount.times(count.number)) {
    :all_items
  } else {
    :per_item
  }
}

// Whether a size beside a count is that of each item, where the title doesn't say. It's none where
// sellers mean it both ways, as with "Sausages 8 pack 454g" and "Crisps 6 pack 25g".
table is_per_item_by_custom(kind: CountKind, measure: Measure) -> Bool? {
  :prefix or :suffix | _       => true
  :packs             | :volume => true
  :pieces            | :weight => false
  _                  | _       => none
}

// In "6 pack 330ml + 330ml free", the bonus may come once or six times.
type UnclearFreeSize {}

fn for_all(size: SizePhrase, count: Count) -> Measurement {
  claim if succeeds {
    result.exact() == conflicts.times(conflicts.stated(size), count.number)
  }

  if not size.bonus.is_zero() and count.kind is :pieces | :packs { fail UnclearFreeSize {} }
  size.stated().times(count.number)
}

// What a size makes the box hold, if its own words settle that.
fn explicit_box_size(size: SizePhrase, count: Count) -> Measurement? {
  claim if conflicts.is_one(count.number) { succeeds and result is not none }

  if size.copies is not none or size.scope.covers_all_items() or is_single(count) {
    return size.stated()
  }

  if size.scope == :per_item { for_all(size, count) } else { none }
}

// What the box holds, where no size settles it.
fn implied_box_size(sizes: [SizePhrase], count: Count) -> Measurement {
  first = sizes[0]

  // Two different sizes can only be the item's and the pack's, as in "12 bars, 60g (720g)".
  if sizes.first_where(size => not agreement.agree(size.stated(), first.stated())) is some(other) {
    larger = if first.quantity().amount.is_below(other.quantity().amount) { other } else { first }
    return larger.stated()
  }

  is_per_item = is_per_item_by_custom(count.kind, first.item.measure) else fail Problem.unclear
  if is_per_item { for_all(first, count) } else { first.stated() }
}

// What a box of `count` items holds. Every size has to lead to that.
fn box_size(sizes: [SizePhrase], count: Count) -> Quantity {
  claim if succeeds { conflicts.all_mean(sizes, count.number, result) }
  claim if conflicts.some_differ(sizes) and conflicts.is_one(count.number) { fails }
  claim if conflicts.are_one_size(sizes) and conflicts.is_one(count.number) {
    succeeds and not result.amount.is_zero()
  }

  explicit = sizes.filter_map(size => explicit_box_size(size, count))
  prove if conflicts.is_one(count.number) and not sizes.is_empty() {
    explicit_box_size(sizes[0], count) is not none and not explicit.is_empty()
  }

  expected = explicit.first() else implied_box_size(sizes, count)
  meanings = sizes.map(size => meant_box_size(size, count, expected))
  prove every at, size in sizes { is_meant(meanings[at], size, count) }
  prove every at, size in sizes { meanings[at].is_metric == size.is_metric }
  prove if conflicts.is_one(count.number) {
    every at, meant in meanings { meant.exact() == conflicts.stated(sizes[at]) }
  }

  chosen = agreement.agreed(meanings) else fail Problem.conflicting
  prove chosen.is_metric == any size in sizes { size.is_metric }
  prove every at, size in sizes { conflicts.can_mean(size, count.number, chosen.exact()) } by {
    prove agreement.is_same(meanings[at].exact(), chosen.exact())
  }

  chosen.quantity
}

// What a size makes the box hold, if the others lead us to expect `expected`.
fn meant_box_size(size: SizePhrase, count: Count, expected: Measurement) -> Measurement {
  claim if succeeds { is_meant(result, size, count) }
  claim if conflicts.is_one(count.number) { succeeds }

  if explicit_box_size(size, count) is some(meant) { return meant }
  if agreement.agree(size.stated(), expected) { size.stated() } else { for_all(size, count) }
}

spec fn is_meant(meant: Measurement, size: SizePhrase, count: Count) -> Bool {
  stated = conflicts.stated(size)
  (conflicts.may_be_whole(size, count.number) and meant.exact() == stated)
    or (conflicts.may_be_each(size, count.number)
      and meant.exact() == conflicts.times(stated, count.number))
}
