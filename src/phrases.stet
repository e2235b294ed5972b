// Walks through a title, and collects all that it says about its quantity.
import ./agreement
import ./conflicts
import ./count_revisions
import ./fraction { Fraction, whole }
import ./grammar/asides
import ./grammar/bonus { Bonus }
import ./grammar/count_phrases { Count }
import ./grammar/factors
import ./grammar/ranges
import ./grammar/size_phrases { SizePhrase }
import ./highlight { Span }
import ./token_cursor { Cursor }
import ./tokens
import ./units { Quantity }
import ./wording { Words, words_of }

// Why a title has no quantity.
pub table Problem | message: Str {
  missing         | "no quantity"
  conflicting     | "conflicting"
  unclear         | "unclear pack"
}

// How a range was found. Either kind makes its title conflict, and they only differ in their marks.
pub type Range =
  | in_phrase       // "2-3 cans" or "Pack of 2-3", which is marked as a whole
  | across_phrases  // "up to 25 lb" or "1kg-2kg", whose ends are read as if they stood alone

pub data Phrases {
  gaps: List<Span>,  // where nutrients were, which may be inside a phrase
  sizes: List<SizePhrase> = [],
  drained: List<SizePhrase> = [],
  counts: List<Count> = [],
  included: List<Quantity> = [],  // bonuses that are part of the stated quantity
  problem: Problem? = none,       // one that shows in the wording, before any numbers are compared
  spans: List<Span> = [],
  unclear_counts: List<Span> = [],  // each "X24"
  unclear_bonuses: List<Span> = [],
  free_sizes: List<Span> = [],  // each other "+ 100g free", which a count may still make unclear
  has_percent_bonus: Bool = false,
  has_two_readings: Bool = false,  // unclear, even if its numbers agree
  range: Range?,
}

pub spec fn Phrases.has_no_size(self) -> Bool { @sizes.is_empty() and @drained.is_empty() }

// The same phrases, with no doubt about their wording, so that their numbers get compared.
pub fn Phrases.as_if_clear(take self) -> Phrases {
  if @problem == :unclear { @problem = none }
  self
}

pub fn find(title: Str) -> Phrases {
  claim if words_of(title).is_sold_by_piece { result.has_no_size() }
  claim if result.counts.is_empty() { not result.has_two_readings }
  claim every at: Int {
    if conflicts.ends_size_range(words_of(title).cursor, at) { result.range is not none }
  }

  Words { cursor: at_start, gaps, is_sold_by_piece } = take words_of(title)
  var cursor = at_start, is_joined = false
  has_range = cursor.would_match(ranges.size_range_ahead) or has_rising_ends(title, edit cursor)
  var found = Phrases { gaps, range: if has_range { :across_phrases } else { none } }

  while not cursor.is_done() {
    start = cursor.at
    if cursor.matches(asides.aside) { continue }

    if found.read_phrase(edit cursor, is_joined, is_sold_by_piece) {
      if cursor.matches(ranges.rest_of_range) { found.range = :in_phrase }
      found.spans.push(cursor.span_from(start))
      is_joined = false
    } else if not cursor.matches(factors.dimensions) {
      if cursor.sees(asides.joiners) { is_joined = true }
      cursor.skip()
    }
  }

  count_revisions.after_last_phrase(edit found)
  found
}

// The "kg-2" of "1 kg-2 kg" is a code, which gives no quantity, but mustn't hide a range.
fn has_rising_ends(title: Str, edit cursor: Cursor) -> Bool {
  if not cursor.has_any(ranges.hides_link) { return cursor.would_match(ranges.rising_ends_ahead) }
  var unjoined = words_of(tokens.with_codes_unjoined(title, ranges.hides_link))
  ranges.rising_ends_ahead(edit unjoined.cursor)
}

// `is_joined` says that a word such as "and" has come since the last phrase.
fn Phrases.read_phrase(
  edit self,
  edit cursor: Cursor,
  is_joined: Bool,
  is_sold_by_piece: Bool,
) -> Bool {
  claim if is_sold_by_piece and (old self).has_no_size() { @has_no_size() }

  // A later phrase never clears a range or a problem, or drops an earlier phrase.
  claim if old @range is not none { @range is not none }
  claim if old @problem is not none { @problem == old @problem or @problem == :conflicting }
  claim @sizes.size >= old @sizes.size and @drained.size >= old @drained.size
  claim @counts.size >= old @counts.size and @included.size >= old @included.size

  start = cursor.at
  if cursor.matches(ranges.phrase) {
    @range = :in_phrase
  } else if cursor.matches(count_phrases.count_or_model) {
    @unclear_counts.push(cursor.span_from(start))
    @problem = @problem else :unclear
  } else if cursor.attempt((edit next) => @applicable_bonus(edit next)) is some(added) {
    @add_bonus(added, cursor.span_from(start))
  } else if cursor.attempt(bonus.included) is some(quantity) {
    @included.push(quantity)
  } else if not is_sold_by_piece and cursor.attempt(size_phrases.drained_weight) is some(size) {
    count_revisions.demote_suffix(edit self)
    @drained.push(size)
  } else if not is_sold_by_piece and cursor.attempt(size_phrases.size_phrase) is some(size) {
    @add_size(size, is_joined)
  } else if cursor.attempt(count_phrases.count) is some(count) {
    @add_count(count)
  } else {
    return false
  }

  true
}

fn Phrases.add_size(edit self, take size: SizePhrase, is_joined: Bool) {
  // "Oil 250ml + Vinegar 250ml" is two things, and not one size that's said twice.
  if is_joined and @sizes.last() is some(last) and last.is_metric == size.is_metric {
    @problem = :conflicting
  }

  count_revisions.before_phrase(edit self, size.scope == :stated_total)
  @sizes.push(size)
}

fn Phrases.add_count(edit self, take count: Count) {
  count_revisions.before_phrase(edit self, count.is_total)
  @counts.push(count)
  if @spans.is_empty() { count_revisions.demote_suffix(edit self) }
}

// A bonus needs something to be added to. "Calcium + 500g" is only a size.
fn Phrases.applicable_bonus(self, edit cursor: Cursor) -> Bonus? {
  found = try bonus.added(edit cursor)
  if @sizes.is_empty() and (found is :size(_) or @counts.is_empty()) { none } else { found }
}

fn Phrases.add_bonus(edit self, added: Bonus, span: Span) {
  match added {
    :size(extra) => @add_free_size(extra.quantity(), span)
    // A second percentage may repeat the first, add to it or compound it.
    :share(_) if @has_percent_bonus => @refuse_bonus(span)
    :share(share) => {
      @has_percent_bonus = true
      @scale(whole(1).plus(share), span)
    }
    :items(number) => @add_items(number, span)
  }
}

fn Phrases.refuse_bonus(edit self, span: Span) {
  @unclear_bonuses.push(span)
  @problem = @problem else :unclear
}

// The last size grows, and so does the one before if it's the same in the other system of units.
fn Phrases.add_free_size(edit self, extra: Quantity, span: Span) {
  // After "330ml (Pack of 6)", it may come once or six times.
  is_unclear = @counts.last()?.kind == :suffix and @sizes.last()?.copies is none
  if is_unclear { @unclear_bonuses.push(span) } else { @free_sizes.push(span) }
  count_revisions.demote_suffix(edit self)
  last = @sizes[@sizes.size - 1].stated()
  if extra.measure != last.quantity.measure { @problem = :conflicting }
  is_converted = @sizes.get(@sizes.size - 2) is some(before)
    and before.is_metric != last.is_metric
    and agreement.agree(before.stated(), last)

  for at in @sizes.size - (if is_converted { 2 } else { 1 })..@sizes.size {
    @sizes[at].bonus = @sizes[at].bonus.plus(extra.amount)
  }
}

// The last size or count grows, with any that restate it. That's both in "500g (17.6 oz) + 20%
// free", but only the second in "600g (500g + 20% free)".
fn Phrases.scale(edit self, factor: Fraction, span: Span) {
  if @sizes.last().map(size => size.stated()) is some(base) {
    for edit size in @sizes {
      if agreement.agree(size.stated(), base) { size.item = size.item.times(factor) }
    }
  } else {
    count_revisions.restate_repeats(edit self)
    last = @counts[@counts.size - 1]
    grown = last.number.times(factor)

    // In "6 ct (Pack of 4) + 50% free", six boxes would pass for a repeat of the 6.
    if @counts.any(
      count => count.is_of_boxes() != last.is_of_boxes() and count.number.equals(grown)
    ) {
      @refuse_bonus(span)
    }

    for edit count in @counts {
      // More packs make a larger total.
      if count.number.equals(last.number) or (count.is_total and last.kind != :pieces) {
        count.number = count.number.times(factor)
      }
    }
  }
}

fn Phrases.add_items(edit self, number: Fraction, span: Span) {
  if @counts.last() is some(count) and @can_add_to(count, number) {
    @counts[@counts.size - 1].number = count.number.plus(number)
  } else if @counts.is_empty()
      and @sizes.last()?.copies is some(copies)
      and not copies.is_below(number) {
    @sizes[@sizes.size - 1].copies = copies.plus(number)
  } else {
    // "500g + 1 free" may be another pack, or a spoon. "2 x 250g + 40 bags free" isn't 42 packs.
    @refuse_bonus(span)
  }
}

// Whether `free` more things are the kind that `count` counts. In "80 ct (Pack of 4) + 2 free",
// they may be the boxes or what's in them.
fn Phrases.can_add_to(self, count: Count, free: Fraction) -> Bool {
  if count.kind == :pieces { return true }
  has_other_count = @counts.size > 1 or @sizes.any(size => size.copies is not none)
  not count.number.is_below(free) and not (count.is_of_boxes() and has_other_count)
}
