// Walks through a title, and collects all that it says about its quantity.
import ./bonus_sums
import ./conflicts
import ./count_revisions
import ./grammar/asides
import ./grammar/bonus { Bonus }
import ./grammar/count_phrases { Count }
import ./grammar/factors
import ./grammar/ranges
import ./grammar/size_phrases { SizePhrase }
import ./highlight { Span }
import ./token_cursor { Cursor }
import ./tokens
import ./units { Quantity }
import ./wording { Words, words_of }

// Why a title has no quantity.
pub table Problem | message: Str {
  missing         | "no quantity"
  conflicting     | "conflicting"
  unclear         | "unclear pack"
}

// How a range was found. Either kind makes its title conflict, and they only differ in their marks.
pub type Range =
  | in_phrase       // "2-3 cans" or "Pack of 2-3", which is marked as a whole
  | across_phrases  // "up to 25 lb" or "1kg-2kg", whose ends are read as if they stood alone

pub data Phrases {
  gaps: List<Span>,  // where nutrients were, which may be inside a phrase
  sizes: List<SizePhrase> = [],
  drained: List<SizePhrase> = [],
  counts: List<Count> = [],
  included: List<Quantity> = [],  // bonuses that are part of the stated quantity
  problem: Problem? = none,       // one that shows in the wording, before any numbers are compared
  spans: List<Span> = [],
  unclear_counts: List<Span> = [],  // each "X24"
  unclear_bonuses: List<Span> = [],
  free_sizes: List<Span> = [],  // each other "+ 100g free", which a count may still make unclear
  has_percent_bonus: Bool = false,
  has_two_readings: Bool = false,  // unclear, even if its numbers agree
  range: Range?,
}

pub spec fn Phrases.has_no_size(self) -> Bool { @sizes.is_empty() and @drained.is_empty() }

// The same phrases, with no doubt about their wording, so that their numbers get compared.
pub fn Phrases.as_if_clear(take self) -> Phrases {
  if @problem == :unclear { @problem = none }
  self
}

pub fn find(title: Str) -> Phrases {
  claim if words_of(title).is_sold_by_piece { result.has_no_size() }
  claim if result.counts.is_empty() { not result.has_two_readings }
  claim every at: Int {
    if conflicts.ends_size_range(words_of(title).cursor, at) { result.range is not none }
  }

  Words { cursor: at_start, gaps, is_sold_by_piece } = take words_of(title)
  var cursor = at_start, is_joined = false
  has_range = cursor.would_match(ranges.size_range_ahead) or has_rising_ends(title, edit cursor)
  var found = Phrases { gaps, range: if has_range { :across_phrases } else { none } }

  while not cursor.is_done() {
    start = cursor.at
    if cursor.matches(asides.aside) { continue }

    if found.read_phrase(edit cursor, is_joined, is_sold_by_piece) {
      if cursor.matches(ranges.rest_of_range) { found.range = :in_phrase }
      found.spans.push(cursor.span_from(start))
      is_joined = false
    } else if not cursor.matches(factors.dimensions) {
      if cursor.sees(asides.joiners) { is_joined = true }
      cursor.skip()
    }
  }

  count_revisions.after_last_phrase(edit found)
  found
}

// The "kg-2" of "1 kg-2 kg" is a code, which gives no quantity, but mustn't hide a range.
fn has_rising_ends(title: Str, edit cursor: Cursor) -> Bool {
  if not cursor.has_any(ranges.hides_link) { return cursor.would_match(ranges.rising_ends_ahead) }
  var unjoined = words_of(tokens.with_codes_unjoined(title, ranges.hides_link))
  ranges.rising_ends_ahead(edit unjoined.cursor)
}

// `is_joined` says that a word such as "and" has come since the last phrase.
fn Phrases.read_phrase(
  edit self,
  edit cursor: Cursor,
  is_joined: Bool,
  is_sold_by_piece: Bool,
) -> Bool {
  claim if is_sold_by_piece and (old self).has_no_size() { @has_no_size() }

  // A later phrase never clears a range or a problem, or drops an earlier phrase.
  claim if old @range is not none { @range is not none }
  claim if old @problem is not none { @problem == old @problem or @problem == :conflicting }
  claim @sizes.size >= old @sizes.size and @drained.size >= old @drained.size
  claim @counts.size >= old @counts.size and @included.size >= old @included.size

  start = cursor.at
  if cursor.matches(ranges.phrase) {
    @range = :in_phrase
  } else if cursor.matches(count_phrases.count_or_model) {
    @unclear_counts.push(cursor.span_from(start))
    @problem = @problem else :unclear
  } else if cursor.attempt((edit next) => @applicable_bonus(edit next)) is some(added) {
    bonus_sums.add(edit self, added, cursor.span_from(start))
  } else if cursor.attempt(bonus.included) is some(quantity) {
    @included.push(quantity)
  } else if not is_sold_by_piece and cursor.attempt(size_phrases.drained_weight) is some(size) {
    count_revisions.demote_suffix(edit self)
    @drained.push(size)
  } else if not is_sold_by_piece and cursor.attempt(size_phrases.size_phrase) is some(size) {
    @add_size(size, is_joined)
  } else if cursor.attempt(count_phrases.count) is some(count) {
    @add_count(count)
  } else {
    return false
  }

  true
}

fn Phrases.add_size(edit self, take size: SizePhrase, is_joined: Bool) {
  // "Oil 250ml + Vinegar 250ml" is two things, and not one size that's said twice.
  if is_joined and @sizes.last() is some(last) and last.is_metric == size.is_metric {
    @problem = :conflicting
  }

  count_revisions.before_phrase(edit self, size.scope == :stated_total)
  @sizes.push(size)
}

fn Phrases.add_count(edit self, take count: Count) {
  count_revisions.before_phrase(edit self, count.is_total)
  @counts.push(count)
  if @spans.is_empty() { count_revisions.demote_suffix(edit self) }
}

// A bonus needs something to be added to. "Calcium + 500g" is only a size.
fn Phrases.applicable_bonus(self, edit cursor: Cursor) -> Bonus? {
  found = try bonus.added(edit cursor)
  if @sizes.is_empty() and (found is :size(_) or @counts.is_empty()) { none } else { found }
}
