// Takes a title to its quantity, in these steps:
// 1. `wording` splits it into tokens, and takes out what isn't about the pack.
// 2. `phrases` collects its sizes and counts by the rules in grammar/. On the way, `bonus_sums`
//    adds any bonus, and `count_revisions` settles what each count means.
// 3. A range makes it conflict.
// 4. `pack_contents` combines the phrases into one quantity, or refuses them.
// 5. If they're unclear, `rereading` looks for a conflict behind that.
// 6. A quantity over the limit is refused.
import ./conflicts
import ./fraction { whole }
import ./highlight { Span }
import ./pack_contents { Outcome }
import ./phrases { Phrases }
import ./rereading
import ./wording { words_of }

// The most that a pack can hold, in kilograms or liters. Any more is taken for a misreading.
const max_size = 50

// `spans` has the words behind the quantity, or behind the problem.
pub data Reading { outcome: Outcome, spans: List<Span> }

pub fn read_title(title: Str) -> Reading {
  // A title only has a quantity if every phrase that's found in it is true of that quantity.
  claim if result.outcome is :holds(contents) {
    conflicts.all_agree_on(phrases.find(title), contents)
  }

  // Two different sizes with no count, or a weight beside a volume, are always refused.
  claim if conflicts.has_two_sizes(phrases.find(title)) { result.outcome is :refused(_) }
  claim if conflicts.has_weight_and_volume(phrases.find(title)) { result.outcome is :refused(_) }

  // A range conflicts, whatever is around it.
  claim if phrases.find(title).range is not none { result.outcome == :refused(:conflicting) }
  claim every at: Int {
    if conflicts.ends_size_range(words_of(title).cursor, at) {
      result.outcome == :refused(:conflicting)
    }
  }

  // A stated total is never multiplied.
  claim if result.outcome is :holds(contents) {
    conflicts.keeps_totals(phrases.find(title), contents)
  }

  // No pack holds more than 50 kg or 50 L.
  claim if result.outcome is :holds(contents) { not conflicts.is_impossible(contents) }

  // A title that comes to more is unclear, and the limit changes no other answer.
  claim if phrases.find(title).range is none {
    combined = pack_contents.combine(phrases.find(title))
    if combined == :refused(:unclear) and rereading.finds_conflict(title, phrases.find(title)) {
      result.outcome == :refused(:conflicting)
    } else {
      is_over = combined is :holds(contents) and conflicts.is_impossible(contents)
      result.outcome == if is_over { :refused(:unclear) } else { combined }
    }
  }

  // A title with just one size is never refused, unless that's over the limit.
  claim if conflicts.has_one_size(phrases.find(title)) and phrases.find(title).range is none {
    result.outcome is :holds(_)
      or any size in phrases.find(title).sizes { conflicts.is_too_much(conflicts.stated(size)) }
  }

  claim if words_of(title).is_sold_by_piece and result.outcome is :holds(contents) {
    contents.measure == :pieces
  }

  found = phrases.find(title)
  if found.range is some(range) {
    // "Up to 25 lb" is marked just as "25 lb" is.
    has_quantity = range == :across_phrases and pack_contents.combine(found) is :holds(_)
    return Reading { outcome: :refused(:conflicting), spans: words_behind(found, has_quantity) }
  }

  combined = pack_contents.combine(found)
  proof only_size_is_too_much(found, combined)
  spans = words_behind(found, has_quantity: combined is :holds(_))

  // A pack size can correct an unclear title, so being unclear mustn't hide a conflict.
  if combined == :refused(:unclear) and rereading.finds_conflict(title, found) {
    return Reading { outcome: :refused(:conflicting), spans }
  }

  Reading { outcome: limited(combined), spans }
}

fn limited(outcome: Outcome) -> Outcome {
  is_too_large = outcome is :holds(contents)
    and contents.measure != :pieces
    and whole(max_size).is_below(contents.amount)
  if is_too_large { :refused(:unclear) } else { outcome }
}

proof fn only_size_is_too_much(found: Phrases, outcome: Outcome) {
  require if outcome is :holds(contents) { conflicts.is_pack(found, contents) }
  claim if outcome is :holds(contents)
      and conflicts.is_impossible(contents)
      and conflicts.has_one_size(found) {
    any size in found.sizes { conflicts.is_too_much(conflicts.stated(size)) }
  }
}

// In a quantity, a drained weight takes the place of a net size, unless that also gives the number
// of cans.
fn words_behind(found: Phrases, has_quantity: Bool) -> List<Span> {
  if not has_quantity or found.drained.is_empty() {
    return highlight.without(found.spans, found.gaps)
  }

  replaced = Set.of(found.sizes.filter(size => size.copies is none).map(size => size.span.start))
  highlight.without(found.spans.filter(span => not replaced.has(span.start)), found.gaps)
}
