// Looks for a conflict behind an unclear title, by rewriting it as it may be meant and reading
// that again.
import ./highlight
import ./pack_contents
import ./phrases { Phrases }

// An "X24" may be a model or a count, so its title has to conflict as both.
pub fn finds_conflict(title: Str, found: Phrases) -> Bool {
  if found.unclear_counts.is_empty() { return conflicts_without_bonus(title, found) }
  as_model = highlight.rewritten(title, found.unclear_counts, _ => " ")
  as_count = highlight.rewritten(title, found.unclear_counts, code => "x {code[1..]}")
  [as_model, as_count].all(meant => conflicts_without_bonus(meant, phrases.find(meant)))
}

// Whether a title conflicts as it stands, or without its unclear bonuses.
fn conflicts_without_bonus(title: Str, found: Phrases) -> Bool {
  if is_conflicting(found) { return true }
  var bonuses = found.unclear_bonuses
  if pack_contents.has_unclear_free_size(found) { bonuses += found.free_sizes }
  if bonuses.is_empty() { return is_conflicting(found.as_if_clear()) }
  is_conflicting(phrases.find(highlight.rewritten(title, bonuses, _ => " ")).as_if_clear())
}

fn is_conflicting(found: Phrases) -> Bool {
  found.range is not none or pack_contents.combine(found) == :refused(:conflicting)
}
