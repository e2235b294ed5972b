// The phrases that state a weight or a volume.
import ../agreement { Measurement }
import ../conflicts
import ../fraction { Fraction, whole }
import ../highlight { Span }
import ../token_cursor { Cursor }
import ../units { Quantity }
import ./amounts
import ./factors
import ./nouns
import ./total_words

// What a size is said to be the size of.
pub type Scope =
  | unstated
  | per_item      // "60g each", "330ml cans"
  | all_items     // "total 360g" or "6 x 60g total", which may be just one box's, or a brand
  | stated_total  // "360g total" or "total of 360g", which is the whole pack's

pub fn Scope.covers_all_items(self) -> Bool { self is :all_items | :stated_total }

// A weight or a volume. In "6 x 330ml", the item is 330 ml and there are 6 copies.
pub data SizePhrase {
  item: Quantity,
  copies: Fraction?,
  first_factor: Fraction?,     // the 4 of "4 x 6 x 330ml"
  bonus: Fraction = whole(0),  // added once, and not to each copy
  scope: Scope,
  has_container: Bool,  // a plural one, as in "5 oz cans"
  is_metric: Bool,
  span: Span,
}

// The whole of what the phrase states.
pub fn SizePhrase.quantity(self) -> Quantity {
  Quantity {
    measure: @item.measure,
    amount: @item.amount.times(@copies else whole(1)).plus(@bonus),
  }
}

pub fn SizePhrase.stated(self) -> Measurement {
  claim result.exact() == conflicts.stated(self)

  Measurement { quantity: @quantity(), is_metric: @is_metric }
}

// "500g", "2 x 6 x 330ml", "330ml cans x 6", "60g each", "total 2 L"
pub fn size_phrase(edit cursor: Cursor) -> SizePhrase? {
  start = cursor.at
  has_total_of = total_words.follows_total_of(cursor)
  has_label = label(edit cursor, "total")
  var first_factor = cursor.preview(factors.multiplier), copies = factors.multipliers(edit cursor)
  found = try amounts.amount(edit cursor)
  cursor.skip_all(["."])
  has_container = cursor.sees(nouns.containers)
  is_per_item = cursor.matches(per_item)
  while cursor.attempt(factors.times_suffix) is some(number) {
    first_factor = first_factor else number
    copies = number.times(copies else whole(1))
  }

  is_total = copies is none
    and (has_total_of or (not is_per_item and cursor.would_match(total_words.after_amount)))
  is_labeled = has_label
    or (cursor.matches((edit next) => trailing_label(edit next, "total"))
      and not cursor.would_match(total_words.of_amount))
  scope: Scope = if is_total {
    :stated_total
  } else if is_labeled {
    :all_items
  } else if is_per_item {
    :per_item
  } else {
    :unstated
  }

  SizePhrase {
    item: found.unit.quantity(found.number),
    copies,
    first_factor,
    scope,
    has_container,
    is_metric: found.unit.is_metric,
    span: cursor.span_from(start),
  }
}

// "drained weight 240g", "240g drained", "240g (drained)"
pub fn drained_weight(edit cursor: Cursor) -> SizePhrase? {
  has_label = label(edit cursor, "drained")
  first = try size_phrase(edit cursor)
  size = cursor.attempt((edit next) => with_conversion(edit next, first)) else first
  if has_label { return size }
  has_bracket = cursor.accept(["("])
  if trailing_label(edit cursor, "drained") and (not has_bracket or cursor.accept([")"])) {
    size
  } else {
    none
  }
}

// One label covers both sizes of "8.5 oz (240g)" or "240g/8.5 oz". Returns the metric one.
pub fn with_conversion(edit cursor: Cursor, first: SizePhrase) -> SizePhrase? {
  second = try second_size(edit cursor)
  if not agreement.agree(first.stated(), second.stated()) { return none }
  if first.is_metric { first } else { second }
}

// The "(240g)" or "/8.5 oz" that may say the size before it again
pub fn second_size(edit cursor: Cursor) -> SizePhrase? {
  has_bracket = cursor.sees(["("])
  if not cursor.accept(["(", "/"]) { return none }
  second = try size_phrase(edit cursor)
  if has_bracket and not cursor.accept([")"]) { none } else { second }
}

// "total", "total net wt.:"
pub fn label(edit cursor: Cursor, word: Str) -> Bool {
  if not cursor.accept([word]) { return false }
  cursor.skip_all(["net", "weight", "wt", "volume", ".", ":"])
  true
}

// A label between two sizes belongs to the second, as in "6 x 330ml total 1.98 L", unless that has
// its own, as in "240g drained 400g net".
fn trailing_label(edit cursor: Cursor, word: Str) -> Bool {
  label(edit cursor, word)
    and not cursor.would_match((edit next) => starts_size(edit next) and not next.sees(["net"]))
}

pub fn starts_size(edit cursor: Cursor) -> Bool {
  claim if amounts.sees_size(old cursor) { result }

  _ = factors.multipliers(edit cursor)
  amounts.amount(edit cursor) is not none
}

// "each", "per bar", or the plural in "330ml cans"
fn per_item(edit cursor: Cursor) -> Bool {
  cursor.accept(["each", "ea"])
    or cursor.accept(nouns.containers)
    or (cursor.accept(["per"]) and cursor.accept(nouns.items))
}
