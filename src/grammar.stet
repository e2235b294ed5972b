// The phrases in which titles state quantities. Each rule reads one at the cursor, and may leave
// the cursor anywhere if it doesn't match, so call it through `attempt` or `matches`.
import ./fraction { Fraction, whole }
import ./highlight { Span }
import ./token_cursor { Cursor }
import ./tokens
import ./units { Quantity, Unit }

const model_markers: [Str] = [
  "#", "№", "no", "nº", "nr", "number", "model", "type", "tipo", "series", "sku", "ref", "art",
  "item", "code", "stage", "age", "omega", "spf",
]

const piece_nouns: [Str] = [
  "ct", "count", "pc", "pcs", "piece", "pieces", "bag", "bags", "bagels", "bar", "bars", "buns",
  "capsules", "diapers", "eggs", "filters", "pods", "roll", "rolls", "sachets", "sheets", "slices",
  "sticks", "tablets", "teabags", "tortillas", "wipes",
]

// Only these may come between a number and what it counts, so that "7 Grain Bars" isn't seven bars.
const adjectives: [Str] = [
  "small", "medium", "large", "extra", "jumbo", "mega", "mini", "fresh", "organic", "brown",
  "white", "cage", "free", "range", "tea", "coffee", "toilet", "paper", "-",
]

// A number that says nothing about the pack: "Model 200G", "Size 4", "$5", "per 100g", "20g
// protein".
pub fn aside(edit cursor: Cursor) -> Bool {
  cursor.matches(model_number)
    or cursor.matches(size_number)
    or cursor.matches(nutrient)
    or (cursor.accept(["$", "£", "€", "per"]) and cursor.number() is not none)
}

fn model_number(edit cursor: Cursor) -> Bool {
  if not cursor.accept(model_markers) { return false }
  cursor.skip_all([".", ":", "#"])
  cursor.number() is not none
}

// "Size 4" names a model, but "Family Size 12 Pack" and "Size 500g" don't.
fn size_number(edit cursor: Cursor) -> Bool {
  if cursor.sees(["family", "party", "king", "fun", "snack", "value", "full"], -1) { return false }
  cursor.accept(["size"]) and cursor.number() is not none and unit(edit cursor) is none
}

// A further word makes it the product, as in "60g protein bar".
fn nutrient(edit cursor: Cursor) -> Bool {
  if amount(edit cursor) is none { return false }
  cursor.skip_all(["of"])
  cursor.accept(["protein", "fiber", "fibre", "carbs"])
    and (not cursor.sees_word() or cursor.sees(["per", "each"]))
}

// "1.2-1.5kg", "400/240g", "8 to 10 pieces"
pub fn range(edit cursor: Cursor) -> Bool {
  low = cursor.number() else return false
  is_choice = cursor.accept(["/", "or"])
  if not is_choice and not cursor.accept(["-", "to"]) { return false }

  // After a larger number, a dash only ends a name, as in "Kronenbourg 1664 - 330ml".
  high = cursor.peek_number() else return false
  (is_choice or low.is_below(high))
    and (cursor.attempt(amount) is not none or count(edit cursor) is not none)
}

fn unit(edit cursor: Cursor) -> Unit? {
  is_fluid = cursor.accept(["fl", "fluid"])
  if is_fluid { cursor.skip_all(["."]) }
  found = try Unit.spelled(cursor.peek())
  cursor.skip()
  if not is_fluid { found } else if found == :ounce { :fluid_ounce } else { none }
}

data Amount { unit: Unit, number: Fraction }

// "500g", "12-ounce", "16.9 fl. oz"
fn simple_amount(edit cursor: Cursor) -> Amount? {
  is_like_decimal = cursor.peek().count(",") == 1 and tokens.has_thousands(cursor.peek())
  number = try cursor.number()
  cursor.skip_all(["-"])
  found = try unit(edit cursor)

  // 1,500 g is fifteen hundred grams, but 1,500 kg of groceries is one and a half.
  has_decimal_comma = is_like_decimal and found is not :gram | :milliliter
  Amount { unit: found, number: if has_decimal_comma { number.over(whole(1000)) } else { number } }
}

// A simple amount, or "1 lb 4 oz".
fn amount(edit cursor: Cursor) -> Amount? {
  first = try simple_amount(edit cursor)
  if first.unit == :pound
      and first.number.is_whole()
      and cursor.attempt(odd_ounces) is some(ounces) {
    return Amount { unit: :ounce, number: first.number.times(whole(16)).plus(ounces) }
  }

  first
}

fn odd_ounces(edit cursor: Cursor) -> Fraction? {
  found = try simple_amount(edit cursor)
  if found.unit == :ounce and found.number.is_below(whole(16)) { found.number } else { none }
}

// A weight or a volume.
pub data PackSize { item: Quantity, is_metric: Bool, span: Span }

pub fn pack_size(edit cursor: Cursor) -> PackSize? {
  start = cursor.at
  found = try amount(edit cursor)
  PackSize {
    item: found.unit.quantity(found.number),
    is_metric: found.unit.is_metric,
    span: cursor.span_from(start),
  }
}

pub data Count { number: Fraction, span: Span }

// "12 ct", "12 large eggs", "2 dozen"
pub fn count(edit cursor: Cursor) -> Count? {
  start = cursor.at
  if cursor.attempt(dozens) is some(number) {
    return Count { number, span: cursor.span_from(start) }
  }

  number = try whole_number(edit cursor)
  cursor.skip_all(adjectives)
  if cursor.accept(piece_nouns) { Count { number, span: cursor.span_from(start) } } else { none }
}

fn dozens(edit cursor: Cursor) -> Fraction? {
  number = if cursor.accept(["half"]) {
    whole(6)
  } else {
    (cursor.number() else whole(1)).times(whole(12))
  }

  if cursor.sees(["half"], -1) { cursor.skip_all(["a", "-"]) }
  if cursor.accept(["dozen"]) and number.is_whole() { number } else { none }
}

fn whole_number(edit cursor: Cursor) -> Fraction? {
  number = try cursor.number()
  if number.is_whole() { number } else { none }
}
