// A number with its unit, such as "500g" or "1 lb 4 oz".
import ../fraction { Fraction, whole }
import ../token_cursor { Cursor }
import ../tokens
import ../units { Unit }
import ./lengths
import ./pack_of

// A number before one of these is a strength or a number of uses, and not a count.
const other_units: [Str] = [
  "ply", "%", "mg", "mcg", "iu", "kcal", "calories", "servings", "washes", "loads", "uses",
]

// A number, or a sum such as "6+2" or "4 + 2 free". The plus in "50+ 200ml" isn't a sum's.
pub fn sum(edit cursor: Cursor) -> Fraction? {
  claim if sees_size(old cursor) { result is not none and cursor.at == old cursor.at + 1 }

  first = try cursor.number()
  if cursor.attempt((edit next) => addend(edit next, first)) is some(second) {
    first.plus(second)
  } else {
    first
  }
}

// A bonus is never more than what it's added to, so "Heinz 57 + 400g" isn't a sum either.
fn addend(edit cursor: Cursor, first: Fraction) -> Fraction? {
  if cursor.is_attached() and not cursor.is_attached(1) { return none }
  if not cursor.accept(["+"]) { return none }
  number = try cursor.number()
  if first.is_below(number) { return none }
  cursor.skip_all(["free", "bonus", "gratis"])
  number
}

pub fn unit(edit cursor: Cursor) -> Unit? {
  claim if Unit.spelled((old cursor).text_at(old cursor.at)) is not none { result is not none }

  is_fluid = cursor.accept(["fl", "fluid"])
  if is_fluid { cursor.skip_all(["."]) }
  found = try Unit.spelled(cursor.peek())
  cursor.skip()
  if not is_fluid { found } else if found == :ounce { :fluid_ounce } else { none }
}

pub data Amount { unit: Unit, number: Fraction }

// "500g", "12-ounce", "16.9 fl. oz"
fn simple_amount(edit cursor: Cursor) -> Amount? {
  claim if sees_size(old cursor) { result is not none }

  if cursor.attempt(mixed_ounces) is some(mixed) { return mixed }
  is_like_decimal = cursor.peek().count(",") == 1 and tokens.has_thousands(cursor.peek())
  number = try sum(edit cursor)
  cursor.skip_all(["-"])
  found = try unit(edit cursor)

  // 1,500 g is fifteen hundred grams, but 1,500 kg of groceries is one and a half.
  has_decimal_comma = is_like_decimal and found is not :gram | :milliliter
  Amount { unit: found, number: if has_decimal_comma { number.over(whole(1000)) } else { number } }
}

// "10 3/4 oz". Before any other unit, two digits may be a name, as in "Heinz 57 1/2 lb", and in
// "Pack of 12 1/2 oz" they may be a count.
pub fn mixed_ounces(edit cursor: Cursor) -> Amount? {
  if pack_of.favors_count(cursor) { return none }
  ounces = try cursor.number()
  if cursor.sees(["-"]) and cursor.is_unspaced() { cursor.skip() }
  is_decimal = cursor.peek().has('.') or cursor.peek().has(',')
  part = try cursor.number()
  is_mixed = ounces.is_whole()
    and ounces.is_below(whole(100))
    and not is_decimal
    and part.is_below(whole(1))
    and not part.is_zero()
  cursor.skip_all(["-"])
  found = try unit(edit cursor)
  if not is_mixed or found is not :ounce | :fluid_ounce { return none }
  Amount { unit: found, number: ounces.plus(part) }
}

// A simple amount, or "1 lb 4 oz".
pub fn amount(edit cursor: Cursor) -> Amount? {
  first = try simple_amount(edit cursor)
  if first.unit == :pound
      and first.number.is_whole()
      and cursor.attempt(odd_ounces) is some(ounces) {
    return Amount { unit: :ounce, number: first.number.times(whole(16)).plus(ounces) }
  }

  first
}

fn odd_ounces(edit cursor: Cursor) -> Fraction? {
  cursor.skip_all(["."])
  found = try simple_amount(edit cursor)
  if found.unit == :ounce and found.number.is_below(whole(16)) { found.number } else { none }
}

// Whether a number and its unit come next.
pub spec fn sees_size(cursor: Cursor) -> Bool {
  cursor.number_at(cursor.at) is not none
    and Unit.spelled(cursor.text_at(cursor.at + 1)) is not none
}

// The unit after a number, even if it isn't one of weight or volume: "-oz", "square feet", "washes"
pub fn any_unit(edit cursor: Cursor) -> Bool {
  claim if Unit.spelled((old cursor).text_at(old cursor.at)) is not none { result }

  if cursor.attempt(unit) is not none or cursor.matches(lengths.length_unit) { return true }
  if cursor.is_unspaced() { cursor.skip_all(["-"]) }
  cursor.skip_all(["square"])
  cursor.sees(other_units) or unit(edit cursor) is not none
}
