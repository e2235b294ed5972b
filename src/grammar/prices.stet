// The prices in a title, whose numbers say nothing about the pack.
import ../token_cursor { Cursor }
import ../units { Unit }

const currencies: [Str] = ["$", "£", "€"]

pub fn price(edit cursor: Cursor) -> Bool {
  starts_price(cursor) and cursor.accept(currencies) and cursor.number() is not none
}

// Whether a nearby token is the sign of "$5" or "€ 5", and not that of "1,20 € 200g".
pub fn starts_price(cursor: Cursor, ahead: Int = 0) -> Bool {
  cursor.sees(currencies, ahead)
    and (cursor.is_attached(ahead + 1) or not cursor.sees_digits(ahead - 1))
}

// The 100 of "$1.20/100g", "1,20 €/100 ml" or "60¢/100g"
pub fn priced_hundred(edit cursor: Cursor) -> Bool {
  if not (cursor.sees(["/"], -1) and cursor.is_unspaced(-1) and ends_price(cursor, -2)) {
    return false
  }

  cursor.accept(["100"]) and Unit.spelled(cursor.peek()) is some(:gram | :milliliter)
}

fn ends_price(cursor: Cursor, ahead: Int) -> Bool {
  if cursor.sees_digits(ahead) { return starts_price(cursor, ahead - 1) }
  is_sign = cursor.sees(currencies, ahead) or cursor.sees(["¢", "p"], ahead)
  is_sign and cursor.sees_digits(ahead - 1)
}
