// The phrases for bonus amounts. After a plus, a bonus is added to the pack. With no plus, as in
// "600g (20% extra free)", the stated size already includes it.
import ../fraction { Fraction, whole }
import ../token_cursor { Cursor }
import ../units { Quantity }
import ./count_phrases
import ./nouns
import ./size_phrases { SizePhrase }

pub type Bonus =
  | size(SizePhrase)  // "+ 100g free"
  | share(Fraction)   // "+ 20% extra", which is a fifth
  | items(Fraction)   // "+ 2 free", "+ 2 rolls free"

pub fn added(edit cursor: Cursor) -> Bonus? {
  if not cursor.accept(["+", "plus"]) { return none }

  // Any other word after it makes it another product, as in "+ 200ml conditioner".
  if cursor.attempt(size_phrases.size_phrase) is some(size) {
    return if cursor.matches(bonus_words) or not cursor.sees_word() { :size(size) } else { none }
  }

  if cursor.attempt(free_copies) is some(copies) { return :items(copies) }
  number = try cursor.number()
  if cursor.accept(["%"]) {
    return if bonus_words(edit cursor) { :share(number.over(whole(100))) } else { none }
  }

  if number.is_whole() and free_items(edit cursor) { :items(number) } else { none }
}

// The "5 x" of "Bin Liners 20 x 50L + 5 x 50L free"
fn free_copies(edit cursor: Cursor) -> Fraction? {
  copies = try count_phrases.copies_of_capacity(edit cursor)
  is_free = cursor.would_match((edit next) => {
    next.skip()  // the capacity
    bonus_words(edit next)
  })

  if is_free { copies } else { none }
}

// "free", "rolls free", "free cans"
fn free_items(edit cursor: Cursor) -> Bool {
  if cursor.sees(["free", "extra", "bonus"]) and nouns.is_noun(cursor.peek(1)) {
    cursor.skip()
    cursor.skip()
    return true
  }

  if not cursor.matches(nouns.piece_name) and nouns.is_noun(cursor.peek()) { cursor.skip() }
  bonus_words(edit cursor)
}

// "100g free", "2 rolls free"
pub fn included(edit cursor: Cursor) -> Quantity? {
  start = cursor.at
  quantity = if cursor.attempt(size_phrases.size_phrase) is some(size) {
    size.quantity()
  } else {
    Quantity { measure: :pieces, amount: (try count_phrases.count(edit cursor)).number }
  }

  // In "400+100g free", the amount is the whole pack's.
  for at in start..cursor.at {
    if cursor.peek(at - cursor.at) == "+" { return none }
  }

  if bonus_words(edit cursor) { quantity } else { none }
}

// "free", "extra free". With a word after them they describe a product, as in "extra virgin" and
// "free range".
fn bonus_words(edit cursor: Cursor) -> Bool {
  start = cursor.at
  cursor.skip_all(["extra", "free", "bonus", "gratis"])
  is_hyphenated = cursor.sees(["-"]) and cursor.is_unspaced() and not cursor.sees([","], 1)
  cursor.at > start and not is_hyphenated and (not cursor.sees_word() or cursor.sees(["x"]))
}
