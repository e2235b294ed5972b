// The words for what a number counts.
import ../piece_goods
import ../token_cursor { Cursor }

const piece_nouns: [Str] = [
  "ct", "count", "pc", "pcs", "piece", "pieces", "bag", "bags", "bagels", "bar", "bars", "buns",
  "capsules", "diapers", "eggs", "filters", "pods", "roll", "rolls", "sachets", "sheets", "slices",
  "sticks", "tablets", "teabags", "tortillas", "wipes",
]

// These are plural, since "Heinz 57 Bottle" is one bottle.
pub const containers: [Str] = [
  "bottles", "boxes", "cans", "cartons", "jars", "packs", "pots", "pouches", "tins", "tubs",
]

pub const items: [Str] = ["bar", "bottle", "can", "jar", "piece", "pot", "tin"]

// Only these may come between a number and what it counts, so that "7 Grain Bars" isn't seven bars.
const adjectives: [Str] = [
  "small", "medium", "large", "extra", "jumbo", "mega", "mini", "fresh", "organic", "brown",
  "white", "cage", "free", "range", "tea", "coffee", "toilet", "paper", "-",
]

pub fn is_noun(word: Str) -> Bool { piece_nouns.has(word) or containers.has(word) }

pub fn pack_noun(edit cursor: Cursor) -> Bool {
  cursor.skip_all(["-"])
  cursor.accept(["pack", "pk"]) or cursor.accept(containers)
}

pub fn piece_noun(edit cursor: Cursor) -> Bool {
  cursor.skip_all(adjectives)
  cursor.accept(piece_nouns)
}

// "nappies", "trash bags"
pub fn piece_name(edit cursor: Cursor) -> Bool {
  if piece_goods.is_two_word_name(cursor.peek(), cursor.peek(1)) {
    cursor.skip()
  } else if not piece_goods.is_name(cursor.peek()) {
    return false
  }

  cursor.skip()
  true
}
