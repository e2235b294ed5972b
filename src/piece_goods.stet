// The products that are always sold by the piece. A size in their titles is a capacity: what a bag
// holds, or whom a diaper fits.

// Whether a word in lower case is a whole name.
pub fn is_name(word: Str) -> Bool { word is "diapers" | "nappies" }

pub fn is_two_word_name(first: Str, second: Str) -> Bool {
  match second {
    "bags" => first is "trash" | "garbage" | "bin" | "freezer" | "storage" | "sandwich"
    "liners" => first == "bin"
    "cups" => first is "paper" | "plastic"
    else => false
  }
}
