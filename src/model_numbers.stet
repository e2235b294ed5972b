// Finds the model numbers that a word introduces, as in "No. 5", "Model XR 200" and "SKU 200-500G".
// Those that are joined to letters, as in B12, are already codes.
import ./tokens { Token }

const markers: [Str] = [
  "#", "№", "no", "nº", "nr", "number", "model", "type", "tipo", "series", "sku", "ref", "art",
  "item", "code", "stage", "age", "omega", "spf",
]

// These markers are seldom anything else, so more may come between them and their number.
const model_words: [Str] = ["model", "sku"]
const separators: [Str] = [".", ":", "-", "=", "\"", "“", "'", "‘"]

// Whether digits at `at` would be a model number, or a later part of one.
pub spec fn is_introduced(title: [Token], at: Int) -> Bool {
  if not (0 < at <= title.size) { return false }
  if follows_marker(title, at) { return true }
  follows_link(title, at)
    and if title[at - 2].kind is :number(_) | :code {
      is_introduced(title, at - 2)
    } else {
      follows_link(title, at - 1) and is_introduced(title, at - 1)
    }
}

// "No.", "N°", "Model No. XR"
spec fn follows_marker(title: [Token], at: Int) -> Bool {
  if not (0 < at <= title.size) { return false }
  last = title[at - 1]
  markers.has(last.text)
    or (last.text == "°" and at > 1 and title[at - 2].text == "n")
    or (last.text is "." | ":" and follows_marker(title, at - 1))
    or (separators.has(last.text) and follows_model(title, at - 1))
    or (last.kind is :word and last.text.size <= 3 and follows_model(title, at - 1))
}

// "Model", "SKU:", "Model No. -"
spec fn follows_model(title: [Token], at: Int) -> Bool {
  if not (0 < at <= title.size) { return false }
  last = title[at - 1]
  model_words.has(last.text)
    or ((separators.has(last.text) or markers.has(last.text)) and follows_model(title, at - 1))
}

// A dash or a slash, with no space on either side.
spec fn follows_link(title: [Token], at: Int) -> Bool {
  2 <= at < title.size
    and title[at - 1].text is "-" | "/"
    and title[at - 2].span.end == title[at - 1].span.start
    and title[at - 1].span.end == title[at].span.start
}

// Says of each token whether it's where a model number would be.
pub fn find(title: [Token]) -> List<Bool> {
  claim result.size == title.size
  claim every at in 0..title.size { result[at] == is_introduced(title, at) }

  var found = List.filled(title.size, false), after_marker = false, after_model = false
  for at, token in title {
    // One pass forward gives the answers that the spec finds by looking back.
    invariant every done in 0..at { found[done] == is_introduced(title, done) }
    invariant after_marker == follows_marker(title, at)
    invariant after_model == follows_model(title, at)

    if after_marker {
      found[at] = true
    } else if not is_linked(title, at) {
      found[at] = false
    } else if title[at - 2].kind is :number(_) | :code {
      found[at] = found[at - 2]
    } else {
      found[at] = is_linked(title, at - 1) and found[at - 1]
    }

    is_marker = markers.has(token.text)
    is_separator = separators.has(token.text)
    after_marker = is_marker
      or (token.text == "°" and at > 0 and title[at - 1].text == "n")
      or (token.text is "." | ":" and after_marker)
      or (after_model and is_separator)
      or (after_model and token.kind is :word and token.text.size <= 3)
    after_model = model_words.has(token.text) or (after_model and (is_separator or is_marker))
  }

  found
}

fn is_linked(title: [Token], at: Int) -> Bool {
  claim result == follows_link(title, at)

  if not (2 <= at < title.size) { return false }
  link = title[at - 1]
  link.text is "-" | "/"
    and title[at - 2].span.end == link.span.start
    and link.span.end == title[at].span.start
}
