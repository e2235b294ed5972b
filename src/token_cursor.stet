// A position in a title's tokens. The grammar moves it forward, and back when a rule doesn't match.
import ./fraction { Fraction }
import ./highlight { Span }
import ./tokens { Token }

pub type Cursor { tokens: List<Token>, pub readonly at: Int = 0 }

pub fn Cursor.new(title: Str) -> Cursor { Cursor { tokens: tokens.split(title) } }

pub fn Cursor.has_any(self, is_wanted: fn(Str) -> Bool) -> Bool {
  @tokens.any(token => is_wanted(token.text))
}

pub fn Cursor.has_piece_name(self) -> Bool { tokens.has_piece_name(@tokens) }

pub fn Cursor.is_done(self) -> Bool { @at >= @tokens.size }
pub fn Cursor.skip(edit self) { @at += 1 }

// The text of a nearby token, which is empty beyond either end.
pub fn Cursor.peek(self, ahead: Int = 0) -> Str {
  if @tokens.get(@at + ahead) is some(token) { token.text } else { "" }
}

pub fn Cursor.sees(self, choices: [Str], ahead: Int = 0) -> Bool { choices.has(@peek(ahead)) }

pub fn Cursor.sees_word(self) -> Bool { @tokens.get(@at) is some(token) and token.kind is :word }

pub fn Cursor.sees_masked(self) -> Bool {
  @tokens.get(@at) is some(token) and token.kind is :masked
}

pub fn Cursor.peek_number(self, ahead: Int = 0) -> Fraction? {
  if (try @tokens.get(@at + ahead)).kind is :number(value) { value } else { none }
}

// Whether a nearby token follows the one before it with no space.
pub fn Cursor.is_attached(self, ahead: Int = 0) -> Bool {
  @tokens.get(@at + ahead) is some(token)
    and @tokens.get(@at + ahead - 1) is some(previous)
    and previous.span.end == token.span.start
}

// Whether the next token has no space on either side, like the dash of "9-14".
pub fn Cursor.is_unspaced(self) -> Bool { @is_attached() and @is_attached(1) }

// Moves past the next token if it's one of `choices`.
pub fn Cursor.accept(edit self, choices: [Str]) -> Bool {
  if not @sees(choices) { return false }
  @at += 1
  true
}

// Moves past a run of tokens that are among `choices`.
pub fn Cursor.skip_all(edit self, choices: [Str]) {
  while @sees(choices) { @at += 1 }
}

pub fn Cursor.number(edit self) -> Fraction? {
  value = try @peek_number()
  @at += 1
  value
}

// Tries a rule, and moves back if it doesn't match.
pub fn Cursor.attempt<T: Owned>(edit self, rule: fn(edit Cursor) -> T?) -> T? {
  start = @at
  found = rule(edit self)
  if found is none { @at = start }
  found
}

// The same, for a rule that gives no value.
pub fn Cursor.matches(edit self, rule: fn(edit Cursor) -> Bool) -> Bool {
  start = @at
  if rule(edit self) { return true }
  @at = start
  false
}

// Looks ahead, without moving.
pub fn Cursor.would_match(edit self, rule: fn(edit Cursor) -> Bool) -> Bool {
  start = @at
  found = rule(edit self)
  @at = start
  found
}

// The text from the token at `start` to the last one that was read.
pub fn Cursor.span_from(self, start: Int) -> Span {
  Span { start: @tokens[start].span.start, end: @tokens[@at - 1].span.end }
}

// Hides each phrase that `rule` matches, and goes back to the start. One that follows other tokens
// leaves a masked token, so that its neighbors aren't read as one phrase.
pub fn Cursor.mask_all(edit self, rule: fn(edit Cursor) -> Bool) {
  var kept = List<Token>()
  while not @is_done() {
    start = @at
    if not @matches(rule) {
      kept.push(@tokens[@at])
      @at += 1
    } else if not kept.is_empty() {
      kept.push(Token { kind: :masked, text: "", span: @span_from(start) })
    }
  }

  @tokens = kept
  @at = 0
}

// Takes out each phrase that `rule` matches, and goes back to the start. It doesn't look inside
// those that `passed_over` matches. Returns the gaps that this leaves between tokens.
pub fn Cursor.remove_all(
  edit self,
  rule: fn(edit Cursor) -> Bool,
  passed_over: fn(edit Cursor) -> Bool,
) -> List<Span> {
  var kept = List<Token>(), gaps = List<Span>(), end_of_kept = @at
  while not @is_done() {
    start = @at
    if @matches(rule) { continue }
    if start > end_of_kept and kept.last() is some(last) {
      gaps.push(Span { start: last.span.end, end: @tokens[start].span.start })
    }

    if not @matches(passed_over) { @at += 1 }
    kept.extend(@tokens[start..@at])
    end_of_kept = @at
  }

  @tokens = kept
  @at = 0
  gaps
}
