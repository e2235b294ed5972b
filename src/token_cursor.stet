// A position in a title's tokens. Each rule in grammar/ reads a phrase there, and may leave the
// cursor anywhere if it doesn't match, so call it through `attempt` or `matches`.
import ./fraction { Fraction }
import ./highlight { Span }
import ./model_numbers
import ./tokens { Kind, Token }

pub type Cursor { tokens: List<Token>, is_model: List<Bool>, pub readonly at: Int = 0 }
  // The model numbers are found again whenever the tokens change.
  claim @is_model.size == @tokens.size
  claim every at, is_model in @is_model { is_model == model_numbers.is_introduced(@tokens, at) }

pub fn Cursor.new(title: Str) -> Cursor { at_start(tokens.split(title)) }

fn at_start(take title: List<Token>) -> Cursor {
  is_model = model_numbers.find(title)
  Cursor { tokens: title, is_model }
}

pub fn Cursor.has_any(self, is_wanted: fn(Str) -> Bool) -> Bool {
  @tokens.any(token => is_wanted(token.text))
}

pub fn Cursor.has_piece_name(self) -> Bool { tokens.has_piece_name(@tokens) }

// Whether any quote mark in the title starts a word, as an apostrophe or an inch mark doesn't.
pub fn Cursor.has_opening_quote(self) -> Bool {
  any at, token in @tokens {
    token.text is "“" | "‘" | "'" | "\"" and not @is_attached(at - @at)
  }
}

pub fn Cursor.is_done(self) -> Bool { @at >= @tokens.size }
pub fn Cursor.skip(edit self) { @at += 1 }

// The text of a nearby token, which is empty beyond either end.
pub fn Cursor.peek(self, ahead: Int = 0) -> Str {
  if @tokens.get(@at + ahead) is some(token) { token.text } else { "" }
}

pub spec fn Cursor.text_at(self, at: Int) -> Str {
  if 0 <= at < @tokens.size { @tokens[at].text } else { "" }
}

pub spec fn Cursor.is_attached_at(self, at: Int) -> Bool {
  0 < at < @tokens.size and @tokens[at - 1].span.end == @tokens[at].span.start
}

pub fn Cursor.sees(self, choices: [Str], ahead: Int = 0) -> Bool { choices.has(@peek(ahead)) }

pub fn Cursor.sees_word(self) -> Bool { @tokens.get(@at) is some(token) and token.kind is :word }

pub fn Cursor.sees_word_or_code(self, ahead: Int) -> Bool {
  @tokens.get(@at + ahead) is some(token) and token.kind is :word | :code
}

pub fn Cursor.sees_masked(self) -> Bool {
  @tokens.get(@at) is some(token) and token.kind is :masked
}

// Whether a nearby token is a number, even if it's a model's.
pub fn Cursor.sees_digits(self, ahead: Int) -> Bool {
  @tokens.get(@at + ahead) is some(token) and token.kind is :number(_)
}

pub spec fn Cursor.has_digits_at(self, at: Int) -> Bool {
  0 <= at < @tokens.size and @tokens[at].kind is :number(_)
}

pub spec fn Cursor.number_at(self, at: Int) -> Fraction? {
  if model_numbers.is_introduced(@tokens, at) { return none }
  if 0 <= at < @tokens.size and @tokens[at].kind is :number(value) { value } else { none }
}

// This is the only way to a number's value, so no rule can take a model number for a quantity.
pub fn Cursor.peek_number(self, ahead: Int = 0) -> Fraction? {
  claim if model_numbers.is_introduced(@tokens, @at + ahead) { result is none }
  claim result == @number_at(@at + ahead)

  token = try @tokens.get(@at + ahead)
  if token.kind is :number(value) and not @is_model[@at + ahead] { value } else { none }
}

// Whether a nearby token follows the one before it with no space.
pub fn Cursor.is_attached(self, ahead: Int = 0) -> Bool {
  @tokens.get(@at + ahead) is some(token)
    and @tokens.get(@at + ahead - 1) is some(previous)
    and previous.span.end == token.span.start
}

// Whether a nearby token has no space on either side, like the dash of "9-14".
pub fn Cursor.is_unspaced(self, ahead: Int = 0) -> Bool {
  @is_attached(ahead) and @is_attached(ahead + 1)
}

// Moves past the next token if it's one of `choices`.
pub fn Cursor.accept(edit self, choices: [Str]) -> Bool {
  if not @sees(choices) { return false }
  @at += 1
  true
}

// Moves past a run of tokens that are among `choices`.
pub fn Cursor.skip_all(edit self, choices: [Str]) {
  while @sees(choices) { @at += 1 }
}

pub fn Cursor.number(edit self) -> Fraction? {
  claim result == (old self).number_at(old @at)

  value = try @peek_number()
  @at += 1
  value
}

// Tries a rule, and moves back if it doesn't match.
pub fn Cursor.attempt<T: Owned>(edit self, rule: fn(edit Cursor) -> T?) -> T? {
  start = @at
  found = rule(edit self)
  if found is none { @at = start }
  found
}

// The same, for a rule that gives no value.
pub fn Cursor.matches(edit self, rule: fn(edit Cursor) -> Bool) -> Bool {
  start = @at
  if rule(edit self) { return true }
  @at = start
  false
}

// Looks ahead, without moving.
pub fn Cursor.would_match(edit self, rule: fn(edit Cursor) -> Bool) -> Bool {
  start = @at
  found = rule(edit self)
  @at = start
  found
}

// The same, for a rule that gives a value.
pub fn Cursor.preview<T: Owned>(edit self, rule: fn(edit Cursor) -> T?) -> T? {
  start = @at
  found = rule(edit self)
  @at = start
  found
}

// The text from the token at `start` to the last one that was read.
pub fn Cursor.span_from(self, start: Int) -> Span {
  Span { start: @tokens[start].span.start, end: @tokens[@at - 1].span.end }
}

pub fn Cursor.last_span(self) -> Span { @tokens[@at - 1].span }

// Puts the tokens that `rule` gives in place of all that it read, wherever it matches, and goes
// back to the start.
pub fn Cursor.replace_all(edit self, rule: fn(edit Cursor) -> List<Token>?) {
  var title = List<Token>(), done = 0
  while not @is_done() {
    start = @at
    if @attempt(rule) is some(replacement) {
      title.extend(@tokens[done..start])
      title.extend(replacement)
      done = @at
    } else {
      @at += 1
    }
  }

  if done == 0 { @at = 0 } else { self = at_start(title + @tokens[done..]) }
}

// Hides each phrase that `rule` matches, and goes back to the start. One that follows other tokens
// leaves a token with no text, so that its neighbors aren't read as one phrase.
pub fn Cursor.mask_all(edit self, rule: fn(edit Cursor) -> Bool, kind: Kind) {
  var kept = List<Token>()
  while not @is_done() {
    start = @at
    if not @matches(rule) {
      kept.push(@tokens[@at])
      @at += 1
    } else if not kept.is_empty() {
      kept.push(Token { kind, text: "", span: @span_from(start) })
    }
  }

  self = at_start(kept)
}

// Takes out each phrase that `rule` matches, and goes back to the start. It doesn't look inside
// those that `passed_over` matches. Returns the gaps that this leaves between tokens.
pub fn Cursor.remove_all(
  edit self,
  rule: fn(edit Cursor) -> Bool,
  passed_over: fn(edit Cursor) -> Bool,
) -> List<Span> {
  var kept = List<Token>(), gaps = List<Span>(), end_of_kept = @at
  while not @is_done() {
    start = @at
    if @matches(rule) { continue }
    if start > end_of_kept and kept.last() is some(last) {
      gaps.push(Span { start: last.span.end, end: @tokens[start].span.start })
    }

    if not @matches(passed_over) { @at += 1 }
    kept.extend(@tokens[start..@at])
    end_of_kept = @at
  }

  self = at_start(kept)
  gaps
}
