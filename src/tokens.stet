// Splits a title into numbers, words, model codes and symbols.
import big { Nat }
import unicode
import ./fraction { Fraction, ratio }
import ./highlight { Span }
import ./piece_goods
import ./units { Unit }

// A code has digits that aren't a number, as in B12, WD-40 or 1.2.3. A masked token has no text,
// and stands for a phrase that's hidden from the grammar.
pub type Kind = number(Fraction) | word | code | symbol | masked

// `text` is in lower case, with "x" for any times sign, "-" for any dash and "/" for any slash.
pub data Token { kind: Kind, text: Text, span: Span }

pub fn split(title: Str) -> List<Token> {
  var lexer = Lexer { title, chars: unicode.char_indices(title).list() }
  while lexer.at < lexer.chars.size { lexer.read_token() }
  take lexer.tokens
}

// Splits one token again, as if its first hyphen didn't join it into a code.
pub fn split_at_hyphen(title: Str, token: Span) -> List<Token> {
  written = title[token.start..token.end]
  middle = token.start + (before_hyphen(written) else written).size
  split_part(title, token.start, middle) + split_part(title, middle, token.end)
}

fn split_part(title: Str, start: Size, end: Size) -> List<Token> {
  split(title[start..end]).map(token => Token {
    ..token,
    span: Span { start: start + token.span.start, end: start + token.span.end },
  })
}

// Puts a tilde, which is a dash that joins nothing, for the first hyphen of each code that's
// wanted.
pub fn with_codes_unjoined(title: Str, is_wanted: fn(Str) -> Bool) -> Text {
  codes = split(title).filter(token => is_wanted(token.text))
  highlight.rewritten(title, codes.map(code => split_at_hyphen(title, code.span)[1].span), _ => "~")
}

pub fn before_hyphen(code: Str) -> Str? {
  (at, _) = try unicode.char_indices(code).first_where(((_, char)) => is_hyphen(char))
  code[..at]
}

type Lexer { title: Str, chars: List<(Size, Char)>, at: Int = 0, tokens: List<Token> = [] }

// Beyond either end, a title reads as spaces.
fn Lexer.char(self, ahead: Int = 0) -> Char {
  if @chars.get(@at + ahead) is some((_, char)) { char } else { ' ' }
}

fn Lexer.offset(self) -> Size {
  if @at < @chars.size { @chars[@at].0 } else { @title.size }
}

fn Lexer.push(edit self, take kind: Kind, start: Size) {
  written = @title[start..@offset()]
  text: Text = if kind is :symbol and plain_symbol(@char(-1)) is some(plain) {
    plain
  } else {
    unicode.lower(written)
  }

  @tokens.push(Token { kind, text, span: Span { start, end: @offset() } })
}

fn plain_symbol(char: Char) -> Str? {
  if is_hyphen(char) { return "-" }
  match char {
    '—' | '\u{2015}' | '~' | '\u{301c}' | '\u{ff5e}' => "-"
    '×' | '*' | '\u{2715}' | '\u{2716}' | '\u{2a2f}' => "x"
    '/' | '\u{2044}' => "/"
    else => none
  }
}

// The short dashes, which can join the parts of a code or of a mixed number.
pub fn is_hyphen(char: Char) -> Bool {
  char is '-' | '\u{2010}'..='\u{2013}' | '\u{2212}' | '\u{fe63}' | '\u{ff0d}'
}

fn is_alphanumeric(char: Char) -> Bool { char.is_digit() or unicode.is_letter(char) }

fn comes_before_number(char: Char) -> Bool {
  char.is_space()
    or char is '(' | '[' | ',' | ';' | ':' | '|' | '=' | '+' | 'x'
    or plain_symbol(char) is not none
}

fn Lexer.read_token(edit self) {
  start = @offset()
  char = @char()

  // The point starts a number in ".5 L" and "6x.5 L", but not in "No.5" or "Rice...5 kg".
  is_leading_point = char == '.' and @char(1).is_digit() and comes_before_number(@char(-1))

  if char.is_space() {
    @at += 1
  } else if @read_fraction() is some(value) {
    @push(:number(value), start)
  } else if char.is_digit() or is_leading_point {
    @push(@read_number(), start)
  } else if unicode.is_letter(char) {
    @push(@read_word(), start)
  } else if @has_hyphen_and_digit() and @is_at_end_of_name() {
    @push(@read_code(), start)
  } else {
    @at += 1
    @push(:symbol, start)
  }
}

table kitchen_fraction(glyph: Char) -> (u64, u64)? {
  '½'  => (1, 2)
  '⅓'  => (1, 3)
  '⅔'  => (2, 3)
  '¼'  => (1, 4)
  '¾'  => (3, 4)
  '⅛'  => (1, 8)
  '⅜'  => (3, 8)
  '⅝'  => (5, 8)
  '⅞'  => (7, 8)
  else => none
}

// Reads ½ or 1/2. Other numbers with a slash between them, as in "6/8 oz", aren't fractions.
fn Lexer.read_fraction(edit self) -> Fraction? {
  if kitchen_fraction(@char()) is some((top, bottom)) {
    @at += 1
    return ratio(top, bottom)
  }

  if plain_symbol(@char(1)) != "/" or @char(3).is_digit() or @has_separator(3) { return none }
  top = u64(try @char().to_digit(10))
  bottom = u64(try @char(2).to_digit(10))
  if not "½⅓⅔¼¾⅛⅜⅝⅞".chars.any(glyph => kitchen_fraction(glyph) == (top, bottom)) { return none }
  @at += 3
  ratio(top, bottom)
}

fn Lexer.has_separator(self, ahead: Int = 0) -> Bool {
  @char(ahead) is '.' | ',' and @char(ahead + 1).is_digit()
}

fn Lexer.read_number(edit self) -> Kind {
  start = @offset()
  while @char().is_digit() or @has_separator() { @at += 1 }
  numeral = @title[start..@offset()]
  value = numeral_value(numeral) else return :code

  // Only one digit, or a joined glyph, makes a mixed number, so "Heinz 57 1/2 lb" is half a pound.
  if numeral.size == 1 or kitchen_fraction(@char()) is not none {
    end = @at
    if @char().is_space() or is_hyphen(@char()) { @at += 1 }
    if @read_fraction() is some(rest) { return :number(value.plus(rest)) }
    @at = end
  }

  :number(value)
}

// Whether commas split `digits` into thousands, as in 1,500 but not 1,5 or 0,750.
pub fn has_thousands(digits: Str) -> Bool {
  groups = digits.split(',').list()
  groups.size > 1
    and 1 <= groups[0].size <= 3
    and not digits.starts_with("0")
    and groups[1..].all(group => group.size == 3)
}

fn numeral_value(numeral: Str) -> Fraction? {
  (units, decimals) = if numeral.has('.') or has_thousands(numeral) {
    numeral.cut('.')
  } else {
    numeral.cut(',')
  }

  if units.has(',') and not has_thousands(units) { return none }
  places = decimals else ""
  Fraction {
    numerator: try Nat.parse_decimal(units.replace(",", "") + places),
    denominator: Nat.from_u64(10).pow(places.size),
  }
}

fn Lexer.read_word(edit self) -> Kind {
  start = @offset()
  is_attached = is_alphanumeric(@char(-1))
  while unicode.is_letter(@char()) { @at += 1 }
  written = @title[start..@offset()]
  word = written.lower_ascii()

  // These may run into a number without being a code: 6x330ml, x6, 330mlx6, 1lb4oz and 1kg-2kg. But
  // X200, with a capital and nothing before it, is a model.
  if written == "x" or (written == "X" and is_attached) { return :word }
  if @tokens.last() is some(last) and last.kind is :number(_) {
    if is_attached
        and Unit.spelled(word) is some(unit)
        and (unit == :pound or not @char().is_digit()) {
      return :word
    }

    if word.strip_suffix("x") is some(unit) and Unit.spelled(unit) is not none {
      @at -= 1
      return :word
    }
  }

  if not @char().is_digit() and not @has_hyphen_and_digit() { return :word }

  // The name in "Bin Liners-50L" is still whole words, so only the rest is a code.
  if @has_hyphen_and_digit() and ends_name(@tokens, word) { :word } else { @read_code() }
}

fn Lexer.read_code(edit self) -> Kind {
  while is_alphanumeric(@char()) or @has_hyphen_and_digit() or @has_separator() { @at += 1 }
  :code
}

fn Lexer.is_at_end_of_name(self) -> Bool {
  last = @tokens.last() else return false
  last.span.end == @offset() and ends_name(@tokens[..@tokens.size - 1], last.text)
}

// Whether `word` ends the name of a product that's sold by the piece.
fn ends_name(before: [Token], word: Str) -> Bool {
  piece_goods.is_name(word)
    or (before.last() is some(last) and piece_goods.is_two_word_name(last.text, word))
}

pub fn has_piece_name(tokens: [Token]) -> Bool {
  any at, token in tokens { ends_name(tokens[..at], token.text) }
}

fn Lexer.has_hyphen_and_digit(self) -> Bool { is_hyphen(@char()) and @char(1).is_digit() }
