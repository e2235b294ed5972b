import ./fraction { whole }

// Numbers are shown after #, and codes after @.
fn shown(title: Str) -> Text {
  texts = split(title).map(token => match token.kind {
    :number(_) => "#{token.text}"
    :code => "@{token.text}"
    :word | :symbol | :masked => "{token.text}"
  })

  texts.join(" ")
}

expect shown("Cola 6X330ML") == "cola #6 x #330 ml"
expect shown("Crème\u{a0}330mlx6 ×2") == "crème #330 ml x #6 x #2"
expect shown("Ham 1lb4oz") == "ham #1 lb #4 oz"
expect shown("B12 WD-40 XR-200G X200 v2.5L 1.2.3") == "@b12 @wd-40 @xr-200g @x200 @v2.5l @1.2.3"
expect shown("3000 G2") == "#3000 @g2"
expect shown("No.5 .5") == "no . #5 #.5"
expect shown("57 1/2 6/8 1/25 3/4.5") == "#57 #1/2 #6 / #8 #1 / #25 #3 / #4.5"

fn is_number(title: Str, expected: Fraction) -> Bool {
  split(title) is [token] and token.kind is :number(value) and value.equals(expected)
}

test "each way to write a number" {
  expect is_number(each("1.5", "1,5", "1.500", "1 1/2", "1-1/2", "1½", "1 ½"), ratio(3, 2))
  expect is_number(each("0,750", ".75", "3/4", "¾"), ratio(3, 4))
  expect is_number(each("1500", "1,500", "1,500.0"), whole(1500))
}

test "tokens cover everything but spaces, in order" (title: Text) {
  pieces = split(title).map(token => title[token.span.start..token.span.end])
  expect pieces.join("").chars.filter(char => not char.is_space())
    == title.chars.filter(char => not char.is_space())
}
