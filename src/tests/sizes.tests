// Numbers, units, sizes that are said twice, and the limit on a size.
import server/scenarios
import ../fraction { ratio, whole }
import ./commands { expect_output }
import ./titles {
  answer, conflicting, expect_answer, grams, marked, measured, ml, no_quantity, printed, unclear,
}

test "plain sizes" {
  expect_answer(
    each("Rice 1500g", "1.5 KG Rice", "Rice 1,5kg", "Rice 1,500 g", "Rice 1,500 kg"),
    grams(1500),
  )
  expect_answer(each("Wine 75cl", "Wine 0,750 L", "Wine ¾ litre"), ml(750))
  expect_answer(each("Ham 1 lb 8 oz", "Ham 1 1/2 lbs", "24-Ounce Ham"), measured(whole(24), :ounce))
  expect_answer(each("Milk 64 fl. oz.", "Milk 1/2 gallon"), measured(whole(2), :quart))
}

test "pounds and ounces are one amount, even with full stops" {
  expect_answer("Rice 5 lb. 4 oz.", measured(whole(84), :ounce))
}

// What 3 of each unit come to, and all its spellings.
const spellings: [(Str, Str)] = [
  ("3 g", "g gr gm gram grams"),
  ("3 kg", "kg kgs kilo kilos kilogram kilograms"),
  ("85.049 g", "oz ounce ounces"),
  ("1.361 kg", "lb lbs pound pounds"),
  ("3 ml", "ml milliliter milliliters millilitre millilitres"),
  ("30 ml", "cl"),
  ("3 L", "l lt ltr liter liters litre litres"),
  ("88.721 ml", "floz fl.oz"),
  ("1.42 L", "pt pint pints"),
  ("2.839 L", "qt quart quarts"),
  ("11.356 L", "gal gallon gallons"),
  ("3 pieces", "ct count pc pcs piece pieces pack pk"),
]

test "every spelling of a unit has its size, so equivalent packs read alike" {
  (expected, words) = each(spellings)
  for word in words.words() {
    expect (word, printed(answer("Mix 3 {word}"))) == (word, expected)
  }
}

test "one piece and half a gram are printed as such" {
  expect printed(answer("Melon 1 ct")) == "1 piece"
  expect printed(answer("Saffron-.5g")) == "0.5 g"
}

test "no quantity" {
  expect_answer(each("", "Bananas", "Rice 0g", "Eggs 0 ct", "Foil 30cm"), no_quantity)
}

test "no items of any size come to nothing" { expect_answer("701g; 903g; 0x0g", no_quantity) }

test "no part of a number is dropped" {
  expect_answer("Soup 10 3/4 oz", answer("Soup 10.75 oz"))
  expect_answer("Chips 2 5/8 oz", answer("Chips 2.625 oz"))
  expect_answer("Saffron-.5g", measured(ratio(1, 2), :gram))
  expect_answer("Ham 1\u{2044}2 lb", answer("Ham 8 oz"))
}

// Each fraction's glyph, numerator and denominator.
const kitchen_fractions: [(Str, u64, u64)] = [
  ("½", 1, 2),
  ("⅓", 1, 3),
  ("⅔", 2, 3),
  ("¼", 1, 4),
  ("¾", 3, 4),
  ("⅛", 1, 8),
  ("⅜", 3, 8),
  ("⅝", 5, 8),
  ("⅞", 7, 8),
]

type Ounces = u64 where 1 <= it <= 99

test "a mixed number of ounces has its whole value, however it's written" (ounces: Ounces) {
  for (glyph, top, bottom) in kitchen_fractions {
    value = ratio(ounces * bottom + top, bottom)
    for rest in [
      "{glyph}",
      " {glyph}",
      " {top}/{bottom}",
      "-{top}/{bottom}",
      " {top}\u{2044}{bottom}",
    ] {
      for (title, expected) in [
        ("Soup {ounces}{rest} oz", measured(value, :ounce)),
        ("Soup {ounces}{rest}-Ounce (Pack of 2)", measured(value.times(whole(2)), :ounce)),
        ("Soup 2 x {ounces}{rest} fl oz", measured(value.times(whole(2)), :fluid_ounce)),
      ] {
        expect_answer(title, expected)
      }
    }

    expect_answer("Turkey {ounces}{glyph} lb", measured(value, :pound))
  }
}

test "a number's leading point is kept after any symbol that can't end a word" {
  symbol = each(" ", "(", "[", "-", "–", "—", "/", ",", ";", ":", "|", "~", "=", "+", "*", "×")
  expect_answer("Rice{symbol}.5kg", grams(500))
}

test "a name's number or full stop isn't part of the size after it" {
  expect_answer(each("Heinz 57 1/2 kg", "Heinz 57 0.5kg", "Heinz 1869 1/2 kg"), grams(500))
  expect_answer(each("No. 10 1/2 oz", "Heinz 1869 1/2 oz"), measured(ratio(1, 2), :ounce))
  expect_answer(
    "Rice{each("", "..", " (Basmati)", " 100%", "®", "!", " \"Gold\"")}.5kg",
    grams(5000),
  )
}

test "an unknown fraction isn't read as its denominator" {
  expect_answer("Gum 3\u{2044}16 oz", conflicting)
}

// A long dash or a tilde doesn't join a number to a word, as these do.
const hyphens = "\u{2010}\u{2011}\u{2012}\u{2013}\u{2212}\u{fe63}\u{ff0d}"

test "a symbol is read alike, whichever character it's typed as" {
  for (plain, forms, examples) in [
    (
      "-",
      "{hyphens}\u{2014}\u{2015}~\u{301c}\u{ff5e}",
      "Ham 1-2 kg|Ham 1 - 2 kg|Ham, Bag of 1-2kg|Rice 2-3 x 500g|6-Pack 330ml|SKU 20-50G|Ham - 1kg",
    ),
    ("-", "{hyphens}", "XR-200G Blend|Ham 1-1/2 lb|40 Bin Liners-50L"),
    ("x", "*×\u{2715}\u{2716}\u{2a2f}", "Cola 6 x 330ml|Cola 330mlx6|Cola 6x.5L"),
  ] {
    for form in forms.chars {
      for written in examples.split('|') {
        title = written.replace(plain, "{form}")
        expect_answer(title, answer(written))
      }
    }
  }
}

test "a size that's said twice goes by the metric one" {
  expect_answer(each("Beans 14 oz (400 g)", "Beans 400g/14oz", "400g Beans, 0.4 kg"), grams(400))
}

test "the two systems may be 2% apart, and no more" {
  expect_answer("100 lb (46266 g)", grams(46266))
  expect_answer("100 lb (44470 g)", grams(44470))
  expect_answer(each("100 lb (46267 g)", "100 lb (44469 g)"), conflicting)
}

test "conflicting quantities" {
  title = each(
    "Rice 1kg 500g",
    "Rice 500g 501g",
    "Rice 1 lb (500 g)",
    "Rice 400g 14 oz 14.1 oz",
    "Ice Cream 500ml 500g",
    "Eggs 12 ct 18 ct",
    "Chicken 1.2-1.5kg",
    "Chicken 1kg-2kg",
    "Olives 400/240g",
    "Wings 8 to 10 pieces",
    "Oil 250ml + Vinegar 250ml",
  )

  expect_answer(title, conflicting)
}

test "every size is marked, whether they agree or not" {
  expect marked("Café No. 5, 16 oz (454 g)") == "Café No. 5, «16 oz» («454 g»)"
  expect marked("Rice 1kg bag 500g") == "Rice «1kg» bag «500g»"
}

test "a total of up to 50 kg or 50 L is read, and no more, however it's written" {
  half = u64(each(1000, 24_999, 25_000, 25_001, 9_000_000))
  (unit, total) = each(("g", grams(2 * half)), ("ml", ml(2 * half)))
  expected = if half <= 25_000 { total } else { unclear }
  for highlighted in [
    "Mix «{2 * half}{unit}»",
    "Mix «2 x {half}{unit}»",
    "«2 x» Mix «{half}{unit}»",
    "Mix «{half}{unit}» («Pack of 2»)",
    "Mix «{half}{unit} + {half}{unit} free»",
    "Mix «{half}{unit} + 100% free»",
  ] {
    title = highlighted.replace("«", "").replace("»", "")
    expect marked(title) == highlighted
    expect_answer(title, expected)
  }
}

test "the limit is on the exact quantity that would be ranked" {
  expect answer(each("110.23 lb", "13.2 gal", "111 lb (50kg)", "60kg (50kg drained)", "9000 ct"))
    is :holds(_)
  expect_answer(each("110.24 lb", "13.21 gal", "110 lb (50.1kg)", "50.0000001 L"), unclear)
}

test "a title that's over the limit keeps its conflict, and its highlights" {
  expect_answer(each("60kg (5kg)", "60-70kg", "up to 60kg", "60kg 60L"), conflicting)
  expect marked("Olives 90kg (60kg drained)") == "Olives 90kg («60kg drained»)"
}

test "an impossible total isn't ranked" with scenarios {
  rows = [
    `bag,"Trash Bag 13 Gallon, 40 Pack",8.00`,
    "chews,Chews for Dogs under 25 lb (Pack of 30),12.00",
    "sack,Rice 50kg,60.00",
    "twin,Rice 2 x 25kg,60.00",
    "over,Rice 50.5kg,60.00",
    "bonus,Flour 50kg + 5kg free,40.00",
    "odd,Rice 60kg (5kg),9.00",
    "water,Water 10 x 5L,20.00",
    `wipes,"Wipes, 900 ct",18.00`,
  ]

  expect_output("rank -", rows, """
    By weight
    RANK  BADGE       UNIT PRICE   PRICE  ID    TITLE
       1  best value    $1.20/kg  $60.00  sack  Rice «50kg»
       1  best value    $1.20/kg  $60.00  twin  Rice «2 x 25kg»

    By volume
    RANK  BADGE       UNIT PRICE   PRICE  ID     TITLE
       1  best value     $0.40/L  $20.00  water  Water «10 x 5L»

    By pieces
    RANK  BADGE       UNIT PRICE   PRICE  ID     TITLE
       1  best value   2.0¢ each  $18.00  wipes  Wipes, «900 ct»

    Not ranked
    WHY            PRICE  ID     TITLE
    unclear pack   $8.00  bag    Trash Bag «13 Gallon», «40 Pack»
    unclear pack  $12.00  chews  Chews for Dogs under «25 lb» («Pack of 30»)
    unclear pack  $60.00  over   Rice «50.5kg»
    unclear pack  $40.00  bonus  Flour «50kg + 5kg free»
    conflicting    $9.00  odd    Rice «60kg» («5kg»)
    """)
}
