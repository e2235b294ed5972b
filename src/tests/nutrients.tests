// A nutrient isn't a quantity.
import server/scenarios
import ../fraction { whole }
import ../reading { read_title }
import ./commands { expect_output }
import ./titles {
  answer, conflicting, expect_answer, foods, grams, marked, measured, ml, no_quantity, pieces,
}

const nutrient_phrases: [Str] = [
  "3g net carbs",
  "0g Sugar",
  "99.9 grams of added sugars",
  "2.5g Total Fat",
  "120g protein",
  "1 oz fibre",
  "20-25g protein",
  "10g-20g protein",
  "1g to 2g sugar per bar",
  "20g or 1 oz fiber",
  "between 1g and 2g fat",
  "up to 20g protein",
  "with 1g sugar",
  "<1g fat",
  "4g fat each",
  "5g fiber per bar",
  "3g fat per 100g",
  "3g fat/100g",
  "3g sugar/100 ml",
  "5g fiber/bar",
  "20g protein/serving",
  "20g protein/100g, 3g fat/100g",
  "30g/serving",
  "30g per serving",
  "20g protein, 1g sugar & 2g fat",
  "20g protein and 1g sugar",
]

test "a nutrient in brackets never changes the quantity, wherever it's put" {
  food = each(foods)
  words = food.words().list()
  for nutrient in nutrient_phrases {
    for at in 0..=words.size {
      title = "{words[..at].join(" ")} ({nutrient}) {words[at..].join(" ")}"
      expect_answer(title, answer(food))
      expect read_title(title).spans.all(span => not title[span.start..span.end].contains(nutrient))
    }
  }
}

test "a nutrient at either end never changes the quantity" {
  food = each(foods)
  for nutrient in nutrient_phrases {
    for title in [
      "{food} {nutrient}",
      "{food}, {nutrient}",
      "{food} - {nutrient}",
      "{nutrient}, {food}",
      "{nutrient} - {food}",
      "[{nutrient}] {food}",
    ] {
      expect_answer(title, answer(food))
    }
  }
}

test "sugar and fat are only nutrients in a few grams, outside a multipack" {
  expect_answer(each("99.9g Sugar", "99 grams Fat", "100g Net Protein"), no_quantity)
  title = each(
    "100g Sugar",
    "100g Total Fat",
    "0.1kg Sugar",
    "25 x 4g Sugar",
    "25 sachets of 4g Sugar",
    "4g Sugar x 25",
    "75+25g Sugar",
    "Mints 50g Sugar Free x 2",
    "Mints 50g Sugar-Free x 2",
    "2 x Ham 50g Fat-Free",
  )

  expect_answer(title, grams(100))
  expect_answer("2 oz Sugar", measured(whole(2), :ounce))
  expect_answer("100 x 4-5g Sugar", conflicting)
}

test "the 100 g that a nutrient is given for isn't a size" {
  expect_answer("Ham 200g (20g protein/100g)", grams(200))
  expect_answer("Bars 12 ct (3g fat/100g)", pieces(12))
}

test "a slash may just separate a nutrient from the pack's size" {
  expect_answer(each("Bar/20g protein/60g", "Bar/20g protein/Vanilla/60g"), grams(60))
  expect_answer("Bar / 20g protein / 100g", grams(100))
}

test "a word that leads up to a nutrient doesn't reach the size after it" {
  expect_answer("Shake 11 fl oz {each("+", "with", "up to")} 30g protein 325ml", ml(325))
}

test "a nutrient doesn't take the count before it" {
  expect_answer("Bars 60g, Pack of 12 {each("+ 1g sugar", "1g sugar per 60g bar")}", grams(720))
}

test "a nutrient inside a phrase isn't marked" {
  expect marked("Bar 60g (1g fat) 2g sugar per bar x 12")
    == "Bar «60g» (1g fat) 2g sugar per bar «x 12»"
}

test "a net weight isn't marked, even if a nutrient splits its phrase" {
  expect marked("Beans 400g (1g fat) each, 240g drained")
    == "Beans 400g (1g fat) each, «240g drained»"
}

test "pounds and ounces are one amount, and not a size with a nutrient after it" {
  expect_answer("Whey 2 lb 4 oz Protein (1020g)", grams(1020))
  expect_answer("Chews up to 25 lb 1 oz fibre", no_quantity)
}

test "a nutrient's range may have a unit at both ends" {
  expect_answer("Bar 60g (10g-20g protein)", grams(60))
}

test "a size before a separator is the pack's, and not the start of a nutrient's range" {
  expect_answer("Jerky 25g{each(" - ", "/", ", ")}36g protein per 100g", grams(25))
}

test "nutrients aren't quantities" with scenarios {
  rows = [
    `bars,"Protein Bars, 1g Sugar, 12 Count",18.00`,
    "soda,Soda 0g Sugar 12 fl oz 12 pack,6.00",
    "yogurt,Yogurt 0g Added Sugar 150g,1.20",
    "bar,Protein Bar 3g Net Carbs 60g,1.50",
    `ham,"Ham 200g, 2.5g Total Fat",3.00`,
  ]

  expect_output("rank -", rows, """
    By weight
    RANK  BADGE       UNIT PRICE  PRICE  ID      TITLE
       1  best value    $8.00/kg  $1.20  yogurt  Yogurt 0g Added Sugar «150g»
       2  best value   $15.00/kg  $3.00  ham     Ham «200g», 2.5g Total Fat
       3  best value   $25.00/kg  $1.50  bar     Protein Bar 3g Net Carbs «60g»

    By volume
    RANK  BADGE       UNIT PRICE  PRICE  ID    TITLE
       1  best value     $1.41/L  $6.00  soda  Soda 0g Sugar «12 fl oz 12 pack»

    By pieces
    RANK  BADGE       UNIT PRICE   PRICE  ID    TITLE
       1  best value  $1.50 each  $18.00  bars  Protein Bars, 1g Sugar, «12 Count»
    """)
}

test "sugar that's the product keeps its weight, as do other bags and cups" with scenarios {
  rows = [
    "sugar,500g Sugar,1.00",
    "sticks,100 x 4g Sugar,2.00",
    "mints,Mints 50g Sugar Free,1.00",
    "tea,80 Tea Bags 250g,2.50",
    "fruit,Fruit Cups 4 x 125g,2.00",
  ]

  expect_output("rank -", rows, """
    By weight
    RANK  BADGE       UNIT PRICE  PRICE  ID      TITLE
       1  best value    $2.00/kg  $1.00  sugar   «500g» Sugar
       2  best value    $4.00/kg  $2.00  fruit   Fruit Cups «4 x 125g»
       3  best value    $5.00/kg  $2.00  sticks  «100 x 4g» Sugar
       4               $10.00/kg  $2.50  tea     «80 Tea Bags 250g»
       5               $20.00/kg  $1.00  mints   Mints «50g» Sugar Free
    """)
}
