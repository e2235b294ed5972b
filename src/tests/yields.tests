// What a product makes isn't its quantity.
import server/scenarios
import ./commands { expect_output }
import ./titles { answer, expect_answer, foods, grams, marked, ml, pieces }

const amounts_made: [Str] = [
  "5L",
  "8 Quarts",
  "900 L",
  "1 lb 8 oz",
  "10 3/4 fl. oz.",
  "½ gallon",
  "2L each",
  "4-5L",
  "4 - 5 L",
  "4 to 5 L",
  "5 or 4 L",
  "4/5L",
  "4L-5L",
  "500ml to 1L",
  "2L or 1L",
  "between 4 and 5 L",
  "20 x 250ml",
  "250ml x 20",
  "2 x 10 x 250ml",
  "1000 x 30ml",
  "6 bottles of 750ml",
  "30 bottles 750ml",
  "12 bars 60g each",
  "4-5 x 1L",
  "20 x 200-250ml",
  "200-250ml x 20",
  "8 quarts (7.57L)",
  "20 x 250ml (5L)",
  "250ml per serving",
  "20 x 200ml-250ml",
  "4 x 1L to 5 x 1L",
  "6-1L bottles to 8-1L bottles",
]

test "what a product makes never changes its reading or its highlights" {
  title = each(foods + ["Bar 60g, 20g protein", "Paper Cups 20 x", "Rice 5kg (500g)", "Rice 60kg"])
  for amount in amounts_made {
    for ending in [" (makes {amount})", ", Makes Up To {amount}", " MAKES {amount}"] {
      longer = "{title}{ending}"
      expect marked(longer) == "{marked(title)}{ending}"
      expect_answer(longer, answer(title))
    }
  }
}

test "what a product makes doesn't change the bonus before it" {
  expect_answer("Squash 330ml free-, makes 5L", answer("Squash 330ml free-"))
}

test "the pack's own size and count are still read after what it makes" {
  made = "makes {each(amounts_made)}"
  for highlighted in [
    "Mix {made} «300g»",
    "Mix {made} - «300g»",
    "Mix «50g» ({made}) «x 6»",
    "Mix «50g» {made}, «Pack of 6»",
    "Beans «300g» {made} drained",
  ] {
    title = highlighted.replace("«", "").replace("»", "")
    expect marked(title) == highlighted
    expect_answer(title, grams(300))
  }
}

test "\"makes\" only hides a size that comes straight after it" {
  title = each("Makes Great Bread 500g", "Mix makes 12, 500g", "Mix makes 12 bars 500g")
  expect_answer(title, grams(500))
  expect_answer("Mix makes 12 bars", pieces(12))
  expect_answer("Squash makes 5L{each(" - ", "/", " (")}1L", ml(1000))
  expect_answer("Squash makes 20 x 250ml - 1L", ml(1000))
  expect_answer("Squash makes 5L - 6 x 1L", ml(6000))
}

test "what a mix makes isn't its quantity" with scenarios {
  rows = [
    `mix,"Drink Mix, makes 8 quarts",3.00`,
    `tub,"Drink Mix 19 oz, Makes Up To 8 Quarts",4.00`,
    "a,Squash 1L (makes 5L),2.00",
    "b,Squash 1L (makes 4-5L),2.00",
    `c,"Squash 1L, makes 20 x 250ml",2.00`,
  ]

  expect_output("rank -", rows, """
    By weight
    RANK  BADGE       UNIT PRICE  PRICE  ID   TITLE
       1  best value    $7.43/kg  $4.00  tub  Drink Mix «19 oz», Makes Up To 8 Quarts

    By volume
    RANK  BADGE       UNIT PRICE  PRICE  ID  TITLE
       1  best value     $2.00/L  $2.00  a   Squash «1L» (makes 5L)
       1  best value     $2.00/L  $2.00  b   Squash «1L» (makes 4-5L)
       1  best value     $2.00/L  $2.00  c   Squash «1L», makes 20 x 250ml

    Not ranked
    WHY          PRICE  ID   TITLE
    no quantity  $3.00  mix  Drink Mix, makes 8 quarts
    """)
}
