import ./tests/titles {
  answer, conflicting, expect_answer, foods, grams, marked, measured, ml, no_quantity, pieces,
}

const nutrient_phrases: [Str] = [
  "3g net carbs",
  "0g Sugar",
  "99.9 grams of added sugars",
  "2.5g Total Fat",
  "120g protein",
  "1 oz fibre",
  "20-25g protein",
  "10g-20g protein",
  "1g to 2g sugar per bar",
  "20g or 1 oz fiber",
  "between 1g and 2g fat",
  "up to 20g protein",
  "with 1g sugar",
  "<1g fat",
  "4g fat each",
  "5g fiber per bar",
  "3g fat per 100g",
  "3g fat/100g",
  "3g sugar/100 ml",
  "5g fiber/bar",
  "20g protein/serving",
  "20g protein/100g, 3g fat/100g",
  "30g/serving",
  "30g per serving",
  "20g protein, 1g sugar & 2g fat",
  "20g protein and 1g sugar",
]

test "a nutrient in brackets never changes the quantity, wherever it's put" {
  food = each(foods)
  words = food.words().list()
  for nutrient in nutrient_phrases {
    for at in 0..=words.size {
      title = "{words[..at].join(" ")} ({nutrient}) {words[at..].join(" ")}"
      expect_answer(title, answer(food))
      expect read_title(title).spans.all(span => not title[span.start..span.end].contains(nutrient))
    }
  }
}

test "a nutrient at either end never changes the quantity" {
  food = each(foods)
  for nutrient in nutrient_phrases {
    for title in [
      "{food} {nutrient}",
      "{food}, {nutrient}",
      "{food} - {nutrient}",
      "{nutrient}, {food}",
      "{nutrient} - {food}",
      "[{nutrient}] {food}",
    ] {
      expect_answer(title, answer(food))
    }
  }
}

test "sugar and fat are only nutrients in a few grams, outside a multipack" {
  expect_answer(each("99.9g Sugar", "99 grams Fat", "100g Net Protein"), no_quantity)
  title = each(
    "100g Sugar",
    "100g Total Fat",
    "0.1kg Sugar",
    "25 x 4g Sugar",
    "25 sachets of 4g Sugar",
    "4g Sugar x 25",
    "75+25g Sugar",
    "Mints 50g Sugar Free x 2",
    "Mints 50g Sugar-Free x 2",
    "2 x Ham 50g Fat-Free",
  )

  expect_answer(title, grams(100))
  expect_answer("2 oz Sugar", measured(whole(2), :ounce))
  expect_answer("100 x 4-5g Sugar", conflicting)
}

test "the 100 g that a nutrient is given for isn't a size" {
  expect_answer("Ham 200g (20g protein/100g)", grams(200))
  expect_answer("Bars 12 ct (3g fat/100g)", pieces(12))
}

test "a slash may just separate a nutrient from the pack's size" {
  expect_answer(each("Bar/20g protein/60g", "Bar/20g protein/Vanilla/60g"), grams(60))
  expect_answer("Bar / 20g protein / 100g", grams(100))
}

test "a word that leads up to a nutrient doesn't reach the size after it" {
  expect_answer("Shake 11 fl oz {each("+", "with", "up to")} 30g protein 325ml", ml(325))
}

test "a nutrient doesn't take the count before it" {
  expect_answer("Bars 60g, Pack of 12 {each("+ 1g sugar", "1g sugar per 60g bar")}", grams(720))
}

test "a nutrient inside a phrase isn't marked" {
  expect marked("Bar 60g (1g fat) 2g sugar per bar x 12")
    == "Bar «60g» (1g fat) 2g sugar per bar «x 12»"
}

test "a net weight isn't marked, even if a nutrient splits its phrase" {
  expect marked("Beans 400g (1g fat) each, 240g drained")
    == "Beans 400g (1g fat) each, «240g drained»"
}

test "pounds and ounces are one amount, and not a size with a nutrient after it" {
  expect_answer("Whey 2 lb 4 oz Protein (1020g)", grams(1020))
  expect_answer("Chews up to 25 lb 1 oz fibre", no_quantity)
}

const amounts_made: [Str] = [
  "5L",
  "8 Quarts",
  "900 L",
  "1 lb 8 oz",
  "10 3/4 fl. oz.",
  "½ gallon",
  "2L each",
  "4-5L",
  "4 - 5 L",
  "4 to 5 L",
  "5 or 4 L",
  "4/5L",
  "4L-5L",
  "500ml to 1L",
  "2L or 1L",
  "between 4 and 5 L",
  "20 x 250ml",
  "250ml x 20",
  "2 x 10 x 250ml",
  "1000 x 30ml",
  "6 bottles of 750ml",
  "30 bottles 750ml",
  "12 bars 60g each",
  "4-5 x 1L",
  "20 x 200-250ml",
  "200-250ml x 20",
  "8 quarts (7.57L)",
  "20 x 250ml (5L)",
  "250ml per serving",
  "20 x 200ml-250ml",
  "4 x 1L to 5 x 1L",
  "6-1L bottles to 8-1L bottles",
]

test "what a product makes never changes its reading or its highlights" {
  title = each(foods + ["Bar 60g, 20g protein", "Paper Cups 20 x", "Rice 5kg (500g)", "Rice 60kg"])
  for amount in amounts_made {
    for ending in [" (makes {amount})", ", Makes Up To {amount}", " MAKES {amount}"] {
      longer = "{title}{ending}"
      expect marked(longer) == "{marked(title)}{ending}"
      expect_answer(longer, answer(title))
    }
  }
}

test "what a product makes doesn't change the bonus before it" {
  expect_answer("Squash 330ml free-, makes 5L", answer("Squash 330ml free-"))
}

test "the pack's own size and count are still read after what it makes" {
  made = "makes {each(amounts_made)}"
  for highlighted in [
    "Mix {made} «300g»",
    "Mix {made} - «300g»",
    "Mix «50g» ({made}) «x 6»",
    "Mix «50g» {made}, «Pack of 6»",
    "Beans «300g» {made} drained",
  ] {
    title = highlighted.replace("«", "").replace("»", "")
    expect marked(title) == highlighted
    expect_answer(title, grams(300))
  }
}

test "\"makes\" only hides a size that comes straight after it" {
  title = each("Makes Great Bread 500g", "Mix makes 12, 500g", "Mix makes 12 bars 500g")
  expect_answer(title, grams(500))
  expect_answer("Mix makes 12 bars", pieces(12))
  expect_answer("Squash makes 5L{each(" - ", "/", " (")}1L", ml(1000))
  expect_answer("Squash makes 20 x 250ml - 1L", ml(1000))
  expect_answer("Squash makes 5L - 6 x 1L", ml(6000))
}

test "a nutrient's range may have a unit at both ends" {
  expect_answer("Bar 60g (10g-20g protein)", grams(60))
}

test "a size before a separator is the pack's, and not the start of a nutrient's range" {
  expect_answer("Jerky 25g{each(" - ", "/", ", ")}36g protein per 100g", grams(25))
}
