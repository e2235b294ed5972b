// Ranges, and the titles that only seem to have one.
import server/scenarios
import ./commands { expect_output }
import ./titles { conflicting, expect_answer, grams, marked, ml, pieces }

test "a range conflicts, whatever phrase it's in" {
  wording = each(
    "Chicken RANGEkg",
    "Chicken, Bag of RANGEkg",
    "Stock, Tray of RANGE L",
    "Chicken x RANGE lb",
    "Turkey Size RANGEkg",
    "Rice 2 x RANGEkg",
    "Rice RANGE x 500g",
    "RANGE cans of 330ml",
    "Rice 500g x RANGE",
    "Rice 500g (Pack of RANGE)",
    "Wings, Box of RANGE",
    "Wings RANGE pieces",
    "2 packs of RANGE rolls",
    "Rice 9kg + RANGEkg free",
    "Beans 9kg (RANGEkg drained)",
    "Bin Liners 50L, Pack of RANGE",
  )

  expect_answer(wording.replace("RANGE", each("2-4", "2–4", "2 to 4", "2 or 4")), conflicting)
}

test "a range conflicts, however its ends are linked" {
  title = each("Chicken 1\u{2010}2 kg", "Chicken 1~2 kg", "Chicken between 1 and 2 kg")
  expect_answer(title, conflicting)
}

test "any range after \"between\" conflicts" {
  expect_answer(
    "Wings between 2 {each("and", "&", "to")} 4 {each("kg", "fl oz", "pieces")}",
    conflicting,
  )
}

test "a link with no lower end, or an \"and\" with no \"between\", makes no range" {
  expect_answer(
    each("Rice\u{2014}500g", "Rice ~500g", "Rice~500g", "Heinz 57 and 500g"),
    grams(500),
  )
}

test "a dash that only separates two things isn't a range" {
  title = each(
    "Cola Pack of 6 - 330ml",
    "Cola 330ml, Pack of 6 - 2027 Edition",
    "Cola 330ml x 6-100% Natural",
    "Cola $5-6 x 330ml",
    "Cola 1886-6 x 330ml",
  )

  expect_answer(title, ml(1980))
}

test "a link that isn't a range's keeps the count before it" {
  expect_answer("Cola Pack of 6/330ml", ml(1980))
  expect_answer("Bin Liners Pack of 20{each(" - ", "/", " or ")}50L", pieces(20))
  expect_answer("Wings, Pack of 4/Case of 6", pieces(24))
}

test "beside a drained weight, the net one is only marked if a range is a phrase of its own" {
  expect marked("Beans 400g (240g drained), 2-3 cans")
    == "Beans «400g» («240g drained»), «2-3 cans»"
  expect marked("Beans 400g (up to 240g drained)") == "Beans 400g (up to «240g drained»)"
}

test "any size after \"up to\" conflicts, and is highlighted as it is without those words" {
  size = each("2 lb", "1 lb 8 oz", "240g", "0.5 kg", "12-ounce", "16 fl. oz", "½ pint", "2 x 100g")
  title = each(
    "LIMIT {size}",
    "Chews LIMIT {size} (Pack of 30)",
    "30 x Chews (LIMIT {size})",
    "Chews 30 ct, LIMIT {size} each",
    "Chews 8 pack LIMIT {size}",
    "Chews LIMIT {size} x 4",
    "Chews {size}, LIMIT {size}",
    "Beans 5kg (LIMIT {size} drained)",
    "Coffee 5kg (LIMIT {size} free)",
    "Coffee 5kg + LIMIT {size} free",
  )

  limit = each("up to", "Up To", "UP  TO")
  expect_answer(title.replace("LIMIT", limit), conflicting)
  expect marked(title.replace("LIMIT", limit)) == marked(title).replace("LIMIT", limit)
}

test "\"up to\" before anything else is no range" {
  expect_answer(
    each(
      "Coffee 500g, up to 60 cups",
      "Up to 20% off 500g",
      "Ready to 500g",
      "500g, up to 20g protein",
    ),
    grams(500),
  )
}

const range_wordings: [Str] = [
  "LOW-HIGH",
  "LOW - HIGH",
  "LOW–HIGH",
  "LOW~HIGH",
  "LOW/HIGH",
  "LOW to HIGH",
  "LOW or HIGH",
  "between LOW and HIGH",
]

// The count is the ratio of the ends, since only then could they be an item's size and the pack's.
test "two rising sizes conflict, whatever the count or the bonus" {
  count = each(2..=9)
  for (low, high) in [
    ("100g", "{100 * count}g"),
    ("100 ml", "0.{count} L"),
    ("4 oz.", "{4 * count} oz."),
    ("8 fl oz", "{8 * count} fl oz"),
    ("1 lb", "{454 * count}g"),
    ("1 lb 1 oz", "{count} lb {count} oz"),
    ("1 lb (454g)", "{count} lb ({454 * count}g)"),
    ("1lb/454g", "{count}lb/{454 * count}g"),
  ] {
    for wording in range_wordings {
      range = wording.replace("LOW", low).replace("HIGH", high)
      for title in [
        "Mix {range}",
        "Mix {range} (Pack of {count})",
        "Mix {range}, {count} ct (Case of 10)",
        "Mix {count} pack {range}",
        "{count} x Mix {range}",
        "Mix, drained {range}",
      ] {
        for bonus in ["", " + 1 free", " + 10g free"] {
          expect_answer("{title}{bonus}", conflicting)
        }
      }
    }
  }
}

test "two linked sizes that aren't a range are an item's and the pack's, or one said twice" {
  title = each(
    "2 x 1kg - 2kg",
    "1kg x 2 - 2kg",
    "2 x 2.2 lb/1kg - 2kg",
    "1kg - 2 x 1kg",
    "1kg each - 2kg (Pack of 2)",
    "1kg (2.2 lb each) - 2kg (Pack of 2)",
    "1kg-2kg total (Pack of 2)",
    "2kg - 1kg (Pack of 2)",
    "4.4 lb - 2kg",
    "4.4lb/2kg",
    "$1.20/100g - 2kg",
    "$1.20 per 100g - 2kg",
    "Model 200G - 2kg",
  )

  expect_answer("Chicken {title}", grams(2000))
}

test "a word makes a range even of a multipack or of containers" {
  expect_answer(each("1kg or 2 x 1kg", "5 oz cans or 10 oz (Pack of 2)"), conflicting)
}

test "a range of counts conflicts, with its noun at both ends too" {
  noun = each("ct", " ct", " pieces", " pack", " cans")
  range = each(range_wordings).replace("LOW", "8{noun}").replace("HIGH", "16{noun}")
  expect_answer("Wings {range}{each("", " (Pack of 2)")}", conflicting)
}

test "a choice of packs is a range" { expect_answer("Wings, Pack of 2 or Pack of 4", conflicting) }

test "a dash isn't a range's between counts that repeat or multiply each other" {
  expect_answer("3 x 56 wipes - 168 wipes", pieces(168))
  expect_answer("Wings, Pack of 4 - Case of 6", pieces(24))
}

test "a range that isn't the pack's is ignored, with a unit at both ends too" {
  unit = each("g", " g")
  range = each(range_wordings).replace("LOW", "10{unit}").replace("HIGH", "20{unit}")
  expect_answer("Bar 60g ({range} protein)", grams(60))
  expect_answer("Freezer Bags {range}, 2 ct", pieces(2))
  expect_answer("Mix 5g, makes {range}", grams(5))
}

test "an upper limit isn't ranked as a weight" with scenarios {
  rows = ["chews,Chews for Dogs up to 25 lb (Pack of 30),12.00", "rice,Rice 1kg,3.20"]

  expect_output("rank -", rows, """
    By weight
    RANK  BADGE       UNIT PRICE  PRICE  ID    TITLE
       1  best value    $3.20/kg  $3.20  rice  Rice «1kg»

    Not ranked
    WHY           PRICE  ID     TITLE
    conflicting  $12.00  chews  Chews for Dogs up to «25 lb» («Pack of 30»)
    """)
}

test "a range with a unit at both ends isn't ranked" with scenarios {
  expect_output(
    "rank --top 1 -",
    [
      "dash,Chicken 1kg-2kg (Pack of 2),10.00",
      `to,"Chicken 1kg to 2kg, 2 pack",10.00`,
      `or,"Steaks 4 oz or 8 oz, 2 Count",1.00`,
      "plain,Chicken 1kg,6.00",
      "twin,Chicken 2 x 1kg - 2kg,13.00",
      "twice,Chicken 14 oz - 400g,2.80",
    ],
    """
      By weight
      RANK  BADGE       UNIT PRICE   PRICE  ID     TITLE
         1  best value    $6.00/kg   $6.00  plain  Chicken «1kg»
         2                $6.50/kg  $13.00  twin   Chicken «2 x 1kg» - «2kg»
         3                $7.00/kg   $2.80  twice  Chicken «14 oz» - «400g»

      Not ranked
      WHY           PRICE  ID    TITLE
      conflicting  $10.00  dash  Chicken «1kg»-«2kg» («Pack of 2»)
      conflicting  $10.00  to    Chicken «1kg» to «2kg», «2 pack»
      conflicting   $1.00  or    Steaks «4 oz» or «8 oz», «2 Count»
      """,
  )
}

test "only a range of the pack's own quantity conflicts" with scenarios {
  rows = [
    "between,Chicken between 1kg and 2kg (Pack of 2),1.00",
    "spaced,Chicken 1 kg-2 kg (Pack of 2),1.00",
    "wings,Wings 8ct-16ct (Pack of 2),1.00",
    `squash,"Squash 1L, makes between 4L and 5L",2.00`,
    "cola,Cola Pack of 6 - 330ml,5.94",
    "jerky,Jerky 25g - 36g protein per 100g,2.00",
  ]

  expect_output("rank -", rows, """
    By weight
    RANK  BADGE       UNIT PRICE  PRICE  ID     TITLE
       1  best value   $80.00/kg  $2.00  jerky  Jerky «25g» - 36g protein per 100g

    By volume
    RANK  BADGE       UNIT PRICE  PRICE  ID      TITLE
       1  best value     $2.00/L  $2.00  squash  Squash «1L», makes between 4L and 5L
       2  best value     $3.00/L  $5.94  cola    Cola «Pack of 6» - «330ml»

    Not ranked
    WHY          PRICE  ID       TITLE
    conflicting  $1.00  between  Chicken between «1kg» and «2kg» («Pack of 2»)
    conflicting  $1.00  spaced   Chicken 1 kg-2 kg («Pack of 2»)
    conflicting  $1.00  wings    Wings 8ct-16ct («Pack of 2»)
    """)
}
