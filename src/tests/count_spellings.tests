// Counts in words, in dozens, with a dash, and after "Pack of".
import server/scenarios
import ../fraction { ratio }
import ./commands { expect_output }
import ./titles {
  Numeral, answer, conflicting, expect_answer, grams, marked, measured, ml, no_quantity, pieces,
  unclear,
}

const counted_wordings: [Str] = [
  "Cola @ pack 330ml",
  "@-Pack Cola 330ml",
  "Bagels (@ PACK)",
  "Sausages @ pack 454g",
  "Beans 400g (Pack of @)",
  "CASE OF @ Cola 330ml",
  "Cola 2 x @ pack, 330ml",
  "Cola @ pack + 2 free, 330ml",
  "Cola @ pack, 6 x 330ml",
  "Cola @ pack 330ml (Case of @)",
  "Cola 4-@ pack 330ml",
  "Cola 330ml-@ pack",
  "Cola-@ pack 330ml",
  "Cola—@ pack 330ml",
  "Cola Pack of @ x 330ml",
  "Cola Pack of @-330ml",
  "Cola Pack of @-7.5 fl oz cans",
  "Cola Case of @ Liter Bottles",
  "Heinz 57 Pack of @ 330ml",
  "Soap 330ml “Pack of @”",
  "Pack of @ rolls",
  "Pack of @ or 20",
  "Model @ Pack 330ml",
  "Soda 0g Sugar @ pack 330ml",
  "Soda 0g Sugar @ (1g fat) pack 330ml",
  "Soda 330ml, Pack of 1g fat each @",
  "@ pack of 4g Sugar",
  "Trash Bags 13 Gallon @ Pack",
  "Syrup 1L makes @ pack 330ml",
  "Water @ pack 5L",
]

test "a count in words is read just as its digits are" {
  wording = each(counted_wordings)
  for at, word in "Two Three Four Five Six Seven Eight Nine Ten Eleven Twelve".words().list() {
    expected = answer(wording.replace("@", "{at + 2}"))
    for written in ["{word}", word.lower_ascii(), word.upper_ascii()] {
      title = wording.replace("@", written)
      expect_answer(title, expected)
    }
  }
}

test "any other word for a number isn't a count" {
  words = each(
    "Five Spice",
    "One Pack",
    "Six Packs",
    "Six Cans",
    "Six pk",
    "Box of Six",
    "Seven - Pack",
    "Twenty-Four Pack",
    "Twenty Four Pack",
    "Pack of Two Hundred",
    "Pack of Six2",
  )

  expect marked("Sauce 330ml {words}") == "Sauce «330ml» {words}"
}

test "a count in words is marked apart from a size that's joined to it" {
  expect marked("Café Pack of Six-2L bottles") == "Café «Pack of Six»-«2L bottles»"
}

test "a triple pack has three" { expect_answer("Juice Triple Pack 200ml", ml(600)) }

test "a number of dozens is read, however it's written" {
  for at, word in "One Two Three Four Five Six Seven Eight Nine Ten Eleven Twelve".words().list() {
    number = at + 1
    for dozens in ["{word} ", "{word}-", "{number} ", "{number}-", "{number} x ", "{number} x 1 "] {
      for title in ["Eggs {dozens}Dozen", "{dozens}Dozen Eggs"] {
        // A leading count that repeats the pack's own doesn't multiply it.
        expected = if title == "12 x Dozen Eggs" { 12 } else { 12 * number }
        expect_answer(title, pieces(u64(expected)))
      }
    }
  }
}

test "a multiplier counts dozens, but a name's number doesn't" {
  expect_answer(each("Heinz 57 - Dozen", "No. 5 Dozen", "2 x Half Dozen"), pieces(12))
  expect_answer("2 x Dozen Eggs 600g", grams(1200))
}

test "a word before \"Dozen\" counts dozens" {
  expect_answer("Eggs, Pack of Two{each(" ", "-")}Dozen", pieces(24))
}

test "\"Pack of 2 Dozen\" is a 2 beside a 12" { expect_answer("Eggs Pack of 2 Dozen", conflicting) }

test "a dash between a count and the size of its containers is read as x" (count: Numeral) {
  size = each("2L", "{count} fl. oz.", "1.5-Ounce", ".5 L", "1 lb 4 oz", "1/2 pint")
  if count < 10 and size == "1/2 pint" { return }  // "9-1/2" is a mixed number.
  for wording in [
    "Cola PACK cans",
    "PACK Bottles (Pack of 2)",
    "Cola 2 x PACK cartons",
    "Cola Case Size PACK tins",
    "Cola {count} pack, PACK jars + 1 free",
    "Cola 5€ PACK pouches",
    "Cola 1-PACK tubs",
    "Paper Cups PACK packs",
    "Syrup 1L, 9g sugar makes PACK pots",
    "Chips PACK bags",
    "Chips PACK Bags x 2",
    "Freezer Bags, PACK bags",
  ] {
    title = wording.replace("PACK", "{count}-{size}")
    with_times = wording.replace("PACK", "{count} × {size}")
    expect marked(title) == marked(with_times).replace(" ×» ", "-»").replace(" × ", "-")
    expect_answer(title, answer(with_times))
  }
}

test "bags are containers after a count's dash, and nowhere else" {
  expect_answer("Chips 24-1 oz bags", answer("Chips 24 oz"))
  expect_answer(
    each("Chips 24-1 oz bag", "Chips 1 oz bags, 24 ct", "Tea 24 bags 1 oz"),
    answer("Chips 1 oz"),
  )
  expect_answer("Chips 6-12 oz bags", conflicting)
  expect_answer("Chips Pack of 24-1 oz bags", unclear)
}

test "any other dash before a size keeps its meaning" {
  expect_answer(
    each(
      "Cola 1000-2L bottles",
      "Cola 6-2L",
      "Cola 6-2L bottle",
      "Cola 6-2L Glass Bottles",
      "Cola 6 - 2L bottles",
      "Cola 6- 2L bottles",
      "Cola 6.5-2L bottles",
      "Cola $6-2L bottles",
    ),
    ml(2000),
  )
  expect_answer(each("Cola No. 6-2L bottles", "Cola XR6-2L bottles"), no_quantity)
  expect_answer(each("Cola 6-12 fl oz cans", "Cola 24-12-16 fl oz cans"), conflicting)
  expect_answer("Soup 10-3/4 oz cans", answer("Soup 10.75 oz"))
  expect_answer("Soup 24-10-3/4 oz cans", answer("Soup 24 x 10.75 oz"))
}

test "the count of \"Pack of\" is read once, before a dash and a size" {
  kind = each("Pack", "Case", "Set", "Box", "Bag", "Tray")
  title = "Cola {kind} of 24-12 fl oz cans"
  expect_answer(title, answer("Cola 24 x 12 fl oz cans"))
  expect marked(title) == "Cola «{kind} of 24»-«12 fl oz cans»"
}

test "the count of \"Pack of\" doesn't start a mixed number" {
  expect_answer("Raisins, Pack of 12 1/2 oz", unclear)
}

test "a number that could start a size or a length is a count, except after a bag or a tray" {
  for holder in ["Pack", "Case", "Set", "Box"] {
    expect_answer("Figs, {holder} of 10 1/2 oz", unclear)
    expect_answer("{holder} of 6 Foot Long Franks", pieces(6))
  }

  for holder in ["Bag", "Tray"] {
    expect_answer("Figs, {holder} of 10 1/2 oz", measured(ratio(21, 2), :ounce))
    expect_answer("{holder} of 6 Foot Long Franks", no_quantity)
  }
}

test "a count in words is a count" with scenarios {
  rows = [
    "a,Cola six pack 330ml,3.96",
    "b,Cola 6 pack 330ml,3.96",
    "c,Cola Twelve-Pack 330ml,7.92",
    "d,Beans 400g (Pack of Four),4.00",
    "e,Bagels SIX PACK,3.00",
    "f,Sausages eight pack 454g,3.50",
  ]

  expect_output("rank -", rows, """
    By weight
    RANK  BADGE       UNIT PRICE  PRICE  ID  TITLE
       1  best value    $2.50/kg  $4.00  d   Beans «400g» («Pack of Four»)

    By volume
    RANK  BADGE       UNIT PRICE  PRICE  ID  TITLE
       1  best value     $2.00/L  $3.96  a   Cola «six pack 330ml»
       1  best value     $2.00/L  $3.96  b   Cola «6 pack 330ml»
       1  best value     $2.00/L  $7.92  c   Cola «Twelve-Pack 330ml»

    By pieces
    RANK  BADGE       UNIT PRICE  PRICE  ID  TITLE
       1  best value  $0.50 each  $3.00  e   Bagels «SIX PACK»

    Not ranked
    WHY           PRICE  ID  TITLE
    unclear pack  $3.50  f   Sausages «eight pack 454g»
    """)
}

test "a count that's joined to a size by a dash multiplies it" with scenarios {
  rows = [
    "dash,Cola 24-12 fl oz cans,12.00",
    "times,Cola 24 x 12 fl oz cans,12.00",
    "half,Cola 12-12 fl oz cans,6.00",
    "water,Water 24-16.9 fl oz bottles,4.00",
    "range,Cola 6-12 fl oz cans,3.00",
    "beer,Kronenbourg 1664-330ml bottles,1.65",
    "sauce,Heinz 57-10 oz,3.00",
  ]

  expect_output("rank -", rows, """
    By weight
    RANK  BADGE       UNIT PRICE  PRICE  ID     TITLE
       1  best value   $10.58/kg  $3.00  sauce  Heinz 57-«10 oz»

    By volume
    RANK  BADGE       UNIT PRICE   PRICE  ID     TITLE
       1  best value     $0.33/L   $4.00  water  Water «24-16.9 fl oz bottles»
       2  best value     $1.41/L  $12.00  dash   Cola «24-12 fl oz cans»
       2  best value     $1.41/L  $12.00  times  Cola «24 x 12 fl oz cans»
       2  best value     $1.41/L   $6.00  half   Cola «12-12 fl oz cans»
       5                 $5.00/L   $1.65  beer   Kronenbourg 1664-«330ml bottles»

    Not ranked
    WHY          PRICE  ID     TITLE
    conflicting  $3.00  range  Cola «6-12 fl oz» cans
    """)
}
