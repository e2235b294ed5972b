// Model numbers, size numbers and prices, which aren't quantities.
import server/scenarios
import ../fraction { ratio }
import ./commands { expect_output }
import ./titles {
  Numeral, answer, conflicting, expect_answer, grams, marked, measured, ml, no_quantity, pieces,
}

// Numbers that titles have, which aren't quantities.
table Decoy    | text: Str {
  long_model   | "Model 200-300G"
  spaced_model | "Model XR 200G"
  spaced_mix   | "3 in 1 sachets"
  serving      | "30g per serving"
  numbered     | "No. 5"
  hash         | "#10"
  model        | "Model 200G"
  model_number | "Model No: 3 L"
  code         | "XR-200G"
  vitamin      | "B12"
  capital_x    | "X200"
  brand        | "Heinz 57"
  soda         | "7Up"
  year         | "1664"
  flour        | "Type 00"
  size         | "Size 4"
  percent      | "2%"
  mix          | "3-in-1"
  barcode      | "5000157024671"
  price        | "$5"
  nutrient     | "(20g protein)"
  rate         | "($1.20 per 100g)"
}

test "a model number never changes the quantity" {
  decoy = each(Decoy.all).text
  expect_answer(each("{decoy} Mix 500g", "Mix {decoy} 500g", "Mix 500g {decoy}"), grams(500))
  expect_answer("{decoy} Mix", no_quantity)
}

const model_leads: [Str] = [
  "#", "№", "No", "No.", "Nº", "N°", "Nr.", "Number", "Model", "Type", "Tipo", "Series", "SKU:",
  "Ref.", "Art.", "Item #", "Code", "Stage", "Age", "Omega", "SPF", "Model XR", "Model: XR",
  "Model No. XR", "Model Number: XR", "Model # XR.", "Model (3g fat)",
]

test "no rule reads a number that any marker introduces" {
  lead = each(model_leads)
  for number in ["20", "4-20", "4/20", "4--20", "1-2-20", "XR4/20"] {
    for ending in ["G", " L", " fl oz", " ct", " Filters", " Pack", " x"] {
      model = "{lead} {number}{ending}"
      expect_answer("Acme {model}", no_quantity)
      for title in ["{model} Mix 500g", "Mix {model} 500g", "Mix 500g {model}"] {
        expect_answer(title, grams(500))
        expect marked(title) == title.replace("500g", "«500g»")
      }
    }
  }
}

test "digits that are joined to letters are never read" (number: u16) {
  code = "{each("B", "XR", "XR-", "v2.", "É")}{number}{each("", "G", " L", " ct", " Pack")}"
  expect_answer("Acme {code}", no_quantity)
  expect_answer(each("{code} Mix 500g", "Mix {code} 500g", "Mix 500g {code}"), grams(500))
}

test "a model number isn't a size, even after a dash, a quote or a SKU's letters" {
  expect_answer(each("Acme Model - 200G", "Acme Model: \"200G\"", "Acme SKU AB 200G"), no_quantity)
}

test "a model's number is never read, whatever sets it off from its marker" (number: u16) {
  for marker in ["Model", "Model No.", "Model #", "SKU", "SKU No"] {
    for link in [" ", ": ", " - ", " — ", " = ", " \"", ": “", " '", " ‘", " #"] {
      for letters in ["", "AB "] {
        for ending in ["G", " L", " ct"] {
          title = "Mix {marker}{link}{letters}{number}{ending}, 500g"
          expect "{title}: {marked(title)}" == "{title}: {title.trim_suffix("500g")}«500g»"
        }
      }
    }
  }
}

test "a spaced dash or a bracket ends a model, so the size after it is read" {
  expect_answer(
    each("Model XR - 500g", "Model (500g)", "SKU 12 - 500g", "Omega - 500g"),
    grams(500),
  )
}

test "a marker doesn't reach past its model number, or a longer word" {
  title = each(
    "No Salt 500g",
    "Model Farm 500g",
    "Type A 500g",
    "No. 5 - 500g",
    "Model XR4 500g",
    "Oven 180° 500g",
  )
  expect_answer(title, grams(500))
}

test "numbers in names" {
  expect_answer("No. 4 Coffee Filters, 100 ct", pieces(100))
  expect_answer("7 Grain Bars, Family Size 12 ct", pieces(12))
  expect_answer("Kronenbourg 1664 - 330ml", ml(330))
  expect_answer(each("Oats, Size 60g", "60g Protein Bar"), grams(60))
}

const kinds_of_size: [Str] = [
  "Pack", "Case", "Box", "Travel", "Bite", "Mini", "Small", "Medium", "Large", "Jumbo", "Regular",
  "Standard", "Family", "Party", "King", "Fun", "Snack", "Value", "Full",
]

test "a pack's own size keeps the count after it" (count: Numeral) {
  for kind in kinds_of_size {
    for rest in ["{count} x 33ml", "{count} ct", "{count}-Count", "{count} pack, 1 oz each"] {
      title = "Acme {kind} Size {rest}"
      expect_answer(title, answer(rest))
    }

    expect_answer("Soup {kind} Size 10 3/4 oz", measured(ratio(43, 4), :ounce))
  }
}

test "a mixed number after \"Size\" isn't a size number" {
  expect_answer("Soup, Can Size 10 3/4 oz", measured(ratio(43, 4), :ounce))
}

test "a diaper's size number isn't a count, even after \"Pack\"" {
  title = each("Jumbo Pack Size 4 x 44 Nappies", "Large Size 4 Diapers, 44 ct", "Size 4 Pack 44 ct")
  expect_answer(title, pieces(44))
}

test "a price's sign doesn't take the number after the price" {
  expect_answer("Ham 1,20 € 200g", grams(200))
  expect_answer("Cola 2$ 6 x 330ml", ml(1980))
  expect_answer("Chicken 5€ 1-2kg", conflicting)
}

test "a price never changes a quantity, wherever its sign is" (number: Numeral) {
  sign = each("$", "£", "€")
  for price in ["{sign}{number}", "{sign} {number}", "{number}{sign}", "{number},50 {sign}"] {
    for pack in ["200g", "6 x 330ml", "12 ct", "1-2kg", "2-3 x 500g", "5kg 500g"] {
      for title in ["Mix {price} {pack}", "Mix {pack} {price}", "No. 5 {price} {pack}"] {
        expect_answer(title, answer(pack))
      }
    }
  }
}

test "a price for 100 g or 100 ml never changes a reading" (number: Numeral) {
  sign = each("$", "£", "€")
  rate = each("100g", "100 ml", "100 Grams", "100ML")
  for price in [
    "{sign}{number}.20",
    "{sign} {number}",
    "{number},50 {sign}",
    "{number}¢",
    "{number}p",
  ] {
    for pack in ["Ham", "200g", "6 x 330ml", "12 ct", "1-2kg", "5kg 500g"] {
      for wording in ["PACK ({price}/{rate})", "PACK {price}/{rate}", "{price}/{rate} PACK"] {
        title = wording.replace("PACK", pack)
        expect marked(title) == wording.replace("PACK", marked(pack))
        expect_answer(title, answer(pack))
      }
    }
  }
}

test "any other amount after a slash is the pack's" {
  expect_answer(each("Nuts $2 / 100g", "Nuts $2/ 100g", "Nuts/100g", "Nuts $2/0.1kg"), grams(100))
  expect_answer("Nuts $2/250g", grams(250))
  expect_answer("Oil $2/100cl", ml(1000))
  expect_answer("Wipes $2/100 ct", pieces(100))
}

test "a unit price in a title isn't its quantity" with scenarios {
  rows = [
    "ham,Ham 200g ($1.20/100g),2.40",
    "loose,Ham $1.20/100g,2.40",
    `oil,"Olive Oil 500ml, $1.50/100ml",7.50`,
    "nuts,Nuts $2/250g,2.00",
  ]

  expect_output("rank -", rows, """
    By weight
    RANK  BADGE       UNIT PRICE  PRICE  ID    TITLE
       1  best value    $8.00/kg  $2.00  nuts  Nuts $2/«250g»
       2  best value   $12.00/kg  $2.40  ham   Ham «200g» ($1.20/100g)

    By volume
    RANK  BADGE       UNIT PRICE  PRICE  ID   TITLE
       1  best value    $15.00/L  $7.50  oil  Olive Oil «500ml», $1.50/100ml

    Not ranked
    WHY          PRICE  ID     TITLE
    no quantity  $2.40  loose  Ham $1.20/100g
    """)
}
