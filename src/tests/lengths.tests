// Lengths, strengths and numbers of uses, which aren't counts.
import server/scenarios
import ./commands { expect_output }
import ./titles { Numeral, answer, expect_answer, grams, ml, no_quantity, pieces }

test "a length or a number of washes isn't a multiplier" {
  expect_answer("Trash Bags 40 Count, 24 inches x 27 inches", pieces(40))
  expect_answer("Detergent 1.5L x 40 washes", ml(1500))
  expect_answer("Coffee 500g x 60 servings", grams(500))
  expect_answer("Foil 30cm x 10 metres", no_quantity)
}

// What may follow a number that isn't one of items, with bars between the choices.
const other_measures: [Str] = [
  "mm| millimeters| millimetres|cm| centimeters| centimetres|m| mtr| mtrs| meter| meters| metre",
  " metres| in| ins| inch|-inch| inches| ft| feet| yd| yds| yards| sq ft| square feet",
  "\"|''|”|\u{2033}|'|’|′|W|H|D",
  " mil| micron| microns| ply|-ply|%|mg| mcg| IU| kcal| calories| servings| washes| loads",
  " foot|-foot| yard| millimeter| millimetre| centimeter| centimetre| uses",
]

test "a number that measures something else never changes a quantity" (number: Numeral) {
  measures = other_measures.join("|")
  for measure in measures.split('|') {
    for pack in ["Foil", "Soap 1.5L", "Coffee 2 x 500g", "Towels 6 rolls", "Trash Bags 40 Count"] {
      for lead in [" x ", ", 24{measure} x ", ", Pack of ", ", Box of "] {
        title = "{pack}{lead}{number}{measure}"
        expect_answer(title, answer(pack))
      }
    }
  }
}

test "a count stays one before words that only resemble a measure" {
  rest = each("'s", " 'Classic'", " w/ straws", " Square Bottles", " Foot Soaks", " - M Range")
  expect_answer(each("Soap 330ml x 6{rest}", "Soap 330ml, Pack of 6{rest}"), ml(1980))
}

test "the quote that closes a count isn't a length" {
  (open, close) = each(("“", "”"), ("‘", "’"), ("'", "'"), ("\"", "\""))
  expect_answer("Soap 330ml {open}{each("", "Family ")}Pack of 6{close}", ml(1980))
  expect_answer("{open}Acme{close} Trash Bags 40 ct, 24{close} x 27{close}", pieces(40))
}

// Each fraction comes with its decimal places.
const length_fractions: [(Str, Str)] = [
  ("1/2", "5"),
  ("¾", "75"),
  ("3\u{2044}8", "375"),
  ("3/16", "1875"),
  ("15/16", "9375"),
  ("2/10", "2"),
]

const length_wordings: [Str] = [
  "Bags 28 ct, @UNIT x @UNIT",
  "Bags @UNIT x @UNIT 28 ct",
  "Bags 28 ct, 12UNIT x @",
  "Bags 28 ct, 12UNIT x @ x 3UNIT",
  "@ x @ x @UNIT Bags, 28 ct",
  "@UNIT x 12 Candles",
  "Tape 6 rolls x @UNIT",
  "Tape 6 rolls of @UNIT",
  "Nails 1 lb, Box of @UNIT",
  "Nails 1 lb x @-@UNIT",
  "Nails 1 lb x @ by 2UNIT",
  "Nails 1 lb x @ or 2UNIT",
  "Nails @UNIT 1 lb (Pack of 2)",
  "Trash Bags 13 Gallon x @UNIT, 40 ct",
]

test "writing a length as a fraction never changes a reading" (number: Numeral) {
  for unit in [" in", " in.", "\"", "-inch", "cm", " foot"] {
    for wording in length_wordings.map(wording => wording.replace("UNIT", unit)) {
      for (part, places) in length_fractions {
        expect_answer(wording.replace("@", part), answer(wording.replace("@", "0.{places}")))
        expected = answer(wording.replace("@", "{number}.{places}"))
        for link in [" ", "-", " and "] {
          expect_answer(wording.replace("@", "{number}{link}{part}"), expected)
        }
      }
    }
  }
}

test "a count stays one beside a fraction that it isn't part of" {
  title = each(
    "Candles 20cm x 12",
    "Candles 10 1/2 in x 12",
    "Bolts, Pack of 12, 1/2 in",
    "Bolts, Pack of 12 - 3/16 in",
    "Bolts, Pack of 12 1 3/16 in",
    "Bolts, Pack of 12 0.5 in",
    "Wraps, Pack of 12/8 in",
    "Wraps, Pack of 12/14.5 in",
    "Wraps, Pack of twelve 1/2 in, 1g fat",
    "Pans, Pack of 12 1/2 Size",
  )

  expect_answer(title, pieces(12))
}

test "\"Foot\" is a length's after a side, and a name's after \"Pack of\"" {
  expect_answer("Foil 2 rolls, 12 in x 25 Foot {each("Roll", "Long", "Each")}", pieces(2))
  expect_answer("Pack of 6 Foot Long Franks", pieces(6))
}

test "a length isn't a count after a capital X, or with a rare fraction" {
  expect_answer("Oil 1L X10 1/2 in", ml(1000))
  expect_answer("Bags 28 ct, 10 in x 10⅕ in", pieces(28))
}

test "a length or a number of uses isn't a count, however it's written" with scenarios {
  expect_output(
    "rows --top 20 -",
    [
      `fraction,"Freezer Bags, 28 ct, 10 1/2 in x 10 3/4 in",8.40`,
      `decimal,"Freezer Bags, 28 ct, 10.5 in x 10.75 in",4.20`,
      "last,Bags 10 1/2 in x 10 3/4 in 28 ct,8.40",
      `trash,"Trash Bags 40 Count, 24"" x 27 3/8""",8.00`,
      `foil,"Foil 2 rolls, 12 in x 25 foot",5.00`,
      "candles,Candles 20cm x 12,6.00",
      "soap,Detergent 1L x 40 uses,7.00",
    ],
    """
      category,measure,rank,id,price,unit_price
      ,volume,1,soap,$7.00,$7.00/L
      ,pieces,1,decimal,$4.20,$0.15 each
      ,pieces,2,trash,$8.00,$0.20 each
      ,pieces,3,fraction,$8.40,$0.30 each
      ,pieces,3,last,$8.40,$0.30 each
      ,pieces,5,candles,$6.00,$0.50 each
      ,pieces,6,foil,$5.00,$2.50 each
      """,
  )
}
