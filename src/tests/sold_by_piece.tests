// The products whose weights and volumes are only capacities.
import server/scenarios
import ../reading { read_title }
import ../wording { words_of }
import ./commands { expect_output }
import ./titles { answer, conflicting, expect_answer, marked, ml, no_quantity, pieces }

const piece_names: [Str] = [
  "trash bags", "garbage bags", "bin bags", "bin liners", "freezer bags", "storage bags",
  "sandwich bags", "paper cups", "plastic cups", "diapers", "nappies",
]

test "a name is found anywhere, in either case" {
  name = each(piece_names)
  written = each("{name}", name.upper_ascii(), name.replace(" ", " \u{a0}"))
  expect words_of(
    each(
      "{written}",
      "Eco-{written}!",
      "50L ({written})",
      "Acme {written}-50L",
      "Model {written} 5",
    )
  ).is_sold_by_piece
}

test "a name is only found as whole words" {
  expect not words_of(
    each("", "Cabin Bags", "Paper Cupsets", "Trash Bag", "Diaper Cream", "Diapers2", "Paper, Cups")
  ).is_sold_by_piece
}

// Each phrase comes with the words that are left when its weights and volumes are taken out.
const capacities: [(Str, Str)] = [
  ("13 Gallon", ""),
  ("13-Gallon", ""),
  ("50L", ""),
  ("16 fl. oz", ""),
  ("½ pint", ""),
  ("5 lb 8 oz", ""),
  ("9-14kg", ""),
  ("9kg-14kg", ""),
  ("9 - 14 kg", ""),
  ("22 to 37 lbs", ""),
  ("30/50L", ""),
  ("35+ lbs", ""),
  ("50L 20kg", ""),
  ("up to 37 lbs", "up to"),
  ("35 lbs and up", "and up"),
  ("13 gal (30 L)", "()"),
  ("30L + 50L", "+"),
  ("total 50L", "total"),
  ("50L each", "each"),
  ("240g drained", "drained"),
  ("50L free", ""),
]

const wordings: [Str] = [
  "NAME SIZE",
  "NAME SIZE, 40 Pack",
  "NAME SIZE 40 ct",
  "SIZE NAME (Pack of 40)",
  "NAME 40 Count SIZE",
  "NAME Pack of 40 - SIZE",
  "40 NAME, SIZE",
  "40 x SIZE NAME",
  "NAME SIZE x 40",
  "NAME SIZE X40",
  "2 x SIZE NAME, 40 ct",
  "40 x SIZE NAME (Pack of 2)",
  "NAME 40 ct (Pack of 2) SIZE",
  "NAME 40 ct, SIZE, 50 ct",
  "NAME 40 ct (SIZE) + 25% free",
  "NAME SIZE, 40 ct + 10 free",
  "Size 4 NAME (SIZE)",
]

test "a capacity never changes the count, and is never highlighted" {
  wording = each(wordings).replace("NAME", each(piece_names))
  (before, some(after)) = wording.cut_text("SIZE") else panic("each wording has a size")
  for (capacity, rest) in capacities {
    title = "{before}{capacity}{after}"
    expect_answer(title, answer("{before}{rest}{after}"))
    for span in read_title(title).spans {
      expect span.end <= before.size or before.size + capacity.size <= span.start
    }
  }
}

test "counts of products that are sold by the piece" {
  title = each(
    "40 x 13 Gallon Trash Bags",
    "Bin Liners 50L x 40",
    "Bin Liners 50Lx40",
    "Bin Liners 40 x 50L",
    "Bin Liners 40 x 30/50L",
    "Bin Liners 2 x 20 x 50L",
    "Bin Liners 20 x 50L (Pack of 2)",
    "Bin Liners 30 x 50L + 10 x 50L free",
    "50L 40 x Bin Liners",
    "40 Bin Liners-50L",
    "40 Paper Cups x 8-oz",
    "40 Pack of 8-13 Gallon Trash Bags",
    "Trash Bags Size 13 Gallon 40 Count",
    "2 rolls of 20 Bin Bags",
    "2 x 20 Nappies",
    "20 Nappies x 2",
    "36 Nappies + 4 Nappies free",
    "Nappies Size 4 9-14kg x 40",
    "Size 4 - 40 Nappies",
    "Nappies Pack of 40 +16kg",
    "Family Size 40 Freezer Bags",
  )

  expect_answer(title, pieces(40))
}

test "a model or size number doesn't count the name after it" {
  number = each(
    "Model 200",
    "No. 5",
    "#10",
    "XR-200",
    "Size 4",
    "Size: 4",
    "Size 4+",
    "Size 4-5",
    "Size 4/5",
    "Sizes 4 to 5",
    "Acme 4 9-14kg",
  )
  name = each("Nappies", "Diapers", "Bin Liners")
  expect_answer("{number} {name}", no_quantity)
  expect_answer("{number} {name}, 40 ct", pieces(40))
}

test "counts that disagree still conflict" {
  expect_answer(
    each("44 Nappies, 40 ct", "Bin Liners 20 x 50L, 30 Pack", "40-44 Nappies"),
    conflicting,
  )
}

test "a capacity's count is marked without it" {
  expect marked("Bin Liners 20 x 50L") == "Bin Liners «20 x» 50L"
}

test "a capacity is a quantity in any other title" { expect_answer("Kitchen Bin 50L", ml(50_000)) }

test "bags, cups and diapers are ranked by the piece" with scenarios {
  rows = [
    `bags,"Trash Bags 13 Gallon, 40 Pack",8.00`,
    "freezer,FREEZER BAGS 1 Gallon (Pack of 30),4.50",
    `cups,"Plastic Cups 16 fl oz, 50 Count",5.00`,
    `diapers,"Diapers Size 6 35 lbs and up, 96 Count",24.00`,
    "juice,Orange Juice 1L,2.75",
  ]

  expect_output("rank -", rows, """
    By volume
    RANK  BADGE       UNIT PRICE  PRICE  ID     TITLE
       1  best value     $2.75/L  $2.75  juice  Orange Juice «1L»

    By pieces
    RANK  BADGE       UNIT PRICE   PRICE  ID       TITLE
       1  best value  $0.10 each   $5.00  cups     Plastic Cups 16 fl oz, «50 Count»
       2  best value  $0.15 each   $4.50  freezer  FREEZER BAGS 1 Gallon («Pack of 30»)
       3  best value  $0.20 each   $8.00  bags     Trash Bags 13 Gallon, «40 Pack»
       4              $0.25 each  $24.00  diapers  Diapers Size 6 35 lbs and up, «96 Count»
    """)
}

test "a product that's sold by the piece needs one count" with scenarios {
  rows = [
    `a,"Baby Dry Size 4 (9-14kg), 44 Nappies",11.00`,
    `b,"20 Bin Liners, 50L",5.00`,
    "c,Garbage Bags 30 Gallon,6.00",
    `d,"Storage Bags 1 Quart, 40 ct (50 ct)",3.00`,
    `e,"Size 4 Diapers, up to 37 lbs",9.00`,
  ]

  expect_output("rank -", rows, """
    By pieces
    RANK  BADGE       UNIT PRICE   PRICE  ID  TITLE
       1  best value  $0.25 each  $11.00  a   Baby Dry Size 4 (9-14kg), «44 Nappies»
       1  best value  $0.25 each   $5.00  b   «20 Bin Liners», 50L

    Not ranked
    WHY          PRICE  ID  TITLE
    no quantity  $6.00  c   Garbage Bags 30 Gallon
    conflicting  $3.00  d   Storage Bags 1 Quart, «40 ct» («50 ct»)
    no quantity  $9.00  e   Size 4 Diapers, up to 37 lbs
    """)
}

test "trash bags leave the row by volume" with scenarios {
  rows = [`bags,"Trash Bags 13 Gallon, 40 Pack",8.00`, "juice,Orange Juice 1L,2.75"]

  expect_output("changes --top 1 -", rows, """
    Best value by volume: 1 in, 1 out, 0 kept
    gains  juice  was  #2     $2.75/L  Orange Juice «1L»
                  now  #1     $2.75/L  Orange Juice «1L»
    loses  bags   was  #1     $0.16/L  Trash Bags «13 Gallon», 40 Pack
                  now  #1  $0.20 each  Trash Bags 13 Gallon, «40 Pack»

    Best value by pieces: 1 in, 0 out, 0 kept
    gains  bags  was  #1     $0.16/L  Trash Bags «13 Gallon», 40 Pack
                 now  #1  $0.20 each  Trash Bags 13 Gallon, «40 Pack»
    """)
}
