// Counts, and which sizes and other counts they multiply.
import server/scenarios
import ../fraction { whole }
import ../pack_contents { Outcome }
import ./commands { expect_output }
import ./titles { Boxes, conflicting, expect_answer, grams, holding, marked, ml, pieces, unclear }

test "pieces" {
  expect_answer(
    each("Eggs 12ct", "12-Count Eggs", "12 Large Free-Range Eggs", "Eggs, a dozen"),
    pieces(12),
  )
  expect_answer(each("Half a Dozen Eggs", "Eggs 1/2 dozen"), pieces(6))
  expect_answer("Vitamin C 500mg 60 tablets", pieces(60))
}

test "a weight beside a number of pieces is that of them all" {
  expect_answer("80 Tea Bags 250g", grams(250))
}

test "each way to write a multipack" {
  title = each(
    "Cola 6 x 330ml",
    "Cola 6X33CL",
    "Cola 330mlx6",
    "Cola 2 × 3 × 330 ml",
    "6 x Cola 330ml",
    "Cola 330ml Zero x6",
    "Cola 6-Pack 330ml",
    "Cola 330ml 6pk",
    "Cola 330ml (Pack of 6)",
    "Case of 6 Cola 330ml",
    "6 cans of 330ml",
    "Cola 6 pack, 6 x 330ml",
    "Cola 6 x 330ml (Pack of 6)",
    "Cola 3 x 330ml (Pack of 2)",
    "2 x (3 x 330ml)",
    "Cola 6 x 330ml (1.98 L)",
    "Cola 6 x 330ml total 1.98 L",
    "Cola 6 pack, 1.98 L total",
    "Pack of 6 x 330ml",
    "Kronenbourg 1664 Bottles 6 x 330ml",
    "Heinz 57 Pack of 6 330ml",
    "Cola 2 x 3 cans, 330ml",
  )

  expect_answer(title, ml(1980))
}

test "a weight is multiplied only where the title says so" {
  title = each(
    "12 bars x 60g",
    "12 Bars, 60g each",
    "12 ct, 60g per bar",
    "12 Bars 720g",
    "Bars 12 pack 60g (720g)",
    "Tuna 60g cans, 12 pack",
    "Tuna 60g (Pack of 12)",
    "Tea 720g, pack of 240 tea bags",
    "Twin Pack, 360g each",
    "12 x Large Eggs 720g",
    "12 x Eggs Class A 720g",
    "6 Bars 360g (Pack of 2)",
    "1 pack 720g",
  )

  expect_answer(title, grams(720))
}

test "a multipack isn't read as one of its items" {
  expect_answer("Cola Case Size 24 x 330ml", ml(7920))
  expect_answer("Sugar 1000 sachets x 2.5g", grams(2500))
  expect_answer("Eggs, Two Dozen", pieces(24))
}

type Sachets = u64 where 2 <= it <= 9999

test "any number of pieces multiplies the size of each" (count: Sachets) {
  for link in ["sachets x", "sticks of", "ct x", "tea bags x"] {
    expect_answer("Acme {count} {link} 3g", grams(3 * count))
  }
}

test "multipacks of pieces" {
  expect_answer(
    each(
      "4 x 80 wipes",
      "80 Wipes x 4",
      "4 packs of 80 wipes",
      "80 ct (Pack of 4)",
      "320 ct (Pack of 1)",
      "Box of 320",
      "4 packs of 80",
    ),
    pieces(320),
  )
}

test "an x that isn't a multipack" {
  expect_answer(each("2x Concentrated Squash 1L", "Squash 2x Strength 1L"), ml(1000))
  expect_answer(
    each("30 x 40 cm, 20 bags", "30cm x 40cm, 20 bags", "Liners 30 x 40, 20 bags"),
    pieces(20),
  )
}

test "a size after an x isn't a count, even with a hyphen before its unit" {
  expect_answer("Cola 6 cans, Zero x 500-ml", ml(3000))
}

test "a size that may be the item's or the pack's is unclear" {
  expect_answer(
    each(
      "Sausages 8 pack 454g",
      "Pack of 8 Sausages 454g",
      "Eggs x12 600g",
      "Ice Pops 18 ct 900ml",
      "6 bars, total 360g (pack of 2)",
    ),
    unclear,
  )
}

test "a multipack that doesn't add up conflicts" {
  expect_answer(
    each("6 x 330ml (2.5 L)", "8 pack 6 x 330ml", "12 bars 60g (700g)", "6 x 330ml, 330ml total"),
    conflicting,
  )
}

test "a multipack's size and count are marked, and its model number isn't" {
  expect marked("No. 7 Cola 330ml (Pack of 6)") == "No. 7 Cola «330ml» («Pack of 6»)"
}

fn times(pack: Outcome, number: u64) -> Outcome {
  :holds(contents) = pack else panic("only a quantity is multiplied")
  holding(contents.amount.times(whole(number)), contents.measure)
}

test "\"Pack of\" multiplies a multipack unless it repeats its first number or its count" (
  first: Boxes,
  second: Boxes,
  other: Boxes,
) {
  all = first * second
  for (pack, alone) in [
    ("Wipes {first} x {second} wipes", pieces(all)),
    ("Tea {first} Boxes of {second} Tea Bags", pieces(all)),
    ("Gum {first} packs of {second}", pieces(all)),
    ("Bin Liners {first} x {second} x 50L", pieces(all)),
    ("Beer {first} x {second} x 20ml", ml(20 * all)),
    ("Beer {first} x 20ml x {second}", ml(20 * all)),
    ("Beer {first} x {second} cans, 20ml", ml(20 * all)),
    ("Nuts {first} packs of {second} x 20g", grams(20 * all)),
  ] {
    for words in ["Pack of", "Case of"] {
      for number in [first, second, all, other] {
        expected = if number == first or number == all { alone } else { times(alone, number) }
        expect_answer("{pack} ({words} {number})", expected)
      }

      expect_answer("{words} {first}, {pack}", alone)
      expect_answer("{pack} ({words} {first}) + 100% free", times(alone, 2))
    }
  }
}

test "a repeated first number still fits a total, and can still be multiplied" {
  expect_answer("3 x 56 wipes (Pack of 3), 168 Count Total", pieces(168))
  expect_answer("{each("2 x Acme", "Acme")} 3 x 56 wipes (Pack of 3), x 2", pieces(336))
}

test "a leading count isn't a multipack that \"Pack of\" could repeat" {
  expect_answer("2 x Soap + 1 free (Pack of 2)", conflicting)
}

test "a repeated first number doesn't make containers clear" {
  expect_answer("Bars 3 x 8 ct, 6.7 oz Boxes (Pack of 3)", unclear)
}

test "a count that repeats a multipack's first number multiplies nothing" with scenarios {
  expect_output(
    "rows --top 20 -",
    [
      "repeat,Baby Wipes 3 x 56 wipes (Pack of 3),9.00",
      "plain,Baby Wipes 3 x 56 wipes,6.00",
      "double,Baby Wipes 3 x 56 wipes (Pack of 2),12.00",
      "tea,Tea 6 Boxes of 20 Tea Bags (Pack of 6),18.00",
      "four,Beer 4 x 6 x 330ml (Case of 4),23.76",
      "all,Beer 4 x 6 x 330ml (Case of 24),23.76",
    ],
    """
      category,measure,rank,id,price,unit_price
      ,volume,1,four,$23.76,$3.00/L
      ,volume,1,all,$23.76,$3.00/L
      ,pieces,1,plain,$6.00,3.6¢ each
      ,pieces,1,double,$12.00,3.6¢ each
      ,pieces,3,repeat,$9.00,5.4¢ each
      ,pieces,4,tea,$18.00,$0.15 each
      """,
  )
}
