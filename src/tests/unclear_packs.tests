// Titles that may be meant in two ways, and the conflicts that they mustn't hide.
import server/scenarios
import ./commands { expect_output, pack_size_header }
import ./titles { Boxes, answer, conflicting, expect_answer, grams, is_exactly, ml, unclear }

test "an X24 may be a count or a model" { expect_answer("COLA 330ML X24", unclear) }

test "a conflict stays one, whatever is unclear after it" {
  rest = each("+ 1 free", "+ 5% free + 5% free", "X24")
  expect_answer("Oil 250ml + Vinegar 250ml {rest}", conflicting)
}

// What else a title may say, beside its size.
const other_phrases: [Str] = [
  "330ml", "11.2 fl oz", "500ml", "500g", "1.98L", "7.92L", "6 ct", "8 pack", "24 cans",
  "100g free", "9L free",
]

type FewPicks = List<u8> where it.size <= 3

fn phrases_of(picks: [u8]) -> Text {
  picks.map(pick => other_phrases[Int(pick) % other_phrases.size]).join(", ")
}

test "a title that conflicts without its unclear bonus conflicts with it" (picks: FewPicks) {
  for (pack, bonus) in [
    ("330ml", "+ 99 free"),
    ("2 x 330ml", "+ 40 bags free"),
    ("330ml + 5% free", "+ 5% free"),
    ("6 pack 330ml", "+ 70ml free"),
    ("330ml (Pack of 6)", "+ 70ml free"),
    ("500g (Pack of 6)", "+ 70g free"),
  ] {
    expect_answer("Cola {pack} {bonus}", unclear)
    for name in ["Cola", "2 x Cola"] {
      title = "{name} {phrases_of(picks)}, {pack}"
      if answer(title) != conflicting { continue }

      // Where "Pack of 6" only repeats the pieces that share a weight, the bonus is clear.
      is_clear = title.contains("6 ct")
        and title.count("500g") == 1
        and is_exactly(answer(title.trim_prefix("2 x ")), grams(500))
      expect_answer("{title} {bonus}", if is_clear { grams(1140) } else { conflicting })
    }
  }
}

test "an X24 conflicts exactly when it would both as a model and as a count" (
  before: FewPicks,
  after: FewPicks,
) {
  for bonus in ["", " + 1 free"] {
    title = "COLA {phrases_of(before)}, 330ML X24{bonus}, {phrases_of(after)}"
    always = ["", "x 24"].all(meaning => answer(title.replace("X24", meaning)) == conflicting)
    expect_answer(title, if always { conflicting } else { unclear })
  }
}

test "a bonus that's clear still counts when an unclear title's sizes are compared" {
  title = each("600g (500g + 100g free) + 1 free", "8 pack 600g (500g + 100g free)")
  expect_answer("Sausages {title}", unclear)
}

const plural_containers = "Bottles Boxes Cans Cartons Jars Packs Pots Pouches Tins Tubs"

type Dozenish = u64 where 1 <= it <= 14

test "a container's weight is only multiplied where there's one number of containers" (
  items: Dozenish,
  packs: Dozenish,
) {
  expected = if items == packs { grams(142 * items) } else { unclear }
  for container in plural_containers.words() {
    for size in ["142g {container}", "5-Ounce {container} (142g)", "5 oz./142g {container}"] {
      for title in [
        "Mix {items}-Count {size} (Pack of {packs})",
        "Mix {items} pieces, {size}, x {packs}",
        "Mix {size}, {items} bars, Case of {packs}",
        "{packs} x Mix {items} ct {size}",
        "Mix {items} ct {size}, {packs} Pack",
        "Pack of {packs} Mix, {items} ct {size}",
      ] {
        expect_answer(title, expected)
      }
    }
  }
}

test "two counts are both read beside any other size" {
  expect_answer("Bars 8 ct 100g {each("Box", "Bags")} (Pack of 12)", grams(1200))
  expect_answer("Tuna {each("4 x", "4 pack", "4 ct, 4 x")} 100g cans (Pack of 6)", grams(2400))
  expect_answer("Bars 4 ct 100g each (Pack of 6)", grams(2400))
  expect_answer("Cola 4 ct 100ml cans (Pack of 6)", ml(2400))
  expect_answer("Olives 40 pieces, 200g jars (100g drained) (Pack of 6)", grams(600))
}

test "unclear containers don't hide a conflict" {
  other = each("10 ct", "6 pack", "9 oz", "1L", "100ml free")
  expect_answer("Bars 8 ct, {other}, 6.7 oz Boxes (Pack of 12)", conflicting)
}

test "containers are unclear if a restated count makes them so" {
  expect_answer("Pack of 3, 3 ct, 3 x 3 ct, 9 ct total, 5 oz boxes, x 3", unclear)
}

test "an unclear bonus doesn't let a pack size correct a conflict" with scenarios {
  expect_output(
    "rank --top 1 -",
    [
      "filled,Rice 5kg (500g) + 1 free,5.00,5kg",
      "blank,Rice 5kg (500g) + 1 free,5.00,",
      "fixed,Rice 500g + 1 free,4.00,1kg",
      "unclear,Rice 500g + 1 free,4.00,",
      "plain,Rice 1kg,3.00,",
    ],
    """
      By weight
      RANK  BADGE       UNIT PRICE  PRICE  ID     TITLE
         1  best value    $3.00/kg  $3.00  plain  Rice «1kg»
         2                $4.00/kg  $4.00  fixed  Rice 500g + 1 free [«1kg»]

      Not ranked
      WHY           PRICE  ID       TITLE
      conflicting   $5.00  filled   Rice 5kg (500g) + 1 free [«5kg»]
      conflicting   $5.00  blank    Rice «5kg» («500g») «+ 1 free»
      unclear pack  $4.00  unclear  Rice «500g + 1 free»
      """,
    pack_size_header,
  )
}

test "a weight that may be each box's or each piece's isn't ranked" with scenarios {
  expect_output(
    "rank --top 1 -",
    [
      `boxes,"Granola Bars, 8-Count 6.7-Ounce Boxes (Pack of 12)",48.00,`,
      `fixed,"Granola Bars, 8-Count 6.7-Ounce Boxes (Pack of 12)",48.00,12 x 6.7 oz`,
      `box,"Granola Bars, 8-Count 6.7-Ounce Box (Pack of 12)",36.00,`,
      `mints,"Mints 50 pieces, 1.76 oz Tins (Pack of 12)",24.00,`,
      "tuna,Tuna 12 Count 5 oz Cans,12.00,",
      "case,Tuna 4 x 5 oz cans (Pack of 6),30.00,",
    ],
    """
      By weight
      RANK  BADGE       UNIT PRICE   PRICE  ID     TITLE
         1  best value    $7.05/kg  $12.00  tuna   Tuna «12 Count 5 oz Cans»
         2                $8.82/kg  $30.00  case   Tuna «4 x 5 oz cans» («Pack of 6»)
         3               $15.79/kg  $36.00  box    Granola Bars, «8-Count 6.7-Ounce» Box («Pack of 12»)
         4               $21.06/kg  $48.00  fixed  Granola Bars, 8-Count 6.7-Ounce Boxes (Pack of 12) [«12 x 6.7 oz»]

      Not ranked
      WHY            PRICE  ID     TITLE
      unclear pack  $48.00  boxes  Granola Bars, «8-Count 6.7-Ounce Boxes» («Pack of 12»)
      unclear pack  $24.00  mints  Mints «50 pieces», «1.76 oz Tins» («Pack of 12»)
      """,
    pack_size_header,
  )
}

test "the words around a number decide whether a pack is unclear" with scenarios {
  rows = [
    `after,"6 bars, 360g total (Pack of 2)",3.60`,
    `before,"6 bars, total 360g (Pack of 2)",3.60`,
    `tray,"Figs, Tray of 10 1/2 oz",6.00`,
    `pack,"Figs, Pack of 10 1/2 oz",6.00`,
    "cola,COLA 330ML X24,8.00",
    "rice,RICE 5KG X24 (500G),8.00",
  ]

  expect_output("rank -", rows, """
    By weight
    RANK  BADGE       UNIT PRICE  PRICE  ID     TITLE
       1  best value   $10.00/kg  $3.60  after  «6 bars», «360g total» («Pack of 2»)
       2  best value   $20.16/kg  $6.00  tray   Figs, Tray of «10 1/2 oz»

    Not ranked
    WHY           PRICE  ID      TITLE
    unclear pack  $3.60  before  «6 bars», «total 360g» («Pack of 2»)
    unclear pack  $6.00  pack    Figs, «Pack of 10 1/2 oz»
    unclear pack  $8.00  cola    COLA «330ML X24»
    conflicting   $8.00  rice    RICE «5KG X24» («500G»)
    """)
}
