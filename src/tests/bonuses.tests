// Bonuses that are added to a pack, and those that it already includes.
import server/scenarios { CommandResult, run_command }
import ../fraction { ratio }
import ../main
import ./commands { header }
import ./titles {
  Boxes, PerBox, answer, conflicting, expect_answer, grams, holding, marked, pieces, unclear,
}

test "a bonus after a plus is added" {
  title = each(
    "Coffee 500g + 100g free",
    "500g Coffee (+100g FREE)",
    "Coffee 500+100g free",
    "Coffee 0.5kg + 100g",
    "Coffee 500g plus 20% extra free",
    "Coffee 500g (17.6 oz) + 20% free",
    "Coffee 600g (500g + 100g bonus)",
    "Coffee 600g (500g + 20% free)",
    "2 x 250g + 100g free",
    "2 x (250g + 50g free)",
    "250g + 50g free (Pack of 2)",
    "4 x 100g + 2 free",
    "4+2 free x 100g",
    "4 x 100g + 2 x 100g free",
    "4 x 100g + 2 free cans",
  )

  expect_answer(title, grams(600))
  expect_answer(
    each("6+2 rolls", "6 rolls + 2 free", "6 rolls + 2 rolls free", "4 ct + 100% free"),
    pieces(8),
  )
}

test "a bonus can follow a size that's said twice" {
  expect_answer("Coffee 500g (17.6 oz) + 100g free", grams(600))
}

type Hundreds = u64 where 1 <= it <= 50

test "saying a size in both systems never changes a bonus" (hundreds: Hundreds, free: PerBox) {
  metric = "{100 * hundreds}g"
  ounces = "{ratio(3527 * hundreds, 1000).rounded_text()} oz"
  for bonus in ["+ {free}g free", "+ {free}% free", "+ 2 oz free", "+ {free}g + 10g free"] {
    for size in ["{metric} ({ounces})", "{ounces} ({metric})", "{ounces} / {metric}"] {
      title = "Coffee {size} {bonus}"
      expect_answer(title, answer("Coffee {metric} {bonus}"))
    }
  }
}

test "a bonus doesn't reconcile two sizes that differ" {
  expect_answer(each("500g (20 oz) + 100g free", "600g (600g + 100g free)"), conflicting)
}

test "a percentage grows only the count that it follows" {
  expect_answer("9 Eggs (6 eggs + 50% free)", pieces(9))
}

test "a bonus is marked with its size" {
  expect marked("500g Coffee + 20% extra free!") == "«500g» Coffee «+ 20% extra free»!"
}

test "a bonus with no plus is already included" {
  expect_answer(
    each("Coffee 600g (20% extra free)", "Coffee 600g incl. 100g free", "100g FREE! Coffee 600g"),
    grams(600),
  )
  expect_answer("8 rolls (2 rolls free)", pieces(8))
  expect_answer("8 bars 240g (2 bars free)", grams(240))
  expect_answer("8 bars (60g free)", pieces(8))
}

test "words that only look like a bonus" {
  title = each(
    "600g Extra Mature Cheddar",
    "600g Free-Range Chicken",
    "Tuna 600g + 100% extra virgin oil",
    "Calcium + 600g",
    "Shake 50+ 600g",
    "Coffee 600g Bonus Pack",
  )

  expect_answer(title, grams(600))
}

test "a plus before a larger size isn't a bonus" { expect_answer("Gouda 48+500g", grams(500)) }

test "a bonus that doesn't fit its pack" {
  expect_answer(
    each(
      "500g + 100ml free",
      "Pasta 500g + 300g sauce",
      "500g incl. 600g free",
      "Rice 500g (600ml free)",
      "Shampoo 500ml, 100g free",
      "Pasta 500g + 300g free sauce",
    ),
    conflicting,
  )
  expect_answer(each("500g + 1 free", "6 pack 330ml + 330ml free"), unclear)
}

test "a bonus after a number of boxes isn't multiplied" {
  expect_answer("Wipes 80 ct (Pack of 4) + 20 wipes free", unclear)
  expect_answer("Tea 2 x 250g + 40 bags free", unclear)
  expect_answer("Cola 330ml (Pack of 6) + 330ml free", unclear)
}

test "a bonus after the whole pack is added once, or the title isn't ranked" (
  boxes: Boxes,
  items: PerBox,
  free: PerBox,
) {
  total = boxes * items + free
  for (title, expected) in [
    ("Wipes {boxes} x {items} wipes + {free} wipes free", pieces(total)),
    ("Rice {boxes} x {items}g + {free}g free", grams(total)),
    ("Rice {items}g x {boxes} + {free}g free", grams(total)),
    ("Rice {boxes} x {items}g (Pack of {boxes}) + {free}g free", grams(total)),
    ("Rice {items}g (Pack of 1) + {free}g free", grams(items + free)),
    ("Rice {items}g (Pack of {boxes}) + 1 free", grams(items * (boxes + 1))),
    ("Eggs {boxes} ct + {free} eggs free", pieces(boxes + free)),
    ("Eggs {items} ct (Pack of {items}) + 100% free", pieces(2 * items)),
  ] {
    expect_answer(title, expected)
  }

  // These don't say how much the bonus is, or how often it comes.
  for title in [
    "Wipes {items} ct (Pack of {boxes}) + {free} wipes free",
    "Wipes {items} ct (Pack of {boxes}) + 2 free",
    "Wipes {items} ct (Pack of 1) + {free} free",
    "Cola {items} x 330ml (Pack of {boxes}) + 2 cans free",
    "Cola {items} x 330ml (Pack of {items}) + 2 cans free",
    "{boxes} x Cola {items} x 330ml + 2 cans free",
    "Cola {items} x 330ml (Pack of {boxes}) + 330ml free",
    "Cola 330ml (Pack of {boxes}) + 330ml free",
    "Cola 330ml Zero x{boxes} + 330ml free",
    "Rice 500g (Pack of {boxes}) + {free}g free",
    "Tea {boxes} x 250g + {free} bags free",
    "Tea 250g (Pack of {boxes}) + {free} bags free",
    "{boxes} x Tea 250g + {free} bags free",
  ] {
    if answer(title) is :holds(contents) { panic("{title} is read as {contents.text()}") }
  }
}

test "a percentage doesn't make two counts pass for one" {
  expect_answer("Bars 6 ct (Pack of 4) + 50% free", unclear)
}

test "a percentage on two counts grows their product, or the title isn't ranked" {
  boxes = u64(each(2..=9))
  items = u64(each(2..=18))
  if boxes == items { return }  // That's one count, said twice.
  for percent in [u64(25), 50, 100] {
    total = holding(ratio(boxes * items * (100 + percent), 100), :pieces)
    for (pack, last, other) in [
      ("Bars {items} ct (Pack of {boxes})", boxes, items),
      ("{boxes} x Oat Bars {items} ct", items, boxes),
    ] {
      title = "{pack} + {percent}% free"
      expected = if last * (100 + percent) == other * 100 { unclear } else { total }
      expect_answer(title, expected)
    }
  }
}

test "a second percentage is unclear" { expect_answer("500g + 10% free + 10% free", unclear) }

test "a bonus is ranked with its pack, unless it's unclear" with scenarios {
  rows = [
    "added,Coffee 500g + 100g free,6.00",
    "share,Coffee 500g + 20% extra,6.00",
    "included,Coffee 600g (20% extra free),6.00",
    "plain,Coffee 500g,5.50",
    "twice,Coffee 500g + 10% free + 10% free,1.00",
  ]

  expected = """
    By weight
    RANK  BADGE       UNIT PRICE  PRICE  ID        TITLE
       1  best value   $10.00/kg  $6.00  added     Coffee «500g + 100g free»
       1  best value   $10.00/kg  $6.00  share     Coffee «500g + 20% extra»
       1  best value   $10.00/kg  $6.00  included  Coffee «600g» (20% extra free)
       4               $11.00/kg  $5.50  plain     Coffee «500g»

    Not ranked
    WHY           PRICE  ID     TITLE
    unclear pack  $1.00  twice  Coffee «500g + 10% free + 10% free»
    """
  scenarios.run(main.main, autostart: false, () => {
    scenarios.write_file("coffee.csv", header + rows.join("\n"))
    expect run_command("rank coffee.csv") == CommandResult { stdout: "{expected}\n" }
  })
}
