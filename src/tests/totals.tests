// A stated total is the whole pack's.
import server/scenarios
import ./commands { expect_output }
import ./titles { Boxes, PerBox, conflicting, expect_answer, grams, marked, ml, pieces, unclear }

const total_wordings: [Str] = ["@ Total", "@ in total", "@ (total)", "total of @"]

test "a stated total is the whole pack's, whatever the counts" (boxes: Boxes, items: PerBox) {
  all = boxes * items
  for (amount, expected) in [
    ("{all} Count", pieces(all)),
    ("{all} ct.", pieces(all)),
    ("{all} Nappies", pieces(all)),
    ("{all} Bottles", pieces(all)),
    ("{all}g", grams(all)),
    ("{all} ml", ml(all)),
  ] {
    for wording in total_wordings {
      total = wording.replace("@", amount)
      for title in [
        "Mix, {total} (Pack of {boxes})",
        "Mix (Case of {boxes}), {total}",
        "Mix, {total}, x {boxes}",
        "{boxes} x Mix, {total}",
        "Mix, {boxes} Packs ({total})",
        "Mix, {items} Count (Pack of {boxes}), {total}",
        "Mix, {items} Count, {total} (Pack of {boxes})",
        "{boxes} x Mix, Box of {items}, {total}",
      ] {
        expect_answer(title, expected)
      }
    }
  }
}

test "a stated total conflicts unless the rest comes to it" (boxes: Boxes, items: PerBox) {
  for wording in total_wordings {
    for all in [boxes * items, boxes * items + 1] {
      count = wording.replace("@", "{all} Count")
      weight = wording.replace("@", "{5 * all}g")
      for (title, expected) in [
        ("{items} Count (Pack of {boxes}), {count}", pieces(all)),
        ("{items} Count, {count} (Pack of {boxes})", pieces(all)),
        ("{boxes} Packs, {items} Count, {count}", pieces(all)),
        ("Box of {items} (Pack of {boxes}), {count}", pieces(all)),
        ("{boxes} x {items} wipes, {count}", pieces(all)),
        ("{items} x 5g (Pack of {boxes}), {count}", grams(5 * all)),
        ("{items} bags {5 * items}g (Pack of {boxes}), {count}", grams(5 * all)),
        ("{items} x 5g (Pack of {boxes}), {weight}", grams(5 * all)),
        ("{items} bars, 5g each, {weight} (Pack of {boxes})", grams(5 * all)),
        ("{5 * items}g each, {weight} (Pack of {boxes})", grams(5 * all)),
      ] {
        expect_answer(title, if all == boxes * items { expected } else { conflicting })
      }
    }
  }
}

test "a total size is the whole pack's beside two counts" {
  expect_answer("6 bars, 360g total (pack of 2)", grams(360))
}

test "a count keeps its \"total\" before a percentage, in brackets or after its noun" {
  expect_answer("60 Count {each("Total 100% Cotton", "(total) 500mg")} (Pack of 3)", pieces(60))
  expect_answer("2 Dozen Eggs Total (Pack of 2)", pieces(24))
}

test "more packs make a larger total" {
  expect_answer("168 Count Total (Pack of 3) + 50% free", pieces(252))
}

test "only a bare \"total\" beside a size is marked" {
  expect marked("1L total of 12 bars") == "«1L total» of «12 bars»"
  expect marked("Nuts 600g in total (Pack of 6)") == "Nuts «600g» in total («Pack of 6»)"
}

test "an amount isn't a total in a multipack, or if the word is another amount's" {
  total = each(total_wordings)
  expect_answer("{total.replace("@", "3 x 56 wipes")} (Pack of 2)", pieces(336))
  expect_answer("6 x 100g in total (Pack of 2)", grams(1200))
  expect_answer("100g {each("total", "in total", "total of")} 600g (Pack of 6)", grams(600))
  expect_answer("56 Count total {each("of 168 Count", "of 168", "168")} (Pack of 3)", pieces(168))
  expect_answer("330ml total of 6 cans", ml(1980))
  expect_answer("12 ct total of 20g protein (Pack of 2)", pieces(24))
  expect_answer("Colgate Total 2 Count (Pack of 3)", pieces(6))
}

test "a size beside a total number of pieces" {
  expect_answer(
    "24 Bars Total, {each("40g each", "40g (960g)", "960g total")} (Pack of 2)",
    grams(960),
  )
  expect_answer("24 Cans Total, 330ml (Pack of 2)", ml(7920))
  expect_answer("160 Tea Bags Total, 250g (Pack of 2)", grams(500))
  expect_answer("3 Packs, {each("50g", "50g each")}, 150 Pieces Total", unclear)
}

test "a total that only fits one box isn't ranked" {
  total = each(total_wordings).replace("@", "1.98L")
  expect_answer("6 x 330ml, {total} (Pack of 2)", unclear)
  expect_answer("6 x 330ml (Pack of 2), {total}", conflicting)
}

test "a total doesn't excuse counts that disagree" {
  rest = each("170 ct total", "56 ct", "200 Pack", "3 Packs, 4 Packs", "5 Packs, 56 ct (Pack of 3)")
  expect_answer("168 ct total, {rest}", conflicting)
}

test "a stated total of pieces is the whole pack's" with scenarios {
  expect_output(
    "rows --top 20 -",
    [
      `total,"Baby Wipes, 168 Count Total (Pack of 3)",9.00`,
      `packs,"Baby Wipes, 3 Packs (168 Wipes Total)",9.00`,
      `both,"Baby Wipes, 56 Count (Pack of 3), 168 Count Total",9.00`,
      `wrong,"Baby Wipes, 56 Count (Pack of 3), 170 Count Total",1.00`,
      "plain,Baby Wipes 3 x 56 wipes,6.00",
    ],
    """
      category,measure,rank,id,price,unit_price
      ,pieces,1,plain,$6.00,3.6¢ each
      ,pieces,2,total,$9.00,5.4¢ each
      ,pieces,2,packs,$9.00,5.4¢ each
      ,pieces,2,both,$9.00,5.4¢ each
      """,
  )
}

test "a stated total size is the whole pack's" with scenarios {
  expect_output(
    "rows --top 20 -",
    [
      "in,Nuts 600g in total (Pack of 6),6.00",
      `of,"Nuts, total of 600g (Pack of 6)",6.00`,
      "plain,Nuts 6 x 100g,6.00",
      "each,Nuts 600g (Pack of 6),18.00",
      `cola,"Cola 6 pack, 1.98L (total)",3.96`,
    ],
    """
      category,measure,rank,id,price,unit_price
      ,weight,1,each,$18.00,$5.00/kg
      ,weight,2,in,$6.00,$10.00/kg
      ,weight,2,of,$6.00,$10.00/kg
      ,weight,2,plain,$6.00,$10.00/kg
      ,volume,1,cola,$3.96,$2.00/L
      """,
  )
}
