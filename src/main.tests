// What each command prints. The tests of other subjects are in tests/.
import server/scenarios { CommandResult, run_command }
import ./tests/commands { expect_output, header }

test "labels sets the two readings side by side" with scenarios {
  expect_output(
    "labels -",
    ["a,Spaghetti No. 5 500g,1.50", "b,Rice 1kg 500g,2", "c,Bananas,1"],
    """
      ID  PRICE       UNIT PRICE  QUANTITY     TITLE
      a   $1.50  was  $300.00/kg               Spaghetti No. «5» 500«g»
                 now    $3.00/kg  500 g        Spaghetti No. 5 «500g»
      b   $2.00  was    $2.00/kg               Rice «1kg» 500g
                 now           -  conflicting  Rice «1kg 500g»
      c   $1.00  was           -               Bananas
                 now           -  no quantity  Bananas
      """,
  )
}

test "labels shows drained weights, model numbers and dozens" with scenarios {
  rows = [
    "tuna,Tuna 4 x 145g (102g drained),4.08",
    "beans,Beans 400g (240g drained),1.20",
    "blend,XR-200G Blend 500g,5.00",
    `eggs,"Eggs, Two Dozen",4.80`,
  ]

  expect_output("labels -", rows, """
    ID     PRICE         UNIT PRICE  QUANTITY   TITLE
    tuna   $4.08  was  $1,020.00/kg             Tuna «4» x 145«g» (102g drained)
                  now     $10.00/kg  408 g      Tuna «4 x 145g» («102g drained»)
    beans  $1.20  was      $3.00/kg             Beans «400g» (240g drained)
                  now      $5.00/kg  240 g      Beans 400g («240g drained»)
    blend  $5.00  was     $25.00/kg             XR-«200G» Blend 500g
                  now     $10.00/kg  500 g      XR-200G Blend «500g»
    eggs   $4.80  was             -             Eggs, Two Dozen
                  now    $0.20 each  24 pieces  Eggs, «Two Dozen»
    """)
}

test "a title can't send escapes to the terminal" with scenarios {
  scenarios.run(main, autostart: false, () => {
    output = run_command("labels -", input: "{header}a\x1b,Rice\x1b[2J 1kg,1").stdout
    expect output.contains("Rice") and not output.contains("\x1b")
  })
}

const pantry: [Str] = [
  "a,Rice 1kg,3.00",
  "b,Rice 3 x 100g,0.70",
  "c,Rice 0.3kg,0.70",
  "d,Rice 5kg 500g,1.00",
  "e,Oil 1L,9.00",
  "f,Eggs 12 ct,2.40",
]

test "rank keeps measures apart, ties equivalent packs and leaves out a conflict" with scenarios {
  expect_output("rank --top 1 -", pantry, """
    By weight
    RANK  BADGE       UNIT PRICE  PRICE  ID  TITLE
       1  best value    $2.33/kg  $0.70  b   Rice «3 x 100g»
       1  best value    $2.33/kg  $0.70  c   Rice «0.3kg»
       3                $3.00/kg  $3.00  a   Rice «1kg»

    By volume
    RANK  BADGE       UNIT PRICE  PRICE  ID  TITLE
       1  best value     $9.00/L  $9.00  e   Oil «1L»

    By pieces
    RANK  BADGE       UNIT PRICE  PRICE  ID  TITLE
       1  best value  $0.20 each  $2.40  f   Eggs «12 ct»

    Not ranked
    WHY          PRICE  ID  TITLE
    conflicting  $1.00  d   Rice «5kg 500g»
    """)
}

test "a row can't be empty" with scenarios {
  scenarios.run(main, autostart: false, () => {
    result = run_command("rank --top 0 -", input: header)
    expect result.exit_code == 2 and result.stderr.contains("at least 1")
  })
}

test "changes lists who gains and who loses, and nobody else" with scenarios {
  expect_output("changes --top 1 -", pantry, """
    Best value by weight: 2 in, 1 out, 0 kept
    gains  b  was  #4   $233.33/kg  Rice «3» x 100«g»
              now  #1     $2.33/kg  Rice «3 x 100g»
    gains  c  was  #2     $2.33/kg  Rice «0.3kg»
              now  #1     $2.33/kg  Rice «0.3kg»
    loses  d  was  #1     $0.20/kg  Rice «5kg» 500g
              now   -  conflicting  Rice «5kg 500g»

    Best value by volume: 0 in, 0 out, 1 kept

    Best value by pieces: 0 in, 0 out, 1 kept
    """)
}

test "a product whose measure changes leaves one row and joins another" with scenarios {
  expect_output("changes -", ["a,Gherkins 500ml (250g drained),1"], """
    Best value by weight: 1 in, 0 out, 0 kept
    gains  a  was  #1   $2.00/L  Gherkins «500ml» (250g drained)
              now  #1  $4.00/kg  Gherkins 500ml («250g drained»)

    Best value by volume: 0 in, 1 out, 0 kept
    loses  a  was  #1   $2.00/L  Gherkins «500ml» (250g drained)
              now  #1  $4.00/kg  Gherkins 500ml («250g drained»)
    """)
}

test "an empty catalog has no rows" with scenarios {
  expect_output("changes -", [], "No product is in a best value row, or was before.")
}

test "a product that had no quantity can gain a place" with scenarios {
  expect_output("changes -", ["a,A Dozen Eggs,2.40"], """
    Best value by pieces: 1 in, 0 out, 0 kept
    gains  a  was   -  no quantity  A Dozen Eggs
              now  #1   $0.20 each  A «Dozen» Eggs
    """)
}

test "a product gains a place when it ties at the edge of the row" with scenarios {
  rows = ["small,Rice 1kg,3.00", "large,Rice 2kg,6.00", "dear,Rice 500g,2.00"]

  expect_output("changes --top 1 -", rows, """
    Best value by weight: 1 in, 0 out, 1 kept
    gains  large  was  #2  $3.00/kg  Rice «2kg»
                  now  #1  $3.00/kg  Rice «2kg»
    """)
}

test "rows lists the badge holders in rank's order" with scenarios {
  expect_output("rows -", pantry, """
    category,measure,rank,id,price,unit_price
    ,weight,1,b,$0.70,$2.33/kg
    ,weight,1,c,$0.70,$2.33/kg
    ,weight,3,a,$3.00,$3.00/kg
    ,volume,1,e,$9.00,$9.00/L
    ,pieces,1,f,$2.40,$0.20 each
    """)
}

test "rows has its first line even with no products" with scenarios {
  expect_output("rows -", [], "category,measure,rank,id,price,unit_price")
}

test "a catalog that can't be used prints only a message" with scenarios {
  scenarios.run(main, autostart: false, () => {
    expect run_command("labels x")
      == CommandResult { exit_code: 2, stderr: "unit-labels: \"x\": no such file or folder\n" }
    expect run_command("labels -", input: [0xff])
      == CommandResult { exit_code: 1, stderr: "unit-labels: the catalog isn't UTF-8\n" }
    expect run_command("labels -", input: "id,title\n") == CommandResult {
      exit_code: 1,
      stderr: "unit-labels: the first line has no column named price\n",
    }

    expect run_command("labels -", input: "{header}a,Rice,1\na,Oats,1")
      == CommandResult { exit_code: 1, stderr: "unit-labels: line 3: the id a is already taken\n" }
  })
}

test "every command refuses a repeated id, a negative price and a missing file" with scenarios {
  command = each("labels", "rank", "changes", "rows")
  scenarios.run(main, autostart: false, () => {
    for (file, rows, exit_code, reason) in [
      ("-", "rice,Rice 1kg,3.00\nrice,Rice 2kg,5.00\n", 1, "taken"),
      ("-", "rice,Rice 1kg,3.00\noats,Oats 1kg,-1.00\n", 1, "negative"),
      ("missing.csv", "", 2, "missing.csv"),
    ] {
      result = run_command("{command} {file}", input: header + rows)
      expect result.exit_code == exit_code
        and result.stdout == ""
        and result.stderr.contains(reason)
    }
  })
}
