// What each command prints. The tests of other subjects are in tests/.
import random
import server/scenarios { CommandResult, run_command }
import ./tests/commands {
  category_header, expect_output, expect_with_categories, full_header, header, pack_size_header,
}

test "labels sets the two readings side by side" with scenarios {
  expect_output(
    "labels -",
    ["a,Spaghetti No. 5 500g,1.50", "b,Rice 1kg 500g,2", "c,Bananas,1"],
    """
      ID  PRICE       UNIT PRICE  QUANTITY     TITLE
      a   $1.50  was  $300.00/kg               Spaghetti No. «5» 500«g»
                 now    $3.00/kg  500 g        Spaghetti No. 5 «500g»
      b   $2.00  was    $2.00/kg               Rice «1kg» 500g
                 now           -  conflicting  Rice «1kg 500g»
      c   $1.00  was           -               Bananas
                 now           -  no quantity  Bananas
      """,
  )
}

test "a title can't send escapes to the terminal" with scenarios {
  scenarios.run(main, autostart: false, () => {
    output = run_command("labels -", input: "{header}a\x1b,Rice\x1b[2J 1kg,1").stdout
    expect output.contains("Rice") and not output.contains("\x1b")
  })
}

test "a catalog that can't be used prints only a message" with scenarios {
  scenarios.run(main, autostart: false, () => {
    expect run_command("labels x")
      == CommandResult { exit_code: 2, stderr: "unit-labels: \"x\": no such file or folder\n" }
    expect run_command("labels -", input: [0xff])
      == CommandResult { exit_code: 1, stderr: "unit-labels: the catalog isn't UTF-8\n" }
    expect run_command("labels -", input: "id,title\n") == CommandResult {
      exit_code: 1,
      stderr: "unit-labels: the first line has no column named price\n",
    }

    expect run_command("labels -", input: "{header}a,Rice,1\na,Oats,1")
      == CommandResult { exit_code: 1, stderr: "unit-labels: line 3: the id a is already taken\n" }
  })
}

const pantry: [Str] = [
  "a,Rice 1kg,3.00",
  "b,Rice 3 x 100g,0.70",
  "c,Rice 0.3kg,0.70",
  "d,Rice 5kg 500g,1.00",
  "e,Oil 1L,9.00",
  "f,Eggs 12 ct,2.40",
]

test "rank keeps measures apart, ties equivalent packs and leaves out a conflict" with scenarios {
  expect_output("rank --top 1 -", pantry, """
    By weight
    RANK  BADGE       UNIT PRICE  PRICE  ID  TITLE
       1  best value    $2.33/kg  $0.70  b   Rice «3 x 100g»
       1  best value    $2.33/kg  $0.70  c   Rice «0.3kg»
       3                $3.00/kg  $3.00  a   Rice «1kg»

    By volume
    RANK  BADGE       UNIT PRICE  PRICE  ID  TITLE
       1  best value     $9.00/L  $9.00  e   Oil «1L»

    By pieces
    RANK  BADGE       UNIT PRICE  PRICE  ID  TITLE
       1  best value  $0.20 each  $2.40  f   Eggs «12 ct»

    Not ranked
    WHY          PRICE  ID  TITLE
    conflicting  $1.00  d   Rice «5kg 500g»
    """)
}

test "a row can't be empty" with scenarios {
  scenarios.run(main, autostart: false, () => {
    result = run_command("rank --top 0 -", input: header)
    expect result.exit_code == 2 and result.stderr.contains("at least 1")
  })
}

test "changes lists who gains and who loses, and nobody else" with scenarios {
  expect_output("changes --top 1 -", pantry, """
    Best value by weight: 2 in, 1 out, 0 kept
    gains  b  was  #4   $233.33/kg  Rice «3» x 100«g»
              now  #1     $2.33/kg  Rice «3 x 100g»
    gains  c  was  #2     $2.33/kg  Rice «0.3kg»
              now  #1     $2.33/kg  Rice «0.3kg»
    loses  d  was  #1     $0.20/kg  Rice «5kg» 500g
              now   -  conflicting  Rice «5kg 500g»

    Best value by volume: 0 in, 0 out, 1 kept

    Best value by pieces: 0 in, 0 out, 1 kept
    """)
}

test "a product whose measure changes leaves one row and joins another" with scenarios {
  expect_output("changes -", ["a,Gherkins 500ml (250g drained),1"], """
    Best value by weight: 1 in, 0 out, 0 kept
    gains  a  was  #1   $2.00/L  Gherkins «500ml» (250g drained)
              now  #1  $4.00/kg  Gherkins 500ml («250g drained»)

    Best value by volume: 0 in, 1 out, 0 kept
    loses  a  was  #1   $2.00/L  Gherkins «500ml» (250g drained)
              now  #1  $4.00/kg  Gherkins 500ml («250g drained»)
    """)
}

test "an empty catalog has no rows" with scenarios {
  expect_output("changes -", [], "No product is in a best value row, or was before.")
}

test "a product that had no quantity can gain a place" with scenarios {
  expect_output("changes -", ["a,A Dozen Eggs,2.40"], """
    Best value by pieces: 1 in, 0 out, 0 kept
    gains  a  was   -  no quantity  A Dozen Eggs
              now  #1   $0.20 each  A «Dozen» Eggs
    """)
}

test "rows lists the badge holders in rank's order" with scenarios {
  expect_output("rows -", pantry, """
    category,measure,rank,id,price,unit_price
    ,weight,1,b,$0.70,$2.33/kg
    ,weight,1,c,$0.70,$2.33/kg
    ,weight,3,a,$3.00,$3.00/kg
    ,volume,1,e,$9.00,$9.00/L
    ,pieces,1,f,$2.40,$0.20 each
    """)
}

test "rows has its first line even with no products" with scenarios {
  expect_output("rows -", [], "category,measure,rank,id,price,unit_price")
}

const aisles: [Str] = [
  "sack,Long Grain Rice 5kg (500g),2.10,Pantry > Rice",
  "cola,Cola 6 x 330ml,2.49,Drinks>Soda",
  "rice,Basmati Rice 1kg,3.20,Pantry > Rice",
  "twin,Basmati Rice 2 x 500g,3.20,pantry>RICE",
  "jasmine,Jasmine Rice 500g,2.50,Pantry  >  Rice",
  "lemon,7Up 2L,2.29,Drinks > Soda",
  `root,"Root Beer 12 oz Cans, 12 Pack",9.99,Drinks > Soda`,
  "saffron,Saffron 0.5g,9.99,Pantry > Spices",
  "salt,Salt 1kg,0.60,",
  "bananas,Bananas,0.30,",
]

test "rank has a table for each category" with scenarios {
  expect_with_categories("rank --by-category -", aisles, """
    Pantry > Rice by weight
    RANK  BADGE       UNIT PRICE  PRICE  ID       TITLE
       1  best value    $3.20/kg  $3.20  rice     Basmati Rice «1kg»
       1  best value    $3.20/kg  $3.20  twin     Basmati Rice «2 x 500g»
       3                $5.00/kg  $2.50  jasmine  Jasmine Rice «500g»

    Drinks > Soda by volume
    RANK  BADGE       UNIT PRICE  PRICE  ID     TITLE
       1  best value     $1.15/L  $2.29  lemon  7Up «2L»
       2                 $1.26/L  $2.49  cola   Cola «6 x 330ml»

    Pantry > Spices by weight
    RANK  BADGE     UNIT PRICE  PRICE  ID       TITLE
       1         $19,980.00/kg  $9.99  saffron  Saffron «0.5g»

    Not ranked
    WHY            PRICE  ID       CATEGORY       TITLE
    conflicting    $2.10  sack     Pantry > Rice  Long Grain Rice «5kg» («500g»)
    other measure  $9.99  root     Drinks > Soda  Root Beer «12 oz Cans», «12 Pack»
    no category    $0.60  salt     -              Salt «1kg»
    no quantity    $0.30  bananas  -              Bananas
    """)
}

test "a depth joins categories" with scenarios {
  expect_with_categories("rank --by-category --depth 1 -", aisles, """
    Pantry by weight
    RANK  BADGE          UNIT PRICE  PRICE  ID       TITLE
       1  best value       $3.20/kg  $3.20  rice     Basmati Rice «1kg»
       1  best value       $3.20/kg  $3.20  twin     Basmati Rice «2 x 500g»
       3  best value       $5.00/kg  $2.50  jasmine  Jasmine Rice «500g»
       4              $19,980.00/kg  $9.99  saffron  Saffron «0.5g»

    Drinks by volume
    RANK  BADGE       UNIT PRICE  PRICE  ID     TITLE
       1  best value     $1.15/L  $2.29  lemon  7Up «2L»
       2                 $1.26/L  $2.49  cola   Cola «6 x 330ml»

    Not ranked
    WHY            PRICE  ID       CATEGORY  TITLE
    conflicting    $2.10  sack     Pantry    Long Grain Rice «5kg» («500g»)
    other measure  $9.99  root     Drinks    Root Beer «12 oz Cans», «12 Pack»
    no category    $0.60  salt     -         Salt «1kg»
    no quantity    $0.30  bananas  -         Bananas
    """)
}

test "changes has a section for each category's old or new rows" with scenarios {
  expect_with_categories("changes --by-category --top 1 -", aisles, """
    Best value in Pantry > Rice by weight: 2 in, 1 out, 0 kept
    gains  rice  was  #2      $3.20/kg  Basmati Rice «1kg»
                 now  #1      $3.20/kg  Basmati Rice «1kg»
    gains  twin  was  #4  $1,600.00/kg  Basmati Rice «2» x 500«g»
                 now  #1      $3.20/kg  Basmati Rice «2 x 500g»
    loses  sack  was  #1      $0.42/kg  Long Grain Rice «5kg» (500g)
                 now   -   conflicting  Long Grain Rice «5kg» («500g»)

    Best value in Drinks > Soda by weight: 0 in, 1 out, 0 kept
    loses  root  was  #1      $29.37/kg  Root Beer «12 oz» Cans, 12 Pack
                 now   -  other measure  Root Beer «12 oz Cans», «12 Pack»

    Best value in Drinks > Soda by volume: 0 in, 0 out, 1 kept

    Best value in Pantry > Spices by weight: 0 in, 1 out, 0 kept
    loses  saffron  was  #1  $19,980.00/kg  Saffron «0.5g»
                    now  #1  $19,980.00/kg  Saffron «0.5g»
    """)
}

const coffee_and_eggs: [Str] = [
  `pods,"Coffee Pods, 24 Count",12.00,Coffee`,
  `pods-big,"Coffee Pods, 48 Count",19.20,Coffee`,
  "ground,Ground Coffee 250g,5.00,Coffee",
  "beans,Coffee Beans 1kg,15.00,Coffee",
  "decaf,Decaf Coffee 1kg,9.00,Coffee > Decaf",
  `saffron-1,Saffron 1g,9.99,"Herbs, Spices"`,
  `saffron-2,Saffron 2g,15.00,"Herbs, Spices"`,
  `eggs-6,"Eggs, 6 Count",1.50,Eggs`,
  `eggs-12,"Eggs, 12 Count",3.00,Eggs`,
]

test "rows lists each category's badge holders" with scenarios {
  expect_with_categories("rows --by-category -", coffee_and_eggs, """
    category,measure,rank,id,price,unit_price
    Coffee,weight,1,beans,$15.00,$15.00/kg
    "Herbs, Spices",weight,1,saffron-2,$15.00,"$7,500.00/kg"
    """)
}

const with_empty_level: [Str] = [
  "party,Chips 13 oz,6.00,Snacks > Chips",
  "chips,Chips 24-1 oz bags,10.00,Snacks >",
  "cola,Cola 6 x 330ml,2.49,",
]

test "categories are ignored without the option" with scenarios {
  expect_with_categories("rows --top 1 -", with_empty_level, """
    category,measure,rank,id,price,unit_price
    ,weight,1,chips,$10.00,$14.70/kg
    ,volume,1,cola,$2.49,$1.26/L
    """)
}

test "a missing column or an empty level refuses the catalog" with scenarios {
  command = each("rank", "changes", "rows")
  scenarios.run(main, autostart: false, () => {
    input = category_header + with_empty_level.join("\n")
    expect run_command("{command} --by-category --depth 1 -", input: input) == CommandResult {
      exit_code: 1,
      stderr: "unit-labels: line 3: the category has an empty level\n",
    }

    expect run_command("{command} --by-category -", input: "{header}rice,Rice 1kg,3.20\n")
      == CommandResult {
        exit_code: 1,
        stderr: "unit-labels: the first line has no column named category\n",
      }
  })
}

test "a depth needs --by-category, and at least one level" with scenarios {
  command = each("rank", "changes", "rows")
  scenarios.run(main, autostart: false, () => {
    for options in ["--depth 1", "--by-category --depth 0", "--by-category --depth -1"] {
      result = run_command("{command} {options} -", input: category_header)
      expect result.exit_code == 2 and result.stdout == "" and result.stderr.contains("--depth")
    }
  })
}

const with_controls: [Str] = [
  "a\x1b,Rice 1kg,1,\"X\x1b[2J\nY\"",
  "b,Rice 1kg,2,\"X\x1b[2J\nY\"",
  "c,Rice,2,\"X\x1b[2J\nY\"",
]

test "a category can't send escapes to the terminal, or split a heading" with scenarios {
  scenarios.run(main, autostart: false, () => {
    for command in ["rank", "changes"] {
      input = category_header + with_controls.join("\n")
      output = run_command("{command} --by-category -", input: input).stdout
      expect output.contains("X\u{fffd}[2J\u{fffd}Y by weight") and not output.contains("\x1b")
    }
  })
}

test "rows replaces no characters" with scenarios {
  expect_with_categories(
    "rows --by-category -",
    with_controls,
    "category,measure,rank,id,price,unit_price\n\"X\x1b[2J\nY\",weight,1,a\x1b,$1.00,$1.00/kg",
  )
}

test "the products that aren't ranked keep the catalog's order, across categories" with scenarios {
  rows = ["a,Figs,1,fruit", "b,Salt 1kg 2kg,1,", "c,Leeks,1,Veg", "d,Limes,1,FRUIT"]

  expect_with_categories("rank --by-category -", rows, """
    Not ranked
    WHY          PRICE  ID  CATEGORY  TITLE
    no quantity  $1.00  a   fruit     Figs
    conflicting  $1.00  b   -         Salt «1kg 2kg»
    no quantity  $1.00  c   Veg       Leeks
    no quantity  $1.00  d   fruit     Limes
    """)
}

test "labels shows a pack size after its title" with scenarios {
  rows = [
    `kind,"KIND Bars 1.4 oz, 12 Count",14.40,12 x 1.4 oz`,
    "tea,Tea Bags 250g (Pack of 80),5.00, 250g ",
    "milk,Half Gallon Milk,2.19,1/2 gallon",
    "rice,Rice 1kg,3.20,",
  ]

  expected = """
    ID     PRICE       UNIT PRICE  QUANTITY   TITLE
    kind  $14.40  was  $362.81/kg             KIND Bars «1.4 oz», 12 Count
                  now   $30.23/kg  476.272 g  KIND Bars 1.4 oz, 12 Count [«12 x 1.4 oz»]
    tea    $5.00  was   $20.00/kg             Tea Bags «250g» (Pack of 80)
                  now   $20.00/kg  250 g      Tea Bags 250g (Pack of 80) [«250g»]
    milk   $2.19  was           -             Half Gallon Milk
                  now     $1.16/L  1.893 L    Half Gallon Milk [«1/2 gallon»]
    rice   $3.20  was    $3.20/kg             Rice «1kg»
                  now    $3.20/kg  1 kg       Rice «1kg»
    """
  expect_output("labels -", rows, expected, pack_size_header)
}

test "a product is ranked by its pack size" with scenarios {
  rows = [
    `kind,"KIND Bars 1.4 oz, 12 Count",14.40,12 x 1.4 oz`,
    "single,Oat Bar 2 oz,2.00,",
    "box,Nut Bars 16.8 oz,14.40,",
    "jug,Drinking Water 1 Gallon,1.89, ",
    `water,"Spring Water 16.9 fl oz, 24 Count",4.98,24 x 16.9 fl oz`,
  ]

  expected = """
    By weight
    RANK  BADGE       UNIT PRICE   PRICE  ID      TITLE
       1  best value   $30.23/kg  $14.40  kind    KIND Bars 1.4 oz, 12 Count [«12 x 1.4 oz»]
       1  best value   $30.23/kg  $14.40  box     Nut Bars «16.8 oz»
       3               $35.27/kg   $2.00  single  Oat Bar «2 oz»

    By volume
    RANK  BADGE       UNIT PRICE  PRICE  ID     TITLE
       1  best value     $0.42/L  $4.98  water  Spring Water 16.9 fl oz, 24 Count [«24 x 16.9 fl oz»]
       2                 $0.50/L  $1.89  jug    Drinking Water «1 Gallon»
    """
  expect_output("rank --top 1 -", rows, expected, pack_size_header)
}

test "a pack size can win a place in the row" with scenarios {
  rows = [
    "single,Oat Bar 2 oz,2.00,",
    `kind,"KIND Bars 1.4 oz, 12 Count",14.40,12 x 1.4 oz`,
    "jug,Drinking Water 1 Gallon,1.89, ",
    `water,"Spring Water 16.9 fl oz, 24 Count",4.98,24 x 16.9 fl oz`,
  ]

  expected = """
    Best value by weight: 1 in, 1 out, 0 kept
    gains  kind    was  #2  $362.81/kg  KIND Bars «1.4 oz», 12 Count
                   now  #1   $30.23/kg  KIND Bars 1.4 oz, 12 Count [«12 x 1.4 oz»]
    loses  single  was  #1   $35.27/kg  Oat Bar «2 oz»
                   now  #2   $35.27/kg  Oat Bar «2 oz»

    Best value by volume: 1 in, 1 out, 0 kept
    gains  water  was  #2  $9.97/L  Spring Water «16.9 fl oz», 24 Count
                  now  #1  $0.42/L  Spring Water 16.9 fl oz, 24 Count [«24 x 16.9 fl oz»]
    loses  jug    was  #1  $0.50/L  Drinking Water «1 Gallon»
                  now  #2  $0.50/L  Drinking Water «1 Gallon»
    """
  expect_output("changes --top 1 -", rows, expected, "id,title,price, Pack_Size\n")
}

test "a pack size counts toward its own measure in a category" with scenarios {
  rows = [
    `ginger,"Ginger Ale 12 oz Cans, 6 Pack",4.50,Soda,`,
    `root,"Root Beer 12 oz Cans, 12 Pack",5.99,Soda,12 x 12 fl oz`,
    "cola,Cola 2 Liter,3.00,Soda,",
    `pods,"Coffee Pods 0.4 oz, 72 Count",36.00,Coffee,72 ct`,
    "beans,Coffee Beans 1kg,15.00,Coffee,",
    "ground,Ground Coffee 250g,5.00,Coffee,",
  ]

  expected = """
    Soda by volume
    RANK  BADGE       UNIT PRICE  PRICE  ID    TITLE
       1  best value     $1.41/L  $5.99  root  Root Beer 12 oz Cans, 12 Pack [«12 x 12 fl oz»]
       2                 $1.50/L  $3.00  cola  Cola «2 Liter»

    Coffee by weight
    RANK  BADGE       UNIT PRICE   PRICE  ID      TITLE
       1  best value   $15.00/kg  $15.00  beans   Coffee Beans «1kg»
       2               $20.00/kg   $5.00  ground  Ground Coffee «250g»

    Not ranked
    WHY             PRICE  ID      CATEGORY  TITLE
    other measure   $4.50  ginger  Soda      Ginger Ale «12 oz Cans», «6 Pack»
    other measure  $36.00  pods    Coffee    Coffee Pods 0.4 oz, 72 Count [«72 ct»]
    """
  expect_output("rank --by-category -", rows, expected, full_header)
}

test "rows keeps its columns with pack sizes" with scenarios {
  rows = [
    `ginger,"Ginger Ale 12 oz Cans, 6 Pack",4.50,Soda,`,
    `root,"Root Beer 12 oz Cans, 12 Pack",5.99,Soda,12 x 12 fl oz`,
    "cola,Cola 2 Liter,3.00,Soda,",
    `kind,"KIND Bars 1.4 oz, 12 Count",14.40,Bars,12 x 1.4 oz`,
    "box,Nut Bars 16.8 oz,14.40,Bars,",
    "single,Oat Bar 2 oz,2.00,Bars,",
  ]

  expected = """
    category,measure,rank,id,price,unit_price
    Soda,volume,1,root,$5.99,$1.41/L
    Bars,weight,1,kind,$14.40,$30.23/kg
    Bars,weight,1,box,$14.40,$30.23/kg
    """
  expect_output("rows --by-category -", rows, expected, full_header)
}

test "a pack of dashed bags with no pack size stays unclear" with scenarios {
  rows = [`chips,"Chips, Pack of 24-1 oz bags",10.00,`, "rice,Rice 1kg,3.20,"]

  expected = """
    By weight
    RANK  BADGE       UNIT PRICE  PRICE  ID    TITLE
       1  best value    $3.20/kg  $3.20  rice  Rice «1kg»

    Not ranked
    WHY            PRICE  ID     TITLE
    unclear pack  $10.00  chips  Chips, «Pack of 24»-«1 oz» bags
    """
  expect_output("rank -", rows, expected, pack_size_header)
}

test "a pack size can't rank a conflicting title, or rank trash bags by volume" with scenarios {
  rows = [
    "sack,Rice 5kg (500g),2.10,5kg",
    "bags,Trash Bags,8.00,13 gallon",
    "liners,Bin Liners 50L,4.00,40 ct",
  ]

  expected = """
    By pieces
    RANK  BADGE       UNIT PRICE  PRICE  ID      TITLE
       1  best value  $0.10 each  $4.00  liners  Bin Liners 50L [«40 ct»]

    Not ranked
    WHY          PRICE  ID    TITLE
    conflicting  $2.10  sack  Rice 5kg (500g) [«5kg»]
    conflicting  $8.00  bags  Trash Bags [«13 gallon»]
    """
  expect_output("rank -", rows, expected, pack_size_header)
}

test "a pack size is marked as a title is, and can't send escapes either" with scenarios {
  scenarios.run(main, autostart: false, () => {
    input = "{pack_size_header}a,Thon,1,boîte\x1b 400g (240g drained)"
    expect run_command("labels -", input: input).stdout
      .ends_with("Thon [boîte\u{fffd} 400g («240g drained»)]\n")
  })
}

test "a pack size with no quantity refuses the catalog" with scenarios {
  command = each("labels", "rank", "changes", "rows")
  scenarios.run(main, autostart: false, () => {
    for rows in [
      "rice,Rice 1kg,3.20,\neggs,\"Eggs, 12 Count\",2.72,large\n",
      "rice,Rice 1kg,3.20,1kg\noats,Oats 500g,1.50,500\n",
    ] {
      expect run_command("{command} -", input: pack_size_header + rows) == CommandResult {
        exit_code: 1,
        stderr: "unit-labels: line 3: the pack_size can't be used: no quantity\n",
      }
    }
  })
}

test "labels shows drained weights, model numbers and dozens" with scenarios {
  rows = [
    "tuna,Tuna 4 x 145g (102g drained),4.08",
    "beans,Beans 400g (240g drained),1.20",
    "blend,XR-200G Blend 500g,5.00",
    `eggs,"Eggs, Two Dozen",4.80`,
  ]

  expect_output("labels -", rows, """
    ID     PRICE         UNIT PRICE  QUANTITY   TITLE
    tuna   $4.08  was  $1,020.00/kg             Tuna «4» x 145«g» (102g drained)
                  now     $10.00/kg  408 g      Tuna «4 x 145g» («102g drained»)
    beans  $1.20  was      $3.00/kg             Beans «400g» (240g drained)
                  now      $5.00/kg  240 g      Beans 400g («240g drained»)
    blend  $5.00  was     $25.00/kg             XR-«200G» Blend 500g
                  now     $10.00/kg  500 g      XR-200G Blend «500g»
    eggs   $4.80  was             -             Eggs, Two Dozen
                  now    $0.20 each  24 pieces  Eggs, «Two Dozen»
    """)
}

test "a product gains a place when it ties at the edge of the row" with scenarios {
  rows = ["small,Rice 1kg,3.00", "large,Rice 2kg,6.00", "dear,Rice 500g,2.00"]

  expect_output("changes --top 1 -", rows, """
    Best value by weight: 1 in, 0 out, 1 kept
    gains  large  was  #2  $3.00/kg  Rice «2kg»
                  now  #1  $3.00/kg  Rice «2kg»
    """)
}

test "every command refuses a repeated id, a negative price and a missing file" with scenarios {
  command = each("labels", "rank", "changes", "rows")
  scenarios.run(main, autostart: false, () => {
    for (file, rows, exit_code, reason) in [
      ("-", "rice,Rice 1kg,3.00\nrice,Rice 2kg,5.00\n", 1, "taken"),
      ("-", "rice,Rice 1kg,3.00\noats,Oats 1kg,-1.00\n", 1, "negative"),
      ("missing.csv", "", 2, "missing.csv"),
    ] {
      result = run_command("{command} {file}", input: header + rows)
      expect result.exit_code == exit_code
        and result.stdout == ""
        and result.stderr.contains(reason)
    }
  })
}

// A model of both readings. With so few numbers, ties are common, and floats don't break them.
type Few = Int where 1 <= it <= 3
type Dollars = Int where 0 <= it <= 3
type Shelf = kg | l | ct
type Wording = plain | twin_pack | conflict
data PackSize { shelf: Shelf, size: Few }
data Item { shelf: Shelf, wording: Wording, size: Few, dollars: Dollars, pack_size: PackSize? }
type Items = List<Item> where it.size <= 12

fn Item.title(self) -> Text {
  match @wording {
    :plain => "Mix {@size} {@shelf.name}"
    :twin_pack => "Mix 2 x {@size} {@shelf.name}"
    :conflict => "Mix {@size} {@shelf.name} (9 {@shelf.name})"
  }
}

// Its title, price and pack size.
fn Item.cells(self) -> Text {
  cell = if @pack_size is some(pack) { "{pack.size} {pack.shelf.name}" } else { "" }
  "{@title()},{@dollars},{cell}"
}

fn Item.new_shelf(self) -> Shelf { @pack_size?.shelf else @shelf }

// One that doesn't can only leave its old row, and join another.
fn Item.keeps_shelf(self) -> Bool { @new_shelf() == @shelf }

fn Item.old_amount(self) -> Int {
  if @wording == :twin_pack { 2 } else { @size }
}

fn Item.amount(self) -> Int {
  if @pack_size is some(pack) { return pack.size }
  if @wording == :twin_pack { 2 * @size } else { @size }
}

// The old row was cut at exactly `top`, with ties in the catalog's order.
fn was_in_row(items: [Item], at: Int, top: Int) -> Bool {
  item = items[at]
  var ahead = 0
  for other_at, other in items {
    saving = item.dollars * other.old_amount() - other.dollars * item.old_amount()
    if other.shelf == item.shelf and (saving > 0 or (saving == 0 and other_at < at)) { ahead += 1 }
  }

  ahead < top
}

fn is_in_row(items: [Item], at: Int, top: Int) -> Bool {
  item = items[at]
  rivals =
    items.filter(other => other.new_shelf() == item.new_shelf() and other.wording != :conflict)
  item.wording != :conflict
    and rivals.count(other => other.dollars * item.amount() < item.dollars * other.amount()) < top
}

// The products whose lines have `text`. Each one's id is @ and its index.
fn listed_with(text: Str, output: Str) -> List<Int> {
  var found = List<Int>()
  for line in output.lines() {
    if not line.contains(text) { continue }
    found.extend(line.words().filter_map(word => (try word.strip_prefix("@")).to_int()))
  }

  found.sorted()
}

test "the printed badges, gains and losses match a model" (items: Items, top: Few) with scenarios {
  var input = "{pack_size_header}"
  for at, item in items { input.add("@{at},{item.cells()}\n") }
  indexes = List.filled_by(items.size, at => Int(at))
  old_row = indexes.filter(at => was_in_row(items, at, top))
  new_row = indexes.filter(at => is_in_row(items, at, top))
  kept = new_row.filter(at => old_row.has(at) and items[at].keeps_shelf())

  scenarios.run(main, autostart: false, () => {
    ranked = run_command("rank --top {top} -", input: input)
    changed = run_command("changes --top {top} -", input: input)
    expect ranked.exit_code == 0 and changed.exit_code == 0
    expect listed_with("Mix", ranked.stdout) == indexes
    expect listed_with("best value", ranked.stdout) == new_row
    expect listed_with(
      "@",
      run_command("rows --top {top} -", input: input).stdout.replace(",", " "),
    ) == new_row
    expect listed_with("gains", changed.stdout) == new_row.filter(at => not kept.has(at))
    expect listed_with("loses", changed.stdout) == old_row.filter(at => not kept.has(at))
  })
}

// The same model, by category. Some cells are two spellings of one category.
table Filing | cell: Str       | category: Str   | first_level: Str {
  blank      | " "             | ""              | ""
  pantry     | "Pantry"        | "pantry"        | "pantry"
  rice       | "Pantry > Rice" | "pantry > rice" | "pantry"
  loud_rice  | "pantry>RICE "  | "pantry > rice" | "pantry"
  drinks     | "Drinks > Rice" | "drinks > rice" | "drinks"
}

data Filed { item: Item, filing: Filing }
type Stock = List<Filed> where it.size <= 16

fn catalog_of(stock: [Filed], indexes: [Int]) -> Text {
  var input = "id,title,price,pack_size,category\n"
  for at in indexes {
    input.add("@{at},{stock[at].item.cells()},{stock[at].filing.cell}\n")
  }

  input
}

fn Item.undercuts(self, other: Item) -> Bool {
  @dollars * other.amount() < other.dollars * @amount()
}

// The rank of an item among those of its category, if it has a badge.
fn winning_rank(item: Item, category: [Item], top: Int) -> Int? {
  readable = category.filter(other => other.wording != :conflict)
  commonest = Shelf.all.sorted_by(shelf => -readable.count(other => other.new_shelf() == shelf))[0]
  rivals = readable.filter(other => other.new_shelf() == commonest)
  rank = 1 + rivals.count(other => other.undercuts(item))
  wins = rivals.has(item) and rank <= top and rivals.any(other => item.undercuts(other))
  if wins { rank } else { none }
}

// The category in lower case, the rank and the index of each product that `rows` printed.
fn printed_winners(output: Str) -> List<(Text, Int, Int)> {
  output.lower_ascii().lines()[1..].map(line => {
    cells = line.split(',').list()
    rank = cells[2].to_int() else panic("a rank is a number")
    index = cells[3].trim_prefix("@").to_int() else panic("an id is @ and an index")
    ("{cells[0]}", rank, index)
  })
}

test "by category, the rows, badges, gains and losses match a model" (
  stock: Stock,
  top: Few,
  is_shallow: Bool,
) with scenarios {
  indexes = List.filled_by(stock.size, at => Int(at))
  names = stock.map(
    filed => "{if is_shallow { filed.filing.first_level } else { filed.filing.category }}"
  )
  var expected = List<(Text, Int, Int)>(), old_row = List<Int>()
  for first, name in names {
    if name == "" or names[..first].has(name) { continue }
    members = indexes.filter(at => names[at] == name)
    items = members.map(at => stock[at].item)
    var row = List<(Text, Int, Int)>()
    for position, at in members {
      if was_in_row(items, position, top) { old_row.push(at) }
      if winning_rank(items[position], items, top) is some(rank) { row.push((name, rank, at)) }
    }

    expected += row.sorted()
  }

  new_row = expected.map(winner => winner.2).sorted()
  old_row.sort()
  kept = new_row.filter(at => old_row.has(at) and stock[at].item.keeps_shelf())
  input = catalog_of(stock, indexes)
  options = "--by-category --top {top} {if is_shallow { "--depth 1 -" } else { "-" }}"

  scenarios.run(main, autostart: false, () => {
    rows = run_command("rows {options}", input: input)
    ranked = run_command("rank {options}", input: input)
    changed = run_command("changes {options}", input: input)
    expect rows.exit_code == 0 and ranked.exit_code == 0 and changed.exit_code == 0
    expect printed_winners(rows.stdout) == expected
    expect listed_with("Mix", ranked.stdout) == indexes
    expect listed_with("best value", ranked.stdout) == new_row
    expect listed_with("gains", changed.stdout) == new_row.filter(at => not kept.has(at))
    expect listed_with("loses", changed.stdout) == old_row.filter(at => not kept.has(at))
  })
}

test "a category's ranks and badges don't depend on the others, or on the catalog's order" (
  stock: Stock,
  kept: Filing,
  seed: u64,
) with scenarios {
  indexes = List.filled_by(stock.size, at => Int(at))
  var alone = indexes.filter(at => stock[at].filing.category == kept.category)
  var rng = random.new(seed)
  rng.shuffle(edit alone)

  scenarios.run(main, autostart: false, () => {
    whole = run_command("rank --by-category -", input: catalog_of(stock, indexes)).stdout
    part = run_command("rank --by-category -", input: catalog_of(stock, alone)).stdout
    for at in alone { expect words_about(at, whole) == words_about(at, part) }
  })
}

// A product's line, without its padding or its category's capitals.
fn words_about(at: Int, output: Str) -> Text {
  line = output.lines().first_where(line => line.contains("@{at} ")) else panic("it's listed")
  line.lower_ascii().words().list().join(" ")
}

// The same stock, in a catalog with no column of pack sizes.
fn plain_catalog_of(stock: [Filed]) -> Text {
  var input = "{category_header}"
  for at, filed in stock {
    input.add("@{at},{filed.item.title()},{filed.item.dollars},{filed.filing.cell}\n")
  }

  input
}

test "a column of blank pack sizes changes no answer" (stock: Stock) with scenarios {
  plain = plain_catalog_of(stock)
  var blank = "{full_header}"
  for at, line in plain.lines()[1..] { blank.add("{line},{" ".repeat(at % 3)}\n") }

  scenarios.run(main, autostart: false, () => {
    for command in ["labels -", "rank -", "changes --by-category -", "rows --by-category -"] {
      expected = run_command(command, input: plain)
      expect expected.exit_code == 0 and run_command(command, input: blank) == expected
    }
  })
}

test "pack sizes change no old unit price or old rank" (stock: Stock) {
  grouping = each(Grouping.whole_catalog, Grouping.by_category(none))
  filled = catalog_of(stock, List.filled_by(stock.size, at => Int(at)))
  old_labels = [filled, plain_catalog_of(stock)].map(input => {
    found = groups.compare(catalog.parse(input, grouping), grouping)
    found.flat_map(group => group.entries).map(entry => entry.before)
  })

  expect old_labels[0] == old_labels[1]
}
