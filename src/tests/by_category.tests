// The commands with --by-category.
import server/scenarios { CommandResult, run_command }
import ../main
import ./commands { category_header, expect_with_categories, header }

const aisles: [Str] = [
  "sack,Long Grain Rice 5kg (500g),2.10,Pantry > Rice",
  "cola,Cola 6 x 330ml,2.49,Drinks>Soda",
  "rice,Basmati Rice 1kg,3.20,Pantry > Rice",
  "twin,Basmati Rice 2 x 500g,3.20,pantry>RICE",
  "jasmine,Jasmine Rice 500g,2.50,Pantry  >  Rice",
  "lemon,7Up 2L,2.29,Drinks > Soda",
  `root,"Root Beer 12 oz Cans, 12 Pack",9.99,Drinks > Soda`,
  "saffron,Saffron 0.5g,9.99,Pantry > Spices",
  "salt,Salt 1kg,0.60,",
  "bananas,Bananas,0.30,",
]

test "rank has a table for each category" with scenarios {
  expect_with_categories("rank --by-category -", aisles, """
    Pantry > Rice by weight
    RANK  BADGE       UNIT PRICE  PRICE  ID       TITLE
       1  best value    $3.20/kg  $3.20  rice     Basmati Rice «1kg»
       1  best value    $3.20/kg  $3.20  twin     Basmati Rice «2 x 500g»
       3                $5.00/kg  $2.50  jasmine  Jasmine Rice «500g»

    Drinks > Soda by volume
    RANK  BADGE       UNIT PRICE  PRICE  ID     TITLE
       1  best value     $1.15/L  $2.29  lemon  7Up «2L»
       2                 $1.26/L  $2.49  cola   Cola «6 x 330ml»

    Pantry > Spices by weight
    RANK  BADGE     UNIT PRICE  PRICE  ID       TITLE
       1         $19,980.00/kg  $9.99  saffron  Saffron «0.5g»

    Not ranked
    WHY            PRICE  ID       CATEGORY       TITLE
    conflicting    $2.10  sack     Pantry > Rice  Long Grain Rice «5kg» («500g»)
    other measure  $9.99  root     Drinks > Soda  Root Beer «12 oz Cans», «12 Pack»
    no category    $0.60  salt     -              Salt «1kg»
    no quantity    $0.30  bananas  -              Bananas
    """)
}

test "a depth joins categories" with scenarios {
  expect_with_categories("rank --by-category --depth 1 -", aisles, """
    Pantry by weight
    RANK  BADGE          UNIT PRICE  PRICE  ID       TITLE
       1  best value       $3.20/kg  $3.20  rice     Basmati Rice «1kg»
       1  best value       $3.20/kg  $3.20  twin     Basmati Rice «2 x 500g»
       3  best value       $5.00/kg  $2.50  jasmine  Jasmine Rice «500g»
       4              $19,980.00/kg  $9.99  saffron  Saffron «0.5g»

    Drinks by volume
    RANK  BADGE       UNIT PRICE  PRICE  ID     TITLE
       1  best value     $1.15/L  $2.29  lemon  7Up «2L»
       2                 $1.26/L  $2.49  cola   Cola «6 x 330ml»

    Not ranked
    WHY            PRICE  ID       CATEGORY  TITLE
    conflicting    $2.10  sack     Pantry    Long Grain Rice «5kg» («500g»)
    other measure  $9.99  root     Drinks    Root Beer «12 oz Cans», «12 Pack»
    no category    $0.60  salt     -         Salt «1kg»
    no quantity    $0.30  bananas  -         Bananas
    """)
}

test "changes has a section for each category's old or new rows" with scenarios {
  expect_with_categories("changes --by-category --top 1 -", aisles, """
    Best value in Pantry > Rice by weight: 2 in, 1 out, 0 kept
    gains  rice  was  #2      $3.20/kg  Basmati Rice «1kg»
                 now  #1      $3.20/kg  Basmati Rice «1kg»
    gains  twin  was  #4  $1,600.00/kg  Basmati Rice «2» x 500«g»
                 now  #1      $3.20/kg  Basmati Rice «2 x 500g»
    loses  sack  was  #1      $0.42/kg  Long Grain Rice «5kg» (500g)
                 now   -   conflicting  Long Grain Rice «5kg» («500g»)

    Best value in Drinks > Soda by weight: 0 in, 1 out, 0 kept
    loses  root  was  #1      $29.37/kg  Root Beer «12 oz» Cans, 12 Pack
                 now   -  other measure  Root Beer «12 oz Cans», «12 Pack»

    Best value in Drinks > Soda by volume: 0 in, 0 out, 1 kept

    Best value in Pantry > Spices by weight: 0 in, 1 out, 0 kept
    loses  saffron  was  #1  $19,980.00/kg  Saffron «0.5g»
                    now  #1  $19,980.00/kg  Saffron «0.5g»
    """)
}

const coffee_and_eggs: [Str] = [
  `pods,"Coffee Pods, 24 Count",12.00,Coffee`,
  `pods-big,"Coffee Pods, 48 Count",19.20,Coffee`,
  "ground,Ground Coffee 250g,5.00,Coffee",
  "beans,Coffee Beans 1kg,15.00,Coffee",
  "decaf,Decaf Coffee 1kg,9.00,Coffee > Decaf",
  `saffron-1,Saffron 1g,9.99,"Herbs, Spices"`,
  `saffron-2,Saffron 2g,15.00,"Herbs, Spices"`,
  `eggs-6,"Eggs, 6 Count",1.50,Eggs`,
  `eggs-12,"Eggs, 12 Count",3.00,Eggs`,
]

test "rows lists each category's badge holders" with scenarios {
  expect_with_categories("rows --by-category -", coffee_and_eggs, """
    category,measure,rank,id,price,unit_price
    Coffee,weight,1,beans,$15.00,$15.00/kg
    "Herbs, Spices",weight,1,saffron-2,$15.00,"$7,500.00/kg"
    """)
}

const with_empty_level: [Str] = [
  "party,Chips 13 oz,6.00,Snacks > Chips",
  "chips,Chips 24-1 oz bags,10.00,Snacks >",
  "cola,Cola 6 x 330ml,2.49,",
]

test "categories are ignored without the option" with scenarios {
  expect_with_categories("rows --top 1 -", with_empty_level, """
    category,measure,rank,id,price,unit_price
    ,weight,1,chips,$10.00,$14.70/kg
    ,volume,1,cola,$2.49,$1.26/L
    """)
}

test "a missing column or an empty level refuses the catalog" with scenarios {
  command = each("rank", "changes", "rows")
  scenarios.run(main.main, autostart: false, () => {
    input = category_header + with_empty_level.join("\n")
    expect run_command("{command} --by-category --depth 1 -", input: input) == CommandResult {
      exit_code: 1,
      stderr: "unit-labels: line 3: the category has an empty level\n",
    }

    expect run_command("{command} --by-category -", input: "{header}rice,Rice 1kg,3.20\n")
      == CommandResult {
        exit_code: 1,
        stderr: "unit-labels: the first line has no column named category\n",
      }
  })
}

test "a depth needs --by-category, and at least one level" with scenarios {
  command = each("rank", "changes", "rows")
  scenarios.run(main.main, autostart: false, () => {
    for options in ["--depth 1", "--by-category --depth 0", "--by-category --depth -1"] {
      result = run_command("{command} {options} -", input: category_header)
      expect result.exit_code == 2 and result.stdout == "" and result.stderr.contains("--depth")
    }
  })
}

const with_controls: [Str] = [
  "a\x1b,Rice 1kg,1,\"X\x1b[2J\nY\"",
  "b,Rice 1kg,2,\"X\x1b[2J\nY\"",
  "c,Rice,2,\"X\x1b[2J\nY\"",
]

test "a category can't send escapes to the terminal, or split a heading" with scenarios {
  scenarios.run(main.main, autostart: false, () => {
    for command in ["rank", "changes"] {
      input = category_header + with_controls.join("\n")
      output = run_command("{command} --by-category -", input: input).stdout
      expect output.contains("X\u{fffd}[2J\u{fffd}Y by weight") and not output.contains("\x1b")
    }
  })
}

test "rows replaces no characters" with scenarios {
  expect_with_categories(
    "rows --by-category -",
    with_controls,
    "category,measure,rank,id,price,unit_price\n\"X\x1b[2J\nY\",weight,1,a\x1b,$1.00,$1.00/kg",
  )
}

test "the products that aren't ranked keep the catalog's order, across categories" with scenarios {
  rows = ["a,Figs,1,fruit", "b,Salt 1kg 2kg,1,", "c,Leeks,1,Veg", "d,Limes,1,FRUIT"]

  expect_with_categories("rank --by-category -", rows, """
    Not ranked
    WHY          PRICE  ID  CATEGORY  TITLE
    no quantity  $1.00  a   fruit     Figs
    conflicting  $1.00  b   -         Salt «1kg 2kg»
    no quantity  $1.00  c   Veg       Leeks
    no quantity  $1.00  d   fruit     Limes
    """)
}
