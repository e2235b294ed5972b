// The commands on a catalog that has pack sizes.
import server/scenarios { CommandResult, run_command }
import ../main
import ./commands { expect_output, full_header, pack_size_header }

test "labels shows a pack size after its title" with scenarios {
  rows = [
    `kind,"KIND Bars 1.4 oz, 12 Count",14.40,12 x 1.4 oz`,
    "tea,Tea Bags 250g (Pack of 80),5.00, 250g ",
    "milk,Half Gallon Milk,2.19,1/2 gallon",
    "rice,Rice 1kg,3.20,",
  ]

  expected = """
    ID     PRICE       UNIT PRICE  QUANTITY   TITLE
    kind  $14.40  was  $362.81/kg             KIND Bars «1.4 oz», 12 Count
                  now   $30.23/kg  476.272 g  KIND Bars 1.4 oz, 12 Count [«12 x 1.4 oz»]
    tea    $5.00  was   $20.00/kg             Tea Bags «250g» (Pack of 80)
                  now   $20.00/kg  250 g      Tea Bags 250g (Pack of 80) [«250g»]
    milk   $2.19  was           -             Half Gallon Milk
                  now     $1.16/L  1.893 L    Half Gallon Milk [«1/2 gallon»]
    rice   $3.20  was    $3.20/kg             Rice «1kg»
                  now    $3.20/kg  1 kg       Rice «1kg»
    """
  expect_output("labels -", rows, expected, pack_size_header)
}

test "a product is ranked by its pack size" with scenarios {
  rows = [
    `kind,"KIND Bars 1.4 oz, 12 Count",14.40,12 x 1.4 oz`,
    "single,Oat Bar 2 oz,2.00,",
    "box,Nut Bars 16.8 oz,14.40,",
    "jug,Drinking Water 1 Gallon,1.89, ",
    `water,"Spring Water 16.9 fl oz, 24 Count",4.98,24 x 16.9 fl oz`,
  ]

  expected = """
    By weight
    RANK  BADGE       UNIT PRICE   PRICE  ID      TITLE
       1  best value   $30.23/kg  $14.40  kind    KIND Bars 1.4 oz, 12 Count [«12 x 1.4 oz»]
       1  best value   $30.23/kg  $14.40  box     Nut Bars «16.8 oz»
       3               $35.27/kg   $2.00  single  Oat Bar «2 oz»

    By volume
    RANK  BADGE       UNIT PRICE  PRICE  ID     TITLE
       1  best value     $0.42/L  $4.98  water  Spring Water 16.9 fl oz, 24 Count [«24 x 16.9 fl oz»]
       2                 $0.50/L  $1.89  jug    Drinking Water «1 Gallon»
    """
  expect_output("rank --top 1 -", rows, expected, pack_size_header)
}

test "a pack size can win a place in the row" with scenarios {
  rows = [
    "single,Oat Bar 2 oz,2.00,",
    `kind,"KIND Bars 1.4 oz, 12 Count",14.40,12 x 1.4 oz`,
    "jug,Drinking Water 1 Gallon,1.89, ",
    `water,"Spring Water 16.9 fl oz, 24 Count",4.98,24 x 16.9 fl oz`,
  ]

  expected = """
    Best value by weight: 1 in, 1 out, 0 kept
    gains  kind    was  #2  $362.81/kg  KIND Bars «1.4 oz», 12 Count
                   now  #1   $30.23/kg  KIND Bars 1.4 oz, 12 Count [«12 x 1.4 oz»]
    loses  single  was  #1   $35.27/kg  Oat Bar «2 oz»
                   now  #2   $35.27/kg  Oat Bar «2 oz»

    Best value by volume: 1 in, 1 out, 0 kept
    gains  water  was  #2  $9.97/L  Spring Water «16.9 fl oz», 24 Count
                  now  #1  $0.42/L  Spring Water 16.9 fl oz, 24 Count [«24 x 16.9 fl oz»]
    loses  jug    was  #1  $0.50/L  Drinking Water «1 Gallon»
                  now  #2  $0.50/L  Drinking Water «1 Gallon»
    """
  expect_output("changes --top 1 -", rows, expected, "id,title,price, Pack_Size\n")
}

test "a pack size counts toward its own measure in a category" with scenarios {
  rows = [
    `ginger,"Ginger Ale 12 oz Cans, 6 Pack",4.50,Soda,`,
    `root,"Root Beer 12 oz Cans, 12 Pack",5.99,Soda,12 x 12 fl oz`,
    "cola,Cola 2 Liter,3.00,Soda,",
    `pods,"Coffee Pods 0.4 oz, 72 Count",36.00,Coffee,72 ct`,
    "beans,Coffee Beans 1kg,15.00,Coffee,",
    "ground,Ground Coffee 250g,5.00,Coffee,",
  ]

  expected = """
    Soda by volume
    RANK  BADGE       UNIT PRICE  PRICE  ID    TITLE
       1  best value     $1.41/L  $5.99  root  Root Beer 12 oz Cans, 12 Pack [«12 x 12 fl oz»]
       2                 $1.50/L  $3.00  cola  Cola «2 Liter»

    Coffee by weight
    RANK  BADGE       UNIT PRICE   PRICE  ID      TITLE
       1  best value   $15.00/kg  $15.00  beans   Coffee Beans «1kg»
       2               $20.00/kg   $5.00  ground  Ground Coffee «250g»

    Not ranked
    WHY             PRICE  ID      CATEGORY  TITLE
    other measure   $4.50  ginger  Soda      Ginger Ale «12 oz Cans», «6 Pack»
    other measure  $36.00  pods    Coffee    Coffee Pods 0.4 oz, 72 Count [«72 ct»]
    """
  expect_output("rank --by-category -", rows, expected, full_header)
}

test "rows keeps its columns with pack sizes" with scenarios {
  rows = [
    `ginger,"Ginger Ale 12 oz Cans, 6 Pack",4.50,Soda,`,
    `root,"Root Beer 12 oz Cans, 12 Pack",5.99,Soda,12 x 12 fl oz`,
    "cola,Cola 2 Liter,3.00,Soda,",
    `kind,"KIND Bars 1.4 oz, 12 Count",14.40,Bars,12 x 1.4 oz`,
    "box,Nut Bars 16.8 oz,14.40,Bars,",
    "single,Oat Bar 2 oz,2.00,Bars,",
  ]

  expected = """
    category,measure,rank,id,price,unit_price
    Soda,volume,1,root,$5.99,$1.41/L
    Bars,weight,1,kind,$14.40,$30.23/kg
    Bars,weight,1,box,$14.40,$30.23/kg
    """
  expect_output("rows --by-category -", rows, expected, full_header)
}

test "a pack of dashed bags with no pack size stays unclear" with scenarios {
  rows = [`chips,"Chips, Pack of 24-1 oz bags",10.00,`, "rice,Rice 1kg,3.20,"]

  expected = """
    By weight
    RANK  BADGE       UNIT PRICE  PRICE  ID    TITLE
       1  best value    $3.20/kg  $3.20  rice  Rice «1kg»

    Not ranked
    WHY            PRICE  ID     TITLE
    unclear pack  $10.00  chips  Chips, «Pack of 24»-«1 oz» bags
    """
  expect_output("rank -", rows, expected, pack_size_header)
}

test "a pack size can't rank a conflicting title, or rank trash bags by volume" with scenarios {
  rows = [
    "sack,Rice 5kg (500g),2.10,5kg",
    "bags,Trash Bags,8.00,13 gallon",
    "liners,Bin Liners 50L,4.00,40 ct",
  ]

  expected = """
    By pieces
    RANK  BADGE       UNIT PRICE  PRICE  ID      TITLE
       1  best value  $0.10 each  $4.00  liners  Bin Liners 50L [«40 ct»]

    Not ranked
    WHY          PRICE  ID    TITLE
    conflicting  $2.10  sack  Rice 5kg (500g) [«5kg»]
    conflicting  $8.00  bags  Trash Bags [«13 gallon»]
    """
  expect_output("rank -", rows, expected, pack_size_header)
}

test "a pack size is marked as a title is, and can't send escapes either" with scenarios {
  scenarios.run(main.main, autostart: false, () => {
    input = "{pack_size_header}a,Thon,1,boîte\x1b 400g (240g drained)"
    expect run_command("labels -", input: input).stdout
      .ends_with("Thon [boîte\u{fffd} 400g («240g drained»)]\n")
  })
}

test "a pack size with no quantity refuses the catalog" with scenarios {
  command = each("labels", "rank", "changes", "rows")
  scenarios.run(main.main, autostart: false, () => {
    for rows in [
      "rice,Rice 1kg,3.20,\neggs,\"Eggs, 12 Count\",2.72,large\n",
      "rice,Rice 1kg,3.20,1kg\noats,Oats 500g,1.50,500\n",
    ] {
      expect run_command("{command} -", input: pack_size_header + rows) == CommandResult {
        exit_code: 1,
        stderr: "unit-labels: line 3: the pack_size can't be used: no quantity\n",
      }
    }
  })
}
