// These tests run the real main, and the real Python, on a simulated machine.
import server/scenarios { CommandResult, run_command }

const header = "id,title,price\n"

fn expect_output(arguments: Str, rows: [Str], expected: Str) {
  scenarios.run(main, autostart: false, () => {
    expect run_command(arguments, input: header + rows.join("\n"))
      == CommandResult { stdout: "{expected}\n" }
  })
}

test "labels sets the two readings side by side" with scenarios {
  expect_output(
    "labels -",
    ["a,Spaghetti No. 5 500g,1.50", "b,Rice 1kg 500g,2", "c,Bananas,1"],
    """
      ID  PRICE       UNIT PRICE  QUANTITY     TITLE
      a   $1.50  was  $300.00/kg               Spaghetti No. «5» 500«g»
                 now    $3.00/kg  500 g        Spaghetti No. 5 «500g»
      b   $2.00  was    $2.00/kg               Rice «1kg» 500g
                 now           -  conflicting  Rice «1kg 500g»
      c   $1.00  was           -               Bananas
                 now           -  no quantity  Bananas
      """,
  )
}

test "a title can't send escapes to the terminal" with scenarios {
  scenarios.run(main, autostart: false, () => {
    output = run_command("labels -", input: "{header}a\x1b,Rice\x1b[2J 1kg,1").stdout
    expect output.contains("Rice") and not output.contains("\x1b")
  })
}

test "a catalog that can't be used prints only a message" with scenarios {
  scenarios.run(main, autostart: false, () => {
    expect run_command("labels x")
      == CommandResult { exit_code: 2, stderr: "unit-labels: \"x\": no such file or folder\n" }
    expect run_command("labels -", input: [0xff])
      == CommandResult { exit_code: 1, stderr: "unit-labels: the catalog isn't UTF-8\n" }
    expect run_command("labels -", input: "{header}a,Rice,1\na,Oats,1")
      == CommandResult { exit_code: 1, stderr: "unit-labels: line 3: the id a is already taken\n" }
  })
}

const pantry: [Str] = [
  "a,Rice 1kg,3.00",
  "b,Rice 3 x 100g,0.70",
  "c,Rice 0.3kg,0.70",
  "d,Rice 5kg 500g,1.00",
  "e,Oil 1L,9.00",
  "f,Eggs 12 ct,2.40",
]

test "rank keeps measures apart, ties equivalent packs and leaves out a conflict" with scenarios {
  expect_output("rank --top 1 -", pantry, """
    By weight
    RANK  BADGE       UNIT PRICE  PRICE  ID  TITLE
       1  best value    $2.33/kg  $0.70  b   Rice «3 x 100g»
       1  best value    $2.33/kg  $0.70  c   Rice «0.3kg»
       3                $3.00/kg  $3.00  a   Rice «1kg»

    By volume
    RANK  BADGE       UNIT PRICE  PRICE  ID  TITLE
       1  best value     $9.00/L  $9.00  e   Oil «1L»

    By pieces
    RANK  BADGE       UNIT PRICE  PRICE  ID  TITLE
       1  best value  $0.20 each  $2.40  f   Eggs «12 ct»

    Not ranked
    WHY          PRICE  ID  TITLE
    conflicting  $1.00  d   Rice «5kg 500g»
    """)
}

test "a row can't be empty" with scenarios {
  scenarios.run(main, autostart: false, () => {
    result = run_command("rank --top 0 -", input: header)
    expect result.exit_code == 2 and result.stderr.contains("at least 1")
  })
}
