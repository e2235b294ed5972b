import ./tests/titles { conflicting, expect_answer, unclear }

test "the spaces around a cell are dropped, and those inside are kept" {
  expect read_cell(each("2 x  5g", " 2 x  5g ", "\u{a0}2 x  5g\t\n"), 2) == "2 x  5g"
}

expect read_cell(each("", " ", "\t", "\u{a0}"), 2) is none

test "a cell with no quantity is refused, whatever the reason" {
  expect read_cell(each("large", "500", "0g", "-"), 7) fails BadPackSize {
    line: 7,
    problem: :missing,
  }

  expect read_cell(each("5kg (500g)", "1-2 kg"), 7) fails BadPackSize {
    line: 7,
    problem: :conflicting,
  }

  expect read_cell(each("8 pack 454g", "51 kg", "40 x 13 gallon"), 7) fails BadPackSize {
    line: 7,
    problem: :unclear,
  }
}

test "a pack size corrects a title that's misread, unclear or has no quantity" {
  title =
    each("Chips 1 oz, 24 Count", "Chips 1L", "Chips, Box of 24-1 oz bags", "60kg", "Chips", "")
  expect read_product(title, "24 x 1 oz") == reading.read_title("24 x 1 oz")
}

test "an unclear bonus doesn't let a pack size correct a conflict" {
  expect_answer("Rice 5kg (500g) + 1 free", conflicting, pack_size: "5kg")
}

test "with no pack size, an unclear title stays unclear" {
  expect_answer("Chips, {each("Pack", "Box")} of 24-1 oz bags", unclear)
}

test "a conflicting title stays conflicting" {
  title = each("Rice 5kg (500g)", "Chicken 1.2-1.5kg", "Storage Bags, 40 ct (50 ct)")
  expect_answer(title, conflicting, pack_size: each("500g", "1L", "40 ct"))
}

test "what's sold by the piece only takes a count" {
  title = each("Trash Bags 13 Gallon, 40 Pack", "DIAPERS", "Paper (0g fat) Cups")
  expect read_product(title, "80 ct") == reading.read_title("80 ct")
  expect_answer(title, conflicting, pack_size: each("13 gallon", "2 kg", "20 x 1L"))
}
