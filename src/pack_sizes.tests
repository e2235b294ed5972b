test "the spaces around a cell are dropped, and those inside are kept" {
  expect read_cell(each("2 x  5g", " 2 x  5g ", "\u{a0}2 x  5g\t\n"), 2) == "2 x  5g"
}

expect read_cell(each("", " ", "\t", "\u{a0}"), 2) is none

test "a cell with no quantity is refused, whatever the reason" {
  expect read_cell(each("large", "500", "0g", "-"), 7) fails BadPackSize {
    line: 7,
    problem: :missing,
  }

  expect read_cell(each("5kg (500g)", "1-2 kg"), 7) fails BadPackSize {
    line: 7,
    problem: :conflicting,
  }

  expect read_cell(each("8 pack 454g", "51 kg", "40 x 13 gallon"), 7) fails BadPackSize {
    line: 7,
    problem: :unclear,
  }
}
