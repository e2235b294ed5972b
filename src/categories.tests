test "the spaces around each level are dropped, and those inside are kept" {
  cell = each("Pantry>Wild  Rice", " Pantry  >  Wild  Rice ", "Pantry\u{a0}>\tWild  Rice\n")
  expect read_path(cell, none, 2) == "Pantry > Wild  Rice"
}

test "a depth keeps the first levels" {
  expect read_path("A>B>C", 1, 2) == "A"
  expect read_path("A>B>C", 2, 2) == "A > B"
  expect read_path("A>B>C", each(3, 4, Int.max_value()), 2) == "A > B > C"
}

expect read_path(each("", " ", "\t", "\u{a0}"), none, 2) is none

test "an empty level is refused, even below the depth" {
  cell = each("Pantry >", "> Rice", ">", "Pantry >> Rice", "Pantry > Rice >  > Wild")
  expect read_path(cell, none, 7) fails EmptyLevel { line: 7 }
  expect read_path(cell, 1, 7) fails EmptyLevel { line: 7 }
}
