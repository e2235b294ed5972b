import csv

test "a cell is quoted only if it has a comma, a quote or a line break" {
  expect csv_line(["a,b", `5" pie`, "a\nb", "a\rb"]) == "\"a,b\",\"5\"\" pie\",\"a\nb\",\"a\rb\"\n"
  plain = each("", " a ", "=1+1", "a\tb", "\x1b[2J", "\u{feff}a", "café")
  expect csv_cell(plain) == plain
}

test "a line reads back as its cells" (cells: List<Text>) {
  var row: List<Text> = ["first"]
  row.extend(cells)
  expect csv.rows(csv_line(row), ',') == [row]
}
