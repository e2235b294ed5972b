fn span(start: Size, end: Size) -> Span { Span { start, end } }

expect marked("Bananas", []) == "Bananas"
expect marked("Cola 6 x 330ml", [span(12, 14), span(5, 6)]) == "Cola «6» x 330«ml»"
expect marked("Rice 2 kg bag", [span(5, 6), span(7, 9)]) == "Rice «2 kg» bag"

type Offset = Int where 0 <= it <= 13

test "marking changes none of the title's own text" (ends: List<(Offset, Offset)>) {
  spans = ends.map(((a, b)) => span(min(a, b), max(a, b)))
  expect marked("Rice 2 kg bag", spans).replace("«", "").replace("»", "") == "Rice 2 kg bag"
}
