test "columns are found by name" {
  expect parse("Price,stock,Title,id\r\n 2.5 ,9,\"Rice, 1kg\",a\r\n")
    == [Product { id: "a", title: "Rice, 1kg", price: 2.50 }]
}

expect parse("id,title,price\n").is_empty()
expect parse("a,Rice,1\n") fails MissingColumn { name: "id" }
expect parse("id,title,price\na,Rice,1\na,Oats,2\n") fails RepeatedId { id: "a", line: 3 }

test "a bad price or id is refused with its line" {
  row = each("a,Rice,-1", "a,Rice,1.999", "a,Rice,", "a,Rice,cheap", " ,Rice,1")
  expect parse("id,title,price\n{row}\n") fails csv.RecordError { line: 2, .. }
}
