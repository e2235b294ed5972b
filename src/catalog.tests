test "columns are found by name" {
  expect parse("Price,stock,Title,id\r\n 2.5 ,9,\"Rice, 1kg\",a\r\n")
    == [Product { id: "a", title: "Rice, 1kg", price: 2.50, category: none, line: 2 }]
}

expect parse("id,title,price\n").is_empty()
expect parse("a,Rice,1\n") fails MissingColumn { name: "id" }
expect parse("id,title,price\na,Rice,1\na,Oats,2\n") fails RepeatedId { id: "a", line: 3 }

test "a bad price or id is refused with its line" {
  row = each("a,Rice,-1", "a,Rice,1.999", "a,Rice,", "a,Rice,cheap", " ,Rice,1")
  expect parse("id,title,price\n{row}\n") fails csv.RecordError { line: 2, .. }
}

test "categories are read only if they're asked for" {
  text = "id,title,price, Category\na,Rice,1,Pantry>Rice\nb,Salt,1,\n"
  expect parse(text, :by_category(none))[0].category == "Pantry > Rice"
  expect parse(text, :by_category(1))[0].category == "Pantry"
  expect parse(text, :by_category(none))[1].category is none
  expect parse("{text}c,Oats,1,Pantry >\n").all(product => product.category is none)
}

expect parse("id,title,price\n", :by_category(none)) fails MissingColumn { name: "category" }

expect parse(
  "id,title,price,category\na,\"Wild\nRice\",1,A\n\nb,Oats,1,A >\n",
  :by_category(1),
) fails categories.EmptyLevel { line: 5 }

test "a pack size is found by its column's name, and may be blank" {
  products = parse("id, Pack_Size ,title,price\na, 2 x 500g ,Rice,1\nb, ,Oats,1\n")
  expect products[0].pack_size == "2 x 500g" and products[1].pack_size is none
}

test "a bad pack size is refused with the line on which its product starts" {
  expect parse(
    "id,title,price,pack_size\na,Rice,1,1kg\n\nb,\"Rolled\nOats\",1,large\n"
  ) fails pack_sizes.BadPackSize { line: 4, .. }
}
