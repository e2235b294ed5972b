fn by_category(rows: [Str]) -> List<Group> {
  grouping = Grouping.by_category(none)
  compare(catalog.parse("id,title,price,category\n" + rows.join("\n"), grouping), grouping)
}

// Each product's new place, with a star if it has a badge in a row of three.
fn standings(rows: [Str]) -> Text {
  by_category(rows).flat_map(group => group.entries).map(standing).join(", ")
}

fn standing(entry: Entry) -> Text {
  place = entry.after.place else return "{entry.id} -"
  "{entry.id} {place.measure.name} {place.rank}{if entry.after.has_badge(3) { "*" } else { "" }}"
}

test "a category is spelled and placed by its first product, ranked or not" {
  found = by_category([
    "a,Bananas,1,fruit>FRESH",
    "b,Salt 1kg,1,",
    "c,Figs 1kg,1,Fruit",
    "d,Apples 1kg,1,Fruit > Fresh",
    "e,Mace 1kg,1,Épices",
    "f,Dill 1kg,1,épices",
  ])
  expect found.map(group => group.category() else "-")
    == ["fruit > FRESH", "-", "Fruit", "Épices", "épices"]
  expect found[0].entries.map(entry => entry.id) == ["a", "d"]
}

test "each category is ranked alone, under both readings" {
  rows = ["a,1kg,1,Flour", "b,1kg,8,Rice", "c,1kg,2,Flour", "d,1kg,7,Rice"]
  expect standings(rows) == "a weight 1*, c weight 2, b weight 2, d weight 1*"
  expect by_category(rows)[1].entries[1].before.place?.rank == 1
}

test "the commonest measure is counted among the products with a quantity" {
  expect standings(["a,1kg,1,X", "b,1kg 2kg,1,X", "c,60kg,1,X", "d,6 ct,1,X", "e,8 ct,1,X"])
    == "a -, b -, c -, d pieces 2, e pieces 1*"
}

test "on a tie, weight comes first, and then volume" {
  expect standings(["a,6 ct,1,X", "b,1L,1,X", "c,1kg,1,X"]) == "a -, b -, c weight 1"
  expect standings(["a,6 ct,1,X", "b,1L,1,X"]) == "a -, b volume 1"
}

test "nobody in last place has a badge" {
  expect standings(["a,1kg,2,X", "b,2 x 500g,2,X", "c,1L,9,X"]) == "a weight 1, b weight 1, c -"
  expect standings(["a,1kg,2,X", "b,2kg,4,X", "c,1kg,1,X"]) == "a weight 2, b weight 2, c weight 1*"
}

test "a product that's dearer by less than a cent is enough for a badge" {
  expect standings(["a,1000g,1,X", "b,999g,1,X"]) == "a weight 1*, b weight 2"
}

test "a product with no category has no place, old or new" {
  for entry in by_category(["a,1kg,1,", "b,1kg,2, "])[0].entries {
    expect entry.before.place is none and entry.after.place is none
  }
}
