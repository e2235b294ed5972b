// Splits a catalog into the groups whose products are compared with each other.
import ./catalog { Grouping, Product }
import ./category_rules
import ./comparison { Entry }

// The products with no category are a group too, though none of them is ranked.
pub type Scope = whole_catalog | category(name: Text) | no_category

pub data Group { scope: Scope, entries: List<Entry> }

pub fn Group.category(self) -> Text? {
  if @scope is :category(name) { name } else { none }
}

// Groups come in the order of their first products, and entries in the catalog's order.
pub fn compare(products: [Product], grouping: Grouping) -> List<Group> {
  match grouping {
    :whole_catalog => [Group { scope: :whole_catalog, entries: comparison.compare(products) }]
    :by_category(_) => compare_by_category(products)
  }
}

fn compare_by_category(products: [Product]) -> List<Group> {
  var groups = List<Group>()
  for _, members in products.group_by(category_key) { groups.push(compare_category(members)) }
  groups
}

fn category_key(product: Product) -> Text? { product.category.map(path => path.lower_ascii()) }

fn compare_category(members: [Product]) -> Group {
  require not members.is_empty()

  entries = comparison.compare(members)
  if members[0].category is some(name) {
    Group { scope: :category(name), entries: category_rules.apply(entries) }
  } else {
    Group { scope: :no_category, entries: entries.map(in_no_row) }
  }
}

fn in_no_row(entry: Entry) -> Entry {
  var left_out = entry.unranked()
  left_out.before.place = none
  left_out.before.unit_price = none
  left_out
}
