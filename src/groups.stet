// Splits a catalog into the groups whose products are compared with each other.
import ./catalog { Grouping, Product }
import ./category_rules
import ./comparison { Entry }
import ./offers { Offer }
import ./pack_sizes
import ./ranking { Rank }

// The products with no category are a group too, though none of them is ranked.
pub type Scope = whole_catalog | category(name: Text) | no_category

pub data Group { scope: Scope, entries: List<Entry> }

pub fn Group.category(self) -> Text? {
  if @scope is :category(name) { name } else { none }
}

// Each entry has its own product's price, and the reading of its own title and pack size.
spec fn are_entries_of(entries: [Entry], products: [Product]) -> Bool {
  entries.size == products.size and every at, product in products {
    entries[at].id == product.id
      and entries[at].title == product.title
      and entries[at].pack_size == product.pack_size
      and entries[at].price == product.price
      and entries[at].after.reading == pack_sizes.read_product(product.title, product.pack_size)
  }
}

// Whether a group has just these products, is spelled as the first has it, and is ranked alone.
spec fn is_group_of(group: Group, members: [Product]) -> Bool {
  if members.size == 0 or not are_entries_of(group.entries, members) { return false }
  on_sale = group.entries.map(entry => entry.offer())
  if members[0].category is some(name) {
    group.scope == :category(name)
      and category_rules.has_no_unopposed_winner(group.entries)
      and category_rules.passes_nobody_over(group.entries)
      and every entry in group.entries {
        category_rules.is_standing_of(entry.after, entry.offer(), on_sale)
      }
  } else {
    group.scope == :no_category
      and every entry in group.entries { entry.before.place is none and entry.after.place is none }
  }
}

spec fn share_category(a: Product, b: Product) -> Bool {
  first = a.category else return b.category is none
  b.category is some(second) and first.lower_ascii() == second.lower_ascii()
}

spec fn in_category_of(product: Product, products: [Product]) -> [Product] {
  products.filter(other => share_category(other, product))
}

// There's a group for each product's category, and no other.
spec fn are_categories_of(groups: [Group], products: [Product]) -> Bool {
  has_each = every product in products {
    any group in groups { is_group_of(group, in_category_of(product, products)) }
  }

  has_each and every group in groups {
    any product in products { is_group_of(group, in_category_of(product, products)) }
  }
}

// If two catalogs have the same products in one category, in any order, each of those has the same
// rank and badge in both, whatever else the catalogs hold.
pub proof fn category_stands_alone(
  product: Product,
  first: [Product],
  a: Group,
  second: [Product],
  b: Group,
) {
  require is_permutation(in_category_of(product, first), in_category_of(product, second))
  require is_group_of(a, in_category_of(product, first))
  require is_group_of(b, in_category_of(product, second))
  claim every x in a.entries {
    every y in b.entries {
      if x.title == y.title and x.pack_size == y.pack_size and x.price == y.price {
        x.after.place == y.after.place
          and every top: Rank { x.after.has_badge(top) == y.after.has_badge(top) }
      }
    }
  }

  a_members = in_category_of(product, first)
  b_members = in_category_of(product, second)
  a_offers = a.entries.map(entry => entry.offer())
  b_offers = b.entries.map(entry => entry.offer())
  prove a_offers == a_members.map(offer_of)
  prove b_offers == b_members.map(offer_of)
  permutation_map(a_members, b_members, offer_of)
  prove (a_members[0].category is none) == (product.category is none)
  prove (b_members[0].category is none) == (product.category is none)
  prove every x in a.entries {
    every y in b.entries {
      if x.offer() == y.offer() and product.category is not none {
        x.after.place == y.after.place
          and (x.after.place is none or x.after.may_win == y.after.may_win)
      }
    }
  } by {
    category_rules.order_is_ignored(x.offer(), x.after, a_offers, y.after, b_offers)
  }
}

spec fn offer_of(product: Product) -> Offer {
  Offer {
    price: product.price,
    outcome: pack_sizes.read_product(product.title, product.pack_size).outcome,
  }
}

// Groups come in the order of their first products, and entries in the catalog's order.
pub fn compare(products: [Product], grouping: Grouping) -> List<Group> {
  claim if succeeds and grouping == :whole_catalog {
    any comparison.compare(compared) returned entries {
      compared == products and result == [Group { scope: :whole_catalog, entries }]
    }
  }

  claim if succeeds and grouping is :by_category(_) { are_categories_of(result, products) }

  match grouping {
    :whole_catalog => [Group { scope: :whole_catalog, entries: comparison.compare(products) }]
    :by_category(_) => compare_by_category(products)
  }
}

fn compare_by_category(products: [Product]) -> List<Group> {
  claim if succeeds { are_categories_of(result, products) }

  categories = split_by_category(products)
  var groups = List<Group>()
  for at, members in categories {
    invariant groups.size == at
    invariant every done in 0..at { is_group_of(groups[done], categories[done]) }

    groups.push(compare_category(members))
  }

  groups
}

fn split_by_category(products: [Product]) -> List<List<Product>> {
  claim every product in products { result.has(in_category_of(product, products)) }
  claim every members in result {
    members.size > 0
      and products.has(members[0])
      and members == in_category_of(members[0], products)
  }

  products.group_by(category_key).values()
}

fn category_key(product: Product) -> Text? { product.category.map(path => path.lower_ascii()) }

fn compare_category(members: [Product]) -> Group {
  require not members.is_empty()
  claim if succeeds { is_group_of(result, members) }

  // A category's texts and old places are those that its products get when they're compared alone.
  claim if succeeds and result.scope is :category(_) {
    any comparison.compare(compared) returned alone {
      compared == members and every at, entry in alone {
        category_rules.is_kept_or_unranked(result.entries[at], entry)
      }
    }
  }

  entries = comparison.compare(members)
  if members[0].category is some(name) {
    Group { scope: :category(name), entries: category_rules.apply(entries) }
  } else {
    Group { scope: :no_category, entries: entries.map(in_no_row) }
  }
}

fn in_no_row(entry: Entry) -> Entry {
  var left_out = entry.unranked()
  left_out.before.place = none
  left_out.before.unit_price = none
  left_out
}
