// Reads a catalog: a CSV file with the columns id, title and price, and perhaps others.
import csv
import ./categories { Depth }
import ./pack_sizes
import ./units { Price }

pub type Id = Text where not it.is_blank(), "can't be blank"

pub data Product {
  id: Id,
  title: Text,
  price: Price,
  category: Text?,
  pack_size: Text? = none,
  line: Int,
}

// Whether products are compared with the whole catalog, or within their categories.
pub type Grouping = whole_catalog | by_category(depth: Depth?)

// The columns that every catalog has.
data Row { id: Id, title: Text, price: Price }

Row is csv.Csv

pub data RepeatedId { id: Text, line: Int }

pub RepeatedId is Shown {
  fn text(self) -> LogLine { "line {@line}: the id {@id} is already taken" }
}

pub data MissingColumn { name: Text }

pub MissingColumn is Shown {
  fn text(self) -> LogLine { "the first line has no column named {@name}" }
}

// The column of categories is only read if the grouping needs it.
pub fn parse(text: Str, grouping: Grouping = :whole_catalog) -> List<Product> {
  var reader = csv.named_reader(text, ','), products = List<Product>(), ids = Set<Text>()
  reader.rename_columns(name => name.trim().lower_ascii())
  for name in csv.column_names<Row>() {
    if not reader.names.has(name) { fail MissingColumn { name } }
  }

  if grouping is :by_category(_) and not reader.names.has("category") {
    fail MissingColumn { name: "category" }
  }

  while reader.next() {
    Row { id, title, price } = reader.decode<Row>(csv.RecordOptions { trim_cells: true })
    if not ids.add(id) { fail RepeatedId { id, line: reader.line } }
    category = read_category(reader, grouping)
    pack_size = pack_sizes.read_cell(reader.get("pack_size") else "", reader.line)
    products.push(Product { id, title, price, category, pack_size, line: reader.line })
  }

  products
}

fn read_category(reader: csv.Reader, grouping: Grouping) -> Text? {
  :by_category(depth) = grouping else return none
  cell = reader.get("category") else panic("the column was found in the first line")
  categories.read_path(cell, depth, reader.line)
}
