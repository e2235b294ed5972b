// Reads a catalog: a CSV file with the columns id, title and price, and perhaps others.
import csv
import ./units { Price }

pub type Id = Text where not it.is_blank(), "can't be blank"
pub data Product { id: Id, title: Text, price: Price }

Product is csv.Csv

pub data RepeatedId { id: Text, line: Int }

pub RepeatedId is Shown {
  fn text(self) -> LogLine { "line {@line}: the id {@id} is already taken" }
}

pub data MissingColumn { name: Text }

pub MissingColumn is Shown {
  fn text(self) -> LogLine { "the first line has no column named {@name}" }
}

pub fn parse(text: Str) -> List<Product> {
  var reader = csv.named_reader(text, ','), products = List<Product>(), ids = Set<Text>()
  reader.rename_columns(name => name.trim().lower_ascii())
  for name in csv.column_names<Product>() {
    if not reader.names.has(name) { fail MissingColumn { name } }
  }

  while reader.next() {
    product = reader.decode<Product>(csv.RecordOptions { trim_cells: true })
    if not ids.add(product.id) { fail RepeatedId { id: product.id, line: reader.line } }
    products.push(product)
  }

  products
}
