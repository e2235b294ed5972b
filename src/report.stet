// Lays out what each command prints. Titles and ids only go out through format_table, which
// replaces any control characters in them.
import unicode
import ./comparison { Entry }
import ./highlight

fn old_title(entry: Entry) -> Text { highlight.marked(entry.title, entry.before.spans) }
fn new_title(entry: Entry) -> Text { highlight.marked(entry.title, entry.after.reading.spans) }

fn quantity(entry: Entry) -> Text {
  match entry.after.reading.outcome {
    :holds(contents) => contents.text()
    :refused(problem) => problem.message
  }
}

pub fn labels(entries: [Entry]) -> Text {
  var rows: List<List<Text>> = [["ID", "PRICE", "", "UNIT PRICE", "QUANTITY", "TITLE"]]
  for entry in entries {
    rows.push([
      entry.id,
      entry.price,
      "was",
      entry.before.unit_price else "-",
      "",
      old_title(entry),
    ])
    rows.push(["", "", "now", entry.after.unit_price else "-", quantity(entry), new_title(entry)])
  }

  unicode.format_table(rows, [:left, :right, :left, :right])
}
