// Lists the badge holders as CSV, for the homepage. Unlike a report, it replaces no characters.
import ./comparison { Entry }
import ./groups { Group }
import ./ranking { Rank }
import ./report
import ./units { Measure }

const header = "category,measure,rank,id,price,unit_price\n"

pub fn as_csv(groups: [Group], top: Rank) -> Text {
  rows = groups.flat_map(group => Measure.all.flat_map(measure => rows_by(measure, group, top)))
  header + rows.map(row => csv_line(row)).join("")
}

fn rows_by(measure: Measure, group: Group, top: Rank) -> List<List<Text>> {
  report.in_rank_order(group.entries, measure)
    .filter(((_, at)) => group.entries[at].after.has_badge(top))
    .map(((_, at)) => row_of(group, group.entries[at]))
}

fn row_of(group: Group, entry: Entry) -> List<Text> {
  place = entry.after.place else panic("a badge holder is ranked")
  unit_price = entry.after.unit_price else panic("a ranked product has a unit price")
  category = group.category() else ""
  [category, place.measure.name, "{place.rank}", entry.id, entry.price_text, unit_price]
}

fn csv_line(row: [Text]) -> Text { row.map(cell => csv_cell(cell)).join(",") + "\n" }

// csv.Writer would also quote a cell that starts with a byte-order mark.
fn csv_cell(cell: Str) -> Text {
  needs_quotes = cell.bytes.any(byte => byte is ',' | '"' | '\r' | '\n')
  if needs_quotes { `"` + cell.replace(`"`, `""`) + `"` } else { cell }
}
