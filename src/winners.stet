// Lists the badge holders as CSV, for the homepage. Unlike a report, it replaces no characters.
import ./comparison { Entry }
import ./groups { Group }
import ./ranking { Rank }
import ./report
import ./row_change { is_in_new_row }
import ./units { Measure }

const header = "category,measure,rank,id,price,unit_price\n"

pub fn as_csv(groups: [Group], top: Rank) -> Text {
  header + all_rows(groups, top).map(row => csv_line(row)).join("")
}

fn all_rows(groups: [Group], top: Rank) -> List<List<Text>> {
  // Every product that has a badge is listed, and no other.
  claim every group in groups {
    every entry in group.entries {
      if entry.after.has_badge(top) {
        any row in result { is_row_of(row, group, entry) }
      }
    }
  }

  claim every row in result {
    any group in groups {
      any entry in group.entries { entry.after.has_badge(top) and is_row_of(row, group, entry) }
    }
  }

  groups.flat_map(group => Measure.all.flat_map(measure => rows_by(measure, group, top)))
}

spec fn is_row_of(row: [Text], group: Group, entry: Entry) -> Bool {
  entry.after.place is some(place)
    and row.size == 6
    and (if group.scope is :category(name) { row[0] == name } else { row[0] == "" })
    and row[1] == place.measure.name
    and row[2] == "{place.rank}"
    and row[3] == entry.id
    and row[4] == entry.price_text
    and entry.after.unit_price == row[5]
}

fn rows_by(measure: Measure, group: Group, top: Rank) -> List<List<Text>> {
  // There's a row for each badge holder with this measure, and no other.
  claim result.size == group.entries.count(entry => is_in_new_row(entry.after, measure, top))
  claim every entry in group.entries {
    if is_in_new_row(entry.after, measure, top) {
      any row in result { is_row_of(row, group, entry) }
    }
  }

  claim every row in result {
    any entry in group.entries {
      is_in_new_row(entry.after, measure, top) and is_row_of(row, group, entry)
    }
  }

  report.in_rank_order(group.entries, measure)
    .filter(((_, at)) => group.entries[at].after.has_badge(top))
    .map(((_, at)) => row_of(group, group.entries[at]))
}

fn row_of(group: Group, entry: Entry) -> List<Text> {
  claim is_row_of(result, group, entry)

  place = entry.after.place else panic("a badge holder is ranked")
  unit_price = entry.after.unit_price else panic("a ranked product has a unit price")
  category = group.category() else ""
  [category, place.measure.name, "{place.rank}", entry.id, entry.price_text, unit_price]
}

fn csv_line(row: [Text]) -> Text { row.map(cell => csv_cell(cell)).join(",") + "\n" }

// csv.Writer would also quote a cell that starts with a byte-order mark.
fn csv_cell(cell: Str) -> Text {
  needs_quotes = cell.bytes.any(byte => byte is ',' | '"' | '\r' | '\n')
  if needs_quotes { `"` + cell.replace(`"`, `""`) + `"` } else { cell }
}
