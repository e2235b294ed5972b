// Lays out what each command prints. Titles and ids only go out through format_table, which
// replaces any control characters in them.
import unicode
import ./comparison { Entry }
import ./highlight
import ./ranking { Rank }
import ./units { Measure }

fn old_title(entry: Entry) -> Text { highlight.marked(entry.title, entry.before.spans) }
fn new_title(entry: Entry) -> Text { highlight.marked(entry.title, entry.after.reading.spans) }

fn quantity(entry: Entry) -> Text {
  match entry.after.reading.outcome {
    :holds(contents) => contents.text()
    :refused(problem) => problem.message
  }
}

pub fn labels(entries: [Entry]) -> Text {
  var rows: List<List<Text>> = [["ID", "PRICE", "", "UNIT PRICE", "QUANTITY", "TITLE"]]
  for entry in entries {
    rows.push([
      entry.id,
      entry.price,
      "was",
      entry.before.unit_price else "-",
      "",
      old_title(entry),
    ])
    rows.push(["", "", "now", entry.after.unit_price else "-", quantity(entry), new_title(entry)])
  }

  unicode.format_table(rows, [:left, :right, :left, :right])
}

// A ranking for each measure that has products, and then those that couldn't be ranked.
pub fn rankings(entries: [Entry], top: Rank) -> Text {
  var sections = Measure.all.filter_map(measure => ranking_section(entries, measure, top))
  unranked = entries.filter(entry => entry.after.place is none)
  if not unranked.is_empty() {
    var rows: List<List<Text>> = [["WHY", "PRICE", "ID", "TITLE"]]
    for entry in unranked {
      rows.push([quantity(entry), entry.price, entry.id, new_title(entry)])
    }

    sections.push("Not ranked\n{unicode.format_table(rows, [:left, :right])}")
  }

  sections.join("\n")
}

fn ranking_section(entries: [Entry], measure: Measure, top: Rank) -> Text? {
  var ranked = List<(Rank, Int)>()
  for at, entry in entries {
    if entry.after.place is some(place) and place.measure == measure {
      ranked.push((place.rank, at))
    }
  }

  if ranked.is_empty() { return none }
  var rows: List<List<Text>> = [["RANK", "BADGE", "UNIT PRICE", "PRICE", "ID", "TITLE"]]
  for (rank, at) in ranked.sorted() {
    entry = entries[at]
    badge = if ranking.has_badge(entry.after.place, top) { "best value" } else { "" }
    unit_price = entry.after.unit_price else panic("a ranked product has a unit price")
    rows.push(["{rank}", badge, unit_price, entry.price, entry.id, new_title(entry)])
  }

  "By {measure.name}\n{unicode.format_table(rows, [:right, :left, :right, :right])}"
}
