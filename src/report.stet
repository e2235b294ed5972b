// Lays out what each command prints. Titles and ids only go out through format_table, which
// replaces any control characters in them.
import unicode
import ./comparison { Entry }
import ./highlight
import ./ranking { Place, Rank }
import ./row_change { Change }
import ./units { Measure }

fn old_title(entry: Entry) -> Text { highlight.marked(entry.title, entry.before.spans) }
fn new_title(entry: Entry) -> Text { highlight.marked(entry.title, entry.after.reading.spans) }

fn quantity(entry: Entry) -> Text {
  match entry.after.reading.outcome {
    :holds(contents) => contents.text()
    :refused(problem) => problem.message
  }
}

pub fn labels(entries: [Entry]) -> Text {
  var rows: List<List<Text>> = [["ID", "PRICE", "", "UNIT PRICE", "QUANTITY", "TITLE"]]
  for entry in entries {
    rows.push([
      entry.id,
      entry.price_text,
      "was",
      entry.before.unit_price else "-",
      "",
      old_title(entry),
    ])
    rows.push(["", "", "now", entry.after.unit_price else "-", quantity(entry), new_title(entry)])
  }

  unicode.format_table(rows, [:left, :right, :left, :right])
}

// A ranking for each measure that has products, and then those that couldn't be ranked.
pub fn rankings(entries: [Entry], top: Rank) -> Text {
  var sections = Measure.all.filter_map(measure => ranking_section(entries, measure, top))
  unranked = entries.filter(entry => entry.after.place is none)
  if not unranked.is_empty() {
    var rows: List<List<Text>> = [["WHY", "PRICE", "ID", "TITLE"]]
    for entry in unranked {
      rows.push([quantity(entry), entry.price_text, entry.id, new_title(entry)])
    }

    sections.push("Not ranked\n{unicode.format_table(rows, [:left, :right])}")
  }

  sections.join("\n")
}

fn ranking_section(entries: [Entry], measure: Measure, top: Rank) -> Text? {
  var ranked = List<(Rank, Int)>()
  for at, entry in entries {
    if entry.after.place is some(place) and place.measure == measure {
      ranked.push((place.rank, at))
    }
  }

  if ranked.is_empty() { return none }
  var rows: List<List<Text>> = [["RANK", "BADGE", "UNIT PRICE", "PRICE", "ID", "TITLE"]]
  for (rank, at) in ranked.sorted() {
    entry = entries[at]
    badge = if ranking.has_badge(entry.after.place, top) { "best value" } else { "" }
    unit_price = entry.after.unit_price else panic("a ranked product has a unit price")
    rows.push(["{rank}", badge, unit_price, entry.price_text, entry.id, new_title(entry)])
  }

  "By {measure.name}\n{unicode.format_table(rows, [:right, :left, :right, :right])}"
}

// Who gains and who loses a place, for each row that has or had products.
pub fn changes(entries: [Entry], top: Rank) -> Text {
  sections = Measure.all.filter_map(measure => changes_section(entries, measure, top))
  if sections.is_empty() {
    "No product is in a best value row, or was before.\n"
  } else {
    sections.join("\n")
  }
}

fn changes_section(entries: [Entry], measure: Measure, top: Rank) -> Text? {
  found =
    entries.map(entry => row_change.between(entry.before.place, entry.after.place, measure, top))
  if found.all(change => change == :stays_out) { return none }

  var rows = List<List<Text>>()
  for shown in [Change.gains, Change.loses] {
    for at, entry in entries {
      if found[at] != shown { continue }
      old_price = entry.before.unit_price else "no quantity"
      new_price = entry.after.unit_price else quantity(entry)
      rows.push([
        shown.name,
        entry.id,
        "was",
        rank_text(entry.before.place),
        old_price,
        old_title(entry),
      ])
      rows.push(["", "", "now", rank_text(entry.after.place), new_price, new_title(entry)])
    }
  }

  gained = found.count(change => change == :gains)
  lost = found.count(change => change == :loses)
  kept = found.count(change => change == :keeps)
  "Best value by {measure.name}: {gained} in, {lost} out, {kept} kept\n"
    + unicode.format_table(rows, [:left, :left, :left, :right, :right])
}

fn rank_text(place: Place?) -> Text {
  if place is some(found) { "#{found.rank}" } else { "-" }
}
