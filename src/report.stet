// Lays out the reports that people read. Titles, pack sizes, ids and categories only go out through
// format_table, which replaces any control characters in them.
import unicode
import ./comparison { Entry }
import ./groups { Group, Scope }
import ./highlight
import ./ranking { Place, Rank }
import ./row_change { Change, is_in_new_row, is_in_row }
import ./units { Measure }

fn old_title(entry: Entry) -> Text { highlight.marked(entry.title, entry.before.spans) }

fn new_title(entry: Entry) -> Text {
  spans = entry.after.reading.spans
  pack_size = entry.pack_size else return highlight.marked(entry.title, spans)
  "{entry.title} [{highlight.marked(pack_size, spans)}]"
}

fn quantity(entry: Entry) -> Text {
  match entry.after.reading.outcome {
    :holds(contents) => contents.text()
    :refused(problem) => problem.message
  }
}

pub fn labels(entries: [Entry]) -> Text {
  var rows: List<List<Text>> = [["ID", "PRICE", "", "UNIT PRICE", "QUANTITY", "TITLE"]]
  for entry in entries {
    rows.push([
      entry.id,
      entry.price_text,
      "was",
      entry.before.unit_price else "-",
      "",
      old_title(entry),
    ])
    rows.push(["", "", "now", entry.after.unit_price else "-", quantity(entry), new_title(entry)])
  }

  unicode.format_table(rows, [:left, :right, :left, :right])
}

fn sections_of(groups: [Group], section_of: fn(Group, Measure) -> Text?) -> List<Text> {
  claim every group in groups {
    every measure: Measure {
      if section_of(group, measure) is some(section) { result.has(section) }
    }
  }

  var sections = List<Text>()
  for at, group in groups {
    invariant every done in 0..at {
      every measure: Measure {
        if section_of(groups[done], measure) is some(section) { sections.has(section) }
      }
    }

    sections += Measure.all.filter_map(measure => section_of(group, measure))
  }

  sections
}

// A ranking for each group and measure that has products, and then those that couldn't be ranked.
pub fn rankings(groups: [Group], top: Rank) -> Text {
  claim every group in groups {
    every measure: Measure {
      if ranking_section(group, measure, top) is some(section) { result.contains(section) }
    }
  }

  var sections = sections_of(groups, (group, measure) => ranking_section(group, measure, top))
  if unranked_section(groups) is some(section) { sections.push(section) }
  sections.join("\n")
}

fn unranked_section(groups: [Group]) -> Text? {
  var by_line = List<(Int, List<Text>)>()
  for group in groups {
    for entry in group.entries {
      if entry.after.place is none { by_line.push((entry.line, unranked_row(group, entry))) }
    }
  }

  if by_line.is_empty() { return none }
  by_line.sort_by_int(((line, _)) => line)

  var rows: List<List<Text>> = [["WHY", "PRICE", "ID", "TITLE"]]
  if groups[0].scope != :whole_catalog { rows[0].insert(3, "CATEGORY") }
  for (_, row) in take by_line { rows.push(row) }
  "Not ranked\n{unicode.format_table(rows, [:left, :right])}"
}

fn unranked_row(group: Group, entry: Entry) -> List<Text> {
  var row: List<Text> = [why_unranked(group.scope, entry), entry.price_text, entry.id]
  if group.scope != :whole_catalog { row.push(group.category() else "-") }
  row.push(new_title(entry))
  row
}

fn why_unranked(scope: Scope, entry: Entry) -> Text {
  if entry.after.reading.outcome is :refused(problem) { return problem.message }
  if scope == :no_category { "no category" } else { "other measure" }
}

fn ranking_section(group: Group, measure: Measure, top: Rank) -> Text? {
  claim (result is not none) == any entry in group.entries { is_ranked_by(entry, measure) }
  claim if result is some(text) {
    text
      == "{ranking_heading(group.scope, measure)}\n"
        + ranking_table(ranking_rows(group.entries, measure, top))
  }

  rows = ranking_rows(group.entries, measure, top)
  if rows.is_empty() { return none }
  "{ranking_heading(group.scope, measure)}\n" + ranking_table(rows)
}

fn ranking_heading(scope: Scope, measure: Measure) -> Text {
  claim if scope == :whole_catalog { result == "By {measure.name}" }

  :category(name) = scope else return "By {measure.name}"
  "{printable(name)} by {measure.name}"
}

// A category is shown in a heading just as it is in a table.
fn printable(name: Str) -> Text { unicode.format_table([[name]], []).trim_suffix("\n") }

fn ranking_table(take rows: List<List<Text>>) -> Text {
  rows.insert(0, ["RANK", "BADGE", "UNIT PRICE", "PRICE", "ID", "TITLE"])
  unicode.format_table(rows, [:right, :left, :right, :right])
}

pub spec fn is_ranked_by(entry: Entry, measure: Measure) -> Bool {
  entry.after.place is some(place) and place.measure == measure
}

// A row has its own product's rank, prices and id, and the badge exactly if it has earned one.
spec fn is_ranking_row(row: [Text], entry: Entry, top: Int) -> Bool {
  entry.after.place is some(place)
    and row.size == 6
    and row[0] == "{place.rank}"
    and row[1] == (if place.rank <= top and entry.after.may_win { "best value" } else { "" })
    and entry.after.unit_price == row[2]
    and row[3] == entry.price_text
    and row[4] == entry.id
}

fn ranking_rows(entries: [Entry], measure: Measure, top: Rank) -> List<List<Text>> {
  // There's a row for each product with this measure, and no other.
  claim result.size == entries.count(entry => is_ranked_by(entry, measure))
  claim every entry in entries {
    if is_ranked_by(entry, measure) {
      any row in result { is_ranking_row(row, entry, top) }
    }
  }

  claim every row in result {
    any entry in entries {
      is_ranked_by(entry, measure) and is_ranking_row(row, entry, top)
    }
  }

  in_rank_order(entries, measure).map(((_, at)) => ranking_row(entries[at], top))
}

// The rank and the index of each entry that has this measure.
pub fn in_rank_order(entries: [Entry], measure: Measure) -> List<(Rank, Int)> {
  claim result.size == entries.count(entry => is_ranked_by(entry, measure))
  claim every top: Rank {
    result.count(
      pair => entries.get(pair.1) is some(entry) and is_in_new_row(entry.after, measure, top)
    ) == entries.count(entry => is_in_new_row(entry.after, measure, top))
  }

  claim every pair in result {
    0 <= pair.1 < entries.size and is_ranked_by(entries[pair.1], measure)
  }

  claim every at, entry in entries {
    if entry.after.place is some(place) and place.measure == measure {
      result.has((place.rank, at))
    }
  }

  var ranked = List<(Rank, Int)>()
  for at, entry in entries {
    if entry.after.place is some(place) and place.measure == measure {
      ranked.push((place.rank, at))
    }
  }

  ranked.sorted()
}

fn ranking_row(entry: Entry, top: Rank) -> List<Text> {
  claim is_ranking_row(result, entry, top)

  place = entry.after.place else panic("only ranked products are listed")
  badge = if entry.after.has_badge(top) { "best value" } else { "" }
  unit_price = entry.after.unit_price else panic("a ranked product has a unit price")
  ["{place.rank}", badge, unit_price, entry.price_text, entry.id, new_title(entry)]
}

// Who gains and who loses a place, for each row that has or had products.
pub fn changes(groups: [Group], top: Rank) -> Text {
  claim every group in groups {
    every measure: Measure {
      if changes_section(group, measure, top) is some(section) { result.contains(section) }
    }
  }

  sections = sections_of(groups, (group, measure) => changes_section(group, measure, top))
  if sections.is_empty() {
    "No product is in a best value row, or was before.\n"
  } else {
    sections.join("\n")
  }
}

spec fn change_of(entry: Entry, measure: Measure, top: Int) -> Change {
  if is_in_row(entry.before.place, measure, top) {
    if is_in_new_row(entry.after, measure, top) { :keeps } else { :loses }
  } else {
    if is_in_new_row(entry.after, measure, top) { :gains } else { :stays_out }
  }
}

spec fn number_with(change: Change, entries: [Entry], measure: Measure, top: Int) -> Int {
  entries.count(entry => change_of(entry, measure, top) == change)
}

fn changes_section(group: Group, measure: Measure, top: Rank) -> Text? {
  claim (result is none)
    == every entry in group.entries { change_of(entry, measure, top) == :stays_out }
  claim if result is some(text) {
    gained = number_with(:gains, group.entries, measure, top)
    lost = number_with(:loses, group.entries, measure, top)
    kept = number_with(:keeps, group.entries, measure, top)
    text
      == "{changes_heading(group.scope, measure)}: {gained} in, {lost} out, {kept} kept\n"
        + changes_table(change_rows(group, measure, top))
  }

  found =
    group.entries.map(entry => row_change.between(entry.before.place, entry.after, measure, top))
  if found.all(change => change == :stays_out) { return none }

  gained = found.count(change => change == :gains)
  lost = found.count(change => change == :loses)
  kept = found.count(change => change == :keeps)
  prove gained == number_with(:gains, group.entries, measure, top)
  prove lost == number_with(:loses, group.entries, measure, top)
  prove kept == number_with(:keeps, group.entries, measure, top)
  "{changes_heading(group.scope, measure)}: {gained} in, {lost} out, {kept} kept\n"
    + changes_table(change_rows(group, measure, top))
}

fn changes_heading(scope: Scope, measure: Measure) -> Text {
  claim if scope == :whole_catalog { result == "Best value by {measure.name}" }

  :category(name) = scope else return "Best value by {measure.name}"
  "Best value in {printable(name)} by {measure.name}"
}

fn changes_table(rows: [List<Text>]) -> Text {
  unicode.format_table(rows, [:left, :left, :left, :right, :right])
}

// Whether two rows say that this product gains or loses, with its own old and new ranks.
spec fn are_change_rows(was: [Text], now: [Text], entry: Entry, change: Change) -> Bool {
  change is :gains | :loses
    and was.size == 6
    and now.size == 6
    and was[0] == (if change == :gains { "gains" } else { "loses" })
    and was[1] == entry.id
    and is_rank_text(was[3], entry.before.place)
    and now[0] == ""
    and is_rank_text(now[3], entry.after.place)
    and (entry.before.unit_price is none or entry.before.unit_price == was[4])
    and (entry.after.unit_price is none or entry.after.unit_price == now[4])
}

// Those that gain come first.
fn change_rows(group: Group, measure: Measure, top: Rank) -> List<List<Text>> {
  // Each product that gains or loses has two rows, and there are no others.
  claim result.size
    == 2 * (
      number_with(:gains, group.entries, measure, top)
        + number_with(:loses, group.entries, measure, top)
    )
  claim every entry in group.entries {
    if change_of(entry, measure, top) is :gains | :loses {
      any at in 1..result.size {
        are_change_rows(result[at - 1], result[at], entry, change_of(entry, measure, top))
      }
    }
  }

  claim every at in 1..result.size by 2 {
    any entry in group.entries {
      are_change_rows(result[at - 1], result[at], entry, change_of(entry, measure, top))
    }
  }

  rows_with(:gains, group, measure, top) + rows_with(:loses, group, measure, top)
}

fn rows_with(change: Change, group: Group, measure: Measure, top: Rank) -> List<List<Text>> {
  require change is :gains | :loses
  claim result.size == 2 * number_with(change, group.entries, measure, top)
  claim every entry in group.entries {
    if change_of(entry, measure, top) == change {
      any at in 1..result.size { are_change_rows(result[at - 1], result[at], entry, change) }
    }
  }

  claim every at in 1..result.size by 2 {
    any entry in group.entries {
      change_of(entry, measure, top) == change
        and are_change_rows(result[at - 1], result[at], entry, change)
    }
  }

  var rows = List<List<Text>>()
  for entry in group.entries {
    if row_change.between(entry.before.place, entry.after, measure, top) != change { continue }

    old_price = entry.before.unit_price else "no quantity"
    new_price = entry.after.unit_price else why_unranked(group.scope, entry)
    rows.push([
      change.name,
      entry.id,
      "was",
      rank_text(entry.before.place),
      old_price,
      old_title(entry),
    ])
    rows.push(["", "", "now", rank_text(entry.after.place), new_price, new_title(entry)])
  }

  rows
}

spec fn is_rank_text(text: Str, place: Place?) -> Bool {
  if place is some(found) { text == "#{found.rank}" } else { text == "-" }
}

fn rank_text(place: Place?) -> Text {
  if place is some(found) { "#{found.rank}" } else { "-" }
}
