// Generated catalogs, whose rows are compared with a slow model's.
import random
import server/scenarios { run_command }
import ../catalog { Grouping }
import ../groups
import ../main
import ./commands { category_header, full_header, pack_size_header }

// A model of both readings. With so few numbers, ties are common, and floats don't break them.
type Few = Int where 1 <= it <= 3
type Dollars = Int where 0 <= it <= 3
type Shelf = kg | l | ct
type Wording = plain | twin_pack | conflict
data PackSize { shelf: Shelf, size: Few }
data Item { shelf: Shelf, wording: Wording, size: Few, dollars: Dollars, pack_size: PackSize? }
type Items = List<Item> where it.size <= 12

fn Item.title(self) -> Text {
  match @wording {
    :plain => "Mix {@size} {@shelf.name}"
    :twin_pack => "Mix 2 x {@size} {@shelf.name}"
    :conflict => "Mix {@size} {@shelf.name} (9 {@shelf.name})"
  }
}

// Its title, price and pack size.
fn Item.cells(self) -> Text {
  cell = if @pack_size is some(pack) { "{pack.size} {pack.shelf.name}" } else { "" }
  "{@title()},{@dollars},{cell}"
}

fn Item.new_shelf(self) -> Shelf { @pack_size?.shelf else @shelf }

// One that doesn't can only leave its old row, and join another.
fn Item.keeps_shelf(self) -> Bool { @new_shelf() == @shelf }

fn Item.old_amount(self) -> Int {
  if @wording == :twin_pack { 2 } else { @size }
}

fn Item.amount(self) -> Int {
  if @pack_size is some(pack) { return pack.size }
  if @wording == :twin_pack { 2 * @size } else { @size }
}

// The old row was cut at exactly `top`, with ties in the catalog's order.
fn was_in_row(items: [Item], at: Int, top: Int) -> Bool {
  item = items[at]
  var ahead = 0
  for other_at, other in items {
    saving = item.dollars * other.old_amount() - other.dollars * item.old_amount()
    if other.shelf == item.shelf and (saving > 0 or (saving == 0 and other_at < at)) { ahead += 1 }
  }

  ahead < top
}

fn is_in_row(items: [Item], at: Int, top: Int) -> Bool {
  item = items[at]
  rivals =
    items.filter(other => other.new_shelf() == item.new_shelf() and other.wording != :conflict)
  item.wording != :conflict
    and rivals.count(other => other.dollars * item.amount() < item.dollars * other.amount()) < top
}

// The products whose lines have `text`. Each one's id is @ and its index.
fn listed_with(text: Str, output: Str) -> List<Int> {
  var found = List<Int>()
  for line in output.lines() {
    if not line.contains(text) { continue }
    found.extend(line.words().filter_map(word => (try word.strip_prefix("@")).to_int()))
  }

  found.sorted()
}

test "the printed badges, gains and losses match a model" (items: Items, top: Few) with scenarios {
  var input = "{pack_size_header}"
  for at, item in items { input.add("@{at},{item.cells()}\n") }
  indexes = List.filled_by(items.size, at => Int(at))
  old_row = indexes.filter(at => was_in_row(items, at, top))
  new_row = indexes.filter(at => is_in_row(items, at, top))
  kept = new_row.filter(at => old_row.has(at) and items[at].keeps_shelf())

  scenarios.run(main.main, autostart: false, () => {
    ranked = run_command("rank --top {top} -", input: input)
    changed = run_command("changes --top {top} -", input: input)
    expect ranked.exit_code == 0 and changed.exit_code == 0
    expect listed_with("Mix", ranked.stdout) == indexes
    expect listed_with("best value", ranked.stdout) == new_row
    expect listed_with(
      "@",
      run_command("rows --top {top} -", input: input).stdout.replace(",", " "),
    ) == new_row
    expect listed_with("gains", changed.stdout) == new_row.filter(at => not kept.has(at))
    expect listed_with("loses", changed.stdout) == old_row.filter(at => not kept.has(at))
  })
}

// The same model, by category. Some cells are two spellings of one category.
table Filing | cell: Str       | category: Str   | first_level: Str {
  blank      | " "             | ""              | ""
  pantry     | "Pantry"        | "pantry"        | "pantry"
  rice       | "Pantry > Rice" | "pantry > rice" | "pantry"
  loud_rice  | "pantry>RICE "  | "pantry > rice" | "pantry"
  drinks     | "Drinks > Rice" | "drinks > rice" | "drinks"
}

data Filed { item: Item, filing: Filing }
type Stock = List<Filed> where it.size <= 16

fn catalog_of(stock: [Filed], indexes: [Int]) -> Text {
  var input = "id,title,price,pack_size,category\n"
  for at in indexes {
    input.add("@{at},{stock[at].item.cells()},{stock[at].filing.cell}\n")
  }

  input
}

fn Item.undercuts(self, other: Item) -> Bool {
  @dollars * other.amount() < other.dollars * @amount()
}

// The rank of an item among those of its category, if it has a badge.
fn winning_rank(item: Item, category: [Item], top: Int) -> Int? {
  readable = category.filter(other => other.wording != :conflict)
  commonest = Shelf.all.sorted_by(shelf => -readable.count(other => other.new_shelf() == shelf))[0]
  rivals = readable.filter(other => other.new_shelf() == commonest)
  rank = 1 + rivals.count(other => other.undercuts(item))
  wins = rivals.has(item) and rank <= top and rivals.any(other => item.undercuts(other))
  if wins { rank } else { none }
}

// The category in lower case, the rank and the index of each product that `rows` printed.
fn printed_winners(output: Str) -> List<(Text, Int, Int)> {
  output.lower_ascii().lines()[1..].map(line => {
    cells = line.split(',').list()
    rank = cells[2].to_int() else panic("a rank is a number")
    index = cells[3].trim_prefix("@").to_int() else panic("an id is @ and an index")
    ("{cells[0]}", rank, index)
  })
}

test "by category, the rows, badges, gains and losses match a model" (
  stock: Stock,
  top: Few,
  is_shallow: Bool,
) with scenarios {
  indexes = List.filled_by(stock.size, at => Int(at))
  names = stock.map(
    filed => "{if is_shallow { filed.filing.first_level } else { filed.filing.category }}"
  )
  var expected = List<(Text, Int, Int)>(), old_row = List<Int>()
  for first, name in names {
    if name == "" or names[..first].has(name) { continue }
    members = indexes.filter(at => names[at] == name)
    items = members.map(at => stock[at].item)
    var row = List<(Text, Int, Int)>()
    for position, at in members {
      if was_in_row(items, position, top) { old_row.push(at) }
      if winning_rank(items[position], items, top) is some(rank) { row.push((name, rank, at)) }
    }

    expected += row.sorted()
  }

  new_row = expected.map(winner => winner.2).sorted()
  old_row.sort()
  kept = new_row.filter(at => old_row.has(at) and stock[at].item.keeps_shelf())
  input = catalog_of(stock, indexes)
  options = "--by-category --top {top} {if is_shallow { "--depth 1 -" } else { "-" }}"

  scenarios.run(main.main, autostart: false, () => {
    rows = run_command("rows {options}", input: input)
    ranked = run_command("rank {options}", input: input)
    changed = run_command("changes {options}", input: input)
    expect rows.exit_code == 0 and ranked.exit_code == 0 and changed.exit_code == 0
    expect printed_winners(rows.stdout) == expected
    expect listed_with("Mix", ranked.stdout) == indexes
    expect listed_with("best value", ranked.stdout) == new_row
    expect listed_with("gains", changed.stdout) == new_row.filter(at => not kept.has(at))
    expect listed_with("loses", changed.stdout) == old_row.filter(at => not kept.has(at))
  })
}

test "a category's ranks and badges don't depend on the others, or on the catalog's order" (
  stock: Stock,
  kept: Filing,
  seed: u64,
) with scenarios {
  indexes = List.filled_by(stock.size, at => Int(at))
  var alone = indexes.filter(at => stock[at].filing.category == kept.category)
  var rng = random.new(seed)
  rng.shuffle(edit alone)

  scenarios.run(main.main, autostart: false, () => {
    whole = run_command("rank --by-category -", input: catalog_of(stock, indexes)).stdout
    part = run_command("rank --by-category -", input: catalog_of(stock, alone)).stdout
    for at in alone { expect words_about(at, whole) == words_about(at, part) }
  })
}

// A product's line, without its padding or its category's capitals.
fn words_about(at: Int, output: Str) -> Text {
  line = output.lines().first_where(line => line.contains("@{at} ")) else panic("it's listed")
  line.lower_ascii().words().list().join(" ")
}

// The same stock, in a catalog with no column of pack sizes.
fn plain_catalog_of(stock: [Filed]) -> Text {
  var input = "{category_header}"
  for at, filed in stock {
    input.add("@{at},{filed.item.title()},{filed.item.dollars},{filed.filing.cell}\n")
  }

  input
}

test "a column of blank pack sizes changes no answer" (stock: Stock) with scenarios {
  plain = plain_catalog_of(stock)
  var blank = "{full_header}"
  for at, line in plain.lines()[1..] { blank.add("{line},{" ".repeat(at % 3)}\n") }

  scenarios.run(main.main, autostart: false, () => {
    for command in ["labels -", "rank -", "changes --by-category -", "rows --by-category -"] {
      expected = run_command(command, input: plain)
      expect expected.exit_code == 0 and run_command(command, input: blank) == expected
    }
  })
}

test "pack sizes change no old unit price or old rank" (stock: Stock) {
  grouping = each(Grouping.whole_catalog, Grouping.by_category(none))
  filled = catalog_of(stock, List.filled_by(stock.size, at => Int(at)))
  old_labels = [filled, plain_catalog_of(stock)].map(input => {
    found = groups.compare(catalog.parse(input, grouping), grouping)
    found.flat_map(group => group.entries).map(entry => entry.before)
  })

  expect old_labels[0] == old_labels[1]
}
