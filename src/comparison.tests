// Generated titles, taken through the reading, the ranking and the real Python.
import ./highlight

type Wording = plain | kilograms | times | pack_of | each_of | bonus | drained | after_model

type Copies = Int where 2 <= it <= 4
type Grams = Int where 99 <= it <= 102
type Cents = Int where 0 <= it <= 4
data Pack { wording: Wording, copies: Copies, grams: Grams, cents: Cents }

fn Pack.total(self) -> Int { @copies * @grams }

fn Pack.title(self) -> Text {
  match @wording {
    :plain => "Nuts {@total()}g"
    :kilograms => "Nuts 0.{@total()} kg"
    :times => "Nuts {@copies} x {@grams}g"
    :pack_of => "Nuts {@grams}g (Pack of {@copies})"
    :each_of => "{@copies} bags, {@grams}g each"
    :bonus => "Nuts {@total() - @grams}g + {@grams}g free"
    :drained => "Olives {@copies} x 200g ({@grams}g drained)"
    :after_model => "Nuts No. {@copies} {@total()}g"
  }
}

fn product(title: Str, cents: Cents) -> Product {
  Product { id: "id", title, price: units.Usd.units(cents), category: none, line: 2 }
}

test "ranks follow what packs hold, however they're worded" (packs: List<Pack>) {
  // These are free, but mustn't push anything down: one conflicts, and one is a volume.
  others = [product("Nuts 9kg 8kg", 0), product("Oil 9L", 0)]
  entries = compare(packs.map(pack => product(pack.title(), pack.cents)) + others)
  expect entries[packs.size].after.place is none
  for at, pack in packs {
    cheaper = packs.count(other => other.cents * pack.total() < pack.cents * other.total())
    expect entries[at].after.place == Place { measure: :weight, rank: cheaper + 1 }
  }
}

test "a pack with a stray size has no place" (pack: Pack) {
  title = each("7g {pack.title()}", "{pack.title()}, 7g", "{pack.title()}, 1 L")
  expect compare([product(title, pack.cents)])[0].after.place is none
}

test "equivalent packs tie across units" {
  titles = ["1 lb", "16 oz", "453.59237 g", "4 x ¼ lb", "1 gallon", "8 x 16 fl oz", "3.785411784 L"]
  expect compare(titles.map(title => product(title, 3))).all(entry => entry.after.place?.rank == 1)
}

const fragments: [Str] = [
  " ", " ", " ", "0", "1", "6", "500", "½", ".", ",", "/", "-", "+", "%", "(", ")", "x", "×", "X",
  "g", "oz", "lb", "ml", "é", "İ", " 400g", " pack", " of ", " ct", " free", " drained", " each",
  " total", " dozen", " model ", " cans", " 3g fat", " (3g net carbs) ", " protein", " per ",
  " up to ", " size ", " nappies", " bin liners", " makes ", " six",
]

fn jumble(picks: [u8]) -> Text {
  picks.map(pick => fragments[Int(pick) % fragments.size]).join("")
}

test "any jumble of the grammar's words gets a label" (picks: List<u8>) {
  title = jumble(picks)
  entry = compare([product(title, 1)])[0]
  expect (entry.after.unit_price is none) == (entry.after.place is none)
  expect entry.after.place is none or not entry.after.reading.spans.is_empty()
  for spans in [entry.before.spans, entry.after.reading.spans] {
    expect highlight.marked(title, spans).replace("«", "").replace("»", "") == title
  }
}

test "any jumble is read in a pack size just as it is in a title" (picks: List<u8>) {
  cell = jumble(picks)
  entry = compare([Product { ..product("Nuts 7g", 1), pack_size: cell }])[0]
  expect entry.after == compare([product(cell, 1)])[0].after
}

test "a nutrient doesn't change the unit price of any jumble" (picks: List<u8>) {
  title = jumble(picks)
  titles = [title, "(3g net carbs) {title}", "{title} (0g added sugar)"]
  entries = compare(titles.map(written => product(written, 4)))
  for entry in entries {
    expect entry.after.reading.outcome == entries[0].after.reading.outcome
    expect entry.after.unit_price == entries[0].after.unit_price
  }
}

test "what a product makes doesn't change the unit price of any jumble" (picks: List<u8>) {
  title = jumble(picks)
  endings = ["", " (makes 5L)", " makes 4-5 kg", ", makes up to 20 x 250ml"]
  entries = compare(endings.map(ending => product("{title}{ending}", 4)))
  for entry in entries { expect entry.after == entries[0].after }
}

test "no jumble lets a conflict be ranked" (before: List<u8>, between: List<u8>, after: List<u8>) {
  for (first, second) in [("701g", "903g"), ("701g", "701ml"), ("701 ct", "903 ct")] {
    title = "{jumble(before)}; {first}; {jumble(between)}; {second}; {jumble(after)}"
    are_capacities = not first.ends_with("ct") and words_of(title).is_sold_by_piece
    expect are_capacities or reading.read_title(title).outcome is :refused(_)
  }
}

test "a model's digits never change a jumble's reading" (
  before: List<u8>,
  after: List<u8>,
  number: u16,
) {
  for lead in [" No. ", " Model XR ", " #", " XR-"] {
    outcomes = [Int(number) + 10, 77].map(
      digits => reading.read_title("{jumble(before)};{lead}{digits}{jumble(after)}").outcome
    )
    expect outcomes[0] == outcomes[1]
  }
}
