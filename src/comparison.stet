// Sets each product's new label beside its old one.
import ./catalog { Product }
import ./legacy { Legacy, OldLabel }
import ./phrases
import ./ranking { Place }
import ./reading { Reading }
import ./units { Price, UnitPrice }

pub data Label { reading: Reading, unit_price: Text?, place: Place? }
pub data Entry { id: Text, title: Text, price: Text, before: OldLabel, after: Label }

// Returns an entry for each product, in the catalog's order.
pub fn compare(products: [Product]) -> List<Entry> {
  claim if succeeds { result.size == products.size }

  // A title with conflicting quantities, or with none, has no place to win a badge from. Every
  // other product is ranked under the measure that its title gave.
  claim if succeeds {
    every entry in result { is_ranked_as_read(entry.after.reading, entry.after.place) }
  }

  // Trash bags, diapers and the like are never ranked by weight or by volume.
  claim if succeeds {
    every entry in result {
      if phrases.is_sold_by_piece(entry.title) and entry.after.place is some(place) {
        place.measure == :pieces
      }
    }
  }

  var readings = List<Reading>(), unit_prices = List<UnitPrice?>()
  for at, product in products {
    invariant readings.size == at and unit_prices.size == at
    invariant every done in 0..at { is_priced_as_read(readings[done], unit_prices[done]) }
    invariant every done in 0..at {
      if phrases.is_sold_by_piece(products[done].title) and unit_prices[done] is some(known) {
        known.measure == :pieces
      }
    }

    found = reading.read_title(product.title)
    unit_prices.push(unit_price(product.price, found))
    readings.push(found)
  }

  places = ranking.places(unit_prices)
  old_labels = Legacy.old_labels(products.map(product => (product.title, product.price)))
  price_texts = Legacy.format_prices(products.map(product => product.price))
  unit_price_texts = Legacy.format_unit_prices(unit_prices)

  var entries = List<Entry>()
  for at, product in products {
    entries.push(Entry {
      id: product.id,
      title: product.title,
      price: price_texts[at],
      before: old_labels[at],
      after: Label { reading: readings[at], unit_price: unit_price_texts[at], place: places[at] },
    })
  }

  entries
}

fn unit_price(price: Price, found: Reading) -> UnitPrice? {
  claim is_priced_as_read(found, result)

  if found.outcome is :holds(contents) { units.unit_price(price, contents) } else { none }
}

spec fn is_priced_as_read(found: Reading, price: UnitPrice?) -> Bool {
  match found.outcome {
    :holds(contents) => price is some(known) and known.measure == contents.measure
    :refused(_) => price is none
  }
}

pub spec fn is_ranked_as_read(found: Reading, place: Place?) -> Bool {
  match found.outcome {
    :holds(contents) => place is some(known) and known.measure == contents.measure
    :refused(_) => place is none
  }
}
