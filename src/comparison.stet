// Sets each product's new label beside its old one.
import ./catalog { Product }
import ./conflicts
import ./legacy { Legacy, OldLabel }
import ./offers { Offer }
import ./pack_sizes
import ./ranking { Place, Rank }
import ./reading { Reading }
import ./units { Price }
import ./wording { words_of }

pub data Label {
  reading: Reading,
  unit_price: Text?,
  place: Place?,
  may_win: Bool = true,  // false in a category's last place
}

pub fn Label.has_badge(self, top: Rank) -> Bool { @may_win and ranking.has_badge(@place, top) }

pub data Entry {
  id: Text,
  line: Int,
  title: Text,
  pack_size: Text?,
  price: Price,
  price_text: Text,
  before: OldLabel,
  after: Label,
}

pub fn Entry.unranked(self) -> Entry {
  Entry { ..self, after: Label { ..@after, unit_price: none, place: none } }
}

pub spec fn Entry.offer(self) -> Offer { Offer { price: @price, outcome: @after.reading.outcome } }

spec fn deserves_badge(entry: Entry, entries: [Entry], top: Int) -> Bool {
  on_sale = entries.map(other => other.offer())
  entry.after.reading.outcome is :holds(_)
    and on_sale.count(other => offers.is_cheaper(other, entry.offer())) < top
}

pub spec fn is_as_good(a: Offer, b: Offer) -> Bool {
  offers.is_cheaper(a, b) or offers.are_equivalent(a, b)
}

// Compares these products with each other. Returns an entry for each, in the same order.
pub fn compare(products: [Product]) -> List<Entry> {
  claim if succeeds { result.size == products.size }

  // Each entry has its own product's price, and the reading of its own title and pack size.
  claim if succeeds {
    every at, product in products {
      result[at].id == product.id
        and result[at].line == product.line
        and result[at].title == product.title
        and result[at].pack_size == product.pack_size
        and result[at].price == product.price
        and result[at].after.reading == pack_sizes.read_product(product.title, product.pack_size)
    }
  }

  // A product with conflicting quantities, or with none, has no place to win a badge from. Every
  // other product is ranked under the measure that was read, behind just the cheaper ones.
  claim if succeeds {
    every entry in result {
      offers.is_place_of(entry.after.place, entry.offer(), result.map(other => other.offer()))
    }
  }

  // A cheaper product always ranks ahead, and equivalent packs at the same price always tie.
  claim if succeeds {
    every a in result {
      every b in result {
        offers.is_fair(a.offer(), a.after.place, b.offer(), b.after.place)
      }
    }
  }

  // However long the row is, a product has the badge exactly when it has a quantity, and there
  // aren't enough cheaper ones to fill the row.
  claim if succeeds {
    every top: Rank {
      every entry in result {
        entry.after.has_badge(top) == deserves_badge(entry, result, top)
      }
    }
  }

  // Nobody is passed over for a product that's dearer, or for an equivalent one.
  claim if succeeds {
    every top: Rank {
      every a in result {
        every b in result {
          if b.after.has_badge(top) and is_as_good(a.offer(), b.offer()) { a.after.has_badge(top) }
        }
      }
    }
  }

  // A conflicting title is never ranked, whatever its pack size is.
  claim if succeeds {
    every entry in result {
      if reading.read_title(entry.title).outcome == :refused(:conflicting) {
        entry.after.place is none
      }
    }
  }

  // Trash bags, diapers and the like are never ranked by weight or by volume.
  claim if succeeds {
    every entry in result {
      if words_of(entry.title).is_sold_by_piece and entry.after.place is some(place) {
        place.measure == :pieces
      }
    }
  }

  // No product is ranked as holding more than 50 kg or 50 L.
  claim if succeeds {
    every entry in result {
      if entry.after.place is not none {
        entry.after.reading.outcome is :holds(contents) and not conflicts.is_impossible(contents)
      }
    }
  }

  // Each price's text is the old module's answer for that price, and so is each old label.
  claim if succeeds {
    any Legacy.format_prices(prices) returned texts {
      prices == result.map(entry => entry.price) and texts == result.map(entry => entry.price_text)
    }
  }

  claim if succeeds {
    any Legacy.format_unit_prices(prices) returned texts {
      offers.are_unit_prices_of(prices, result.map(entry => entry.offer()))
        and texts == result.map(entry => entry.after.unit_price)
    }
  }

  claim if succeeds {
    any Legacy.old_labels(asked) returned labels {
      asked == result.map(entry => (entry.title, entry.price))
        and labels == result.map(entry => entry.before)
    }
  }

  var readings = List<Reading>(), on_sale = List<Offer>()
  for at, product in products {
    invariant readings.size == at and on_sale.size == at
    invariant every done in 0..at {
      readings[done] == pack_sizes.read_product(products[done].title, products[done].pack_size)
        and on_sale[done] == Offer { price: products[done].price, outcome: readings[done].outcome }
    }

    invariant every done in 0..at {
      if words_of(products[done].title).is_sold_by_piece
          and readings[done].outcome is :holds(contents) {
        contents.measure == :pieces
      }
    }

    invariant every done in 0..at {
      if readings[done].outcome is :holds(contents) { not conflicts.is_impossible(contents) }
    }

    invariant every done in 0..at {
      if reading.read_title(products[done].title).outcome == :refused(:conflicting) {
        readings[done].outcome == :refused(:conflicting)
      }
    }

    found = pack_sizes.read_product(product.title, product.pack_size)
    on_sale.push(Offer { price: product.price, outcome: found.outcome })
    readings.push(found)
  }

  ranked = offers.rank(on_sale)
  old_labels = Legacy.old_labels(products.map(product => (product.title, product.price)))
  price_texts = Legacy.format_prices(products.map(product => product.price))
  unit_price_texts = Legacy.format_unit_prices(ranked.unit_prices)

  var entries = List<Entry>()
  for at, product in products {
    entries.push(Entry {
      id: product.id,
      line: product.line,
      title: product.title,
      pack_size: product.pack_size,
      price: product.price,
      price_text: price_texts[at],
      before: old_labels[at],
      after: Label {
        reading: readings[at],
        unit_price: unit_price_texts[at],
        place: ranked.places[at],
      },
    })
  }

  prove entries.map(entry => entry.offer()) == on_sale
  entries
}
