// The marketplace's old Python module, legacy/shelf_prices.py. legacy.py answers the port.
import glue
import ./highlight { Span }
import ./ranking { Place }
import ./units { Price, UnitPrice }

// What the homepage showed for a product. It has a unit price and a place, or neither.
pub data OldLabel { spans: List<Span>, unit_price: Text?, place: Place? }

// Each operation takes a whole catalog, and gives one answer for each product.
pub port Legacy {
  old_labels(offers: [(Text, Price)]) readonly -> List<OldLabel> fails glue.LibraryError
    guarded claim if succeeds { result.size == offers.size }

  format_prices(prices: [Price]) readonly -> List<Text> fails glue.LibraryError
    guarded claim if succeeds { result.size == prices.size }

  format_unit_prices(prices: [UnitPrice?]) readonly -> List<Text?> fails glue.LibraryError
    guarded claim if succeeds { result.size == prices.size }
    guarded claim if succeeds {
      every at, price in prices { (result[at] is none) == (price is none) }
    }
}
