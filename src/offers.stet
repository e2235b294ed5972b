// Ranks products by their own prices and readings. The claims here are in those terms, and don't
// mention the unit prices that are worked out on the way.
import ./pack_contents { Outcome }
import ./ranking { Place }
import ./units { Price, UnitPrice }

pub data Offer { price: Price, outcome: Outcome }

fn Offer.unit_price(self) -> UnitPrice? {
  claim is_unit_price_of(result, self)

  if @outcome is :holds(contents) { units.unit_price(@price, contents) } else { none }
}

// The price in cents over 100 times the contents, with nothing rounded.
pub spec fn is_unit_price_of(price: UnitPrice?, offer: Offer) -> Bool {
  :holds(contents) = offer.outcome else return price is none
  price is some(known)
    and known.measure == contents.measure
    and known.dollars.numerator.value() == offer.price.units * contents.amount.denominator.value()
    and known.dollars.denominator.value() == 100 * contents.amount.numerator.value()
}

// Whether `a` costs less than `b` for the same amount, in the same kind of measure.
pub spec fn is_cheaper(a: Offer, b: Offer) -> Bool {
  a.outcome is :holds(first)
    and b.outcome is :holds(second)
    and first.measure == second.measure
    and a.price.units * first.amount.denominator.value() * second.amount.numerator.value()
      < b.price.units * second.amount.denominator.value() * first.amount.numerator.value()
}

// Whether two packs cost the same and hold the same.
pub spec fn are_equivalent(a: Offer, b: Offer) -> Bool {
  a.outcome is :holds(first)
    and b.outcome is :holds(second)
    and a.price == b.price
    and first.measure == second.measure
    and first.amount.denominator.value() * second.amount.numerator.value()
      == second.amount.denominator.value() * first.amount.numerator.value()
}

// An offer with a quantity is ranked under its own measure, behind just those that are cheaper.
pub spec fn is_place_of(place: Place?, offer: Offer, offers: [Offer]) -> Bool {
  :holds(contents) = offer.outcome else return place is none
  place is some(found)
    and found.measure == contents.measure
    and found.rank == 1 + offers.count(other => is_cheaper(other, offer))
}

// The cheaper of two offers ranks ahead, only a cheaper one does, and equivalent ones tie.
pub spec fn is_fair(a: Offer, a_place: Place?, b: Offer, b_place: Place?) -> Bool {
  is_ahead = a_place is some(first) and b_place is some(second) and first.rank < second.rank
  is_tied = a_place is not none and a_place == b_place
  is_cheaper(a, b) == (is_ahead and a_place?.measure == b_place?.measure)
    and (is_tied or not are_equivalent(a, b))
}

pub spec fn are_unit_prices_of(prices: [UnitPrice?], offers: [Offer]) -> Bool {
  prices.size == offers.size and every at, offer in offers { is_unit_price_of(prices[at], offer) }
}

pub data Ranked { unit_prices: List<UnitPrice?>, places: List<Place?> }

pub fn rank(offers: [Offer]) -> Ranked {
  claim are_unit_prices_of(result.unit_prices, offers)
  claim result.places.size == offers.size
  claim every at, offer in offers { is_place_of(result.places[at], offer, offers) }
  claim every a, first in offers {
    every b, second in offers { is_fair(first, result.places[a], second, result.places[b]) }
  }

  unit_prices = offers.map(offer => offer.unit_price())
  places = ranking.places(unit_prices)
  prove every at, offer in offers { is_place_of(places[at], offer, offers) } by {
    if unit_prices[at] is some(price) { same_rivals(offer, price, offers, unit_prices) }
  }

  prove every a, first in offers {
    every b, second in offers { is_fair(first, places[a], second, places[b]) }
  } by {
    ranks_fairly(a, b, offers, unit_prices, places)
  }

  Ranked { unit_prices, places }
}

proof fn beats_if_cheaper(a: Offer, a_price: UnitPrice?, b: Offer, b_price: UnitPrice) {
  require is_unit_price_of(a_price, a) and is_unit_price_of(b_price, b)
  claim is_cheaper(a, b) == (a_price is some(known) and ranking.beats(known, b_price))
}

proof fn same_rivals(offer: Offer, price: UnitPrice, offers: [Offer], prices: [UnitPrice?]) {
  require is_unit_price_of(price, offer) and are_unit_prices_of(prices, offers)
  claim ranking.rank_of(price, prices) == 1 + offers.count(other => is_cheaper(other, offer))

  if offers.size > 0 {
    last = offers.size - 1
    same_rivals(offer, price, offers[..last], prices[..last])
    beats_if_cheaper(offers[last], prices[last], offer, price)
  }
}

proof fn ranks_fairly(a: Int, b: Int, offers: [Offer], prices: [UnitPrice?], places: [Place?]) {
  require are_unit_prices_of(prices, offers) and places.size == offers.size
  require 0 <= a < offers.size and 0 <= b < offers.size
  require ranking.is_place_of(places[a], prices[a], prices)
  require ranking.is_place_of(places[b], prices[b], prices)
  claim is_fair(offers[a], places[a], offers[b], places[b])

  if prices[a] is some(first) and prices[b] is some(second) and first.measure == second.measure {
    ranking.only_cheaper_ranks_ahead(first, second, prices)
    ranking.only_cheaper_ranks_ahead(second, first, prices)
  }
}
