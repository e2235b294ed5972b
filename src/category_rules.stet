// The two rules that a category's ranking adds: it has one measure, and a badge needs a dearer
// product.
import ./comparison { Entry, Label }
import ./offers { Offer }
import ./units { Measure }

spec fn number_sold_by(measure: Measure, on_sale: [Offer]) -> Int {
  on_sale.count(offer => offer.outcome is :holds(contents) and contents.measure == measure)
}

// Every other measure is rarer, or is as common and comes later.
spec fn is_commonest(measure: Measure, on_sale: [Offer]) -> Bool {
  every other: Measure {
    lead = number_sold_by(measure, on_sale) - number_sold_by(other, on_sale)
    lead > 0 or (lead == 0 and Int(measure) <= Int(other))
  }
}

// Whether a label is right for an offer in a category that has just `on_sale`. One in the commonest
// measure is ranked behind those that are cheaper, and may win if there's a dearer one.
pub spec fn is_standing_of(label: Label, offer: Offer, on_sale: [Offer]) -> Bool {
  if offer.outcome is :holds(contents) and is_commonest(contents.measure, on_sale) {
    offers.is_place_of(label.place, offer, on_sale)
      and label.may_win == any other in on_sale { offers.is_cheaper(offer, other) }
  } else {
    label.place is none
  }
}

// The order of a category's offers changes no place and no badge.
pub proof fn order_is_ignored(offer: Offer, a: Label, first: [Offer], b: Label, second: [Offer]) {
  require is_permutation(first, second)
  require is_standing_of(a, offer, first) and is_standing_of(b, offer, second)
  claim a.place == b.place and (a.place is none or a.may_win == b.may_win)
}

// Whether an entry is as it was, apart from its chance of a badge, or is no longer ranked.
pub spec fn is_kept_or_unranked(entry: Entry, was: Entry) -> Bool {
  entry == Entry { ..was, after: entry.after }
    and entry.after.reading == was.after.reading
    and if entry.after.place is none {
      entry.after.unit_price is none
    } else {
      entry.after.place == was.after.place and entry.after.unit_price == was.after.unit_price
    }
}

// However long the row is, every badge holder is cheaper than some product that's ranked with it.
pub spec fn has_no_unopposed_winner(entries: [Entry]) -> Bool {
  every entry in entries {
    if entry.after.place is not none and entry.after.may_win {
      any other in entries {
        other.after.place is not none and offers.is_cheaper(entry.offer(), other.offer())
      }
    }
  }
}

// Nobody is passed over for a dearer product or an equivalent one, in rank or for a badge.
pub spec fn passes_nobody_over(entries: [Entry]) -> Bool {
  every a in entries {
    every b in entries {
      if b.after.place is not none {
        offers.is_fair(a.offer(), a.after.place, b.offer(), b.after.place)
          and if b.after.may_win and comparison.is_as_good(a.offer(), b.offer()) { a.after.may_win }
      }
    }
  }
}

// Takes one category's entries, once they've been compared with each other.
pub fn apply(entries: [Entry]) -> List<Entry> {
  spec on_sale = entries.map(entry => entry.offer())
  proved require every entry in entries {
    offers.is_place_of(entry.after.place, entry.offer(), on_sale)
  }

  proved require every a in entries {
    every b in entries {
      offers.is_fair(a.offer(), a.after.place, b.offer(), b.after.place)
    }
  }

  claim result.size == entries.size
  claim every at, entry in entries { is_kept_or_unranked(result[at], entry) }
  claim every at, entry in entries { is_standing_of(result[at].after, entry.offer(), on_sale) }
  claim has_no_unopposed_winner(result)
  claim passes_nobody_over(result)

  measure = commonest_measure(entries)
  last = last_rank(entries, measure)
  prove every other: Measure {
    number_ranked_by(other, entries) == number_sold_by(other, on_sale)
  }

  // Being above last place is the same as having a dearer product.
  prove every entry in entries {
    if entry.after.place is some(place) and place.measure == measure {
      (place.rank < last) == any other in on_sale { offers.is_cheaper(entry.offer(), other) }
    }
  }

  entries.map(entry => {
    if entry.after.place is some(place) and place.measure == measure {
      Entry { ..entry, after: Label { ..entry.after, may_win: place.rank < last } }
    } else {
      entry.unranked()
    }
  })
}

fn commonest_measure(entries: [Entry]) -> Measure {
  weights = number_ranked_by(:weight, entries)
  volumes = number_ranked_by(:volume, entries)
  pieces = number_ranked_by(:pieces, entries)
  if weights >= max(volumes, pieces) {
    :weight
  } else if volumes >= pieces {
    :volume
  } else {
    :pieces
  }
}

fn number_ranked_by(measure: Measure, entries: [Entry]) -> Int {
  entries.count(entry => entry.after.place?.measure == measure)
}

// It's 0 if nothing is ranked by this measure.
fn last_rank(entries: [Entry], measure: Measure) -> Int {
  claim every entry in entries {
    if entry.after.place is some(place) and place.measure == measure { place.rank <= result }
  }

  claim result == 0 or any entry in entries {
    entry.after.place is some(place) and place.measure == measure and place.rank == result
  }

  var last = 0
  for entry in entries {
    if entry.after.place is some(place) and place.measure == measure {
      last = max(last, place.rank)
    }
  }

  last
}
