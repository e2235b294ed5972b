// The two rules that a category's ranking adds: it has one measure, and a badge needs a dearer
// product.
import ./comparison { Entry, Label }
import ./units { Measure }

// Takes one category's entries, once they've been compared with each other.
pub fn apply(entries: [Entry]) -> List<Entry> {
  measure = commonest_measure(entries)
  last = last_rank(entries, measure)
  entries.map(entry => {
    if entry.after.place is some(place) and place.measure == measure {
      Entry { ..entry, after: Label { ..entry.after, may_win: place.rank < last } }
    } else {
      entry.unranked()
    }
  })
}

fn commonest_measure(entries: [Entry]) -> Measure {
  weights = number_ranked_by(:weight, entries)
  volumes = number_ranked_by(:volume, entries)
  pieces = number_ranked_by(:pieces, entries)
  if weights >= max(volumes, pieces) {
    :weight
  } else if volumes >= pieces {
    :volume
  } else {
    :pieces
  }
}

fn number_ranked_by(measure: Measure, entries: [Entry]) -> Int {
  entries.count(entry => entry.after.place?.measure == measure)
}

// It's 0 if nothing is ranked by this measure.
fn last_rank(entries: [Entry], measure: Measure) -> Int {
  var last = 0
  for entry in entries {
    if entry.after.place is some(place) and place.measure == measure {
      last = max(last, place.rank)
    }
  }

  last
}
