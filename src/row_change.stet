// What the new reading does to a product's place in one measure's best value row.
import ./comparison { Label }
import ./ranking { Place, Rank, has_badge }
import ./units { Measure }

pub type Change = gains | loses | keeps | stays_out

pub spec fn is_in_row(place: Place?, measure: Measure, top: Int) -> Bool {
  place is some(found) and found.measure == measure and found.rank <= top
}

pub spec fn is_in_new_row(label: Label, measure: Measure, top: Int) -> Bool {
  label.may_win and is_in_row(label.place, measure, top)
}

// A product whose measure has changed may lose its place in one row, and gain one in another.
pub fn between(before: Place?, after: Label, measure: Measure, top: Rank) -> Change {
  claim (result == :gains)
    == (is_in_new_row(after, measure, top) and not is_in_row(before, measure, top))
  claim (result == :loses)
    == (is_in_row(before, measure, top) and not is_in_new_row(after, measure, top))
  claim (result == :keeps)
    == (is_in_row(before, measure, top) and is_in_new_row(after, measure, top))

  was_in = before?.measure == measure and has_badge(before, top)
  is_in = after.place?.measure == measure and after.has_badge(top)
  match (was_in, is_in) {
    (false, true) => :gains
    (true, false) => :loses
    (true, true) => :keeps
    (false, false) => :stays_out
  }
}
