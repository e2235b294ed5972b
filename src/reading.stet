// Works out what a pack holds from the phrases in its title.
import ./agreement { Total }
import ./fraction { Fraction }
import ./highlight { Span }
import ./phrases { Phrases, Problem }
import ./units { Contents, Quantity }

pub type Outcome = holds(Contents) | refused(Problem)

// `spans` has the words behind the quantity, or behind the problem.
pub data Reading { outcome: Outcome, spans: List<Span> }

pub fn read_title(title: Str) -> Reading {
  found = phrases.find(title)
  quantity = whole_pack(found) catch problem {
    return Reading { outcome: :refused(problem), spans: found.spans }
  }

  contents = Contents.of(quantity)
    else return Reading { outcome: :refused(:missing), spans: found.spans }
  Reading { outcome: :holds(contents), spans: found.spans }
}

fn whole_pack(found: Phrases) -> Quantity {
  if found.problem is some(problem) { fail problem }
  count = only_number(found.counts.map(count => count.number))
  if found.sizes.is_empty() {
    return Quantity { measure: :pieces, amount: count else fail Problem.missing }
  }

  totals = found.sizes.map(size => Total { quantity: size.item, is_metric: size.is_metric })
  (agreement.agreed(totals) else fail Problem.conflicting).quantity
}

// A count may be repeated, but not contradicted.
fn only_number(numbers: [Fraction]) -> Fraction? {
  first = try numbers.first()
  if not numbers.all(number => number.equals(first)) { fail Problem.conflicting }
  first
}
