// A pack size is a catalog's cell that gives a product's quantity in place of its title.
import system
import unicode
import ./conflicts
import ./phrases { Problem }
import ./reading { Reading }
import ./wording { words_of }

pub data BadPackSize { line: Int, problem: Problem }

pub BadPackSize is Shown {
  fn text(self) -> LogLine {
    "line {@line}: the pack_size can't be used: {system.unquoted_line(@problem.message)}"
  }
}

// Returns the cell without the spaces around it, or none if it's blank.
pub fn read_cell(cell: Str, line: Int) -> Text? {
  claim fails
    == (not cell.is_blank() and reading.read_title(unicode.trim(cell)).outcome is :refused(_))
  claim if succeeds {
    if cell.is_blank() { result is none } else { result == unicode.trim(cell) }
  }

  if cell.is_blank() { return none }
  pack_size = unicode.trim(cell)
  if reading.read_title(pack_size).outcome is :refused(problem) {
    fail BadPackSize { line, problem }
  }

  pack_size
}

spec fn may_correct(title: Str, cell: Reading) -> Bool {
  reading.read_title(title).outcome != :refused(:conflicting)
    and if words_of(title).is_sold_by_piece and cell.outcome is :holds(contents) {
      contents.measure == :pieces
    }
}

// A product's new reading. Its spans are in the pack size if there is one, and else in the title.
pub fn read_product(title: Str, pack_size: Text?) -> Reading {
  claim if pack_size is none { result == reading.read_title(title) }

  // A pack size is read just as a title is, unless it would break one of the next two claims.
  claim if pack_size is some(cell) {
    alone = reading.read_title(cell)
    result.spans == alone.spans
      and result.outcome
        == if may_correct(title, alone) { alone.outcome } else { :refused(:conflicting) }
  }

  claim if reading.read_title(title).outcome == :refused(:conflicting) {
    result.outcome == :refused(:conflicting)
  }

  claim if words_of(title).is_sold_by_piece and result.outcome is :holds(contents) {
    contents.measure == :pieces
  }

  claim if result.outcome is :holds(contents) { not conflicts.is_impossible(contents) }

  from_title = reading.read_title(title)
  cell = pack_size else return from_title
  from_cell = reading.read_title(cell)

  // Even with a pack size, a conflicting title can't win a badge, and trash bags and the like can't
  // be ranked by weight or by volume. These are rules 3 and 4 of NOTES.md.
  is_size = from_cell.outcome is :holds(contents) and contents.measure != :pieces
  is_capacity = is_size and words_of(title).is_sold_by_piece
  if from_title.outcome == :refused(:conflicting) or is_capacity {
    return Reading { outcome: :refused(:conflicting), spans: from_cell.spans }
  }

  from_cell
}
