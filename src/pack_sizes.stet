// A pack size is a catalog's cell that gives a product's quantity in place of its title.
import system
import unicode
import ./phrases { Problem }
import ./reading { Reading }

pub data BadPackSize { line: Int, problem: Problem }

pub BadPackSize is Shown {
  fn text(self) -> LogLine {
    "line {@line}: the pack_size can't be used: {system.unquoted_line(@problem.message)}"
  }
}

// Returns the cell without the spaces around it, or none if it's blank.
pub fn read_cell(cell: Str, line: Int) -> Text? {
  if cell.is_blank() { return none }
  pack_size = unicode.trim(cell)
  if reading.read_title(pack_size).outcome is :refused(problem) {
    fail BadPackSize { line, problem }
  }

  pack_size
}

// A product's new reading. Its spans are in the pack size if there is one, and else in the title.
pub fn read_product(title: Str, pack_size: Text?) -> Reading {
  from_title = reading.read_title(title)
  cell = pack_size else return from_title
  from_cell = reading.read_title(cell)

  // Even with a pack size, a conflicting title can't win a badge, and trash bags and the like can't
  // be ranked by weight or by volume. These are rules 2 and 8 of NOTES.md.
  is_size = from_cell.outcome is :holds(contents) and contents.measure != :pieces
  is_capacity = is_size and phrases.words_of(title).has_name
  if from_title.outcome == :refused(:conflicting) or is_capacity {
    return Reading { outcome: :refused(:conflicting), spans: from_cell.spans }
  }

  from_cell
}
