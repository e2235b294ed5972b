// A pack size is a catalog's cell that gives a product's quantity in place of its title.
import system
import unicode
import ./phrases { Problem }
import ./reading

pub data BadPackSize { line: Int, problem: Problem }

pub BadPackSize is Shown {
  fn text(self) -> LogLine {
    "line {@line}: the pack_size can't be used: {system.unquoted_line(@problem.message)}"
  }
}

// Returns the cell without the spaces around it, or none if it's blank.
pub fn read_cell(cell: Str, line: Int) -> Text? {
  if cell.is_blank() { return none }
  pack_size = unicode.trim(cell)
  if reading.read_title(pack_size).outcome is :refused(problem) {
    fail BadPackSize { line, problem }
  }

  pack_size
}
