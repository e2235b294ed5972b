// Reads a category's path, such as "Pantry > Rice".
import unicode

pub type Depth = Int where it >= 1, "must be at least 1"

pub data EmptyLevel { line: Int }

pub EmptyLevel is Shown {
  fn text(self) -> LogLine { "line {@line}: the category has an empty level" }
}

// Returns the first `depth` levels with " > " between them, or none for a blank cell.
pub fn read_path(cell: Str, depth: Depth?, line: Int) -> Text? {
  if cell.is_blank() { return none }
  levels = cell.split('>').list()
  if levels.any(level => level.is_blank()) { fail EmptyLevel { line } }
  levels.first_items(depth else levels.size).map(level => unicode.trim(level)).join(" > ")
}
