// unit-labels COMMAND CATALOG
import cli
import io
import system
import ./catalog { Grouping, Product }
import ./categories { Depth }
import ./groups
import ./ranking { Rank }
import ./report
import ./winners

// Compares a catalog's unit prices under the old and the new reading of pack sizes.
data Options { command: Command }

type Command =
  | labels(catalog: cli.FileOrDash)  // show each old and new unit price, and the words behind it
  | rank(catalog: cli.FileOrDash, Row)  // rebuild the rankings, with their best value badges
  | changes(catalog: cli.FileOrDash, Row)  // show who gains or loses a place in the best value row
  | rows(catalog: cli.FileOrDash, Row)  // print the products that have a badge, as CSV

data Row {
  top: Rank = 3,      // how many ranks the best value row has
  by_category: Bool,  // rank each category alone, by the catalog's category column
  depth: Depth?,      // keep only the first N levels of each category
} where by_category or depth is none, "--depth needs --by-category"

Options is cli.Cli { command as "COMMAND" }
Row is cli.Cli { top as "--top N", depth as "--depth N" }

fn Command.grouping(self) -> Grouping {
  match self {
    :rank(_, row) | :changes(_, row) | :rows(_, row) if row.by_category => :by_category(row.depth)
    else => :whole_catalog
  }
}

type Failure { exit_code: u8, message: Text }

fn read_catalog(file: cli.FileOrDash, grouping: Grouping) -> List<Product> {
  bytes = io.reader_or_stdin(file.path()).read_all() catch e {
    fail Failure { exit_code: 2, message: "{e}" }
  }

  text = bytes.utf8() else fail Failure { exit_code: 1, message: "the catalog isn't UTF-8" }
  catalog.parse(text, grouping) catch e { fail Failure { exit_code: 1, message: "{e}" } }
}

fn compare_catalog(file: cli.FileOrDash, grouping: Grouping) -> List<groups.Group> {
  claim if succeeds {
    any read_catalog(_, read_as) returned products {
      any groups.compare(compared, compared_as) returned found {
        read_as == grouping and compared_as == grouping and compared == products and found == result
      }
    }
  }

  products = read_catalog(file, grouping)
  groups.compare(products, grouping) catch e {
    fail Failure { exit_code: 3, message: "the old Python module failed: {e.message}" }
  }
}

fn run(options: Options) {
  // It prints the report that was asked for, on the groups that `compare` gave, and nothing else.
  claim if succeeds {
    any compare_catalog(_, grouping) returned found {
      grouping == options.command.grouping() and match options.command {
        :labels(_) => found.size == 1 and io.printed() == report.labels(found[0].entries).bytes
        :rank(_, row) => io.printed() == report.rankings(found, row.top).bytes
        :changes(_, row) => io.printed() == report.changes(found, row.top).bytes
        :rows(_, row) => io.printed() == winners.as_csv(found, row.top).bytes
      }
    }
  }

  grouping = options.command.grouping()
  output = match options.command {
    :labels(file) => report.labels(compare_catalog(file, grouping)[0].entries)
    :rank(file, row) => report.rankings(compare_catalog(file, grouping), row.top)
    :changes(file, row) => report.changes(compare_catalog(file, grouping), row.top)
    :rows(file, row) => winners.as_csv(compare_catalog(file, grouping), row.top)
  }

  io.with_stdout(print => print(output)) catch e {
    fail Failure { exit_code: 3, message: "the output is incomplete: {e}" }
  }
}

fn main() -> u8 {
  options = cli.read<Options>("unit-labels") catch e { return cli.report(e) }
  run(options) catch failure {
    return io.report(failure.exit_code, "unit-labels: {system.unquoted_line(failure.message)}")
  }

  0
}
