// unit-labels COMMAND CATALOG
import cli
import io
import system
import ./catalog { Product }
import ./comparison
import ./ranking { Rank }
import ./report
import ./winners

// Compares a catalog's unit prices under the old and the new reading of pack sizes.
data Options { command: Command }

type Command =
  | labels(catalog: cli.FileOrDash)  // show each old and new unit price, and the words behind it
  | rank(catalog: cli.FileOrDash, Row)  // rebuild the rankings, with their best value badges
  | changes(catalog: cli.FileOrDash, Row)  // show who gains or loses a place in the best value row
  | rows(catalog: cli.FileOrDash, Row)  // print the products that have a badge, as CSV

data Row {
  top: Rank = 3,  // how many ranks the best value row has
}

Options is cli.Cli { command as "COMMAND" }
Row is cli.Cli { top as "--top N" }

type Failure { exit_code: u8, message: Text }

fn read_catalog(file: cli.FileOrDash) -> List<Product> {
  bytes = io.reader_or_stdin(file.path()).read_all() catch e {
    fail Failure { exit_code: 2, message: "{e}" }
  }

  text = bytes.utf8() else fail Failure { exit_code: 1, message: "the catalog isn't UTF-8" }
  catalog.parse(text) catch e { fail Failure { exit_code: 1, message: "{e}" } }
}

fn compare_catalog(file: cli.FileOrDash) -> List<comparison.Entry> {
  claim if succeeds {
    any read_catalog(_) returned products {
      any comparison.compare(compared) returned entries {
        compared == products and entries == result
      }
    }
  }

  products = read_catalog(file)
  comparison.compare(products) catch e {
    fail Failure { exit_code: 3, message: "the old Python module failed: {e.message}" }
  }
}

fn run(options: Options) {
  // It prints the report that was asked for, on the entries that `compare` gave, and nothing else.
  claim if succeeds {
    any compare_catalog(_) returned entries {
      match options.command {
        :labels(_) => io.printed() == report.labels(entries).bytes
        :rank(_, row) => io.printed() == report.rankings(entries, row.top).bytes
        :changes(_, row) => io.printed() == report.changes(entries, row.top).bytes
        :rows(_, row) => io.printed() == winners.as_csv(entries, row.top).bytes
      }
    }
  }

  output = match options.command {
    :labels(file) => report.labels(compare_catalog(file))
    :rank(file, row) => report.rankings(compare_catalog(file), row.top)
    :changes(file, row) => report.changes(compare_catalog(file), row.top)
    :rows(file, row) => winners.as_csv(compare_catalog(file), row.top)
  }

  io.with_stdout(print => print(output)) catch e {
    fail Failure { exit_code: 3, message: "the output is incomplete: {e}" }
  }
}

fn main() -> u8 {
  options = cli.read<Options>("unit-labels") catch e { return cli.report(e) }
  run(options) catch failure {
    return io.report(failure.exit_code, "unit-labels: {system.unquoted_line(failure.message)}")
  }

  0
}
