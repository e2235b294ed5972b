// Helpers for the tests that run the real main, and the real Python, on a simulated machine.
import server/scenarios { CommandResult, run_command }
import ../main

pub const header = "id,title,price\n"
pub const category_header = "id,title,price,category\n"
pub const pack_size_header = "id,title,price,pack_size\n"
pub const full_header = "id,title,price,category,pack_size\n"

pub fn expect_output(arguments: Str, rows: [Str], expected: Str, first_line: Str = header) {
  scenarios.run(main.main, autostart: false, () => {
    expect run_command(arguments, input: first_line + rows.join("\n"))
      == CommandResult { stdout: "{expected}\n" }
  })
}

pub fn expect_with_categories(arguments: Str, rows: [Str], expected: Str) {
  expect_output(arguments, rows, expected, category_header)
}
