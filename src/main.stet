// roomsketch SHEET [--svg FILE] [--quantities]
import cli
import io
import system
import ./diagnosis
import ./drawing
import ./estimates
import ./reader
import ./report
import ./sheets

// Assembles tape-measured rooms into a floor plan, and says what to measure again.
data Options {
  sheet: cli.FileOrDash,  // the measurements, or - for standard input
  svg: cli.File?,         // also draw the plan in this file
  quantities: Bool,       // also list the flooring, skirting and paint to order
}

Options is cli.Cli { sheet as "SHEET", svg as "--svg FILE" }

// The ways that a run can fail. Each one holds the message for the user.
type Failure = bad_input(Text) | write_failed(Text)

fn parse_sheet(file: cli.FileOrDash, bytes: [u8]) -> sheets.Sheet {
  text = bytes.utf8() else fail Failure.bad_input("{file.text()} isn't UTF-8 text")
  reader.parse(text) catch e {
    fail Failure.bad_input("{file.text()}:{e.line}: {e.message}")
  }
}

// The --svg file is checked twice, and neither check does the other's job. `refuse_the_sheet` comes
// before the search, which can take minutes, and catches the sheet even behind a stream, as in
// `roomsketch sheet --svg /dev/stdout >> sheet`. `save_picture` lets streams through, but protects
// every other file, as it is once the search is over.
fn refuse_the_sheet(output: cli.File, sheet: cli.FileOrDash, input: [u8]) {
  is_input = is_sheet(output, sheet, input) catch e { fail Failure.bad_input("{e}") }
  if is_input {
    fail Failure.bad_input("--svg would overwrite the sheet, {output.text()}")
  }
}

// A sheet that came through standard input or a pipe has no name, so it's known by its bytes.
fn is_sheet(output: cli.File, sheet: cli.FileOrDash, input: [u8]) -> Bool {
  if sheet.path() is some(path) and io.is_same_file(path, output.path()) { return true }
  stat = io.stat(output.path()) else return false
  stat.kind is :file and stat.size == input.size and io.read(output.path()) == input
}

// The picture is added to these streams, so it replaces nothing even if they lead to a file.
const streams: [Str] = ["/dev/stdout", "/dev/stderr", "/dev/fd/1", "/dev/fd/2"]

const picture_start = "<svg"

fn holds_other_than_picture(output: cli.File) -> Bool {
  if streams.has(output.text()) { return false }
  stat = io.stat(output.path()) else return false
  if stat.kind is not :file or stat.size == 0 { return false }
  start = io.open(output.path()).read_exact(0, picture_start.size) else return true
  start != picture_start.bytes
}

// The file may have changed during the search, so it's looked at when it's about to be replaced.
fn save_picture(output: cli.File, picture: Str) {
  is_in_use = holds_other_than_picture(output) catch e { fail Failure.bad_input("{e}") }
  if is_in_use {
    fail Failure.bad_input("--svg would overwrite {output.text()}, which isn't a picture")
  }

  io.save_or_print(output.path(), add => add(picture)) catch e {
    fail Failure.write_failed("the drawing wasn't saved: {e}")
  }
}

fn run(options: Options) -> u8 {
  input = io.reader_or_stdin(options.sheet.path()).read_all() catch e {
    fail Failure.bad_input("{e}")
  }

  sheet = parse_sheet(options.sheet, input)
  if options.svg is some(file) { refuse_the_sheet(file, options.sheet, input) }
  found = diagnosis.diagnose(sheet)
  if options.svg is some(file) { save_picture(file, drawing.draw(sheet, found)) }

  var text = report.write(sheet, found)
  if options.quantities {
    text.add("\n{report.quantities_section(sheet, estimates.estimate(sheet, found))}")
  }

  io.with_stdout(add => add(text)) catch e {
    fail Failure.write_failed("the output is incomplete: {e.text()}")
  }

  if found.is_settled() { 0 } else { 1 }
}

// Prints the message on standard error, with any control characters escaped, and returns the code.
fn report_error(exit_code: u8, message: Str) -> u8 {
  io.report(exit_code, "roomsketch: {system.unquoted_line(message)}")
}

fn main() -> u8 {
  options = cli.read<Options>("roomsketch") catch e { return cli.report(e) }
  run(options) catch failure {
    match failure {
      :bad_input(message) => report_error(2, message)
      :write_failed(message) => report_error(3, message)
    }
  }
}
