// roomsketch SHEET [--svg FILE]
import cli
import io
import system
import ./diagnosis
import ./drawing
import ./reader
import ./report
import ./sheets

// Assembles tape-measured rooms into a floor plan, and says what to measure again.
data Options {
  sheet: cli.FileOrDash,  // the measurements, or - for standard input
  svg: cli.File?,         // also draw the plan in this file
}

Options is cli.Cli { sheet as "SHEET", svg as "--svg FILE" }

// The ways that a run can fail. Each one holds the message for the user.
type Failure = bad_input(Text) | write_failed(Text)

fn read_sheet(file: cli.FileOrDash) -> sheets.Sheet {
  bytes = io.reader_or_stdin(file.path()).read_all() catch e { fail Failure.bad_input("{e}") }
  text = bytes.utf8() else fail Failure.bad_input("{file.text()} isn't UTF-8 text")
  reader.parse(text) catch e {
    fail Failure.bad_input("{file.text()}:{e.line}: {e.message}")
  }
}

fn check_paths(options: Options) {
  input = options.sheet.path() else return
  output = options.svg else return
  is_same = io.is_same_file(input, output.path()) catch e { fail Failure.bad_input("{e}") }
  if is_same { fail Failure.bad_input("--svg would overwrite the sheet") }
}

fn run(options: Options) -> u8 {
  sheet = read_sheet(options.sheet)
  check_paths(options)
  found = diagnosis.diagnose(sheet)
  if options.svg is some(file) {
    io.save_or_print(file.path(), add => add(drawing.draw(sheet, found))) catch e {
      fail Failure.write_failed("the drawing wasn't saved: {e}")
    }
  }

  io.with_stdout(add => add(report.write(sheet, found))) catch e {
    fail Failure.write_failed("the output is incomplete: {e.text()}")
  }

  if found.is_settled() { 0 } else { 1 }
}

// Prints the message on standard error, with any control characters escaped, and returns the code.
fn report_error(exit_code: u8, message: Str) -> u8 {
  io.report(exit_code, "roomsketch: {system.unquoted_line(message)}")
}

fn main() -> u8 {
  options = cli.read<Options>("roomsketch") catch e { return cli.report(e) }
  run(options) catch failure {
    match failure {
      :bad_input(message) => report_error(2, message)
      :write_failed(message) => report_error(3, message)
    }
  }
}
