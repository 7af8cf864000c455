// stencils [DESIGN]
//
// Exits with 1 for a mistake in the design, with 2 for a wrong command line or a design that can't
// be read, and with 3 if output was lost.
import charset
import cli
import io
import system
import ./compiler
import ./design
import ./report
import ./words { Mistake }

// Expands a wall design into tiles, and prints the stencils to prick, the number of tiles to paint
// with each, and a setting plan.
data Options {
  design: cli.File?,  // the design, which is read from standard input if it's left out
}

Options is cli.Cli { design as "DESIGN" }

// Each case holds the message for the user.
type Failure = read_failed(Text) | write_failed(Text)

fn read_design(file: cli.File?) -> Text {
  bytes = io.reader_or_stdin(file?.path()).read_all() catch e { fail Failure.read_failed("{e}") }
  (text, _) = charset.decode_text_file(bytes) else fail Failure.read_failed("the design isn't text")
  text
}

fn run(options: Options) {
  text = read_design(options.design)
  parsed = design.parse(text)
  plan = compiler.compile(parsed)
  io.with_stdout(print => print(report.text(parsed.wall, plan))) catch e {
    fail Failure.write_failed("the output is incomplete: {e}")
  }
}

fn report_error(exit_code: u8, message: Str) -> u8 {
  io.report(exit_code, "stencils: {system.unquoted_line(message)}")
}

fn main() -> u8 {
  options = cli.read<Options>("stencils") catch e { return cli.report(e) }
  run(options) catch e {
    return match e {
      Mistake(mistake) => report_error(1, "line {mistake.line_number}: {mistake.message}")
      Failure(:read_failed(message)) => report_error(2, message)
      Failure(:write_failed(message)) => report_error(3, message)
    }
  }

  0
}
