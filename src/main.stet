// stencils [DESIGN] [--sheets FILE] [--tile-mm N] [--flat]
//
// Exits with 1 for a mistake in the design, with 2 for a wrong command line, a design that can't be
// read or a file that the sheets mustn't replace, and with 3 if output was lost.
import cli
import io
import system
import ./compiler
import ./job { Job }
import ./numbers { Positive }
import ./parser
import ./report
import ./saving { NotSheets }
import ./sheets
import ./words { Mistake }

// Expands a wall design into tiles, and prints the stencils to prick, the number of tiles to paint
// with each, and a setting plan.
data Options {
  design: cli.File?,        // the design, which is read from standard input if it's left out
  sheets: cli.File?,        // also save a web page to print, with the wall and true-size stencils
  tile_mm: Positive = 130,  // the width of a real tile on those sheets, in millimetres
  flat: Bool,               // ignore the design's layers, and paint each tile through one stencil
}

Options is cli.Cli { design as "DESIGN", sheets as "--sheets FILE" }

// Each case holds the message for the user.
type Failure = unreadable_design(Text) | write_failed(Text)

fn read_design(file: cli.File?) -> Text {
  bytes = io.reader_or_stdin(file?.path()).read_all() catch e {
    fail Failure.unreadable_design("{e}")
  }

  bytes.utf8() else fail Failure.unreadable_design("the design has to be saved as UTF-8 text")
}

fn run(options: Options) {
  // A design with a mistake gives no plan, and leaves the old sheets alone.
  claim before io.with_stdout { compiler.compile returned _ }
  claim before saving.save { compiler.compile returned _ }
  claim never uses Stdout except [io.with_stdout]

  // Only `saving.save` changes a file, and not one that had to be spared at the start.
  claim before saving.save(path, _) { saving.check(path) returned _ }
  claim never uses files except [files.read, saving.save]

  text = read_design(options.design)
  if options.sheets is some(file) {
    saving.check(file.path()) catch io.Error(e) { fail Failure.write_failed("{e}") }
  }

  job = Job.of(parser.parse(text), options.flat)
  if options.sheets is some(file) {
    page = sheets.page(job, options.tile_mm)
    saving.save(file.path(), page.text()) catch io.Error(e) { fail Failure.write_failed("{e}") }
    if not job.stencils().is_empty() and sheets.paper_warning(options.tile_mm) is some(warning) {
      Log.line("stencils: {system.unquoted_line(warning)}")
    }
  }

  printed = report.text(job)
  io.with_stdout(print => print(printed)) catch e {
    fail Failure.write_failed("the output is incomplete: {e}")
  }
}

fn report_error(exit_code: u8, message: Str) -> u8 {
  io.report(exit_code, "stencils: {system.unquoted_line(message)}")
}

fn main() -> u8 {
  options = cli.read<Options>("stencils") catch e { return cli.report(e) }
  run(options) catch e {
    return match e {
      Mistake(mistake) => report_error(1, "line {mistake.line_number}: {mistake.message}")
      Failure(:unreadable_design(message)) => report_error(2, message)
      NotSheets(_) => report_error(2, "--sheets only replaces earlier sheets")
      Failure(:write_failed(message)) => report_error(3, message)
    }
  }

  0
}
