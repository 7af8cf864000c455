// stencils [DESIGN] [--sheets FILE] [--tile-mm N] [--flat]
//
// Exits with 1 for a mistake in the design, with 2 for a wrong command line or a design that can't
// be read, and with 3 if output was lost.
import cli
import file_changes { Snapshot }
import io
import system
import ./compiler
import ./job { Job }
import ./parser
import ./report
import ./sheets
import ./wall { Positive }
import ./words { Mistake }

// Expands a wall design into tiles, and prints the stencils to prick, the number of tiles to paint
// with each, and a setting plan.
data Options {
  design: cli.File?,        // the design, which is read from standard input if it's left out
  sheets: cli.File?,        // also save a web page to print, with the wall and true-size stencils
  tile_mm: Positive = 130,  // the width of a real tile on those sheets, in millimetres
  flat: Bool,               // ignore the design's layers, and paint each tile through one stencil
}

Options is cli.Cli { design as "DESIGN", sheets as "--sheets FILE" }

// Each case holds the message for the user.
type Failure = cannot_start(Text) | write_failed(Text)

fn read_design(file: cli.File?) -> Text {
  bytes = io.reader_or_stdin(file?.path()).read_all() catch e { fail Failure.cannot_start("{e}") }
  bytes.utf8() else fail Failure.cannot_start("the design has to be saved as UTF-8 text")
}

// Whether there's an ordinary file here that isn't earlier sheets.
fn must_spare(path: Path) -> Bool {
  if io.stat(path)?.kind != :file { return false }  // Reading a pipe would wait for input.
  start = io.open(path).read_exact(0, sheets.opening_size) else return true
  not sheets.is_sheets(start)
}

const only_sheets = "--sheets only replaces earlier sheets"

// A file may appear or change at any time after `must_spare` looked. Both ways of saving an
// ordinary file fail if that happens while the page is being written, and then it's looked at
// again.
fn save_sheets(path: Path, page: [u8]) {
  // An ordinary file is only replaced if it still holds sheets.
  claim before io.save(target, _) {
    last io.stat(target) returned some(stat) and stat.kind != :file
  }

  claim before Snapshot.replace_if_unchanged(found) {
    if found.bytes is some(contents) { sheets.is_sheets(contents) }
  }

  claim never uses files except [files.read, io.save, io.save_new, Snapshot.replace_if_unchanged]

  loop {
    if io.stat(path) is some(stat) and stat.kind != :file { return io.save(path, page) }
    if io.stat_no_follow(path) is none {
      io.save_new(path, page) catch io.Error { reason: :exists, .. } { continue }
      return
    }

    found = file_changes.snapshot(path)
    if found.bytes is some(contents) and not sheets.is_sheets(contents) {
      fail Failure.cannot_start(only_sheets)
    }

    found.replace_if_unchanged(path, page) catch io.Error { reason: :changed, .. } { continue }
    return
  }
}

fn run(options: Options) {
  // A design with a mistake gives no plan, and leaves the old sheets alone.
  claim before io.with_stdout { compiler.compile returned _ }
  claim before save_sheets { compiler.compile returned _ }
  claim never uses Stdout except [io.with_stdout]

  // Only `save_sheets` changes a file, and not one that had to be spared at the start.
  claim before save_sheets(path, _) { must_spare(path) returned false }
  claim never uses files except [files.read, save_sheets]

  text = read_design(options.design)
  if options.sheets is some(file) {
    is_spared = must_spare(file.path()) catch e { fail Failure.write_failed("{e}") }
    if is_spared { fail Failure.cannot_start(only_sheets) }
  }

  job = Job.of(parser.parse(text), options.flat)
  if options.sheets is some(file) {
    page = sheets.page(job, options.tile_mm)
    save_sheets(file.path(), page.text()) catch io.Error(e) { fail Failure.write_failed("{e}") }
    if not job.stencils().is_empty() and sheets.paper_warning(options.tile_mm) is some(warning) {
      Log.line("stencils: {system.unquoted_line(warning)}")
    }
  }

  printed = report.text(job)
  io.with_stdout(print => print(printed)) catch e {
    fail Failure.write_failed("the output is incomplete: {e}")
  }
}

fn report_error(exit_code: u8, message: Str) -> u8 {
  io.report(exit_code, "stencils: {system.unquoted_line(message)}")
}

fn main() -> u8 {
  options = cli.read<Options>("stencils") catch e { return cli.report(e) }
  run(options) catch e {
    return match e {
      Mistake(mistake) => report_error(1, "line {mistake.line_number}: {mistake.message}")
      Failure(:cannot_start(message)) => report_error(2, message)
      Failure(:write_failed(message)) => report_error(3, message)
    }
  }

  0
}
