// Saves the sheets, and spares any ordinary file that isn't earlier sheets.
//
// That rule is applied twice: by `check` before the work starts, so that a refusal comes at once,
// and by `save`, since a file may appear or change in between.
import file_changes { Snapshot }
import io
import ./sheets

// The file is the painter's own, and has been left alone.
pub data NotSheets {}

// What a path leads to. `special` is a pipe, a device or a folder, and is never read, since a pipe
// would wait for input.
type Target = missing | ordinary | special

fn target_at(path: Path) -> Target {
  stat = io.stat(path) else return :missing
  if stat.kind == :file { :ordinary } else { :special }
}

fn refuse_unless_sheets(contents: [u8]) {
  claim succeeds == sheets.is_sheets(contents)

  if not sheets.is_sheets(contents) { fail NotSheets {} }
}

// Fails if `save` would refuse as things stand. It only reads the start of the file.
pub fn check(path: Path) {
  if target_at(path) != :ordinary { return }
  too_short = List<u8>()
  refuse_unless_sheets(io.open(path).read_exact(0, sheets.opening_size) else too_short)
}

// Both ways of saving an ordinary file fail if it appears or changes while the page is being
// written, and then it's looked at again.
pub fn save(path: Path, page: [u8]) {
  // An ordinary file is only replaced if it still holds sheets.
  claim before io.save(target, _) {
    last io.stat(target) returned some(stat) and stat.kind != :file
  }

  claim before Snapshot.replace_if_unchanged(found) {
    if found.bytes is some(contents) { sheets.is_sheets(contents) }
  }

  claim never uses files except [files.read, io.save, io.save_new, Snapshot.replace_if_unchanged]

  loop {
    if target_at(path) == :special { return io.save(path, page) }
    if io.stat_no_follow(path) is none {
      io.save_new(path, page) catch io.Error { reason: :exists, .. } { continue }
      return
    }

    found = file_changes.snapshot(path)
    if found.bytes is some(contents) { refuse_unless_sheets(contents) }
    found.replace_if_unchanged(path, page) catch io.Error { reason: :changed, .. } { continue }
    return
  }
}
