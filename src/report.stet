// Writes a job as text. The sheets use the same words.
import ./drawer { Drawer }
import ./exact
import ./job { Job }
import ./kinds { Placing }
import ./outline { Outline }
import ./plan { Batch, Setting }

// Where the stencil's top edge points, after each number of turns.
const arrows: [Str; 4] = ["^", ">", "v", "<"]

pub const flat_key = """
  Each tile shows its stencil's number, then f if it's painted with the stencil face down
  (turned over from left to right), then where the edge that was on top points: ^ > v or <.
  A dot is a blank tile.
  """

pub const layered_key = """
  Paint each kind of tile through all of its stencils. Each has its number, then f if it's face down
  (turned over from left to right), then where the edge that was on top points: ^ > v or <.
  The plan shows each tile's kind, then where the tile's top edge points. A dot is a blank tile.
  """

pub fn text(job: Job) -> Text {
  var out = "{summary(job)}\n"
  if job.method is :layered(_, flat) {
    out.add("Without layers it takes {stencil_count(flat, job.drawer)}.\n")
  }

  add_stencils(edit out, job)
  job.each_kind((kind, tile_count, settings) => {
    if kind == 0 { out.add("\n") }
    out.add("{kind_line(kind, tile_count, settings)}\n")
  })

  add_setting_plan(edit out, job)
  out.add("\n{key(job)}\n")
  out
}

fn add_stencils(edit out: Text, job: Job) {
  (side, batches) = (job.wall.side, job.batches())
  out.add("Outlines run from 0,0 at a tile's top left to {side},{side}.\n")
  for at, stencil in job.stencils() {
    out.add("\n{heading(job, at, job.drawer.name_of(stencil), batches[at])}\n")
    for trace in exact.traces(stencil, side) {
      out.add("  {trace.from.text()} to {trace.to.text()}\n")
    }
  }
}

fn add_setting_plan(edit out: Text, job: Job) {
  out.add("\nSetting plan, facing the wall\n")
  labels = List.filled_by(job.wall.columns * job.wall.rows, at => label(job, at))
  width = labels.map(each => each.size).max() else panic("a wall has at least one tile")
  for row in labels.chunks(job.wall.columns) {
    for each in row { out.add("  {each.pad_start(width)}") }
    out.add("\n")
  }
}

pub fn summary(job: Job) -> Text {
  (columns, rows, blank) = (job.wall.columns, job.wall.rows, job.blank_count())
  painted = (columns * rows - blank).with_noun("tile", "tiles")
  needed = stencil_count(job.stencils(), job.drawer)
  "Wall of {columns} by {rows}: {needed}, {painted} to paint, {blank.with_commas()} left blank"
}

fn stencil_count(stencils: [Outline], drawer: Drawer) -> Text {
  total = stencils.size.with_noun("stencil", "stencils")
  if drawer.is_empty() { return total }
  "{total} ({drawer.count_to_prick(stencils).with_commas()} to prick)"
}

// `name` is none unless the stencil is in the drawer.
pub fn heading(job: Job, stencil: Size, name: Text?, batch: Batch) -> Text {
  count = batch.face_up + batch.face_down
  work = match job.method {
    :flat(_) => "paint {count.with_noun("tile", "tiles")}"
    :layered(_, _) => "lay {count.with_noun("time", "times")}"
  }

  have = if name is some(own) { " (have {own})" } else { "" }
  "Stencil {stencil + 1}{have}: {work}{faces(batch)}"
}

fn faces(batch: Batch) -> Text {
  if batch.face_down == 0 { return "" }
  ", {batch.face_up.with_commas()} face up and {batch.face_down.with_commas()} face down"
}

pub fn kind_line(kind: Size, tile_count: Int, settings: [Setting]) -> Text {
  stencils = settings.map(setting => setting_label(setting)).join(" + ")
  "Kind {kind_name(kind)}: paint {tile_count.with_noun("tile", "tiles")} through {stencils}"
}

// A to Z, then AA, AB and so on.
fn kind_name(kind: Size) -> Text {
  letter = Char(u8('A' + kind % 26))
  if kind < 26 { "{letter}" } else { "{kind_name(kind / 26 - 1)}{letter}" }
}

// What the setting plan shows for the tile at this position.
pub fn label(job: Job, at: Int) -> Text {
  match job.method {
    :flat(plan) => setting_label(plan.settings[at] else return ".")
    :layered(plan, _) => placing_label(plan.placings[at] else return ".")
  }
}

fn setting_label(setting: Setting) -> Text {
  face = if setting.pose.is_flipped { "f" } else { "" }
  "{setting.stencil + 1}{face}{arrows[setting.pose.turns]}"
}

fn placing_label(placing: Placing) -> Text { "{kind_name(placing.kind)}{arrows[placing.turns]}" }

// Says how to read the labels.
pub fn key(job: Job) -> Str {
  match job.method {
    :flat(_) => flat_key
    :layered(_, _) => layered_key
  }
}
