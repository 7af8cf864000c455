// Writes a plan as text.
import ./drawer { Drawer }
import ./exact
import ./kinds { Placing }
import ./layered { LayeredPlan }
import ./outline { Outline }
import ./plan { Batch, Plan, Setting }
import ./wall { Wall }

// Where the stencil's top edge points, after each number of turns.
const arrows: [Str; 4] = ["^", ">", "v", "<"]

pub const key = """
  Each tile shows its stencil's number, then f if it's painted with the stencil face down
  (turned over from left to right), then where the edge that was on top points: ^ > v or <.
  A dot is a blank tile.
  """

pub const layered_key = """
  Paint each kind of tile through all of its stencils. Each has its number, then f if it's face down
  (turned over from left to right), then where the edge that was on top points: ^ > v or <.
  The plan shows each tile's kind, then where the tile's top edge points. A dot is a blank tile.
  """

pub fn label(slot: Setting?) -> Text {
  setting = slot else return "."
  face = if setting.pose.is_flipped { "f" } else { "" }
  "{setting.stencil + 1}{face}{arrows[setting.pose.turns]}"
}

pub fn layered_label(slot: Placing?) -> Text {
  placing = slot else return "."
  "{kind_name(placing.kind)}{arrows[placing.turns]}"
}

// A to Z, then AA, AB and so on.
fn kind_name(kind: Size) -> Text {
  letter = Char(u8('A' + kind % 26))
  if kind < 26 { "{letter}" } else { "{kind_name(kind / 26 - 1)}{letter}" }
}

// There's a slot for each tile, which is none if the tile is blank.
pub fn summary<T>(wall: Wall, stencils: [Outline], slots: [T?], drawer: Drawer) -> Text {
  blank = slots.count(slot => slot is none)
  painted = (slots.size - blank).with_noun("tile", "tiles")
  needed = stencil_count(stencils, drawer)
  size = "{wall.columns} by {wall.rows}"
  "Wall of {size}: {needed}, {painted} to paint, {blank.with_commas()} left blank"
}

fn stencil_count(stencils: [Outline], drawer: Drawer) -> Text {
  total = stencils.size.with_noun("stencil", "stencils")
  if drawer.is_empty() { return total }
  "{total} ({drawer.count_to_prick(stencils).with_commas()} to prick)"
}

// `name` is none unless the stencil is in the drawer.
fn title(stencil: Size, name: Text?) -> Text {
  if name is some(own) { "Stencil {stencil + 1} (have {own})" } else { "Stencil {stencil + 1}" }
}

pub fn heading(stencil: Size, name: Text?, batch: Batch) -> Text {
  tiles = (batch.face_up + batch.face_down).with_noun("tile", "tiles")
  "{title(stencil, name)}: paint {tiles}{faces(batch)}"
}

pub fn layered_heading(stencil: Size, name: Text?, batch: Batch) -> Text {
  times = (batch.face_up + batch.face_down).with_noun("time", "times")
  "{title(stencil, name)}: lay {times}{faces(batch)}"
}

fn faces(batch: Batch) -> Text {
  if batch.face_down == 0 { return "" }
  ", {batch.face_up.with_commas()} face up and {batch.face_down.with_commas()} face down"
}

pub fn kind_line(kind: Size, tile_count: Int, settings: [Setting]) -> Text {
  stencils = settings.map(setting => label(setting)).join(" + ")
  "Kind {kind_name(kind)}: paint {tile_count.with_noun("tile", "tiles")} through {stencils}"
}

pub fn text(wall: Wall, plan: Plan, drawer: Drawer) -> Text {
  proved require plan.fits(wall.side)

  var out = "{summary(wall, plan.stencils, plan.settings, drawer)}\n"
  batches = plan.batches()
  add_stencils(edit out, plan.stencils, wall.side, at => {
    heading(at, drawer.name_of(plan.stencils[at]), batches[at])
  })

  add_setting_plan(edit out, plan.settings.map(slot => label(slot)), wall.columns)
  out.add("\n{key}\n")
  out
}

// `flat` has the stencils that the design takes without its layers.
pub fn layered_text(wall: Wall, plan: LayeredPlan, flat: [Outline], drawer: Drawer) -> Text {
  proved require plan.fits(wall.side)

  var out = "{summary(wall, plan.stencils, plan.placings, drawer)}\n"
  out.add("Without layers it takes {stencil_count(flat, drawer)}.\n")
  batches = plan.batches()
  add_stencils(edit out, plan.stencils, wall.side, at => {
    layered_heading(at, drawer.name_of(plan.stencils[at]), batches[at])
  })

  if not plan.kinds.is_empty() { out.add("\n") }
  for kind, count in plan.tile_counts() { out.add("{kind_line(kind, count, plan.kinds[kind])}\n") }
  add_setting_plan(edit out, plan.placings.map(slot => layered_label(slot)), wall.columns)
  out.add("\n{layered_key}\n")
  out
}

fn add_stencils(edit out: Text, stencils: [Outline], side: Int, heading_for: fn(Size) -> Text) {
  proved require every stencil in stencils { stencil.fits(side) }

  out.add("Outlines run from 0,0 at a tile's top left to {side},{side}.\n")
  for at, stencil in stencils {
    out.add("\n{heading_for(at)}\n")
    for trace in exact.traces(stencil, side) {
      out.add("  {trace.from.text()} to {trace.to.text()}\n")
    }
  }
}

fn add_setting_plan(edit out: Text, labels: [Text], columns: Int) {
  out.add("\nSetting plan, facing the wall\n")
  width = labels.map(each => each.size).max() else panic("a wall has at least one tile")
  for row in labels.chunks(columns) {
    for each in row { out.add("  {each.pad_start(width)}") }
    out.add("\n")
  }
}
