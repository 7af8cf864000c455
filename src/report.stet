// Writes a plan as text.
import ./exact
import ./plan { Batch, Plan, Setting }
import ./wall { Wall }

// Where the stencil's top edge points, after each number of turns.
const arrows: [Str; 4] = ["^", ">", "v", "<"]

pub const key = """
  Each tile shows its stencil's number, then f if it's painted with the stencil face down
  (turned over from left to right), then where the edge that was on top points: ^ > v or <.
  A dot is a blank tile.
  """

pub fn label(slot: Setting?) -> Text {
  setting = slot else return "."
  face = if setting.pose.is_flipped { "f" } else { "" }
  "{setting.stencil + 1}{face}{arrows[setting.pose.turns]}"
}

pub fn summary(wall: Wall, plan: Plan) -> Text {
  blank = plan.settings.count(slot => slot is none)
  painted = (plan.settings.size - blank).with_noun("tile", "tiles")
  stencils = plan.stencils.size.with_noun("stencil", "stencils")
  size = "{wall.columns} by {wall.rows}"
  "Wall of {size}: {stencils}, {painted} to paint, {blank.with_commas()} left blank"
}

pub fn heading(stencil: Size, batch: Batch) -> Text {
  tiles = (batch.face_up + batch.face_down).with_noun("tile", "tiles")
  if batch.face_down == 0 { return "Stencil {stencil + 1}: paint {tiles}" }
  faces = "{batch.face_up.with_commas()} face up and {batch.face_down.with_commas()} face down"
  "Stencil {stencil + 1}: paint {tiles}, {faces}"
}

pub fn text(wall: Wall, plan: Plan) -> Text {
  proved require plan.fits(wall.side)

  var out = "{summary(wall, plan)}\n"
  out.add("Outlines run from 0,0 at a tile's top left to {wall.side},{wall.side}.\n")
  for stencil, batch in plan.batches() {
    out.add("\n{heading(stencil, batch)}\n")
    for trace in exact.traces(plan.stencils[stencil], wall.side) {
      out.add("  {trace.from.text()} to {trace.to.text()}\n")
    }
  }

  out.add("\nSetting plan, facing the wall\n")
  labels = plan.settings.map(slot => label(slot))
  width = labels.map(each => each.size).max() else panic("a wall has at least one tile")
  for row in labels.chunks(wall.columns) {
    for each in row { out.add("  {each.pad_start(width)}") }
    out.add("\n")
  }

  out.add("\n{key}\n")
  out
}
