// Draws a plan as a page to print: the wall, and then each stencil at its true size.
// All lengths in the drawings are millimetres.
import markup
import ./exact { Spot }
import ./geometry { Point, Pose }
import ./outline { Outline }
import ./plan { Plan }
import ./report
import ./wall { Positive, Wall }

// The paper around a stencil, which holds its number and marks its top.
const margin = 12

// The widest sheet that fits on A4, inside a printer's margins.
const max_a4_width = 190

const style: Html = """
  <style>
    body \{ font-family: sans-serif; \}
    section \{ break-before: page; break-inside: avoid; \}
    .wall \{ width: 100%; max-height: 80vh; \}
  </style>
  """

fn sheet_width(tile_mm: Int) -> Int { tile_mm + 2 * margin }

// A printer would shrink a sheet that's too wide, and the stencil would be useless.
pub fn paper_warning(tile_mm: Positive) -> Text? {
  claim (result is not none) == (tile_mm >= 167)

  width = sheet_width(tile_mm)
  if width <= max_a4_width { return none }
  "each sheet is {width} mm wide, so it needs paper larger than A4"
}

pub fn page(wall: Wall, plan: Plan, tile_mm: Positive) -> Html {
  proved require plan.fits(wall.side)

  var stencils = List<Html>()
  for at, batch in plan.batches() {
    path = path_of(plan.stencils[at], wall.side, tile_mm)
    stencils.push(stencil_sheet(at, report.heading(at, batch), path, tile_mm))
  }

  """
    <!DOCTYPE html>
    <html lang="en"><head><meta charset="utf-8"/><title>Stencils</title>{style}</head><body>
    <h1>Setting plan</h1>
    <p>{report.summary(wall, plan.stencils.size, plan.settings)}.</p>
    {wall_picture(wall, plan, tile_mm)}
    <p>{report.key}</p>
    {stencils}</body></html>

    """
}

fn path_of(outline: Outline, side: Int, tile_mm: Int) -> Text {
  proved require outline.fits(side)

  scale = F64(tile_mm) / F64(side)
  exact.traces(outline, side)
    .map(trace => "M{position(trace.from, scale)}L{position(trace.to, scale)}")
    .join("")
}

fn position(spot: Spot, scale: F64) -> Text {
  "{(spot.x.to_float() * scale).to_fixed(2)} {(spot.y.to_float() * scale).to_fixed(2)}"
}

// The wall's picture reuses the path by its id, so it shows what these stencils really paint.
fn stencil_sheet(stencil: Size, heading: Str, path: Str, tile_mm: Positive) -> Html {
  paper = sheet_width(tile_mm)
  warning: Html = if paper_warning(tile_mm) is some(text) {
    " <strong>Warning: {text}.</strong>"
  } else {
    ""
  }

  """
    <section><h2>{heading}</h2>
    <p>Print at 100%, so that the square is {tile_mm} mm wide. Prick the blue lines.{warning}</p>
    <svg width="{paper}mm" height="{paper}mm" viewBox="{-margin} {-margin} {paper} {paper}">
    <text x="{tile_mm / 2}" y="-4" font-size="5" text-anchor="middle">top of {stencil + 1}</text>
    <rect width="{tile_mm}" height="{tile_mm}" fill="none" stroke="#bbb" stroke-width="0.2"/>
    <g stroke="#1d3f8f" stroke-width="0.4" stroke-linecap="round"><path id="s{stencil + 1}" d="{path}"/></g>
    </svg></section>

    """
}

fn wall_picture(wall: Wall, plan: Plan, tile_mm: Int) -> Html {
  var grounds = List<Html>(), outlines = List<Html>(), labels = List<Html>()
  for at, slot in plan.settings {
    (x, y) = (at % wall.columns * tile_mm, at / wall.columns * tile_mm)
    grounds.push("<rect x='{x}' y='{y}' width='{tile_mm}' height='{tile_mm}'/>\n")
    setting = slot else continue
    transform = matrix(setting.pose, Point { x, y }, tile_mm)
    outlines.push("<use href='#s{setting.stencil + 1}' transform='{transform}'/>\n")
    labels.push("<text x='{x}' y='{y}' dx='0.2em' dy='1em'>{report.label(slot)}</text>\n")
  }

  size = F64(tile_mm)
  """
    <svg class="wall" viewBox="0 0 {wall.columns * tile_mm} {wall.rows * tile_mm}">
    <g fill="#fbfaf4" stroke="#bbb" stroke-width="{size / 100.0}">{grounds}</g>
    <g stroke="#1d3f8f" stroke-width="{size / 50.0}" stroke-linecap="round">{outlines}</g>
    <g fill="#b3401e" stroke="#fbfaf4" stroke-width="{size / 25.0}" paint-order="stroke" font-size="{size / 5.0}">{labels}</g>
    </svg>
    """
}

// The SVG transform that poses a tile and puts it at `corner`.
fn matrix(pose: Pose, corner: Point, tile_mm: Int) -> Text {
  shift = geometry.pose_frame(Point { x: tile_mm, y: tile_mm }, pose, corner).shift
  (right, down) = (pose.apply(Point { x: 1, y: 0 }), pose.apply(Point { x: 0, y: 1 }))
  "matrix({right.x} {right.y} {down.x} {down.y} {shift.x} {shift.y})"
}
