// Draws a job as a page to print: the wall, any kinds of tile, and each stencil at its true size.
// All lengths in the drawings are millimetres.
import markup
import ./exact { Spot }
import ./geometry { Motion, Point, Pose, Turns }
import ./job { Job }
import ./numbers { Positive }
import ./outline { Outline }
import ./plan { Setting }
import ./report

// The paper around a stencil, which holds its number and marks its top.
const margin = 12

// The widest sheet that fits on A4, inside a printer's margins.
const max_a4_width = 190

// The width of a kind's picture.
const kind_mm = 25

// Sheets have always begun like this, and it's how they're told from the painter's own files. If it
// changes, `is_sheets` has to go on accepting this one.
const opening: Html = """
  <!DOCTYPE html>
  <html lang="en"><head><meta charset="utf-8"/><title>Stencils</title><style>
    body \{ font-family: sans-serif; \}
    section \{ break-before: page; break-inside: avoid; \}
    .wall \{ width: 100%; max-height: 80vh; \}
  </style></head><body>
  <h1>Setting plan</h1>

  """

// This much of a file is enough for `is_sheets`.
pub const opening_size: Size = opening.text().size

pub fn is_sheets(contents: [u8]) -> Bool { contents.starts_with(opening.text()) }

fn sheet_width(tile_mm: Int) -> Int { tile_mm + 2 * margin }

// A printer would shrink a sheet that's too wide, and the stencil would be useless.
pub fn paper_warning(tile_mm: Positive) -> Text? {
  claim (result is not none) == (tile_mm >= 167)

  width = sheet_width(tile_mm)
  if width <= max_a4_width { return none }
  "each sheet is {width} mm wide, so it needs paper larger than A4"
}

pub fn page(job: Job, tile_mm: Positive) -> Html {
  stencils = stencil_sheets(job, tile_mm)
  picture = wall_picture(job, tile_mm)
  var kinds = List<Html>()
  job.each_kind((kind, tile_count, settings) => {
    kinds.push(kind_picture(report.kind_line(kind, tile_count, settings), settings, tile_mm))
  })

  """
    {opening}<p>{report.summary(job)}.</p>
    {picture}
    <p>{report.key(job)}</p>
    {kinds}{stencils}</body></html>

    """
}

fn stencil_sheets(job: Job, tile_mm: Positive) -> List<Html> {
  batches = job.batches()
  var sheets = List<Html>()
  for at, stencil in job.stencils() {
    name = job.drawer.name_of(stencil)
    task = if name is none { "Prick the blue lines." } else { "You have this one." }
    path = path_of(stencil, job.wall.side, tile_mm)
    sheets.push(stencil_sheet(at, report.heading(job, at, name, batches[at]), task, path, tile_mm))
  }

  sheets
}

fn path_of(outline: Outline, side: Int, tile_mm: Int) -> Text {
  proved require outline.fits(side)

  scale = F64(tile_mm) / F64(side)
  exact.traces(outline, side)
    .map(trace => "M{position(trace.from, scale)}L{position(trace.to, scale)}")
    .join("")
}

fn position(spot: Spot, scale: F64) -> Text {
  "{(spot.x.to_float() * scale).to_fixed(2)} {(spot.y.to_float() * scale).to_fixed(2)}"
}

// The wall's picture reuses the path by its id, so it shows what these stencils really paint.
fn stencil_sheet(stencil: Size, heading: Str, task: Str, path: Str, tile_mm: Positive) -> Html {
  paper = sheet_width(tile_mm)
  warning: Html = if paper_warning(tile_mm) is some(text) {
    " <strong>Warning: {text}.</strong>"
  } else {
    ""
  }

  """
    <section><h2>{heading}</h2>
    <p>Print at 100%, so that the square is {tile_mm} mm wide. {task}{warning}</p>
    <svg width="{paper}mm" height="{paper}mm" viewBox="{-margin} {-margin} {paper} {paper}">
    <text x="{tile_mm / 2}" y="-4" font-size="5" text-anchor="middle">top of {stencil + 1}</text>
    <rect width="{tile_mm}" height="{tile_mm}" fill="none" stroke="#bbb" stroke-width="0.2"/>
    <g stroke="#1d3f8f" stroke-width="0.4" stroke-linecap="round"><path id="s{stencil + 1}" d="{path}"/></g>
    </svg></section>

    """
}

fn wall_picture(job: Job, tile_mm: Int) -> Html {
  wall = job.wall
  var grounds = List<Html>(), outlines = List<Html>(), labels = List<Html>()
  for at in 0..wall.columns * wall.rows {
    (x, y) = (at % wall.columns * tile_mm, at / wall.columns * tile_mm)
    grounds.push("<rect x='{x}' y='{y}' width='{tile_mm}' height='{tile_mm}'/>\n")
    outlines.push(painted_tile(job, at, Point { x, y }, tile_mm) else continue)
    labels.push("<text x='{x}' y='{y}' dx='0.2em' dy='1em'>{report.label(job, at)}</text>\n")
  }

  size = F64(tile_mm)
  """
    <svg class="wall" viewBox="0 0 {wall.columns * tile_mm} {wall.rows * tile_mm}">
    <g fill="#fbfaf4" stroke="#bbb" stroke-width="{size / 100.0}">{grounds}</g>
    <g stroke="#1d3f8f" stroke-width="{size / 50.0}" stroke-linecap="round">{outlines}</g>
    <g fill="#b3401e" stroke="#fbfaf4" stroke-width="{size / 25.0}" paint-order="stroke" font-size="{size / 5.0}">{labels}</g>
    </svg>
    """
}

// The outlines of the tile at this position, put at `corner`. A blank tile has none.
fn painted_tile(job: Job, at: Int, corner: Point, tile_mm: Int) -> Html? {
  match job.method {
    :flat(plan) => laid_stencil(try plan.settings[at], corner, tile_mm)
    :layered(plan, _) => {
      placing = try plan.placings[at]
      finished_tile(plan.kinds[placing.kind], placing.turns, corner, tile_mm)
    }
  }
}

fn kind_picture(caption: Str, settings: [Setting], tile_mm: Int) -> Html {
  size = F64(tile_mm)
  """
    <p class="kind"><svg width="{kind_mm}mm" height="{kind_mm}mm" viewBox="0 0 {tile_mm} {tile_mm}" style="vertical-align: middle">
    <rect width="{tile_mm}" height="{tile_mm}" fill="#fbfaf4" stroke="#bbb" stroke-width="{size / 50.0}"/>
    <g stroke="#1d3f8f" stroke-width="{size / 50.0}" stroke-linecap="round">{finished_tile(settings, 0, geometry.origin, tile_mm)}</g>
    </svg> {caption}</p>

    """
}

// A tile that's painted through all of these stencils, and then turned and put at `corner`.
fn finished_tile(settings: [Setting], turns: Turns, corner: Point, tile_mm: Int) -> Html {
  turning = Motion { pose: Pose { turns } }
  coats = settings.map(setting => {
    pose = turning.after(Motion { pose: setting.pose }).pose
    laid_stencil(Setting { ..setting, pose }, corner, tile_mm)
  })

  "{coats}"
}

fn laid_stencil(setting: Setting, corner: Point, tile_mm: Int) -> Html {
  "<use href='#s{setting.stencil + 1}' transform='{matrix(setting.pose, corner, tile_mm)}'/>\n"
}

// The SVG transform that poses a tile and puts it at `corner`.
fn matrix(pose: Pose, corner: Point, tile_mm: Int) -> Text {
  shift = geometry.pose_frame(Point { x: tile_mm, y: tile_mm }, pose, corner).shift
  (right, down) = (pose.apply(Point { x: 1, y: 0 }), pose.apply(Point { x: 0, y: 1 }))
  "matrix({right.x} {right.y} {down.x} {down.y} {shift.x} {shift.y})"
}
