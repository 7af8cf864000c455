// A slow, plain model of the painter, which shares no code with the program. It reads the printed
// report and the sheets, lays the stencils down as told, and compares each tile with the design.

// Every crossing is a multiple of 1/scale, as long as no line is more than 12 units wide or high.
const scale = 27_720

pub type Ends = (Int, Int, Int, Int)

// A line of the design, in grid units.
pub data Drawn { ends: Ends, is_one_way: Bool = false }

// Breaks a scaled line wherever it crosses a line of the grid. Lines that cover the same stretch
// break into the same crumbs, so a sorted list of crumbs says what a tile looks like.
fn crumbs(ends: Ends) -> List<Ends> {
  (x1, y1, x2, y2) = ends
  var breaks: List<(Int, Int)> = [(x1, y1), (x2, y2)]
  for unit in (min(x1, x2) + 1).ceil_div(scale)..max(x1, x2).ceil_div(scale) {
    breaks.push((unit * scale, y1 + exactly((y2 - y1) * (unit * scale - x1), x2 - x1)))
  }

  for unit in (min(y1, y2) + 1).ceil_div(scale)..max(y1, y2).ceil_div(scale) {
    breaks.push((x1 + exactly((x2 - x1) * (unit * scale - y1), y2 - y1), unit * scale))
  }

  breaks.sort()
  breaks.dedup()
  List.filled_by(breaks.size - 1, i => (breaks[i].0, breaks[i].1, breaks[i + 1].0, breaks[i + 1].1))
}

fn exactly(numerator: Int, denominator: Int) -> Int {
  if numerator % denominator != 0 { panic("the model's scale is too coarse") }
  numerator / denominator
}

fn picture(lines: [Ends]) -> List<Ends> {
  var all = lines.flat_map(ends => crumbs(ends))
  all.sort()
  all.dedup()
  all
}

fn turned(lines: [Ends], turns: Int, side: Int) -> List<Ends> {
  if turns == 0 { return picture(lines) }
  edge = side * scale
  turned(lines.map(((x1, y1, x2, y2)) => (edge - y1, x1, edge - y2, x2)), turns - 1, side)
}

fn flipped(lines: [Ends], side: Int) -> List<Ends> {
  picture(lines.map(((x1, y1, x2, y2)) => (side * scale - x1, y1, side * scale - x2, y2)))
}

// The same for any two pictures that match after turning.
fn least_turning(lines: [Ends], side: Int) -> List<Ends> {
  List.filled_by(4, turns => turned(lines, turns, side)).sorted()[0]
}

// What the design wants on one tile.
fn wanted(design: [Drawn], column: Int, row: Int, side: Int) -> List<Ends> {
  (left, top) = (column * side, row * side)
  local = design.map(drawn => {
    (x1, y1, x2, y2) = drawn.ends
    ((x1 - left) * scale, (y1 - top) * scale, (x2 - left) * scale, (y2 - top) * scale)
  })

  picture(local).filter(((x1, y1, x2, y2)) => [x1, y1, x2, y2].all(n => 0 <= n <= side * scale))
}

fn number(text: Str) -> Int { text.to_int() else panic("\"{text}\" isn't a number") }

fn scaled(fraction: Str) -> Int {
  (above, below) = fraction.cut('/')
  exactly(number(above) * scale, number(below else "1"))
}

data Stencil { heading: Text, lines: List<Ends> = [], face_up: Int = 0, face_down: Int = 0 }

fn read_stencils(paragraphs: [Str]) -> List<Stencil> {
  paragraphs.filter(paragraph => paragraph.starts_with("Stencil ")).map(paragraph => {
    rows = paragraph.lines()
    Stencil {
      heading: rows[0],
      lines: rows[1..].map(row => {
        numbers = row.trim().replace(" to ", ",").split(',').map(each => scaled(each))
        (numbers[0], numbers[1], numbers[2], numbers[3])
      }),
    }
  })
}

fn read_labels(paragraphs: [Str]) -> List<List<Str>> {
  paragraphs[paragraphs.size - 2].lines()[1..].map(row => row.words().list())
}

// Checks every rule about a report, given the lines that its design should expand to.
pub fn check_report(report: Str, design: [Drawn], side: Int, columns: Int, rows: Int) {
  paragraphs = report.split_text("\n\n")
  var stencils = read_stencils(paragraphs)
  labels = read_labels(paragraphs)
  expect labels.size == rows and labels.all(row => row.size == columns)

  // A family is the pictures that match after turning or flipping. It has one hand or two.
  var one_way_hands = Map<List<Ends>, Set<List<Ends>>>()
  var stencil_of_hand = Map<List<Ends>, Int>()
  for row in 0..rows {
    for column in 0..columns {
      tile = wanted(design, column, row, side)
      label = labels[row][column]
      expect (label == ".") == tile.is_empty()
      if tile.is_empty() { continue }

      turns = "^>v<".find(label[label.size - 1]) else panic("{label} has no arrow")
      is_flipped = label.contains("f")
      at = number(label[..label.size - 1].trim_suffix("f")) - 1
      edit stencil = stencils[at]
      painted = if is_flipped { flipped(stencil.lines, side) } else { copy stencil.lines }
      expect turned(painted, turns, side) == tile
      if is_flipped { stencil.face_down += 1 } else { stencil.face_up += 1 }

      hand = least_turning(tile, side)
      expect stencil_of_hand.get_or_insert(hand, at) == at
      family = [hand, least_turning(flipped(tile, side), side)].sorted()[0]
      edit hands = one_way_hands.get_or_insert(family, Set())
      if not wanted(design.filter(drawn => drawn.is_one_way), column, row, side).is_empty() {
        expect not is_flipped
        hands.add(hand)
      }
    }
  }

  expect stencils.size == one_way_hands.values().sum(hands => max(hands.size, 1))
  for at, stencil in stencils {
    (up, down) = (stencil.face_up, stencil.face_down)
    faces = if down == 0 { "" } else { ", {up} face up and {down} face down" }
    expect stencil.heading
      == "Stencil {at + 1}: paint {(up + down).with_noun("tile", "tiles")}{faces}"
  }
}

// The text from each `opening` up to the next `closing`.
fn all_between(text: Str, opening: Str, closing: Str) -> List<Str> {
  text.split_text(opening)[1..].map(rest => rest.cut_text(closing).0)
}

fn only_between(text: Str, opening: Str, closing: Str) -> Str {
  found = all_between(text, opening, closing)
  if found.size != 1 { panic("expected one {opening} in {text}") }
  found[0]
}

// Checks that a sheet has the stencil's lines and no others, at true size, to the nearest 0.01 mm.
fn check_sheet(sheet: Str, stencil: Stencil, id: Int, side: Int, tile_mm: Int) {
  expect only_between(sheet, "<h2>", "</h2>") == stencil.heading
  expect only_between(sheet, ">top of ", "<") == "{id}"

  // One unit of the drawing is a millimetre, and the tile's whole square is on the paper.
  paper = number(only_between(sheet, `<svg width="`, "mm"))
  view =
    only_between(sheet, "height=\"{paper}mm\" viewBox=\"", `"`).words().map(each => number(each))
  expect view[2..] == [paper, paper]
  expect view[..2].all(start => start < 0 and start + paper > tile_mm)
  expect sheet.contains("<rect width=\"{tile_mm}\" height=\"{tile_mm}\"")
  expect not sheet.contains("transform")

  // A sheet that's too wide for A4 says so, and gives its real width.
  expect sheet.count("A4") == if paper > 190 { 1 } else { 0 }
  expect paper <= 190 or sheet.contains(" {paper} mm wide, so it needs paper larger than A4")

  strokes = only_between(sheet, "<path id=\"s{id}\" d=\"M", `"`).split('M').list()
  expect strokes.size == stencil.lines.size
  for at, stroke in strokes {
    (from, some(to)) = stroke.cut('L') else panic("{stroke} isn't a line")
    drawn = "{from} {to}".words().map(each => hundredths(each))
    (x1, y1, x2, y2) = stencil.lines[at]
    expect drawn.size == 4
    for i, exact in [x1, y1, x2, y2] {
      expect 2 * (drawn[i] * side * scale - exact * tile_mm * 100).abs() <= side * scale
    }
  }
}

fn hundredths(text: Str) -> Int {
  (whole, some(part)) = text.cut('.') else panic("{text} has no point")
  expect part.size == 2
  number("{whole}{part}")
}

// Checks the printable page against the design, and against a report that has passed its check.
pub fn check_sheets(page: Str, report: Str, design: [Drawn], side: Int, tile_mm: Int) {
  paragraphs = report.split_text("\n\n")
  (stencils, labels) = (read_stencils(paragraphs), read_labels(paragraphs))
  sheets = all_between(page, "<section>", "</section>")
  expect page.contains("<p>{report.lines()[0]}.</p>")
  expect sheets.size == stencils.size
  for at, sheet in sheets { check_sheet(sheet, stencils[at], at + 1, side, tile_mm) }

  wall = only_between(page, `<svg class="wall"`, "</svg>")
  expect only_between(wall, `viewBox="`, `"`)
    == "0 0 {labels[0].size * tile_mm} {labels.size * tile_mm}"
  expect wall.count("<rect ") == labels.size * labels[0].size

  var uses = all_between(wall, "<use ", "/>").reversed()
  for row, labels_in_row in labels {
    for column, label in labels_in_row {
      corner = "x='{column * tile_mm}' y='{row * tile_mm}'"
      expect wall.contains("<rect {corner} width='{tile_mm}' height='{tile_mm}'/>")
      if label == "." { continue }

      shown = only_between(wall, "<text {corner}", "</text>").cut('>').1 else panic("no label")
      expect shown.replace("&lt;", "<").replace("&gt;", ">") == label

      // Lay the stencil as a browser would, and measure from this tile's corner.
      use = uses.pop() else panic("tile {column},{row} isn't drawn")
      id = number(only_between(use, "href='#s", "'"))
      m = only_between(use, "matrix(", ")").words().map(each => number(each))
      right = exactly((m[4] - column * tile_mm) * side * scale, tile_mm)
      down = exactly((m[5] - row * tile_mm) * side * scale, tile_mm)
      laid = stencils[id - 1].lines.map(
        ((x1, y1, x2, y2)) => (
          m[0] * x1 + m[2] * y1 + right,
          m[1] * x1 + m[3] * y1 + down,
          m[0] * x2 + m[2] * y2 + right,
          m[1] * x2 + m[3] * y2 + down,
        )
      )

      expect picture(laid) == wanted(design, column, row, side)
      expect (m[0] * m[3] < m[1] * m[2]) == label.contains("f")
    }
  }

  expect uses.is_empty()
  expect wall.count("<text ") == wall.count("<use ")
}
