// A slow, plain model of the painter, which shares no code with the program. It reads the printed
// report and the sheets, lays the stencils down as told, and compares each tile with the design.

// Every crossing is a multiple of 1/scale, as long as no line is more than 12 units wide or high.
const scale = 27_720

pub type Ends = (Int, Int, Int, Int)

// A line of the design, in grid units. The unnamed layer's name is empty.
pub data Drawn { ends: Ends, is_one_way: Bool = false, layer: Text = "" }

// A "have" statement, with the lines that placing its motif would draw.
pub data Have { name: Text, lines: List<Drawn> }

// Breaks a scaled line wherever it crosses a line of the grid. Lines that cover the same stretch
// break into the same crumbs, so a sorted list of crumbs says what a tile looks like.
fn crumbs(ends: Ends) -> List<Ends> {
  (x1, y1, x2, y2) = ends
  var breaks: List<(Int, Int)> = [(x1, y1), (x2, y2)]
  for unit in (min(x1, x2) + 1).ceil_div(scale)..max(x1, x2).ceil_div(scale) {
    breaks.push((unit * scale, y1 + exactly((y2 - y1) * (unit * scale - x1), x2 - x1)))
  }

  for unit in (min(y1, y2) + 1).ceil_div(scale)..max(y1, y2).ceil_div(scale) {
    breaks.push((x1 + exactly((x2 - x1) * (unit * scale - y1), y2 - y1), unit * scale))
  }

  breaks.sort()
  breaks.dedup()
  List.filled_by(breaks.size - 1, i => (breaks[i].0, breaks[i].1, breaks[i + 1].0, breaks[i + 1].1))
}

fn exactly(numerator: Int, denominator: Int) -> Int {
  if numerator % denominator != 0 { panic("the model's scale is too coarse") }
  numerator / denominator
}

fn picture(lines: [Ends]) -> List<Ends> {
  var all = lines.flat_map(ends => crumbs(ends))
  all.sort()
  all.dedup()
  all
}

fn turned(lines: [Ends], turns: Int, side: Int) -> List<Ends> {
  if turns == 0 { return picture(lines) }
  edge = side * scale
  turned(lines.map(((x1, y1, x2, y2)) => (edge - y1, x1, edge - y2, x2)), turns - 1, side)
}

fn flipped(lines: [Ends], side: Int) -> List<Ends> {
  picture(lines.map(((x1, y1, x2, y2)) => (side * scale - x1, y1, side * scale - x2, y2)))
}

// The same for any two pictures that match after turning.
fn least_turning(lines: [Ends], side: Int) -> List<Ends> {
  List.filled_by(4, turns => turned(lines, turns, side)).sorted()[0]
}

// What the design wants on one tile.
pub fn wanted(design: [Drawn], column: Int, row: Int, side: Int) -> List<Ends> {
  (left, top) = (column * side, row * side)
  local = design.map(drawn => {
    (x1, y1, x2, y2) = drawn.ends
    ((x1 - left) * scale, (y1 - top) * scale, (x2 - left) * scale, (y2 - top) * scale)
  })

  picture(local).filter(((x1, y1, x2, y2)) => [x1, y1, x2, y2].all(n => 0 <= n <= side * scale))
}

fn number(text: Str) -> Int { text.to_int() else panic("\"{text}\" isn't a number") }

fn scaled(fraction: Str) -> Int {
  (above, below) = fraction.cut('/')
  exactly(number(above) * scale, number(below else "1"))
}

data Stencil {
  heading: Text,
  lines: List<Ends> = [],
  have: Text? = none,  // The name that the model expects it to have.
  face_up: Int = 0,
  face_down: Int = 0,
}

fn read_stencils(paragraphs: [Str]) -> List<Stencil> {
  paragraphs.filter(paragraph => paragraph.starts_with("Stencil ")).map(paragraph => {
    rows = paragraph.lines()
    Stencil {
      heading: rows[0],
      lines: rows[1..].map(row => {
        numbers = row.trim().replace(" to ", ",").split(',').map(each => scaled(each))
        (numbers[0], numbers[1], numbers[2], numbers[3])
      }),
    }
  })
}

fn read_labels(paragraphs: [Str]) -> List<List<Str>> {
  paragraphs[paragraphs.size - 2].lines()[1..].map(row => row.words().list())
}

fn turns_in(label: Str) -> Int {
  "^>v<".find(label[label.size - 1]) else panic("{label} has no arrow")
}

fn stencil_in(label: Str) -> Int { number(label[..label.size - 1].trim_suffix("f")) - 1 }

// What's painted through a stencil that's laid as a label such as 2f> says.
fn laid(stencils: [Stencil], label: Str, side: Int) -> List<Ends> {
  lines = stencils[stencil_in(label)].lines
  turned(if label.contains("f") { flipped(lines, side) } else { lines }, turns_in(label), side)
}

// Checks every rule about a report, given the lines that its design should expand to.
pub fn check_report(
  report: Str,
  design: [Drawn],
  haves: [Have],
  side: Int,
  columns: Int,
  rows: Int,
) {
  paragraphs = report.split_text("\n\n")
  var stencils = read_stencils(paragraphs)
  labels = read_labels(paragraphs)
  expect labels.size == rows and labels.all(row => row.size == columns)

  flat = design.map(drawn => Drawn { ..drawn, layer: "" })
  tiles =
    List.filled_by(columns * rows, at => coats_on(flat, [""], at % columns, at / columns, side))
  check_numbering(edit stencils, tiles, haves, side)

  // A family is the pictures that match after turning or flipping. It has one hand or two.
  var one_way_hands = Map<List<Ends>, Set<List<Ends>>>()
  var stencil_of_hand = Map<List<Ends>, Int>()
  for row in 0..rows {
    for column in 0..columns {
      tile = wanted(design, column, row, side)
      label = labels[row][column]
      expect (label == ".") == tile.is_empty()
      if tile.is_empty() { continue }

      (at, is_flipped) = (stencil_in(label), label.contains("f"))
      expect laid(stencils, label, side) == tile
      expect best_label(stencils[at..at + 1], tile, true, side)
        == "1{label.trim_prefix("{at + 1}")}"
      edit stencil = stencils[at]
      if is_flipped { stencil.face_down += 1 } else { stencil.face_up += 1 }

      hand = least_turning(tile, side)
      expect stencil_of_hand.get_or_insert(hand, at) == at
      family = [hand, least_turning(flipped(tile, side), side)].sorted()[0]
      edit hands = one_way_hands.get_or_insert(family, Set())
      if not wanted(design.filter(drawn => drawn.is_one_way), column, row, side).is_empty() {
        expect not is_flipped
        hands.add(hand)
      }
    }
  }

  expect stencils.size == one_way_hands.values().sum(hands => max(hands.size, 1))
  check_headings(stencils, "paint", "tile")
  check_summary(report, stencils, haves, tiles.count(coats => not coats.is_empty()), columns, rows)
}

fn check_summary(
  report: Str,
  stencils: [Stencil],
  haves: [Have],
  painted: Int,
  columns: Int,
  rows: Int,
) {
  to_prick = if haves.is_empty() {
    ""
  } else {
    " ({stencils.count(each => each.have is none)} to prick)"
  }

  expect report.starts_with(
    "Wall of {columns} by {rows}: {stencils.size.with_noun("stencil", "stencils")}{to_prick}, {painted.with_noun("tile", "tiles")} to paint, {(columns * rows - painted).with_commas()} left blank\n"
  )
}

fn check_headings(stencils: [Stencil], verb: Str, noun: Str) {
  for at, stencil in stencils {
    (up, down) = (stencil.face_up, stencil.face_down)
    faces = if down == 0 { "" } else { ", {up} face up and {down} face down" }
    have = if stencil.have is some(name) { " (have {name})" } else { "" }
    expect stencil.heading
      == "Stencil {at + 1}{have}: {verb} {(up + down).with_noun(noun, "{noun}s")}{faces}"
  }
}

// What one layer has on a tile. `layer` is its place in the order.
data Coat { layer: Int, lines: List<Ends>, is_one_way: Bool }

fn layers_in(text: Str) -> List<Text> {
  var names: List<Text> = [""]
  for line in text.lines() {
    if line.strip_prefix("layer ") is some(name) { names.push_unique(name) }
  }

  names
}

fn coats_on(design: [Drawn], layers: [Text], column: Int, row: Int, side: Int) -> List<Coat> {
  var coats = List<Coat>()
  for layer, name in layers {
    own = design.filter(drawn => drawn.layer == name)
    lines = wanted(own, column, row, side)
    if lines.is_empty() { continue }
    is_one_way = not wanted(own.filter(drawn => drawn.is_one_way), column, row, side).is_empty()
    if edit coats.first_where(coat => coat.lines == lines) is some(earlier) {
      earlier.is_one_way = earlier.is_one_way or is_one_way
    } else {
      coats.push(Coat { layer, lines, is_one_way })
    }
  }

  coats
}

// The first stencil that paints these lines, face up if any will, and with the smallest turn.
fn best_label(stencils: [Stencil], lines: [Ends], may_flip: Bool, side: Int) -> Text? {
  for face in ["", "f"].first_items(if may_flip { 2 } else { 1 }) {
    for id in 1..=stencils.size {
      for arrow in "^>v<".chars {
        if laid(stencils, "{id}{face}{arrow}", side) == lines { return "{id}{face}{arrow}" }
      }
    }
  }

  none
}

// Checks that each stencil is needed, and is drawn as the first outline that needs it, or as the
// first of mine that gives that outline. Notes which of mine that is.
fn check_numbering(edit stencils: List<Stencil>, tiles: [List<Coat>], haves: [Have], side: Int) {
  mine = haves.map(have => Stencil {
    heading: "",
    lines: wanted(have.lines, 0, 0, side),
    have: have.name,
  })

  var needed = 0
  for coat in tiles.flat_map(coats => coats).sorted_by(coat => (not coat.is_one_way, coat.layer)) {
    if best_label(stencils[..needed], coat.lines, not coat.is_one_way, side) is none {
      own = mine.first_where(
        each => best_label([each], coat.lines, not coat.is_one_way, side) is not none
      )
      expect picture(stencils[needed].lines) == (own?.lines else coat.lines)
      stencils[needed].have = own?.have
      needed += 1
    }
  }

  expect needed == stencils.size
}

fn kind_lines(report: Str) -> List<Str> { report.lines().filter(line => line.starts_with("Kind ")) }

// The labels of the stencils that a kind's line lists.
fn labels_in(kind_line: Str) -> List<Str> {
  (kind_line.cut_text(" through ").1 else panic("{kind_line} has no stencils")).split_text(" + ")
}

fn kind_name(kind: Int) -> Text {
  letters = "ABCDEFGHIJKLMNOPQRSTUVWXYZ".char_list().map(letter => "{letter}")
  (letters + letters.flat_map(first => letters.map(second => "{first}{second}")))[kind]
}

// The first kind, and the smallest turn, that takes all of the kind's outlines to those of a tile.
fn find_kind(kinds: [List<List<Ends>>], coats: [Coat], side: Int) -> (Int, Int)? {
  for kind, outlines in kinds {
    for turns in 0..4 {
      if Set.of(outlines.map(lines => turned(lines, turns, side)))
          == Set.of(coats.map(coat => coat.lines)) {
        return (kind, turns)
      }
    }
  }

  none
}

// Checks every rule about the report for a design with layers, whose text gives their order.
pub fn check_layered_report(
  report: Str,
  text: Str,
  design: [Drawn],
  haves: [Have],
  side: Int,
  columns: Int,
  rows: Int,
) {
  paragraphs = report.split_text("\n\n")
  var stencils = read_stencils(paragraphs)
  (labels, listed) = (read_labels(paragraphs), kind_lines(report))
  expect labels.size == rows and labels.all(row => row.size == columns)

  layers = layers_in(text)
  tiles =
    List.filled_by(columns * rows, at => coats_on(design, layers, at % columns, at / columns, side))
  check_numbering(edit stencils, tiles, haves, side)

  var kinds = List<List<List<Ends>>>(), counts = List.filled(listed.size, 0)
  for at, coats in tiles {
    label = labels[at / columns][at % columns]
    expect (label == ".") == coats.is_empty()
    if coats.is_empty() { continue }

    if find_kind(kinds, coats, side) is none {
      expect labels_in(listed[kinds.size]).join(" ")
        == coats.map(coat => best_label(stencils, coat.lines, true, side) else "none").join(" ")
      kinds.push(coats.map(coat => coat.lines))
    }

    (kind, turns) = find_kind(kinds, coats, side) else panic("a tile is of its own kind")
    expect label == "{kind_name(kind)}{"^>v<"[turns..turns + 1]}"
    counts[kind] += 1

    // Paint the tile as its kind is listed, and set it as planned.
    var painted = List<Ends>()
    for each in labels_in(listed[kind]) {
      lines = turned(laid(stencils, each, side), turns, side)
      painted.extend(lines)
      edit stencil = stencils[stencil_in(each)]
      if each.contains("f") { stencil.face_down += 1 } else { stencil.face_up += 1 }
      expect not (each.contains("f") and coats.any(coat => coat.is_one_way and coat.lines == lines))
    }

    expect picture(painted) == wanted(design, at % columns, at / columns, side)
  }

  expect kinds.size == listed.size
  for kind, line in listed {
    expect line.starts_with(
      "Kind {kind_name(kind)}: paint {counts[kind].with_noun("tile", "tiles")} through "
    )
  }

  check_headings(stencils, "lay", "time")
  check_summary(report, stencils, haves, counts.sum(), columns, rows)
}

// The text from each `opening` up to the next `closing`.
fn all_between(text: Str, opening: Str, closing: Str) -> List<Str> {
  text.split_text(opening)[1..].map(rest => rest.cut_text(closing).0)
}

fn only_between(text: Str, opening: Str, closing: Str) -> Str {
  found = all_between(text, opening, closing)
  if found.size != 1 { panic("expected one {opening} in {text}") }
  found[0]
}

// Checks that a sheet has the stencil's lines and no others, at true size, to the nearest 0.01 mm.
fn check_sheet(sheet: Str, stencil: Stencil, id: Int, side: Int, tile_mm: Int) {
  expect only_between(sheet, "<h2>", "</h2>") == stencil.heading
  expect only_between(sheet, ">top of ", "<") == "{id}"
  is_mine = stencil.heading.contains("(have ")
  expect sheet.contains("You have this one.") == is_mine
  expect sheet.contains("Prick the blue lines.") != is_mine

  // One unit of the drawing is a millimetre, and the tile's whole square is on the paper.
  paper = number(only_between(sheet, `<svg width="`, "mm"))
  view =
    only_between(sheet, "height=\"{paper}mm\" viewBox=\"", `"`).words().map(each => number(each))
  expect view[2..] == [paper, paper]
  expect view[..2].all(start => start < 0 and start + paper > tile_mm)
  expect sheet.contains("<rect width=\"{tile_mm}\" height=\"{tile_mm}\"")
  expect not sheet.contains("transform")

  // A sheet that's too wide for A4 says so, and gives its real width.
  expect sheet.count("A4") == if paper > 190 { 1 } else { 0 }
  expect paper <= 190 or sheet.contains(" {paper} mm wide, so it needs paper larger than A4")

  strokes = only_between(sheet, "<path id=\"s{id}\" d=\"M", `"`).split('M').list()
  expect strokes.size == stencil.lines.size
  for at, stroke in strokes {
    (from, some(to)) = stroke.cut('L') else panic("{stroke} isn't a line")
    drawn = "{from} {to}".words().map(each => hundredths(each))
    (x1, y1, x2, y2) = stencil.lines[at]
    expect drawn.size == 4
    for i, exact in [x1, y1, x2, y2] {
      expect 2 * (drawn[i] * side * scale - exact * tile_mm * 100).abs() <= side * scale
    }
  }
}

fn hundredths(text: Str) -> Int {
  (whole, some(part)) = text.cut('.') else panic("{text} has no point")
  expect part.size == 2
  number("{whole}{part}")
}

// Checks the printable page against the design, and against a report that has passed its check.
pub fn check_sheets(page: Str, report: Str, design: [Drawn], side: Int, tile_mm: Int) {
  paragraphs = report.split_text("\n\n")
  (stencils, labels) = (read_stencils(paragraphs), read_labels(paragraphs))
  listed = kind_lines(report)
  sheets = all_between(page, "<section>", "</section>")
  expect page.contains("<p>{report.lines()[0]}.</p>")
  expect sheets.size == stencils.size
  for at, sheet in sheets { check_sheet(sheet, stencils[at], at + 1, side, tile_mm) }

  wall = only_between(page, `<svg class="wall"`, "</svg>")
  expect only_between(wall, `viewBox="`, `"`)
    == "0 0 {labels[0].size * tile_mm} {labels.size * tile_mm}"
  expect wall.count("<rect ") == labels.size * labels[0].size

  var uses = all_between(wall, "<use ", "/>").reversed()
  for row, labels_in_row in labels {
    for column, label in labels_in_row {
      corner = "x='{column * tile_mm}' y='{row * tile_mm}'"
      expect wall.contains("<rect {corner} width='{tile_mm}' height='{tile_mm}'/>")
      if label == "." { continue }

      shown = only_between(wall, "<text {corner}", "</text>").cut('>').1 else panic("no label")
      expect unescaped(shown) == label

      // A plain plan's label is the tile's one stencil, and a layered plan's is its kind.
      kind = listed.first_where(line => line.starts_with("Kind {label[..label.size - 1]}:"))
      var painted = List<Ends>()
      for each in if kind is some(line) { labels_in(line) } else { [label] } {
        use = uses.pop() else panic("tile {column},{row} isn't drawn")
        painted.extend(drawn_by(use, each, stencils, (column, row), side, tile_mm))
      }

      expect picture(painted) == wanted(design, column, row, side)
    }
  }

  expect uses.is_empty()
  expect wall.count("<text ") == labels.sum(row => row.count(label => label != "."))

  pictures = all_between(page.cut_text("<section>").0, `<p class="kind">`, "</p>")
  expect pictures.size == listed.size
  for at, shown in pictures {
    check_kind_picture(shown, listed[at], stencils, side, tile_mm)
  }
}

fn unescaped(html: Str) -> Text { html.replace("&lt;", "<").replace("&gt;", ">") }

// Lays a stencil as a browser would, and measures from the corner of the tile in this column and
// row. It has to be the stencil and the face that the label gives.
fn drawn_by(
  use: Str,
  label: Str,
  stencils: [Stencil],
  tile: (Int, Int),
  side: Int,
  tile_mm: Int,
) -> List<Ends> {
  id = number(only_between(use, "href='#s", "'"))
  m = only_between(use, "matrix(", ")").words().map(each => number(each))
  expect id - 1 == stencil_in(label)
  expect (m[0] * m[3] < m[1] * m[2]) == label.contains("f")
  right = exactly((m[4] - tile.0 * tile_mm) * side * scale, tile_mm)
  down = exactly((m[5] - tile.1 * tile_mm) * side * scale, tile_mm)
  stencils[id - 1].lines.map(
    ((x1, y1, x2, y2)) => (
      m[0] * x1 + m[2] * y1 + right,
      m[1] * x1 + m[3] * y1 + down,
      m[0] * x2 + m[2] * y2 + right,
      m[1] * x2 + m[3] * y2 + down,
    )
  )
}

// Checks that a kind's picture shows one whole tile, with each stencil laid as its line says.
fn check_kind_picture(shown: Str, kind_line: Str, stencils: [Stencil], side: Int, tile_mm: Int) {
  expect unescaped(shown).ends_with("</svg> {kind_line}")
  expect only_between(shown, `viewBox="`, `"`) == "0 0 {tile_mm} {tile_mm}"
  (uses, labels) = (all_between(shown, "<use ", "/>"), labels_in(kind_line))
  expect uses.size == labels.size
  for at, label in labels {
    expect picture(drawn_by(uses[at], label, stencils, (0, 0), side, tile_mm))
      == laid(stencils, label, side)
  }
}
