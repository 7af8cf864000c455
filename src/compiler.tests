// Compares whole reports and sheets with the model.
import ./helpers { LineEnds, with_line_ends }
import ./job { Job }
import ./model { Drawn, Ends, Have, check_layered_report, check_report, check_sheets }
import ./parser
import ./report
import ./sheets
import ./sketch {
  Axis, Count, Length, Motif, Quarters, Shift, Side, Sketch, Small, Step, line_statement,
  without_layers,
}

fn report_for(text: Str) -> Text { report.text(Job.of(parser.parse(text), is_flat: true)) }

fn report_or_mistake(text: Str) -> Text {
  report_for(text) catch mistake { "line {mistake.line_number}: {mistake.message}" }
}

fn check_blame(text: Str, line_number: Int) {
  expect report_or_mistake(text).starts_with("line {line_number}: ")
}

// Checks the design both with its layers and as --flat has it. Returns the report for --flat.
fn check_outputs(
  text: Str,
  lines: [Drawn],
  side: Int,
  columns: Int,
  rows: Int,
  tile_mm: Int = 130,
  haves: [Have] = [],
) -> Text {
  parsed = parser.parse(text)
  flat = Job.of(parsed, is_flat: true)
  printed = report.text(flat)
  check_report(printed, lines, haves, side, columns, rows)
  check_sheets(sheets.page(flat, tile_mm).text(), printed, lines, side, tile_mm)
  if parsed.has_layers {
    expect report_for(without_layers(text)) == printed

    in_layers = Job.of(parsed, is_flat: false)
    listed = report.text(in_layers)
    check_layered_report(listed, text, lines, haves, side, columns, rows)
    flat_count = printed.cut_text(": ").1?.cut_text(", ").0 else panic("no summary")
    expect listed.lines()[1] == "Without layers it takes {flat_count}."
    check_sheets(sheets.page(in_layers, tile_mm).text(), listed, lines, side, tile_mm)
  }

  printed
}

fn check_lines(lines: [Ends], side: Int, across: Int, tile_mm: Int = 130) {
  real_lines = lines.filter(((x1, y1, x2, y2)) => (x1, y1) != (x2, y2))
  statements = real_lines.map(ends => line_statement(ends)).join("")
  text = "tile {side}\nwall {across} by {across} trim\n{statements}"
  _ = check_outputs(text, real_lines.map(ends => Drawn { ends }), side, across, across, tile_mm)
}

test "every single line on a small wall" {
  set_time_limit(120s)
  for code in 0..7.pow(4) {
    check_lines([(code % 7 - 1, code / 7 % 7 - 1, code / 49 % 7 - 1, code / 343 - 1)], 2, 2)
  }
}

type Near = Int where -2 <= it <= 10
type Millimetres = Int where 1 <= it <= 1_000_000_000
type Lines = List<(Near, Near, Near, Near)> where it.size <= 8

test "any lines agree with the model" (lines: Lines, side: Side, tile_mm: Millimetres) {
  check_lines(
    lines.map(((x1, y1, x2, y2)) => (Int(x1), Int(y1), Int(x2), Int(y2))),
    side,
    3,
    tile_mm,
  )
}

// Without "trim", a design gives the same report, unless a line leaves the wall.
fn check_sketch(drawing: Sketch, columns: Int, rows: Int) {
  trimmed = drawing.text(columns, rows, true)
  printed =
    check_outputs(trimmed, drawing.lines(), drawing.side, columns, rows, haves: drawing.haves)

  untrimmed = drawing.text(columns, rows, false)
  (line_number, strays) = drawing.first_stray(columns, rows) else {
    expect report_for(untrimmed) == printed
    return
  }

  refusal = report_or_mistake(untrimmed)
  expect strays.any(((x1, y1, x2, y2)) => {
    refusal.starts_with("line {line_number}: this draws from {x1},{y1} to {x2},{y2}, but")
  })
}

type Steps = List<Step> where it.size <= 7

test "any design agrees with the model" (x: Small, y: Small, steps: Steps, side: Side) {
  set_time_limit(120s)
  var drawing = Sketch(side)
  drawing.draw(x, y, steps)
  check_sketch(drawing, 4, 4)
}

table Slip      | statement: Str {
  unknown_word  | "circle 1,1"
  half_a_line   | "line 1,1"
  no_length     | "line 1,1 1,1"
  unknown_motif | "place nothing"
  no_copies     | "repeat 0"
  no_axis       | "mirror"
  unknown_have  | "have nothing"
  too_far       | "line 0,0 1000000001,0"
}

test "a slip anywhere in a design is blamed on its own line" (steps: Steps, at: u8) {
  var drawing = Sketch(4)
  drawing.draw(2, 3, steps)
  text = drawing.text(4, 4, true)

  // Comments and blank lines count too.
  var lines = text.lines().flat_map(line => [line, "", "# a note"])
  position = at % (lines.size + 1)
  lines.insert(position, each(Slip.all).statement)
  check_blame(lines.join("\n"), position + 1)
}

type FewSteps = List<Step> where it.size <= 3

test "a design gives the same plan, or blames the same line, whatever ends its lines" (
  steps: FewSteps,
  is_trimmed: Bool,
  ends: LineEnds,
  at: u8,
) {
  set_time_limit(120s)
  var drawing = Sketch(4)
  drawing.draw(2, 3, steps)
  lines = drawing.text(4, 4, is_trimmed).lines().flat_map(line => ["# één", "", "{line} # a note"])
  (before, after) = (lines[..at % lines.size].join("\n"), lines[at % lines.size..].join("\n"))

  // The design as it is, with a slip, and cut short. The last line may have no end.
  for text in ["{before}\n{after}", "{before}\ncircle\n{after}", before, "# empty\n"] {
    for last in ["", "\n"] {
      expect report_or_mistake(with_line_ends(text + last, ends)) == report_or_mistake(text + last)
    }
  }
}

type Edge = left | top | right | bottom

test "a design may touch the wall's edges, but not cross one" (steps: FewSteps, edge: Edge?) {
  set_time_limit(120s)
  var drawing = Sketch(1)
  drawing.draw(2, 3, steps)
  over = Edge.all.map(each => if edge == each { 1 } else { 0 })
  (right, bottom) = drawing.align(-over[0], -over[1])
  (columns, rows) = (right - over[2], bottom - over[3])
  expect (drawing.first_stray(columns, rows) is none) == (edge is none)
  check_sketch(drawing, columns, rows)
}

// Where lettering lands depends on the rectangle around it, which every kind of step works out.
test "any one-way motif is moved whole by a mirror" (steps: FewSteps, turns: Quarters) {
  set_time_limit(120s)
  var drawing = Sketch(4)
  drawing.draw(2, 3, steps)
  drawing.apply(:place(none, true, false, turns, (0, 0)))
  drawing.apply(:mirror(9, 4))
  (right, bottom) = drawing.align(0, 0)
  check_sketch(drawing, right.ceil_div(4), bottom.ceil_div(4))
}

// A mirror, or a flip, with a turn after it.
data Reversal { x: Axis?, y: Axis?, is_flipped: Bool, turns: Quarters }

fn Sketch.reverse_by(edit self, reversal: Reversal) {
  @apply(:mirror(reversal.x, reversal.y))
  @apply(:place(none, false, reversal.is_flipped, reversal.turns, (0, 0)))
}

// A reflected word's lines aren't where their mirror image would be. That changes which copies of a
// repeat reach a trimmed wall, and the rectangle of a one-way motif that holds the word.
test "any word keeps its place in its frame, whatever is around it" (
  start: (Small, Small),
  size: (Length, Length),
  turns: Quarters,
  inner: Reversal,
  step: (Shift, Shift),
  outer: Reversal,
) {
  set_time_limit(120s)
  var drawing = Sketch(4)
  drawing.draw(start.0, start.1, [])
  drawing.apply(:place(size, true, false, turns, (0, 0)))
  drawing.reverse_by(inner)
  drawing.apply(:repeat(3, step))
  if each(false, true) { drawing.apply(:place(none, true, false, 0, (0, 0))) }
  drawing.reverse_by(outer)
  (right, bottom) = drawing.align(-3, -3)
  check_sketch(drawing, max(right / 4, 1), max(bottom / 4, 1))
}

type Inside = Int where 1 <= it <= 3

test "mirrors and flips that follow the joints never cost a letter a second stencil" (
  from: (Inside, Inside),
  to: (Inside, Inside),
  turns: (Quarters, Quarters),
  is_flipped: Bool,
) {
  if from == to { return }
  text = report_for("""
    tile 4
    wall 4 by 4
    motif letter size 4 by 4 one-way
      line {from.0},{from.1} {to.0},{to.1}
    end
    motif pair size 8 by 8
      mirror {each("x 4", "y 4")}
        place letter turn {turns.0 * 90}
      end
    end
    mirror x 8 y 8
      place pair{if is_flipped { " flip" } else { "" }} turn {turns.1 * 90}
    end
    """)
  expect text.starts_with("Wall of 4 by 4: 1 stencil, 8 tiles to paint,")
}

// What's in one of a border's motifs.
data Ornament { x: Small, y: Small, steps: FewSteps, is_one_way: Bool }

type Inset = Int where 0 <= it <= 2

test "any border agrees with the model" (
  edging: Ornament,
  corner: Ornament?,
  size: (Count, Count),
  copies: (Count, Count),
  inset: Inset,
  layer: Count?,
  side: Side,
) {
  set_time_limit(120s)
  (length, depth) = size
  var drawing = Sketch(side)
  drawing.draw(edging.x, edging.y, edging.steps)
  motif = drawing.end_motif((length, depth), edging.is_one_way)
  var corner_motif: Motif? = none
  if corner is some(ornament) {
    drawing.draw(ornament.x, ornament.y, ornament.steps)
    corner_motif = drawing.end_motif((depth, depth), ornament.is_one_way)
  }

  // The wall is rounded up to whole tiles, so the border doesn't always fit.
  columns = (copies.0 * length + 2 * (depth + inset)).ceil_div(side)
  rows = (copies.1 * length + 2 * (depth + inset)).ceil_div(side)
  if drawing.border(motif, corner_motif, inset, (columns * side, rows * side)) {
    if layer is some(number) { drawing.apply(:layer(number)) }
    check_sketch(drawing, columns, rows)
  } else {
    text = drawing.text(columns, rows, true)
    check_blame(text, text.count("\n"))
  }
}

test "a border of mirrored lettering agrees with the model, on every small wall" {
  set_time_limit(120s)
  var drawing = Sketch(4)
  drawing.apply(:line(1, 1, 1, 3))
  drawing.apply(:line(1, 3, 2, 3))
  drawing.apply(:place(none, true, false, 0, (0, 0)))
  drawing.apply(:mirror(8, none))
  motif = drawing.end_motif((8, 4), each(false, true))
  drawing.apply(:line(0, 1, 3, 2))
  corner = drawing.end_motif((4, 4), each(false, true))

  (columns, rows) = (each(2..7), each(2..7))
  does_fit = drawing.border(motif, corner, 0, (columns * 4, rows * 4))
  expect does_fit == (columns is 4 | 6 and rows is 4 | 6)
  if does_fit {
    expect drawing.first_stray(columns, rows) is none
    check_sketch(drawing, columns, rows)
  } else {
    text = drawing.text(columns, rows, false)
    check_blame(text, text.count("\n"))
  }
}

test "b and d get a stencil each, and a plain shape that looks like them needs no third" {
  text = report_for("""
    tile 6
    wall 4 by 1
    motif b one-way
      line 2,1 2,5 4,5 4,3 2,3
    end
    motif d one-way
      line 4,1 4,5 2,5 2,3 4,3
    end
    line 4,1 4,5 2,5 2,3 4,3
    place b at 6,0
    place d at 12,0
    place b at 18,0 turn 180
    """)
  expect text.starts_with("Wall of 4 by 1: 2 stencils,")
  expect text.contains("\n  2^  1^  2^  1v\n")
}

const framed_word = "motif LI size 12 by 6 one-way\nline 1,1 1,5 4,5\nline 8,1 8,5\nend\n"

test "a word whose frame is centred on a mirror is painted once" {
  heading = "tile 6\nwall 2 by 1\n{framed_word}"
  expect report_for("{heading}mirror x 6\nplace LI\nend") == report_for("{heading}place LI")
}

test "a word's copy in a mirror uses the word's own stencils" {
  text = report_for("tile 6\nwall 5 by 1\n{framed_word}mirror x 15\nplace LI\nend")
  expect text.starts_with("""
    Wall of 5 by 1: 2 stencils, 4 tiles to paint, 1 left blank
    Outlines run from 0,0 at a tile's top left to 6,6.

    Stencil 1: paint 2 tiles
      1,1 to 1,5
      1,5 to 4,5

    Stencil 2: paint 2 tiles
      2,1 to 2,5

    Setting plan, facing the wall
      1^  2^   .  1^  2^

    """)
}

test "a mirror moves a letter by its frame if it has a size, and otherwise by its lines" {
  text = report_for("""
    tile 6
    wall 2 by 2
    motif L one-way
      line 1,1 1,5 3,5
    end
    motif boxed size 6 by 6 one-way
      place L
    end
    mirror x 6
      place L
      place boxed at 0,6
    end
    """)
  expect text.starts_with("""
    Wall of 2 by 2: 2 stencils, 4 tiles to paint, 0 left blank
    Outlines run from 0,0 at a tile's top left to 6,6.

    Stencil 1: paint 3 tiles
      1,1 to 1,5
      1,5 to 3,5

    Stencil 2: paint 1 tile
      3,1 to 3,5
      3,5 to 5,5

    Setting plan, facing the wall
      1^  2^
      1^  1^

    """)
}

test "a letter's frame turns with it, and its lines may stick out of the frame" {
  text = report_for("""
    tile 6
    wall 2 by 2
    motif J size 3 by 2 one-way
      line 2,0 2,3 1,3
    end
    motif plaque
      place J at 2,1 turn 90
    end
    mirror y 6
      place plaque
      place plaque at 6,0 flip
    end
    """)
  expect text.starts_with("""
    Wall of 2 by 2: 2 stencils, 4 tiles to paint, 0 left blank
    Outlines run from 0,0 at a tile's top left to 6,6.

    Stencil 1: paint 2 tiles
      1,2 to 1,3
      1,3 to 4,3

    Stencil 2: paint 2 tiles
      1,3 to 1,4
      1,4 to 4,4

    Setting plan, facing the wall
      1^  1^
      2^  2^

    """)
}

test "a repeat that's trimmed to the wall may have far more copies than it needs" {
  heading = "tile 24\nwall 10 by 7 trim\n"
  star = "mirror x 24 y 24\nline 24,2 19,13 9,9 13,19 2,24\nend\n"
  expect report_for("{heading}repeat 9999 by 9999 step 48,48\n{star}end")
    == report_for("{heading}repeat 5 by 4 step 48,48\n{star}end")
}

// A row or a grid of ticks with `reach` copies on each side of its middle one, turned and mirrored.
fn field_of_ticks(
  reach: Int,
  step: (Shift, Shift),
  is_grid: Bool,
  is_one_way: Bool,
  turns: Quarters,
) -> Text {
  count = 2 * reach + 1
  """
    tile 4
    wall 3 by 2 trim
    motif tick
      line 0,1 1,3 4,0
    end
    motif field{if is_one_way { " one-way" } else { "" }}
      repeat {count}{if is_grid { " by {count}" } else { "" }} step {step.0},{step.1}
        place tick at {-reach * step.0},{-reach * step.1}
      end
    end
    mirror x 5 y 3.5
      place field turn {turns * 90}
    end
    """
}

// Visiting every copy would run past the time limit.
test "copies that are off a trimmed wall change nothing, and take no time" (
  step: (Shift, Shift),
  is_grid: Bool,
  is_one_way: Bool,
  turns: Quarters,
) {
  if step == (0, 0) or (is_grid and (step.0 == 0 or step.1 == 0)) { return }
  expect report_for(field_of_ticks(100_000_000, step, is_grid, is_one_way, turns))
    == report_for(field_of_ticks(13, step, is_grid, is_one_way, turns))
}

test "copies that are off a trimmed wall take no time, however far a word is from its frame's middle" {
  heading =
    "tile 4\nwall 3 by 2 trim\nmotif I size 400000000 by 400000000 one-way\nline 1,1 2,3\nend\n"
  field = "repeat 200000000 by 200000000\nplace I at -400000000,-400000000\nend\n"
  expect report_for("{heading}mirror x 0 y 0\n{field}end")
    == report_for("{heading}repeat 3 by 2\nplace I\nend")
}

table Far      | value: Int {
  least        | -1_000_000_000
  nearly_least | -999_999_999
  one          | 1
  nearly_most  | 999_999_997
  most         | 1_000_000_000
}

test "the largest coordinates don't overflow" {
  ends = (each(Far.all).value, each(Far.all).value, each(Far.all).value, each(Far.all).value)
  if (ends.0, ends.1) == (ends.2, ends.3) { return }
  heading =
    each("tile 1000000000\nwall 1 by 1", "tile 333333333\nwall 3 by 3", "tile 1\nwall 2 by 2")
  backward = (ends.2, ends.3, ends.0, ends.1)
  expect report_for("{heading} trim\n{line_statement(ends)}")
    == report_for("{heading} trim\n{line_statement(backward)}")
}

test "the longest step is clipped exactly" {
  text = report_for(
    "tile 500000000\nwall 1 by 1 trim\nline -1000000000,-999999999 1000000000,1000000000"
  )
  expect text.contains("\n  0,1/2 to 999999999000000000/1999999999,500000000\n")
}

test "a line that leaves the wall is blamed on the outermost statement that isn't a layer" {
  heading = "tile 4\nwall 2 by 1\nlayer rail\nline 0,2 8,2\n"
  posts = "layer posts\nline 1,1 1,3\nend\n"
  check_blame("{heading}repeat 3\n{posts}end\nend", 5)
  check_blame("{heading}layer posts\nline 1,1 1,5\nend\nend", 6)
}

// One of a few shapes, in some pose on a tile, in a layer or in none.
data Dab { shape: Count, turns: Quarters, is_flipped: Bool, is_one_way: Bool, layer: Count? }

type Dabs = List<Dab> where 1 <= it.size <= 3

// A tile that's dabbed like one of the patterns, then turned, with its layers shuffled.
data Variation {
  pattern: Count,
  turns: Quarters,
  is_flipped: Bool,
  shuffle: Count,
  swaps_lettering: Bool,
}

type Variations = List<Variation> where it.size <= 6

// The shapes have two hands, one hand, and the symmetry of a half turn.
const shapes: [Ends; 3] = [(0, 1, 2, 1), (1, 1, 3, 1), (1, 0, 3, 4)]

fn posed_ends(ends: Ends, turns: Int, is_flipped: Bool) -> Ends {
  (x1, y1, x2, y2) = ends
  if is_flipped { return posed_ends((4 - x1, y1, 4 - x2, y2), turns, false) }
  if turns == 0 { ends } else { posed_ends((4 - y1, x1, 4 - y2, x2), turns - 1, false) }
}

// A stencil in the drawer: all of a pattern or just one of its dabs, in some pose.
data Keepsake { pattern: Count, dab: Count?, turns: Quarters, is_flipped: Bool }

type Keepsakes = List<Keepsake> where it.size <= 6

fn Dab.ends(self, turns: Int, is_flipped: Bool) -> Ends {
  posed_ends(posed_ends(shapes[@shape - 1], @turns, @is_flipped), turns, is_flipped)
}

// Sketches seldom give two tiles the same outlines in other layers, or with other lettering.
test "tiles that are nearly alike get the kinds and stencils of the model" (
  patterns: [Dabs; 3],
  variations: Variations,
) {
  set_time_limit(120s)
  check_dabs(patterns, variations, [])
}

// Nor do they often have several stencils that would do, or the mirror image of some lettering.
test "a drawer of stencils that are nearly alike is used as the model uses it" (
  patterns: [Dabs; 3],
  variations: Variations,
  keepsakes: Keepsakes,
) {
  set_time_limit(120s)
  check_dabs(patterns, variations, keepsakes)
}

fn check_dabs(patterns: [Dabs; 3], variations: [Variation], keepsakes: [Keepsake]) {
  var text = "tile 4\nwall 6 by 1\nmotif unused\nlayer l2\nline 0,0 1,1\nend\nend\n"
  var lines = List<Drawn>()
  for column, variation in variations {
    for dab in patterns[variation.pattern - 1] {
      (x1, y1, x2, y2) = dab.ends(variation.turns, variation.is_flipped)
      drawn = Drawn {
        ends: (x1 + 4 * column, y1, x2 + 4 * column, y2),
        is_one_way: dab.is_one_way != variation.swaps_lettering,
        layer: if dab.layer is some(number) { "l{(number + variation.shuffle) % 3}" } else { "" },
      }

      name = "m{lines.size}"
      text.add(
        "motif {name}{if drawn.is_one_way { " one-way" } else { "" }}\n{line_statement(drawn.ends)}end\n"
      )
      text.add(
        if drawn.layer == "" {
          "place {name}\n"
        } else {
          "layer {drawn.layer}\nplace {name}\nend\n"
        }
      )
      lines.push(drawn)
    }
  }

  var haves = List<Have>()
  for at, keepsake in keepsakes {
    pattern = patterns[keepsake.pattern - 1]
    dabs: List<Dab> = if keepsake.dab is some(number) {
      [pattern[number % pattern.size]]
    } else {
      pattern
    }

    kept = dabs.map(dab => Drawn { ends: dab.ends(keepsake.turns, keepsake.is_flipped) })
    text.add(
      "motif k{at}\n{kept.map(drawn => line_statement(drawn.ends)).join("")}end\nhave k{at}\n"
    )
    haves.push(Have { name: "k{at}", lines: kept })
  }

  _ = check_outputs(text, lines, 4, 6, 1, haves: haves)
}

test "any two designs in layers agree with the model" (
  first: FewSteps,
  second: FewSteps,
  layers: (Count, Count),
  side: Side,
) {
  set_time_limit(120s)
  var drawing = Sketch(side)
  drawing.draw(2, 3, first)
  drawing.apply(:layer(layers.0))
  drawing.draw(0, 5, second)
  drawing.apply(:layer(layers.1))
  drawing.draw(1, 1, [])
  check_sketch(drawing, 4, 4)
}
