// Builds a design step by step, both as text and as the lines that it should draw. It expands from
// the inside out, and shares no code with the program.
import ./model { Drawn, Ends, Have, wanted }

pub type Side = Int where 1 <= it <= 4
pub type Small = Int where 0 <= it <= 6
pub type Shift = Int where -4 <= it <= 6
pub type Count = Int where 1 <= it <= 3
pub type Length = Int where 1 <= it <= 8
pub type Quarters = Int where 0 <= it <= 3
pub type Axis = Int where -3 <= it <= 16  // In half units.

// Each step adds to the drawing so far, or wraps all of it.
pub type Step =
  | line(Small, Small, Small, Small)
  | place(
    size: (Length, Length)?,
    is_one_way: Bool,
    is_flipped: Bool,
    turns: Quarters,
    at: (Shift, Shift),
  )
  | repeat(Count, step: (Shift, Shift)?)
  | grid(Count, rows: Count, step: (Shift, Shift)?)
  | mirror(x: Axis?, y: Axis?)
  | layer(Count)
  | have

// A mirror treats each piece as a whole. A one-way motif is one piece, and if it has a size,
// `frame` is a diagonal of its frame. `layers` has the name of each line's layer.
pub data Piece {
  lines: List<Ends>,
  layers: List<Text> = [""],
  is_one_way: Bool = false,
  frame: Ends? = none,
}

// A statement that's outside any block but layers, with all that's inside it. A layer's first and
// last lines are each one too, with no pieces.
data Statement { text: Text, pieces: List<Piece> }

pub data Motif { name: Text, width: Int, height: Int, pieces: List<Piece> }

pub type Sketch {
  pub readonly side: Int,
  pub readonly haves: List<Have> = [],
  motifs: Text = "",  // The "have" statements go here too, since they can't be in a block.
  statements: List<Statement> = [],
}

pub fn line_statement(ends: Ends) -> Text { "line {ends.0},{ends.1} {ends.2},{ends.3}\n" }

fn mapped_ends(ends: Ends, move: fn(Int, Int) -> (Int, Int)) -> Ends {
  (from, to) = (move(ends.0, ends.1), move(ends.2, ends.3))
  (from.0, from.1, to.0, to.1)
}

fn mapped(piece: Piece, move: fn(Int, Int) -> (Int, Int)) -> Piece {
  lines = piece.lines.map(ends => mapped_ends(ends, move))
  Piece { ..piece, lines, frame: piece.frame.map(ends => mapped_ends(ends, move)) }
}

fn slid(pieces: [Piece], right: Int, down: Int) -> List<Piece> {
  pieces.map(piece => mapped(piece, (x, y) => (x + right, y + down)))
}

fn repeated(pieces: [Piece], count: Int, right: Int, down: Int) -> List<Piece> {
  List.filled_by(count, n => n).flat_map(n => slid(pieces, n * right, n * down))
}

// Turns a frame clockwise, and keeps its top left corner at the origin.
fn turned(pieces: [Piece], turns: Int, width: Int, height: Int) -> List<Piece> {
  if turns == 0 { return copy pieces }
  turned(pieces.map(piece => mapped(piece, (x, y) => (height - y, x))), turns - 1, height, width)
}

fn reflected_in_x(piece: Piece, twice: Int) -> Piece {
  if not piece.is_one_way { return mapped(piece, (x, y) => (twice - x, y)) }
  guides: List<Ends> = if piece.frame is some(frame) { [frame] } else { piece.lines }
  xs = guides.flat_map(ends => [ends.0, ends.2]).sorted()
  mapped(piece, (x, y) => (x + twice - xs[0] - xs[xs.size - 1], y))
}

fn reflected_in_y(piece: Piece, twice: Int) -> Piece {
  mapped(reflected_in_x(mapped(piece, (x, y) => (y, x)), twice), (x, y) => (y, x))
}

fn halves(twice: Int) -> Text {
  "{if twice < 0 { "-" } else { "" }}{twice.abs() / 2}{if twice % 2 == 0 { "" } else { ".5" }}"
}

fn step_words(step: (Shift, Shift)?) -> Text {
  if step is some((right, down)) { " step {right},{down}" } else { "" }
}

pub fn Sketch.new(side: Int) -> Sketch { Sketch { side } }

fn Sketch.body(self) -> Text { @statements.map(statement => statement.text).join("") }

fn Sketch.pieces(self) -> List<Piece> { @statements.flat_map(statement => statement.pieces) }

// Makes the drawing so far into a motif, and leaves the wall empty.
pub fn Sketch.end_motif(edit self, size: (Length, Length)?, is_one_way: Bool) -> Motif {
  name = "m{@motifs.size}"
  (width, height) = if size is some((w, h)) { (Int(w), Int(h)) } else { (@side, @side) }
  size_words = if size is none { "" } else { " size {width} by {height}" }
  @motifs.add("motif {name}{size_words}{if is_one_way { " one-way" } else { "" }}\n{@body()}end\n")

  var pieces = @pieces()
  if is_one_way {
    frame: Ends? = if size is none { none } else { (0, 0, width, height) }
    layers = pieces.flat_map(each => each.layers)
    pieces = [Piece { lines: pieces.flat_map(each => each.lines), layers, is_one_way, frame }]
  }

  @statements.clear()
  Motif { name, width, height, pieces }
}

fn Sketch.wrap(edit self, opening: Str, take pieces: List<Piece>) {
  @statements = [Statement { text: "{opening}\n{@body()}end\n", pieces }]
}

// Leaves out a step that the language refuses, such as a repeat whose copies coincide.
pub fn Sketch.apply(edit self, step: Step) {
  match step {
    :line(x1, y1, x2, y2) => if (x1, y1) != (x2, y2) {
      pieces: List<Piece> = [Piece { lines: [(x1, y1, x2, y2)] }]
      @statements.push(Statement { text: line_statement((x1, y1, x2, y2)), pieces })
    }
    :place(size, is_one_way, is_flipped, turns, (left, top)) => {
      var motif = @end_motif(size, is_one_way), text = "place {motif.name} at {left},{top}"
      if is_flipped and not is_one_way {
        text.add(" flip")
        motif.pieces = motif.pieces.map(piece => reflected_in_x(piece, motif.width))
      }

      pieces = slid(turned(motif.pieces, turns, motif.width, motif.height), left, top)
      @statements.push(Statement { text: "{text} turn {turns * 90}\n", pieces })
    }
    :repeat(count, given) => {
      (right, down) = if given is some((x, y)) { (Int(x), Int(y)) } else { (@side, 0) }
      if count > 1 and (right, down) == (0, 0) { return }
      @wrap("repeat {count}{step_words(given)}", repeated(@pieces(), count, right, down))
    }
    :grid(count, rows, given) => {
      (right, down) = if given is some((x, y)) { (Int(x), Int(y)) } else { (@side, @side) }
      if (count > 1 and right == 0) or (rows > 1 and down == 0) { return }
      pieces = repeated(repeated(@pieces(), count, right, 0), rows, 0, down)
      @wrap("repeat {count} by {rows}{step_words(given)}", pieces)
    }
    :mirror(x, y) => {
      if x is none and y is none { return }
      var opening = "mirror", pieces = @pieces()
      if x is some(twice) {
        opening.add(" x {halves(twice)}")
        pieces = pieces + pieces.map(piece => reflected_in_x(piece, twice))
      }

      if y is some(twice) {
        opening.add(" y {halves(twice)}")
        pieces = pieces + pieces.map(piece => reflected_in_y(piece, twice))
      }

      @wrap(opening, pieces)
    }
    :layer(number) => {
      for edit statement in @statements {
        for edit piece in statement.pieces {
          piece.layers = piece.layers.map(name => if name == "" { "l{number}" } else { name })
        }
      }

      @statements.insert(0, Statement { text: "layer l{number}\n", pieces: [] })
      @statements.push(Statement { text: "end\n", pieces: [] })
    }
    :have => {
      lines = @lines()
      if wanted(lines, 0, 0, @side).is_empty() { return }
      motif = @end_motif(none, false)
      @motifs.add("have {motif.name}\n")
      @haves.push(Have { name: motif.name, lines })
      @statements.push(Statement { text: "place {motif.name}\n", pieces: motif.pieces })
    }
  }
}

// Starts with a line from x,y, so that no block is empty.
pub fn Sketch.draw(edit self, x: Small, y: Small, steps: [Step]) {
  @statements.push(Statement {
    text: line_statement((x, y, 7, 1)),
    pieces: [Piece { lines: [(x, y, 7, 1)] }],
  })

  for step in steps { @apply(step) }
}

// Lays the top of the border and its left corner, on the wall turned each way. Returns false if
// the motif doesn't fill some side exactly, and then the design has a mistake on its last line.
pub fn Sketch.border(
  edit self,
  motif: Motif,
  corner: Motif?,
  inset: Int,
  wall: (Int, Int),
) -> Bool {
  var pieces = List<Piece>(), does_fit = true
  for turns in 0..4 {
    (width, height) = if turns % 2 == 0 { wall } else { (wall.1, wall.0) }
    var top = slid(corner?.pieces else [], inset, inset), x = inset + motif.height
    loop {
      top.append(slid(motif.pieces, x, inset))
      x += motif.width
      if x >= width - inset - motif.height { break }
    }

    if x != width - inset - motif.height { does_fit = false }
    pieces.append(turned(top, turns, width, height))
  }

  corner_words = if corner is some(each) { " corner {each.name}" } else { "" }
  @statements.push(Statement { text: "border {motif.name}{corner_words} inset {inset}\n", pieces })
  does_fit
}

pub fn Sketch.text(self, columns: Int, rows: Int, is_trimmed: Bool) -> Text {
  "tile {@side}\nwall {columns} by {rows}{if is_trimmed { " trim" } else { "" }}\n{@motifs}{@body()}"
}

pub fn Sketch.lines(self) -> List<Drawn> {
  @pieces().flat_map(piece => List.filled_by(piece.lines.size, at => Drawn {
    ends: piece.lines[at],
    is_one_way: piece.is_one_way,
    layer: piece.layers[at],
  }))
}

// Removes each "layer" line and its "end" from a sketch's text.
pub fn without_layers(text: Str) -> Text {
  var kept = List<Str>(), open_blocks = List<Str>()
  for line in text.lines() {
    word = line.cut(' ').0
    if word is "motif" | "repeat" | "mirror" | "layer" { open_blocks.push(word) }
    block = if word == "end" { open_blocks.pop() else panic("no block is open") } else { word }
    if block != "layer" { kept.push(line) }
  }

  kept.join("\n")
}

expect without_layers("layer a\nrepeat 2\nlayer b\nplace layer\nend\nend\nend")
  == "repeat 2\nplace layer\nend"

// The first statement that draws off the wall, by its line number, and the lines that stick out.
pub fn Sketch.first_stray(self, columns: Int, rows: Int) -> (Int, List<Ends>)? {
  var line_number = 3 + @motifs.count("\n")
  for statement in @statements {
    strays = statement.pieces.flat_map(piece => piece.lines).filter(((x1, y1, x2, y2)) => {
      min(x1, x2) < 0
        or min(y1, y2) < 0
        or max(x1, x2) > columns * @side
        or max(y1, y2) > rows * @side
    })

    if not strays.is_empty() { return (line_number, strays) }
    line_number += statement.text.count("\n")
  }

  none
}

// Places the drawing so that it's `left` and `top` units in from those edges. Returns how far it
// then reaches to the right and down.
pub fn Sketch.align(edit self, left: Int, top: Int) -> (Int, Int) {
  motif = @end_motif(none, false)
  lines = motif.pieces.flat_map(piece => piece.lines)
  xs = lines.flat_map(ends => [ends.0, ends.2]).sorted()
  ys = lines.flat_map(ends => [ends.1, ends.3]).sorted()
  (x, y) = (left - xs[0], top - ys[0])
  @statements.push(Statement {
    text: "place {motif.name} at {x},{y}\n",
    pieces: slid(motif.pieces, x, y),
  })

  (xs[xs.size - 1] + x, ys[ys.size - 1] + y)
}
