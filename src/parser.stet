// Parses the text of a design. README.md describes the language.
import ./border
import ./design { Design, Drawing }
import ./figure { Figure }
import ./geometry { Bounds, Line, Motion, Point, Pose }
import ./layer { Layer }
import ./motif { Motif }
import ./names { NameKey }
import ./numbers { Positive, max_coordinate }
import ./wall { Wall }
import ./words { Mistake, Words }

const max_tiles = 1_000_000

// Drops the byte-order mark that some editors start a file with, and turns each line end that an
// editor shows into LF. CR LF has to go first, since it's just one.
fn plain_text(text: Str) -> Text {
  text.trim_prefix("\u{feff}")
    .replace("\r\n", "\n")
    .replace("\r", "\n")
    .replace("\u{2028}", "\n")
    .replace("\u{2029}", "\n")
}

pub fn parse(text: Str) -> Design {
  plain = plain_text(text)
  lines = plain.lines()
  ending = Words("", max(lines.size, 1))
  var lines_read = 0
  tile_statement = next_statement(lines, edit lines_read) else ending
  wall_statement = next_statement(lines, edit lines_read) else ending
  var parser = Parser { design: parse_heading(tile_statement, wall_statement) }
  while next_statement(lines, edit lines_read) is some(statement) {
    parser.parse_statement(statement)
  }

  parser.finish()
}

// Skips blank lines and comments.
fn next_statement(lines: [Str], edit lines_read: Int) -> Words? {
  while lines.get(lines_read) is some(line) {
    lines_read += 1
    statement = Words(line, lines_read)
    if not statement.is_at_end() { return statement }
  }

  none
}

fn parse_heading(take first: Words, take second: Words) -> Design {
  claim if succeeds { result.wall.columns * result.wall.rows <= 1_000_000 }

  if not first.eat("tile") {
    fail first.mistake("a design starts with a line such as \"tile 12\"")
  }

  side = first.positive("the units along a tile's side")
  first.finish()

  if not second.eat("wall") {
    fail second.mistake("after \"tile\" comes a line such as \"wall 8 by 6\"")
  }

  columns = second.positive("the tiles across")
  second.skip("by")
  rows = second.positive("the tiles down")
  is_trimmed = second.eat("trim")
  second.finish()
  if columns * rows > max_tiles {
    fail second.mistake("a wall can't have more than {max_tiles.with_commas()} tiles")
  }

  if max(columns, rows) * side > max_coordinate {
    fail second.mistake("the wall is more than {max_coordinate} units long")
  }

  Design { wall: Wall { side, columns, rows }, is_trimmed }
}

// What the statement that opens a block asks for.
type Opening =
  | motif(name: Text, size: Point?, is_one_way: Bool)
  | repeat(List<Repeat>)
  | mirror(List<Motion>)
  | layer(Layer)

data Repeat { count: Positive, step: Point }

// A block whose "end" hasn't been read yet. A layer collects no parts, but passes each on to the
// block around it, or to the wall. So a design has the same drawings, to blame or to skip, as
// without it.
data Block {
  line_number: Int,
  opening: Opening,
  collector: Size?,  // The position of the open block that gets its parts, or none for the wall.
  parts: List<Figure> = [],
  is_empty: Bool = true,
}

type Parser {
  design: Design,
  motifs: Map<NameKey, Motif> = Map(),
  layers: Map<NameKey, Layer> = Map(),
  blocks: List<Block> = [],
}

fn Parser.parse_statement(edit self, take statement: Words) {
  if statement.eat("line") {
    @add(parse_line(edit statement), statement.line_number)
  } else if statement.eat("place") {
    @add(@parse_place(edit statement), statement.line_number)
  } else if statement.eat("border") {
    @add(@parse_border(edit statement), statement.line_number)
  } else if statement.eat("motif") {
    @open(@parse_motif(edit statement), statement.line_number)
  } else if statement.eat("repeat") {
    @open(@parse_repeat(edit statement), statement.line_number)
  } else if statement.eat("mirror") {
    @open(parse_mirror(edit statement), statement.line_number)
  } else if statement.eat("layer") {
    @open(@parse_layer(edit statement), statement.line_number)
  } else if statement.eat("have") {
    @parse_have(edit statement)
  } else if statement.eat("end") {
    block = @blocks.pop() else fail statement.mistake("this \"end\" has nothing to end")
    @close(block)
  } else {
    fail statement.expected("line, place, border, motif, repeat, mirror, layer, have or end")
  }

  statement.finish()
}

fn Parser.finish(take self) -> Design {
  if @blocks.last() is some(block) {
    fail Mistake { line_number: block.line_number, message: "this block has no \"end\"" }
  }

  take @design
}

// The position of the innermost open block that isn't a layer.
fn Parser.collector(self) -> Size? { (try @blocks.last()).collector }

// Adds a figure to that block, or else to the wall.
fn Parser.add(edit self, take part: Figure, line_number: Int) {
  if part.problem() is some(message) { fail Mistake { line_number, message } }
  if edit @blocks.last() is some(block) {
    block.is_empty = false
    if block.opening is :layer(layer) { part = part.layered(layer) }
  }

  match @collector() {
    some(at) => @blocks[at].parts.push(part)
    none => @design.drawings.push(Drawing { line_number, figure: part })
  }
}

fn Parser.open(edit self, take opening: Opening, line_number: Int) {
  collector: Size? = if opening is :layer(_) { @collector() } else { @blocks.size }
  @blocks.push(Block { line_number, opening, collector })
}

fn Parser.close(edit self, take block: Block) {
  Block { line_number, opening, parts, is_empty, .. } = take block
  if is_empty {
    fail Mistake { line_number, message: "this block draws nothing" }
  }

  match opening {
    :motif(name, size, is_one_way) => {
      var body = figure.group(parts)
      if is_one_way { body = body.one_way(size) }
      @motifs[NameKey(name)] = Motif { figure: body, size: size else @one_tile(), is_one_way }
    }
    :repeat(repeats) => {
      var body = figure.group(parts)
      for each in repeats { body = body.repeated(each.count, each.step) }
      @add(body, line_number)
    }
    :mirror(reflections) => {
      var body = figure.group(parts)
      for reflection in reflections { body = body.mirrored(reflection) }
      @add(body, line_number)
    }
    :layer(_) => if edit @blocks.last() is some(outer) { outer.is_empty = false }
  }
}

fn Parser.one_tile(self) -> Point { Point { x: @design.wall.side, y: @design.wall.side } }

fn Parser.is_in_block(self) -> Bool { not @blocks.is_empty() }

fn Parser.parse_layer(edit self, edit statement: Words) -> Opening {
  name = statement.name("layer")
  next = Layer(@layers.size + 1)
  @design.has_layers = true
  :layer(@layers.get_or_insert(NameKey(name), next))
}

fn Parser.parse_motif(self, edit statement: Words) -> Opening {
  if @is_in_block() {
    fail statement.mistake("a motif can't start inside a block. Is an \"end\" missing?")
  }

  name = statement.name("motif")
  if @motifs.has(NameKey(name)) {
    fail statement.mistake("there's already a motif called \"{name}\"")
  }

  var size: Point? = none
  if statement.eat("size") {
    width = statement.positive("the motif's width")
    statement.skip("by")
    size = Point { x: width, y: statement.positive("the motif's height") }
  }

  is_one_way = statement.eat("one-way")
  if not statement.is_at_end() {
    fail statement.expected("\"size\" and \"one-way\" in that order, and nothing else")
  }

  :motif(name, size, is_one_way)
}

fn Parser.named_motif(self, edit statement: Words) -> Motif {
  name = statement.name("motif")
  @motif_called(name, statement)
}

// A motif can only be used after its "end", so none can contain itself.
fn Parser.motif_called(self, name: Str, statement: Words) -> Motif {
  @motifs.get(NameKey(name))
    else fail statement.mistake("no motif called \"{name}\" ends above this line")
}

fn Parser.parse_have(edit self, edit statement: Words) {
  if @is_in_block() {
    fail statement.mistake("\"have\" can't be inside a block. Is an \"end\" missing?")
  }

  name = statement.name("motif")
  stencil = @motif_called(name, statement).stencil(@design.wall.side)
  if stencil.is_blank() {
    fail statement.mistake("\"{name}\" leaves nothing on the top left tile, so it makes no stencil")
  }

  @design.drawer.add(name, stencil)
}

fn Parser.parse_place(self, edit statement: Words) -> Figure {
  motif = @named_motif(edit statement)
  at = if statement.eat("at") { statement.point() } else { geometry.origin }
  var pose = Pose { is_flipped: statement.eat("flip") }
  if pose.is_flipped and motif.is_one_way {
    fail statement.mistake("this motif is one-way, so it can't be flipped")
  }

  if statement.eat("turn") {
    pose.turns = statement.read("0, 90, 180 or 270", word => ["0", "90", "180", "270"].find(word))
  }

  if not statement.is_at_end() {
    fail statement.expected("\"at\", \"flip\" and \"turn\" in that order, and nothing else")
  }

  motif.placed(pose, at)
}

fn Parser.parse_border(self, edit statement: Words) -> Figure {
  if @collector() is not none {
    fail statement.mistake("a border goes around the wall, so it can't be inside a block")
  }

  side = @named_motif(edit statement)
  corner = if statement.eat("corner") { @named_motif(edit statement) } else { none }
  inset = if statement.eat("inset") { statement.number("the inset", 0) } else { 0 }
  if not statement.is_at_end() {
    fail statement.expected("\"corner\" and \"inset\" in that order, and nothing else")
  }

  margin = Point { x: inset, y: inset }
  area = Bounds { low: margin, high: @design.wall.size().minus(margin) }
  border.around(area, side, corner) catch misfit { fail statement.mistake(misfit.message) }
}

// A row of copies, or with "by" a grid of them.
fn Parser.parse_repeat(self, edit statement: Words) -> Opening {
  count = statement.positive("the number of copies")
  rows = if statement.eat("by") { statement.positive("the number of rows") } else { none }
  given_step = if statement.eat("step") { statement.point() } else { none }
  side = @design.wall.side
  repeats: List<Repeat> = if rows is some(row_count) {
    step = given_step else @one_tile()
    [
      Repeat { count, step: Point { x: step.x, y: 0 } },
      Repeat { count: row_count, step: Point { x: 0, y: step.y } },
    ]
  } else {
    [Repeat { count, step: given_step else Point { x: side, y: 0 } }]
  }

  if repeats.any(each => each.count > 1 and each.step == geometry.origin) {
    fail statement.mistake("this step puts the copies on top of each other")
  }

  :repeat(repeats)
}

fn parse_mirror(edit statement: Words) -> Opening {
  var reflections = List<Motion>()
  if statement.eat("x") {
    reflections.push(geometry.mirror_x(statement.halves("the mirror's x")))
  }

  if statement.eat("y") {
    reflections.push(geometry.mirror_y(statement.halves("the mirror's y")))
  }

  if reflections.is_empty() { fail statement.expected("\"x\" or \"y\"") }
  :mirror(reflections)
}

fn parse_line(edit statement: Words) -> Figure {
  var lines = List<Figure>(), from = statement.point()
  loop {
    to = statement.point()
    if to == from {
      fail statement.mistake("the line goes from {to.x},{to.y} to the same point")
    }

    lines.push(figure.of_line(Line { from, to }))
    if statement.is_at_end() { return figure.group(lines) }
    from = to
  }
}
