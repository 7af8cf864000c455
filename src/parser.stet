// Parses the text of a design. README.md describes the language.
import ./border
import ./design { Design, Drawing }
import ./figure { Figure }
import ./geometry { Bounds, Line, Motion, Point, Pose }
import ./motif { Motif }
import ./names { NameKey }
import ./wall { Layer, Positive, Wall, max_coordinate }
import ./words { Mistake, Words }

const max_tiles = 1_000_000

// Some editors start a file with a byte-order mark.
fn lines_of(text: Str) -> List<Str> { text.trim_prefix("\u{feff}").lines() }

// Turns each line end that an editor shows into LF. CR LF has to go first, since it's just one.
fn with_plain_line_ends(text: Str) -> Text {
  text.replace("\r\n", "\n").replace("\r", "\n").replace("\u{2028}", "\n").replace("\u{2029}", "\n")
}

pub fn parse(text: Str) -> Design {
  plain = with_plain_line_ends(text)
  lines = lines_of(plain)
  var statements = Deque<Words>()
  for at, line in lines {
    statement = Words(line, at + 1)
    if not statement.is_at_end() { statements.push_back(statement) }
  }

  ending = Words("", max(lines.size, 1))
  tile_statement = statements.pop_front() else ending
  wall_statement = statements.pop_front() else ending
  var parser = Parser { design: parse_heading(tile_statement, wall_statement) }
  while statements.pop_front() is some(statement) { parser.parse_statement(statement) }
  parser.finish()
}

fn parse_heading(take first: Words, take second: Words) -> Design {
  claim if succeeds { result.wall.columns * result.wall.rows <= 1_000_000 }

  if not first.eat("tile") {
    fail first.mistake("a design starts with a line such as \"tile 12\"")
  }

  side = first.positive("the units along a tile's side")
  first.finish()

  if not second.eat("wall") {
    fail second.mistake("after \"tile\" comes a line such as \"wall 8 by 6\"")
  }

  columns = second.positive("the tiles across")
  second.skip("by")
  rows = second.positive("the tiles down")
  is_trimmed = second.eat("trim")
  second.finish()
  if columns * rows > max_tiles {
    fail second.mistake("a wall can't have more than {max_tiles.with_commas()} tiles")
  }

  if max(columns, rows) * side > max_coordinate {
    fail second.mistake("the wall is more than {max_coordinate} units long")
  }

  Design { wall: Wall { side, columns, rows }, is_trimmed }
}

// What the statement that opens a block asks for.
type Opening =
  | motif(name: Text, size: Point?, is_one_way: Bool)
  | repeat(List<Repeat>)
  | mirror(List<Motion>)

data Repeat { count: Positive, step: Point }

// A block whose "end" hasn't been read yet.
data Block { line_number: Int, opening: Opening, parts: List<Figure> = [] }

// A layer whose "end" hasn't been read yet. It collects no parts, but passes each on to the block
// around it, or to the wall. So a design has the same drawings, to blame or to skip, as without it.
data OpenLayer {
  line_number: Int,
  layer: Layer,
  blocks_outside: Size,
  parts_before: Int,  // The parser's `part_count` when it was opened.
}

type Parser {
  design: Design,
  motifs: Map<NameKey, Motif> = Map(),
  layers: Map<NameKey, Layer> = Map(),
  blocks: List<Block> = [],
  open_layers: List<OpenLayer> = [],
  part_count: Int = 0,
}

fn Parser.parse_statement(edit self, take statement: Words) {
  if statement.eat("line") {
    @add(parse_line(edit statement), statement.line_number)
  } else if statement.eat("place") {
    @add(@parse_place(edit statement), statement.line_number)
  } else if statement.eat("border") {
    @add(@parse_border(edit statement), statement.line_number)
  } else if statement.eat("motif") {
    @open(@parse_motif(edit statement), statement.line_number)
  } else if statement.eat("repeat") {
    @open(@parse_repeat(edit statement), statement.line_number)
  } else if statement.eat("mirror") {
    @open(parse_mirror(edit statement), statement.line_number)
  } else if statement.eat("layer") {
    @open_layer(statement.name("layer"), statement.line_number)
  } else if statement.eat("have") {
    @parse_have(edit statement)
  } else if statement.eat("end") {
    if @innermost_layer() is some(open) {
      if @part_count == open.parts_before { fail empty_block(open.line_number) }
      _ = @open_layers.pop()
    } else {
      block = @blocks.pop() else fail statement.mistake("this \"end\" has nothing to end")
      @close(block)
    }
  } else {
    fail statement.expected("line, place, border, motif, repeat, mirror, layer, have or end")
  }

  statement.finish()
}

fn Parser.finish(take self) -> Design {
  if (@innermost_layer()?.line_number else @blocks.last()?.line_number) is some(line_number) {
    fail Mistake { line_number, message: "this block has no \"end\"" }
  }

  take @design
}

// Adds a figure to the innermost open block, or else to the wall.
fn Parser.add(edit self, take part: Figure, line_number: Int) {
  if part.problem() is some(message) { fail Mistake { line_number, message } }
  if @open_layers.last() is some(open) { part = part.layered(open.layer) }
  @part_count += 1
  if edit @blocks.last() is some(block) {
    block.parts.push(part)
  } else {
    @design.drawings.push(Drawing { line_number, figure: part })
  }
}

fn Parser.open(edit self, take opening: Opening, line_number: Int) {
  @blocks.push(Block { line_number, opening })
}

fn Parser.open_layer(edit self, name: Str, line_number: Int) {
  next = Layer(@layers.size + 1)
  layer = @layers.get_or_insert(NameKey(name), next)
  @open_layers.push(OpenLayer {
    line_number,
    layer,
    blocks_outside: @blocks.size,
    parts_before: @part_count,
  })

  @design.has_layers = true
}

// The layer that an "end" would close, unless it would close another block.
fn Parser.innermost_layer(self) -> OpenLayer? {
  open = try @open_layers.last()
  if open.blocks_outside == @blocks.size { open } else { none }
}

fn empty_block(line_number: Int) -> Mistake {
  Mistake { line_number, message: "this block draws nothing" }
}

fn Parser.close(edit self, take block: Block) {
  Block { line_number, opening, parts } = take block
  if parts.is_empty() { fail empty_block(line_number) }

  var body = figure.group(parts)
  match opening {
    :motif(name, size, is_one_way) => {
      if is_one_way { body = body.one_way(size) }
      @motifs[NameKey(name)] = Motif { figure: body, size: size else @one_tile(), is_one_way }
    }
    :repeat(repeats) => {
      for each in repeats { body = body.repeated(each.count, each.step) }
      @add(body, line_number)
    }
    :mirror(reflections) => {
      for reflection in reflections { body = body.mirrored(reflection) }
      @add(body, line_number)
    }
  }
}

fn Parser.one_tile(self) -> Point { Point { x: @design.wall.side, y: @design.wall.side } }

fn Parser.is_in_block(self) -> Bool { not @blocks.is_empty() or not @open_layers.is_empty() }

fn Parser.parse_motif(self, edit statement: Words) -> Opening {
  if @is_in_block() {
    fail statement.mistake("a motif can't start inside a block. Is an \"end\" missing?")
  }

  name = statement.name("motif")
  if @motifs.has(NameKey(name)) {
    fail statement.mistake("there's already a motif called \"{name}\"")
  }

  var size: Point? = none
  if statement.eat("size") {
    width = statement.positive("the motif's width")
    statement.skip("by")
    size = Point { x: width, y: statement.positive("the motif's height") }
  }

  is_one_way = statement.eat("one-way")
  if not statement.is_at_end() {
    fail statement.expected("\"size\" and \"one-way\" in that order, and nothing else")
  }

  :motif(name, size, is_one_way)
}

fn Parser.named_motif(self, edit statement: Words) -> Motif {
  name = statement.name("motif")
  @motif_called(name, statement)
}

// A motif can only be used after its "end", so none can contain itself.
fn Parser.motif_called(self, name: Str, statement: Words) -> Motif {
  @motifs.get(NameKey(name))
    else fail statement.mistake("no motif called \"{name}\" ends above this line")
}

fn Parser.parse_have(edit self, edit statement: Words) {
  if @is_in_block() {
    fail statement.mistake("\"have\" can't be inside a block. Is an \"end\" missing?")
  }

  name = statement.name("motif")
  stencil = @motif_called(name, statement).stencil(@design.wall.side)
  if stencil.is_blank() {
    fail statement.mistake("\"{name}\" leaves nothing on the top left tile, so it makes no stencil")
  }

  @design.drawer.add(name, stencil)
}

fn Parser.parse_place(self, edit statement: Words) -> Figure {
  motif = @named_motif(edit statement)
  at = if statement.eat("at") { statement.point() } else { geometry.origin }
  var pose = Pose { is_flipped: statement.eat("flip") }
  if pose.is_flipped and motif.is_one_way {
    fail statement.mistake("this motif is one-way, so it can't be flipped")
  }

  if statement.eat("turn") {
    pose.turns = statement.read("0, 90, 180 or 270", word => ["0", "90", "180", "270"].find(word))
  }

  if not statement.is_at_end() {
    fail statement.expected("\"at\", \"flip\" and \"turn\" in that order, and nothing else")
  }

  motif.placed(pose, at)
}

fn Parser.parse_border(self, edit statement: Words) -> Figure {
  if not @blocks.is_empty() {
    fail statement.mistake("a border goes around the wall, so it can't be inside a block")
  }

  side = @named_motif(edit statement)
  corner = if statement.eat("corner") { @named_motif(edit statement) } else { none }
  inset = if statement.eat("inset") { statement.number("the inset", 0) } else { 0 }
  if not statement.is_at_end() {
    fail statement.expected("\"corner\" and \"inset\" in that order, and nothing else")
  }

  margin = Point { x: inset, y: inset }
  area = Bounds { low: margin, high: @design.wall.size().minus(margin) }
  border.around(area, side, corner) catch misfit { fail statement.mistake(misfit.message) }
}

// A row of copies, or with "by" a grid of them.
fn Parser.parse_repeat(self, edit statement: Words) -> Opening {
  count = statement.positive("the number of copies")
  rows = if statement.eat("by") { statement.positive("the number of rows") } else { none }
  given_step = if statement.eat("step") { statement.point() } else { none }
  side = @design.wall.side
  repeats: List<Repeat> = if rows is some(row_count) {
    step = given_step else @one_tile()
    [
      Repeat { count, step: Point { x: step.x, y: 0 } },
      Repeat { count: row_count, step: Point { x: 0, y: step.y } },
    ]
  } else {
    [Repeat { count, step: given_step else Point { x: side, y: 0 } }]
  }

  if repeats.any(each => each.count > 1 and each.step == geometry.origin) {
    fail statement.mistake("this step puts the copies on top of each other")
  }

  :repeat(repeats)
}

fn parse_mirror(edit statement: Words) -> Opening {
  var reflections = List<Motion>()
  if statement.eat("x") {
    reflections.push(geometry.mirror_x(statement.halves("the mirror's x")))
  }

  if statement.eat("y") {
    reflections.push(geometry.mirror_y(statement.halves("the mirror's y")))
  }

  if reflections.is_empty() { fail statement.expected("\"x\" or \"y\"") }
  :mirror(reflections)
}

fn parse_line(edit statement: Words) -> Figure {
  var lines = List<Figure>(), from = statement.point()
  loop {
    to = statement.point()
    if to == from {
      fail statement.mistake("the line goes from {to.x},{to.y} to the same point")
    }

    lines.push(figure.of_line(Line { from, to }))
    if statement.is_at_end() { return figure.group(lines) }
    from = to
  }
}
