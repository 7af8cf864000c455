import ./helpers { line }
import ./outline { Outline }
import ./picture { Mark }

data Notebook { lines: List<(Line, Bool, Layer)> = [] }

Notebook is figure.Canvas {
  spec fn has(self, mark: Mark) -> Bool {
    any each in @lines {
      mark == Mark { line: each.0.span(), is_one_way: each.1, layer: each.2 }
    }
  }

  fn draw(edit self, each: Line, is_one_way: Bool, layer: Layer) {
    @lines.push((each, is_one_way, layer))
  }
}

// The lines that these statements draw, on a wall of 4 by 3 tiles that are 10 units square.
fn notebook_for(statements: Str) -> Notebook {
  var notebook = Notebook {}
  design = parse("tile 10\nwall 4 by 3\n{statements}")
  for drawing in design.drawings {
    drawing.figure.expand(edit notebook, figure.Limit { wall: design.wall, is_trimmed: true })
  }

  notebook
}

fn drawn(statements: Str) -> List<Line> { notebook_for(statements).lines.map(each => each.0) }

fn layers_drawn(statements: Str) -> List<Layer> {
  notebook_for(statements).lines.map(each => each.2)
}

fn mistake_in(text: Str) -> Text {
  _ = parse(text) catch e { return "{e.line_number}: {e.message}" }
  "none"
}

// The first of the statements is on line 3.
fn mistake_among(statements: Str) -> Text { mistake_in("tile 10\nwall 4 by 3\n{statements}") }

test "the heading gives the tile and the wall" {
  design = parse("# Kitchen\r\n\r\ntile 12\r\n\twall 8 by 6 trim # north\r\n")
  expect design.wall == Wall { side: 12, columns: 8, rows: 6 }
  expect design.is_trimmed
}

test "mistakes in the heading" {
  expect mistake_in("") == `1: a design starts with a line such as "tile 12"`
  expect mistake_in("tile 12\nline 0,0 1,1") == `2: after "tile" comes a line such as "wall 8 by 6"`
  expect mistake_in("tile 0").starts_with("1: expected the units along a tile's side")
  expect mistake_in("tile 12\nwall 8 x 6") == `2: expected "by", but found "x"`
  expect mistake_in("tile 12 12") == `1: expected the end of the line, but found "12"`
  expect mistake_in("tile 1001\nwall 1 by 1000000")
    == "2: the wall is more than 1000000000 units long"
}

test "a wall may have a million tiles, and no more" {
  trim = each("", " trim")
  for size in ["1000 by 1000", "1 by 1000000", "1000000 by 1"] {
    expect mistake_in("tile 1000\nwall {size}{trim}") == "none"
  }

  for size in ["101 by 9901", "1 by 1000001", "100000 by 100000", "1000000000 by 1000000000"] {
    expect mistake_in("tile 1000\nwall {size}{trim}")
      == "2: a wall can't have more than 1,000,000 tiles"
  }
}

test "a line joins its points in order" {
  expect drawn("line 0,0 5, -3 2 ,7") == [line(0, 0, 5, -3), line(5, -3, 2, 7)]
}

test "mistakes in a line" {
  expect mistake_among("line 1,1").ends_with("but found the end of the line")
  expect mistake_among("\nline 1,1 2,2 2,2") == "4: the line goes from 2,2 to the same point"
  expect mistake_among("line 1,1 2.5,2").ends_with(`but found "2.5"`)
  expect mistake_among("line 1,1 2,1000000001").ends_with(`but found "1000000001"`)
  expect mistake_among("line 1 1 2 2") == `3: expected ",", but found "1"`
  expect mistake_among("circle 1,1").ends_with(`but found "circle"`)
}

const tick = "motif tick\nline 1,2 3,2\nend\n"

test "a motif is only drawn where it's placed" {
  expect drawn(tick) == []
  expect drawn("{tick}place tick\nplace tick at 10,5") == [line(1, 2, 3, 2), line(11, 7, 13, 7)]
}

test "a motif is flipped and turned inside its frame, which is one tile unless it has a size" {
  expect drawn("{tick}place tick at 10,0 turn 90") == [line(18, 1, 18, 3)]
  expect drawn("{tick}place tick flip") == [line(9, 2, 7, 2)]
  expect drawn("{tick}place tick flip turn 90") == [line(8, 9, 8, 7)]
  expect drawn("motif long size 20 by 4\nline 1,1 3,1\nend\nplace long at 5,5 turn 270")
    == [line(6, 24, 6, 22)]
}

test "a motif can place another" {
  expect drawn("{tick}motif één\nplace tick turn 90\nend\nplace één at 10,0 flip")
    == [line(12, 1, 12, 3)]
}

test "mistakes in motifs" {
  expect mistake_among("motif a\nplace a\nend") == `4: no motif called "a" ends above this line`
  expect mistake_among("{tick}{tick}") == `6: there's already a motif called "tick"`
  expect mistake_among("motif a\nline 0,0 1,1") == `3: this block has no "end"`
  expect mistake_among("motif a\nend") == "3: this block draws nothing"
  expect mistake_among("end") == `3: this "end" has nothing to end`
  expect mistake_among("motif a\nmotif b").starts_with("4: a motif can't start inside a block")
  expect mistake_among("motif 3") == `3: expected a motif's name, but found "3"`
  expect mistake_among("{tick}place tick turn 45")
    == `6: expected 0, 90, 180 or 270, but found "45"`
  expect mistake_among("{tick}place tick turn 90 flip").starts_with(`6: expected "at", "flip" and`)
  expect mistake_among("{tick}place tick at 999999998,0")
    == "6: this reaches more than 1000000000 units from 0,0"
}

fn chain_of_motifs(length: Int) -> Text {
  var text = "motif m0\nline 1,2 3,2\nend\n"
  for at in 0..length { text.add("motif m{at + 1}\nplace m{at}\nend\n") }
  "{text}place m{length}"
}

test "deep nesting works, and is refused before it could overflow the stack" {
  expect drawn(chain_of_motifs(1498)) == [line(1, 2, 3, 2)]
  expect mistake_among(chain_of_motifs(1499)).ends_with("nested too deeply here")
}

test "a repeat makes a row or a grid, a tile apart unless it has a step" {
  expect drawn("repeat 2\nline 1,2 3,2\nend") == [line(1, 2, 3, 2), line(11, 2, 13, 2)]
  expect drawn("repeat 3 step -1,4\nline 5,0 6,0\nend")
    == [line(5, 0, 6, 0), line(4, 4, 5, 4), line(3, 8, 4, 8)]
  expect drawn("repeat 1 by 2\nline 1,2 3,2\nend") == [line(1, 2, 3, 2), line(1, 12, 3, 12)]
  expect drawn("repeat 2 by 2 step 5,7\nline 0,0 1,0\nend")
    == [line(0, 0, 1, 0), line(5, 0, 6, 0), line(0, 7, 1, 7), line(5, 7, 6, 7)]
}

test "a mirror keeps what's in it, and adds its reflection" {
  expect drawn("mirror x 10\nline 1,2 3,4\nend") == [line(1, 2, 3, 4), line(19, 2, 17, 4)]
  expect drawn("mirror y 4.5\nline 1,2 3,4\nend") == [line(1, 2, 3, 4), line(1, 7, 3, 5)]
  expect drawn("mirror x -0.5\nline 1,2 3,4\nend") == [line(1, 2, 3, 4), line(-2, 2, -4, 4)]
  expect drawn("mirror x 5 y 10\nline 1,2 3,4\nend")
    == [line(1, 2, 3, 4), line(9, 2, 7, 4), line(1, 18, 3, 16), line(9, 18, 7, 16)]
}

test "a repeat or a mirror in a motif turns with it" {
  expect drawn("motif a\nrepeat 2 step 4,0\nline 0,0 1,0\nend\nend\nplace a turn 90")
    == [line(10, 0, 10, 1), line(10, 4, 10, 5)]
  expect drawn("motif a\nmirror x 3\nline 0,0 1,0\nend\nend\nplace a turn 90")
    == [line(10, 0, 10, 1), line(10, 6, 10, 5)]
}

test "mistakes in repeats and mirrors" {
  expect mistake_among("repeat 0").starts_with("3: expected the number of copies")
  expect mistake_among("repeat 2 by 2 step 5,0")
    == "3: this step puts the copies on top of each other"
  expect mistake_among("repeat 1000000000 step 1000000000,0\nline 0,0 1,1\nend")
    == "3: this reaches more than 1000000000 units from 0,0"
  expect mistake_among("mirror 5") == `3: expected "x" or "y", but found "5"`
  expect mistake_among("mirror x 5.25").ends_with(`but found "5.25"`)
  expect mistake_among("mirror x 5\nend") == "3: this block draws nothing"
}

const letter = "motif L one-way\nline 1,1 1,4 3,4\nend\n"

test "a mirror moves a one-way motif without flipping it" {
  expect drawn("{letter}mirror x 10 y 5\nplace L\nend") == [
    line(1, 1, 1, 4),
    line(1, 4, 3, 4),
    line(17, 1, 17, 4),
    line(17, 4, 19, 4),
    line(1, 6, 1, 9),
    line(1, 9, 3, 9),
    line(17, 6, 17, 9),
    line(17, 9, 19, 9),
  ]
}

test "a one-way motif can be turned, but not flipped" {
  expect drawn("{letter}place L turn 90") == [line(9, 1, 6, 1), line(6, 1, 6, 3)]
  expect mistake_among("{letter}place L flip") == "6: this motif is one-way, so it can't be flipped"
}

test "flipping a motif leaves the one-way motif inside it readable" {
  expect drawn("{letter}motif sign\nplace L\nline 0,0 2,1\nend\nplace sign flip")
    == [line(7, 1, 7, 4), line(7, 4, 9, 4), line(10, 0, 8, 1)]
}

test "a one-way word keeps its letters in order" {
  word = "motif word one-way\nplace L\nline 5,1 5,4\nend\n"
  expect drawn("{letter}{word}mirror x 10\nplace word\nend")[3..]
    == [line(15, 1, 15, 4), line(15, 4, 17, 4), line(19, 1, 19, 4)]
}

test "a border goes around the wall, with its top facing out" {
  expect drawn("{tick}border tick") == [
    line(11, 2, 13, 2),
    line(21, 2, 23, 2),
    line(38, 11, 38, 13),
    line(19, 28, 17, 28),
    line(29, 28, 27, 28),
    line(2, 19, 2, 17),
  ]
}

test "a border's corner is turned for each corner" {
  expect drawn("{tick}motif c\nline 0,0 1,4\nend\nborder tick corner c")[6..]
    == [line(0, 0, 1, 4), line(40, 0, 36, 1), line(40, 30, 39, 26), line(0, 30, 4, 29)]
}

test "a narrow, inset border makes one closed ring" {
  motifs = "motif s size 2 by 4\nline 0,1 2,1\nend\nmotif c size 4 by 4\nline 1,4 1,1 4,1\nend\n"
  ring = [line(4, 4, 36, 4), line(36, 4, 36, 26), line(36, 26, 4, 26), line(4, 26, 4, 4)]
  expect Outline.of(drawn("{motifs}border s corner c inset 3")) == Outline.of(ring)
}

test "mistakes in borders" {
  short = "motif short size 3 by 10\nline 0,0 1,1\nend\n"
  expect mistake_among("{short}border short")
    == "6: the 20 units between the corners don't divide into motifs 3 wide"
  expect mistake_among("{tick}border tick inset 10")
    == "6: the border has no room between its corners"
  expect mistake_among("{tick}{short}border tick corner short")
    == "9: the border is 10 deep, so its corner needs size 10 by 10"
  expect mistake_among("{tick}repeat 2\nborder tick").ends_with("can't be inside a block")
}

const dash = "line 0,0 1,0\n"

test "a line belongs to the innermost layer around it, and blocks with one name are one layer" {
  expect layers_drawn(
    "{dash}layer b\n{dash}layer a\n{dash}end\n{dash}end\n{dash}layer a\n{dash}end"
  ) == [0, 1, 2, 1, 0, 2]
  expect layers_drawn("layer a\nrepeat 2\n{dash}layer b\n{dash}end\nend\nend") == [1, 2, 1, 2]
}

test "a layer around a place or a border takes the motif's lines that have none" {
  motif = "motif m\n{dash}layer m\n{dash}end\nend\n"
  expect layers_drawn("{motif}place m\nlayer outer\nplace m\nend") == [0, 1, 2, 1]
  expect layers_drawn("{motif}layer a\nlayer b\nborder m\nend\nend")
    == [3, 1, 3, 1, 3, 1, 3, 1, 3, 1, 3, 1]
}

test "a layer in a motif that's never placed still counts as mentioned" {
  unused = "motif m\nlayer late\n{dash}end\nend\n"
  expect layers_drawn("{unused}layer early\n{dash}end\nlayer late\n{dash}end") == [2, 1]
  expect parse("tile 10\nwall 4 by 3\n{unused}").has_layers
  expect not parse("tile 10\nwall 4 by 3\nmotif layer\n{dash}end # layer a").has_layers
}

test "a one-way motif moves as a whole, across its layers" {
  layered = "motif L one-way\nline 1,1 1,4\nlayer foot\nline 1,4 3,4\nend\nend\n"
  mirror = "mirror x 10 y 5\nplace L\nend"
  expect drawn("{layered}{mirror}") == drawn("{letter}{mirror}")
}

test "mistakes in layers" {
  expect mistake_among("layer") == "3: expected a layer's name, but found the end of the line"
  expect mistake_among("layer 2") == `3: expected a layer's name, but found "2"`
  expect mistake_among("layer a b") == `3: expected the end of the line, but found "b"`
  expect mistake_among("{dash}layer a\nend") == "4: this block draws nothing"
  expect mistake_among("layer a\n{dash}layer a\nend\nend") == "5: this block draws nothing"
  expect mistake_among("layer a\n{dash}repeat 2\nend\nend") == "5: this block draws nothing"
  expect mistake_among("layer a\n{dash}end\nend") == `6: this "end" has nothing to end`
  expect mistake_among("layer a\nrepeat 2\n{dash}") == `4: this block has no "end"`
  expect mistake_among("repeat 2\nlayer a\n{dash}") == `4: this block has no "end"`
  expect mistake_among("repeat 2\nlayer a\n{dash}end") == `3: this block has no "end"`
  expect mistake_among("layer a\n{tick}end").starts_with("4: a motif can't start inside a block")
  for openings in ["layer a\nrepeat 2", "repeat 2\nlayer a", "motif m\nlayer a"] {
    expect mistake_among("{tick}{openings}\nborder tick").starts_with("8: a border goes around")
  }
}

test "a block may hold nothing but a layer, and so may a layer" {
  opening = each("motif m", "repeat 1", "mirror x 5", "layer a")
  expect mistake_among("{opening}\nlayer b\n{dash}end\nend") == "none"
  expect mistake_among("{opening}\nlayer b\nend\nend") == "4: this block draws nothing"
}

test "layers never make a design too deep" {
  // Without its layers, this is as deep as a design may be.
  nested = "layer a\nrepeat 1\n".repeat(1499)
  expect layers_drawn("{nested}layer b\n{dash}end\n{"end\nend\n".repeat(1499)}") == [2]
  expect layers_drawn("{"layer a\n".repeat(5000)}{dash}{"end\n".repeat(5000)}") == [1]
}

// The name that these statements give to the stencil with these lines.
fn name_in(statements: Str, lines: [Line]) -> Text? {
  parse("tile 10\nwall 4 by 3\n{statements}").drawer.name_of(Outline.of(lines))
}

test "a have draws nothing, and a stencil keeps the name of its first have" {
  statements = "{tick}motif twin\nplace tick\nend\nhave twin\nhave tick\nhave twin"
  expect drawn(statements) == []
  expect name_in(statements, [line(1, 2, 3, 2)]) == "twin"
  expect name_in(tick, [line(1, 2, 3, 2)]) is none
}

test "a stencil that I have is what's on the top left tile, whatever the frame and the layers" {
  lines = "line -5,1 15,1\nlayer a\nline 10,0 10,20\nend\nline 11,2 13,2\n"
  motif = "motif m{each("", " size 3 by 30", " one-way", " size 3 by 30 one-way")}\n{lines}end\n"
  expect name_in("{motif}have m", [line(0, 1, 10, 1), line(10, 0, 10, 10)]) == "m"
}

// Visiting every copy would run past the time limit.
test "a have takes no time over copies that are off its tile" {
  field = "motif field\nrepeat 99999999 by 99999999\nplace tick\nend\nend\n"
  expect name_in("{tick}{field}have field", [line(1, 2, 3, 2)]) == "field"
}

test "mistakes in a have" {
  expect mistake_among("have") == "3: expected a motif's name, but found the end of the line"
  expect mistake_among("have tick\n{tick}") == `3: no motif called "tick" ends above this line`
  expect mistake_among("{tick}have tick flip")
    == `6: expected the end of the line, but found "flip"`
  for opening in ["motif m", "repeat 2", "mirror x 5", "layer a"] {
    expect mistake_among("{tick}{opening}\nplace tick\nhave tick\nend")
      == `8: "have" can't be inside a block. Is an "end" missing?`
  }

  // These miss the tile, or touch it at one point. The slip below them isn't reached.
  for ends in ["11,2 13,2", "10,2 13,2", "9,11 11,9", "-3,2 -1,2"] {
    expect mistake_among("motif far\nline {ends}\nend\nhave far\ncircle")
      == `6: "far" leaves nothing on the top left tile, so it makes no stencil`
  }
}

// Every statement, with all of its parts. The capitals are names, and nothing else is.
const every_statement = """
  tile 10
  wall 4 by 3 trim
  motif EDGE size 10 by 10 one-way
    line 1,2 3 , 2
  end
  motif KNOT
    layer BLUE
      place EDGE at 1,1 turn 90
    end
  end
  have KNOT
  border EDGE corner KNOT inset 0
  repeat 2 by 2 step 1,1
    mirror x 5.5 y 5
      place KNOT flip
    end
  end
  """

fn outcome_of(text: Str) -> (Design?, Text) {
  (parse(text) catch _ { none }, mistake_in(text))
}

test "a # anywhere is a mistake if it touches a name, and otherwise starts a comment" {
  space = each(" ", "\t")
  text = every_statement.replace(" ", space)
  expect mistake_in(text) == "none"
  for at in 1..=text.size {
    (before, after) = (text[..at], text[at..])
    marked = "{before}#{after}"
    if before[at - 1] is 'A'..='Z' {
      expect mistake_in(marked).starts_with("{before.lines().size}: a name can't hold #")
    } else {
      expect outcome_of(marked) == outcome_of("{before} #{after}")
    }
  }
}

// The first and last codes of runs of characters that can't be seen. Tabs, form feeds, plain spaces
// and line ends are left out, since they end a name.
const unseen_runs: List<(u32, u32)> = [
  (0x0, 0x8),
  (0xb, 0xb),
  (0xe, 0x1f),
  (0x7f, 0xa0),
  (0xad, 0xad),
  (0x34f, 0x34f),
  (0x61c, 0x61c),
  (0x115f, 0x1160),
  (0x1680, 0x1680),
  (0x17b4, 0x17b5),
  (0x180b, 0x180f),
  (0x2000, 0x200f),
  (0x202a, 0x202f),
  (0x205f, 0x206f),
  (0x2800, 0x2800),
  (0x3000, 0x3000),
  (0x3164, 0x3164),
  (0xfe00, 0xfe0f),
  (0xfeff, 0xfeff),
  (0xffa0, 0xffa0),
  (0xfff9, 0xfffc),
  (0x13430, 0x13442),
  (0x16fe4, 0x16fe4),
  (0x1d159, 0x1d159),
  (0x1d173, 0x1d17a),
  (0xe0001, 0xe0001),
  (0xe0020, 0xe0021),
  (0xe0100, 0xe0101),
]

test "a character that can't be seen is a mistake anywhere in any name" {
  text = "{every_statement}\n"
  for at in 1..text.size {
    if text[at - 1] is not 'A'..='Z' and text[at] is not 'A'..='Z' { continue }
    (before, after) = (text[..at], text[at..])
    for (first, last) in unseen_runs {
      for code in first..=last {
        unseen = Char.of(code) else panic("not a character")
        expect mistake_in("{before}{unseen}{after}")
          .starts_with("{before.lines().size}: a name can't hold U+{code.hex(4).upper_ascii()},")
      }
    }
  }
}

test "a name may hold any character that can be seen, and tabs and form feeds still end it" {
  name = each("a!~", "\u{a1}\u{ac}\u{ae}", "e\u{308}", "\u{2801}", "青", "ب", "🌷", "\u{e000}")
  expect layers_drawn("layer {name}\t\n{dash}end\nlayer\u{c}{name}\u{c}\n{dash}end") == [1, 1]
}

// Each row has the spellings of one name.
const spellings: List<List<Text>> = [
  ["e"],
  ["\u{eb}", "e\u{308}"],
  ["\u{cb}", "E\u{308}"],
  ["\u{e9}", "e\u{301}"],
  ["\u{e9}\u{e9}n", "e\u{301}\u{e9}n", "\u{e9}e\u{301}n", "e\u{301}e\u{301}n"],
  ["\u{1ec7}", "\u{1eb9}\u{302}", "\u{ea}\u{323}", "e\u{323}\u{302}", "e\u{302}\u{323}"],
  ["\u{1d8}", "\u{fc}\u{301}", "u\u{308}\u{301}"],
  ["\u{fa}\u{308}", "u\u{301}\u{308}"],  // The same accents, stacked the other way.
  ["\u{451}", "\u{435}\u{308}"],         // Cyrillic ë.
  ["\u{958}", "\u{915}\u{93c}"],         // Devanagari qa, which NFC never composes.
  ["ij"],
  ["\u{133}"],  // The ligature ij.

  // Unicode's normal forms would join each of these pairs, though no accent is composed.
  ["K"],
  ["\u{212a}"],  // The kelvin sign.
  ["\u{3a9}\u{eb}", "\u{3a9}e\u{308}"],
  ["\u{2126}\u{eb}", "\u{2126}e\u{308}"],  // The ohm sign.
  ["\u{c5}", "A\u{30a}"],
  ["\u{212b}"],  // The angstrom sign.
  ["\u{8c48}"],
  ["\u{f900}"],  // A second code for that ideograph.
  ["\u{ac00}"],
  ["\u{1100}\u{1161}"],  // The letters of that Korean syllable.
]

test "two names are one just if they differ only in how their accents are composed" {
  for row, firsts in spellings {
    for other_row, seconds in spellings {
      for first in firsts {
        for second in seconds { check_names(first, second, row == other_row) }
      }
    }
  }
}

fn check_names(first: Str, second: Str, are_one: Bool) {
  expect layers_drawn("layer {first}\n{dash}end\nlayer {second}\n{dash}end")
    == if are_one { [1, 1] } else { [1, 2] }

  motif = "motif {first}\n{dash}end\n"
  expect mistake_among("{motif}motif {second}\n{dash}end")
    == if are_one { "6: there's already a motif called \"{second}\"" } else { "none" }
  for statement in ["place", "have", "border", "border {first} corner"] {
    expect mistake_among("{motif}{statement} {second}")
      == if are_one { "none" } else { "6: no motif called \"{second}\" ends above this line" }
  }

  if are_one {
    expect name_in("{motif}have {second}", [line(0, 0, 1, 0)]) == second
  }
}
