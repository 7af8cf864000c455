// Compares whole reports with the model.
import ./model { Drawn, Ends, check_report }
import ./report

fn report_for(text: Str) -> Text {
  parsed = design.parse(text)
  report.text(parsed.wall, compile(parsed))
}

fn line_statement(ends: Ends) -> Text { "line {ends.0},{ends.1} {ends.2},{ends.3}\n" }

fn check_lines(lines: [Ends], side: Int, across: Int) {
  real_lines = lines.filter(((x1, y1, x2, y2)) => (x1, y1) != (x2, y2))
  statements = real_lines.map(ends => line_statement(ends)).join("")
  text = report_for("tile {side}\nwall {across} by {across} trim\n{statements}")
  check_report(text, real_lines.map(ends => Drawn { ends }), side, across, across)
}

test "every single line on a small wall" {
  set_time_limit(120s)
  for code in 0..7.pow(4) {
    check_lines([(code % 7 - 1, code / 7 % 7 - 1, code / 49 % 7 - 1, code / 343 - 1)], 2, 2)
  }
}

type Side = Int where 1 <= it <= 4
type Near = Int where -2 <= it <= 10
type Lines = List<(Near, Near, Near, Near)> where it.size <= 8

test "any lines agree with the model" (lines: Lines, side: Side) {
  check_lines(lines.map(((x1, y1, x2, y2)) => (Int(x1), Int(y1), Int(x2), Int(y2))), side, 3)
}

type Small = Int where 0 <= it <= 6
type Count = Int where 1 <= it <= 3
type Axis = Int where 4 <= it <= 16  // In half units.

// Each step adds to the drawing so far, or wraps all of it.
type Step =
  | line(Small, Small, Small, Small)
  | place(is_one_way: Bool, is_flipped: Bool, turns: geometry.Turns, x: Small, y: Small)
  | repeat(Count, x: Small, y: Small)
  | mirror_x(Axis)
  | mirror_y(Axis)

type Steps = List<Step> where it.size <= 7

// The model expands a design from the inside out. A one-way motif is one piece.
data Piece { lines: List<Ends>, is_one_way: Bool = false }

fn mapped(piece: Piece, move: fn(Int, Int) -> (Int, Int)) -> Piece {
  lines = piece.lines.map(((x1, y1, x2, y2)) => {
    (from, to) = (move(x1, y1), move(x2, y2))
    (from.0, from.1, to.0, to.1)
  })

  Piece { ..piece, lines }
}

fn reflected_in_x(piece: Piece, twice: Int) -> Piece {
  if not piece.is_one_way { return mapped(piece, (x, y) => (twice - x, y)) }
  xs = piece.lines.flat_map(ends => [ends.0, ends.2]).sorted()
  mapped(piece, (x, y) => (x + twice - xs[0] - xs[xs.size - 1], y))
}

fn reflected_in_y(piece: Piece, twice: Int) -> Piece {
  mapped(reflected_in_x(mapped(piece, (x, y) => (y, x)), twice), (x, y) => (y, x))
}

fn halves(twice: Int) -> Text {
  if twice % 2 == 0 { "{twice / 2}" } else { "{twice / 2}.5" }
}

test "any design agrees with the model" (x: Small, y: Small, steps: Steps, side: Side) {
  var motifs = "", body = "line {x},{y} 7,1\n"
  var pieces: List<Piece> = [Piece { lines: [(x, y, 7, 1)] }]
  for at, step in steps {
    match step {
      :line(x1, y1, x2, y2) => if (x1, y1) != (x2, y2) {
        body.add(line_statement((x1, y1, x2, y2)))
        pieces.push(Piece { lines: [(x1, y1, x2, y2)] })
      }
      :place(is_one_way, is_flipped, turns, left, top) => {
        motifs.add("motif m{at} {if is_one_way { "one-way" } else { "" }}\n{body}end\n")
        flips = is_flipped and not is_one_way
        body = "place m{at} at {left},{top} {if flips { "flip" } else { "" }} turn {turns * 90}\n"
        if is_one_way {
          pieces = [Piece { lines: pieces.flat_map(each => each.lines), is_one_way }]
        }

        for edit piece in pieces {
          if flips { piece = reflected_in_x(piece, side) }
          for _ in 0..turns { piece = mapped(piece, (a, b) => (side - b, a)) }
          piece = mapped(piece, (a, b) => (a + left, b + top))
        }
      }
      :repeat(count, across, down) => if (across, down) != (0, 0) {
        body = "repeat {count} step {across},{down}\n{body}end\n"
        pieces = pieces.flat_map(piece => {
          List.filled_by(count, n => mapped(piece, (a, b) => (a + n * across, b + n * down)))
        })
      }
      :mirror_x(twice) => {
        body = "mirror x {halves(twice)}\n{body}end\n"
        pieces = pieces + pieces.map(piece => reflected_in_x(piece, twice))
      }
      :mirror_y(twice) => {
        body = "mirror y {halves(twice)}\n{body}end\n"
        pieces = pieces + pieces.map(piece => reflected_in_y(piece, twice))
      }
    }
  }

  lines =
    pieces.flat_map(piece => piece.lines.map(ends => Drawn { ends, is_one_way: piece.is_one_way }))
  check_report(report_for("tile {side}\nwall 4 by 4 trim\n{motifs}{body}"), lines, side, 4, 4)
}

test "b and d get a stencil each, and a plain shape that looks like them needs no third" {
  text = report_for("""
    tile 6
    wall 4 by 1
    motif b one-way
      line 2,1 2,5 4,5 4,3 2,3
    end
    motif d one-way
      line 4,1 4,5 2,5 2,3 4,3
    end
    line 4,1 4,5 2,5 2,3 4,3
    place b at 6,0
    place d at 12,0
    place b at 18,0 turn 180
    """)
  expect text.starts_with("Wall of 4 by 1: 2 stencils,")
  expect text.contains("\n  2^  1^  2^  1v\n")
}

table Far      | value: Int {
  least        | -1_000_000_000
  nearly_least | -999_999_999
  one          | 1
  nearly_most  | 999_999_997
  most         | 1_000_000_000
}

test "the largest coordinates don't overflow" {
  ends = (each(Far.all).value, each(Far.all).value, each(Far.all).value, each(Far.all).value)
  if (ends.0, ends.1) == (ends.2, ends.3) { return }
  heading =
    each("tile 1000000000\nwall 1 by 1", "tile 333333333\nwall 3 by 3", "tile 1\nwall 2 by 2")
  backward = (ends.2, ends.3, ends.0, ends.1)
  expect report_for("{heading} trim\n{line_statement(ends)}")
    == report_for("{heading} trim\n{line_statement(backward)}")
}

test "the longest step is clipped exactly" {
  text = report_for(
    "tile 500000000\nwall 1 by 1 trim\nline -1000000000,-999999999 1000000000,1000000000"
  )
  expect text.contains("\n  0,1/2 to 999999999000000000/1999999999,500000000\n")
}
