// Compares whole reports with the model.
import ./model { Drawn, Ends, check_report }
import ./report
import ./sketch { Side, Sketch, Small, Step, line_statement }

fn report_for(text: Str) -> Text {
  parsed = design.parse(text)
  report.text(parsed.wall, compile(parsed))
}

fn check_lines(lines: [Ends], side: Int, across: Int) {
  real_lines = lines.filter(((x1, y1, x2, y2)) => (x1, y1) != (x2, y2))
  statements = real_lines.map(ends => line_statement(ends)).join("")
  text = report_for("tile {side}\nwall {across} by {across} trim\n{statements}")
  check_report(text, real_lines.map(ends => Drawn { ends }), side, across, across)
}

test "every single line on a small wall" {
  set_time_limit(120s)
  for code in 0..7.pow(4) {
    check_lines([(code % 7 - 1, code / 7 % 7 - 1, code / 49 % 7 - 1, code / 343 - 1)], 2, 2)
  }
}

type Near = Int where -2 <= it <= 10
type Lines = List<(Near, Near, Near, Near)> where it.size <= 8

test "any lines agree with the model" (lines: Lines, side: Side) {
  check_lines(lines.map(((x1, y1, x2, y2)) => (Int(x1), Int(y1), Int(x2), Int(y2))), side, 3)
}

type Steps = List<Step> where it.size <= 7

test "any design agrees with the model" (x: Small, y: Small, steps: Steps, side: Side) {
  set_time_limit(120s)
  var drawing = Sketch(side)
  drawing.draw(x, y, steps)
  check_report(report_for(drawing.text(4, 4)), drawing.lines(), side, 4, 4)
}

test "b and d get a stencil each, and a plain shape that looks like them needs no third" {
  text = report_for("""
    tile 6
    wall 4 by 1
    motif b one-way
      line 2,1 2,5 4,5 4,3 2,3
    end
    motif d one-way
      line 4,1 4,5 2,5 2,3 4,3
    end
    line 4,1 4,5 2,5 2,3 4,3
    place b at 6,0
    place d at 12,0
    place b at 18,0 turn 180
    """)
  expect text.starts_with("Wall of 4 by 1: 2 stencils,")
  expect text.contains("\n  2^  1^  2^  1v\n")
}

table Far      | value: Int {
  least        | -1_000_000_000
  nearly_least | -999_999_999
  one          | 1
  nearly_most  | 999_999_997
  most         | 1_000_000_000
}

test "the largest coordinates don't overflow" {
  ends = (each(Far.all).value, each(Far.all).value, each(Far.all).value, each(Far.all).value)
  if (ends.0, ends.1) == (ends.2, ends.3) { return }
  heading =
    each("tile 1000000000\nwall 1 by 1", "tile 333333333\nwall 3 by 3", "tile 1\nwall 2 by 2")
  backward = (ends.2, ends.3, ends.0, ends.1)
  expect report_for("{heading} trim\n{line_statement(ends)}")
    == report_for("{heading} trim\n{line_statement(backward)}")
}

test "the longest step is clipped exactly" {
  text = report_for(
    "tile 500000000\nwall 1 by 1 trim\nline -1000000000,-999999999 1000000000,1000000000"
  )
  expect text.contains("\n  0,1/2 to 999999999000000000/1999999999,500000000\n")
}
