// Compares whole reports with the model.
import ./model { Drawn, Ends, check_report }
import ./report

fn report_for(text: Str) -> Text {
  parsed = design.parse(text)
  report.text(parsed.wall, compile(parsed))
}

fn line_statement(ends: Ends) -> Text { "line {ends.0},{ends.1} {ends.2},{ends.3}\n" }

fn check_lines(lines: [Ends], side: Int, across: Int) {
  real_lines = lines.filter(((x1, y1, x2, y2)) => (x1, y1) != (x2, y2))
  statements = real_lines.map(ends => line_statement(ends)).join("")
  text = report_for("tile {side}\nwall {across} by {across} trim\n{statements}")
  check_report(text, real_lines.map(ends => Drawn { ends }), side, across, across)
}

test "every single line on a small wall" {
  set_time_limit(120s)
  for code in 0..7.pow(4) {
    check_lines([(code % 7 - 1, code / 7 % 7 - 1, code / 49 % 7 - 1, code / 343 - 1)], 2, 2)
  }
}

type Side = Int where 1 <= it <= 4
type Near = Int where -2 <= it <= 10
type Lines = List<(Near, Near, Near, Near)> where it.size <= 8

test "any lines agree with the model" (lines: Lines, side: Side) {
  check_lines(lines.map(((x1, y1, x2, y2)) => (Int(x1), Int(y1), Int(x2), Int(y2))), side, 3)
}
