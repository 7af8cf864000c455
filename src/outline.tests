import ./helpers { line }

test "a line is the same backward, in pieces, overlapped or twice over" {
  whole = Outline.of([line(0, 6, 9, 0)])
  expect Outline.of([line(9, 0, 0, 6)]) == whole
  expect Outline.of([line(9, 0, 6, 2), line(0, 6, 3, 4), line(6, 2, 3, 4)]) == whole
  expect Outline.of([line(0, 6, 6, 2), line(3, 4, 9, 0)]) == whole
  expect Outline.of([line(0, 6, 9, 0), line(3, 4, 6, 2), line(0, 6, 9, 0)]) == whole
}

test "lines aren't joined across a gap, around a bend or between parallels" {
  expect Outline.of([line(0, 0, 0, 2), line(0, 3, 0, 5)]).lines().size == 2
  expect Outline.of([line(0, 0, 2, 1), line(2, 1, 4, 3)]).lines().size == 2
  expect Outline.of([line(0, 0, 4, 4), line(1, 0, 5, 4)]).lines().size == 2
}

test "an outline is posed about the middle of its tile" {
  flag = Outline.of([line(1, 1, 1, 4), line(1, 1, 2, 2)])
  expect flag.posed(Pose { turns: 1 }, 5) == Outline.of([line(4, 1, 1, 1), line(4, 1, 3, 2)])
  expect flag.posed(Pose { is_flipped: true }, 5)
    == Outline.of([line(4, 1, 4, 4), line(4, 1, 3, 2)])
}

type Few = Int where 0 <= it <= 4

fn few_lines(ends: [(Few, Few, Few, Few)]) -> List<Line> {
  ends.filter_map(((x1, y1, x2, y2)) => {
    if x1 == x2 and y1 == y2 { none } else { line(x1, y1, x2, y2) }
  })
}

test "breaking lines into steps, and reversing them, changes nothing" (
  ends: List<(Few, Few, Few, Few)>,
) {
  lines = few_lines(ends)
  var steps = List<Line>()
  for whole in reverse lines {
    for at in 0..whole.step_count() {
      start = whole.from.plus(whole.step().times(at))
      steps.push(Line { from: start.plus(whole.step()), to: start })
    }
  }

  expect Outline.of(steps) == Outline.of(lines)
}
