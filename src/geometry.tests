import ./helpers { line, point }

test "a step is the shortest whole-number move along a line" {
  expect line(1, 1, 7, -3).step() == point(3, -2)
  expect line(1, 1, 7, -3).step_count() == 2
  expect line(5, 4, 5, 0).step() == point(0, -1)
  expect line(5, 4, 5, 0).step_count() == 4
}

test "a quarter turn is clockwise, and a flip comes before it" {
  square = point(10, 10)
  near_top_left = point(1, 2)
  expect pose_frame(square, Pose { turns: 1 }, origin).apply(near_top_left) == point(8, 1)
  expect pose_frame(square, Pose { turns: 2 }, origin).apply(near_top_left) == point(9, 8)
  expect pose_frame(square, Pose { turns: 3 }, origin).apply(near_top_left) == point(2, 9)
  expect pose_frame(square, Pose { is_flipped: true }, origin).apply(near_top_left) == point(9, 2)
  expect pose_frame(square, Pose { turns: 1, is_flipped: true }, origin).apply(near_top_left)
    == point(8, 9)
}

test "a posed frame starts where it's put" (pose: Pose) {
  motion = pose_frame(point(6, 2), pose, point(100, 50))
  corners = [motion.apply(origin), motion.apply(point(6, 2))]
  expect corners.map(corner => corner.x).min() == 100
  expect corners.map(corner => corner.y).min() == 50
}

test "two motions combine into one" (outer: Pose, inner: Pose) {
  first = Motion { pose: inner, shift: point(3, 40) }
  second = Motion { pose: outer, shift: point(500, -6000) }
  expect second.after(first).apply(point(1, 2)) == second.apply(first.apply(point(1, 2)))
}
