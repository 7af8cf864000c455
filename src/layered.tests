import ./helpers { coat_of, drawer_of, flag, flag_side, lay, line }

const side = flag_side

fn flag_in(layer: Layer, pose: Pose, is_one_way: Bool = false) -> Coat {
  coat_of(layer, flag(pose).lines(), is_one_way)
}

fn dash(layer: Layer, length: Int, is_one_way: Bool = false) -> Coat {
  coat_of(layer, [line(0, 1, length, 1)], is_one_way)
}

const mirrored = Pose { is_flipped: true }

test "stencils for lettering come first, then they go by layer, then in reading order" {
  stacks: List<List<Coat>> = [
    [dash(1, 1), dash(2, 2)],
    [dash(1, 3)],
    [dash(0, 2), dash(3, 4, true)],
  ]
  expect make_plan(stacks, side, Drawer()).stencils
    == [4, 2, 1, 3].map(length => dash(0, length).tile.outline)
}

test "lettering is laid face up, but another outline on its tile may be face down" {
  made = make_plan([[flag_in(0, mirrored), flag_in(1, Pose {}, true)]], side, Drawer())
  expect made.kinds == [[lay(0, 0, true), lay(0, 0)]]
}

test "a kind is laid face up if a later tile of it has lettering" {
  stacks: List<List<Coat>> = [
    [flag_in(0, Pose {}, true)],
    [flag_in(0, mirrored)],
    [flag_in(1, Pose { ..mirrored, turns: 1 }, true)],
  ]
  made = make_plan(stacks, side, Drawer())
  expect made.kinds == [[lay(0, 0)], [lay(1, 3)]]
  expect made.placings[2] == Placing { kind: 1, turns: 1 }
}

test "a stencil that's laid twice on a tile counts twice" {
  pair: List<Coat> = [flag_in(0, Pose {}), flag_in(1, Pose { turns: 1 })]
  made = make_plan([pair, [], [flag_in(0, mirrored)], pair], side, Drawer())
  expect made.tile_counts() == [2, 1]
  expect made.batches() == [Batch { face_up: 4, face_down: 1 }]
}

test "a kind only lays one of mine face down if none of its tiles has lettering" {
  is_one_way = each(false, true)
  stacks: List<List<Coat>> = [[flag_in(0, Pose {})], [flag_in(1, Pose { turns: 1 }, is_one_way)]]
  made = make_plan(stacks, side, drawer_of([flag(mirrored)]))
  expect made.kinds == [[if is_one_way { lay(0, 3) } else { lay(0, 0, true) }]]
}
