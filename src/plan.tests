import ./helpers { drawer_of, flag, flag_side, lay, line }

const side = flag_side

fn mirrored_flag() -> Outline { flag(Pose { is_flipped: true }) }

test "a tile shares a stencil with itself in any pose" (pose: Pose) {
  plan = make_plan([Tile { outline: flag() }, Tile { outline: flag(pose) }], side, Drawer())
  expect plan == Plan { stencils: [flag()], settings: [lay(0, 0), Setting { stencil: 0, pose }] }
}

test "a blank tile needs no stencil" {
  expect make_plan([Tile { outline: Outline.of([]) }], side, Drawer())
    == Plan { stencils: [], settings: [none] }
}

test "a stencil is turned rather than flipped, and turned as little as it can be" {
  falling = Tile { outline: Outline.of([line(0, 0, 6, 6)]) }
  rising = Tile { outline: Outline.of([line(0, 6, 6, 0)]), is_one_way: each(false, true) }
  expect make_plan([rising, falling, rising], side, Drawer()).settings
    == [lay(0, 0), lay(0, 1), lay(0, 0)]
}

test "one-way tiles that mirror each other get a stencil each" {
  tiles = [flag(), mirrored_flag(), flag(Pose { turns: 2 })].map(outline => Tile {
    outline,
    is_one_way: true,
  })

  expect make_plan(tiles, side, Drawer()).settings == [lay(0, 0), lay(1, 0), lay(0, 2)]
}

test "a one-way tile decides which face is up, even if it comes last" {
  tiles = [
    Tile { outline: mirrored_flag() },
    Tile { outline: flag() },
    Tile { outline: flag(), is_one_way: true },
  ]
  plan = make_plan(tiles, side, Drawer())
  expect plan == Plan { stencils: [flag()], settings: [lay(0, 0, true), lay(0, 0), lay(0, 0)] }
  expect plan.batches() == [Batch { face_up: 2, face_down: 1 }]
}

test "a stencil that I have keeps its drawing, and takes the new one's number" (pose: Pose) {
  (dash, unused) = (Outline.of([line(1, 1, 2, 1)]), Outline.of([line(1, 1, 3, 1)]))
  tiles = [Tile { outline: dash }, Tile { outline: flag(pose) }]
  expect make_plan(tiles, side, drawer_of([unused, flag()]))
    == Plan { stencils: [dash, flag()], settings: [lay(0, 0), Setting { stencil: 1, pose }] }
}

test "the first stencil that I have wins, even if a later one would do face up" {
  expect make_plan([Tile { outline: flag() }], side, drawer_of([mirrored_flag(), flag()]))
    == Plan { stencils: [mirrored_flag()], settings: [lay(0, 0, true)] }
}

test "a stencil that I have is turned rather than flipped, and as little as it can be" {
  (falling, rising) = (Outline.of([line(0, 0, 6, 6)]), Outline.of([line(0, 6, 6, 0)]))
  expect make_plan([Tile { outline: rising }], side, drawer_of([falling])).settings == [lay(0, 1)]
}

test "a stencil that I have is never laid face down for lettering, and matching tiles still share" {
  tiles = [Tile { outline: mirrored_flag() }, Tile { outline: flag(), is_one_way: true }]
  expect make_plan(tiles, side, drawer_of([mirrored_flag()]))
    == Plan { stencils: [flag()], settings: [lay(0, 0, true), lay(0, 0)] }

  upside_down = flag(Pose { turns: 2 })
  expect make_plan(tiles, side, drawer_of([mirrored_flag(), upside_down]))
    == Plan { stencils: [upside_down], settings: [lay(0, 2, true), lay(0, 2)] }
}

test "if I have b, I still prick d" {
  tiles = [mirrored_flag(), flag()].map(outline => Tile { outline, is_one_way: true })
  expect make_plan(tiles, side, drawer_of([flag(Pose { turns: 1 })])) == Plan {
    stencils: [mirrored_flag(), flag(Pose { turns: 1 })],
    settings: [lay(0, 0), lay(1, 3)],
  }
}
