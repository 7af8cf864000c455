import ./helpers { coat_of, line }
import ./layer { Layer }

// A tick near one corner, which no turn makes into its mirror image.
fn tick(layer: Layer, turns: Turns, is_flipped: Bool = false) -> Coat {
  coat_of(layer, Outline.of([line(0, 1, 2, 1)]).posed(Pose { turns, is_flipped }, 6).lines())
}

fn set(kind: Size, turns: Turns) -> Placing? { Placing { kind, turns } }

test "tiles are one kind if one turn takes all their outlines along, whichever layers they're in" {
  stacks: List<List<Coat>> = [[], [tick(0, 0), tick(1, 1)], [tick(2, 0), tick(5, 3)]]
  expect find(stacks, 6) == Kinds { first_tiles: [1], placings: [none, set(0, 0), set(0, 3)] }
}

test "outlines that each need another turn, or a flip, make another kind" {
  stacks: List<List<Coat>> = [
    [tick(0, 0), tick(1, 1)],
    [tick(0, 0), tick(1, 2)],
    [tick(0, 0, true), tick(1, 3, true)],
    [tick(0, 0)],
  ]
  expect find(stacks, 6).first_tiles == [0, 1, 2, 3]
}

test "a tile is turned as little as it can be, even if that swaps its outlines" {
  stacks: List<List<Coat>> = [
    [tick(0, 0), tick(1, 2)],
    [tick(0, 2), tick(1, 0)],
    [tick(0, 3), tick(1, 1)],
  ]
  expect find(stacks, 6).placings == [set(0, 0), set(0, 0), set(0, 1)]
}
