import ./geometry { Line }
import ./helpers { coat_of, line }

fn piece(layer: Layer, each: Line, is_one_way: Bool = false) -> Piece {
  Piece { line: each, is_one_way, layer }
}

const rail = line(1, 1, 3, 1)
const post = line(2, 0, 2, 4)

test "each layer on a tile gives one outline, in layer order" {
  expect stack([]) == []
  expect stack([piece(7, rail), piece(2, post, true), piece(7, post)])
    == [coat_of(2, [post], true), coat_of(7, [rail, post])]
}

test "identical outlines are laid once, in the earlier layer's place" {
  halves = [piece(3, line(3, 1, 2, 1)), piece(3, line(1, 1, 2, 1))]
  expect stack([halves[0], piece(2, post), piece(1, rail), halves[1]])
    == [coat_of(1, [rail]), coat_of(2, [post])]
}

test "an outline that's laid once is lettering if it is in any of its layers" {
  (first, second) = (each(false, true), each(false, true))
  expect stack([piece(0, rail, first), piece(1, rail, second)])
    == [coat_of(0, [rail], first or second)]
}
