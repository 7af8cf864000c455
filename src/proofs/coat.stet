// Why grouping a tile's pieces and merging the outlines leaves one coat for each.
part of coat

spec fn is_group_of(own: [Piece], pieces: [Piece], layer: Layer) -> Bool {
  not own.is_empty()
    and (every piece in own { piece.layer == layer and pieces.has(piece) })
    and every piece in pieces {
      if piece.layer == layer { own.has(piece) }
    }
}

spec fn is_coat_of(coat: Coat, own: [Piece], layer: Layer) -> Bool {
  coat.layer == layer
    and (every step: Span { coat.tile.outline.has(step) == wall.any_piece_has(own, step) })
    and coat.tile.is_one_way == any piece in own { piece.is_one_way }
}

proof fn group_is_layer(coat: Coat, own: [Piece], pieces: [Piece], layer: Layer) {
  require is_group_of(own, pieces, layer), is_coat_of(coat, own, layer)
  claim is_whole_layer(coat, pieces)

  prove coat.tile.outline.has(picture.first_step(own[0].line.span()))
  prove every step: Span {
    wall.any_piece_has(own, step) == has_step_in(pieces, layer, step)
  }
}

proof fn has_one_outline(a: Outline, b: Outline, pieces: [Piece], layer: Layer) {
  require is_outline_of(a, pieces, layer), is_outline_of(b, pieces, layer)
  claim a == b

  outline.alike_are_equal(a, b)
}

proof fn stacks_up(pieces: [Piece], layers: [Coat], coats: [Coat]) {
  require every coat in layers { is_whole_layer(coat, pieces) }
  require every piece in pieces {
    any coat in layers { coat.layer == piece.layer }
  }

  require is_merged(coats, layers)
  claim is_stack_of(coats, pieces)

  prove every own in layers {
    every coat in coats {
      if is_outline_of(coat.tile.outline, pieces, own.layer) {
        coat.tile.outline == own.tile.outline
      }
    }
  } by {
    has_one_outline(coat.tile.outline, own.tile.outline, pieces, own.layer)
  }
}
