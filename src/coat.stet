// Sorts what's on one tile by layer.
part proofs/coat

import ./layer { Layer }
import ./outline { Outline }
import ./picture { Span }
import ./wall { Piece, Tile }

// What's painted on a tile through one stencil. `tile` is how it would look with this coat alone.
pub data Coat { layer: Layer, tile: Tile }

pub spec fn has_step_in(pieces: [Piece], layer: Layer, step: Span) -> Bool {
  any piece in pieces { piece.layer == layer and piece.line.span().has(step) }
}

// Whether the outline has just the steps of this layer's pieces.
pub spec fn is_outline_of(outline: Outline, pieces: [Piece], layer: Layer) -> Bool {
  opaque
  every step: Span { outline.has(step) == has_step_in(pieces, layer, step) }
}

pub spec fn are_distinct(coats: [Coat]) -> Bool {
  every later in 0..coats.size {
    every earlier in 0..later { coats[earlier].tile.outline != coats[later].tile.outline }
  }
}

// Whether there's one coat for each outline that the layers have, and it's lettering if any of them
// is.
pub spec fn is_stack_of(coats: [Coat], pieces: [Piece]) -> Bool {
  opaque
  are_distinct(coats)
    and (every piece in pieces {
      any coat in coats { is_outline_of(coat.tile.outline, pieces, piece.layer) }
    })
    and every coat in coats {
      not coat.tile.outline.is_blank()
        and is_outline_of(coat.tile.outline, pieces, coat.layer)
        and coat.tile.is_one_way == any piece in pieces {
          piece.is_one_way and is_outline_of(coat.tile.outline, pieces, piece.layer)
        }
    }
}

// A tile's coats, in layer order. A blank tile has none.
pub fn stack(pieces: [Piece]) -> List<Coat> {
  claim is_stack_of(result, pieces)

  layers = by_layer(pieces)
  coats = merged(layers)
  proof stacks_up(pieces, layers, coats)
  coats
}

// Whether the coat is what its layer has on the tile, before any are merged.
spec fn is_whole_layer(coat: Coat, pieces: [Piece]) -> Bool {
  not coat.tile.outline.is_blank()
    and is_outline_of(coat.tile.outline, pieces, coat.layer)
    and coat.tile.is_one_way
      == any piece in pieces { piece.is_one_way and piece.layer == coat.layer }
}

spec fn is_merged(kept: [Coat], coats: [Coat]) -> Bool {
  are_distinct(kept)
    and (every coat in coats {
      any each in kept { each.tile.outline == coat.tile.outline }
    })
    and every each in kept {
      (any coat in coats {
        coat.layer == each.layer and coat.tile.outline == each.tile.outline
      })
        and each.tile.is_one_way == any coat in coats {
          coat.tile.is_one_way and coat.tile.outline == each.tile.outline
        }
    }
}

fn by_layer(pieces: [Piece]) -> List<Coat> {
  claim every coat in result { is_whole_layer(coat, pieces) }
  claim every piece in pieces {
    any coat in result { coat.layer == piece.layer }
  }

  groups = pieces.group_by(piece => piece.layer)
  prove every layer, own in groups { is_group_of(own, pieces, layer) }
  var coats = groups.map((layer, own) => coat_for(layer, own))
  prove every layer, own in groups {
    every coat in coats {
      if is_coat_of(coat, own, layer) { is_whole_layer(coat, pieces) }
    }
  } by {
    group_is_layer(coat, own, pieces, layer)
  }

  coats.sort_by(coat => coat.layer)
  coats
}

// Identical outlines are laid once, in the place of the first, and face up if any has lettering.
fn merged(coats: [Coat]) -> List<Coat> {
  claim is_merged(result, coats)

  var kept = List<Coat>(), positions = Map<Outline, Size>()
  for done, coat in coats {
    invariant every outline, at in positions { at < kept.size and kept[at].tile.outline == outline }
    invariant every each in kept { positions.has(each.tile.outline) }
    invariant is_merged(kept, coats[..done])

    if positions.get(coat.tile.outline) is some(at) {
      if coat.tile.is_one_way { kept[at].tile.is_one_way = true }
    } else {
      positions[coat.tile.outline] = kept.size
      kept.push(coat)
    }
  }

  kept
}

fn coat_for(layer: Layer, own: [Piece]) -> Coat {
  claim is_coat_of(result, own, layer)

  Coat { layer, tile: Tile.of(own) }
}
