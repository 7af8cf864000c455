// Sorts what's on one tile by layer.
import ./outline { Outline }
import ./wall { Layer, Piece, Tile }

// What's painted on a tile through one stencil. `tile` is how it would look with this coat alone.
pub data Coat { layer: Layer, tile: Tile }

// A tile's coats, in layer order. A blank tile has none.
pub fn stack(pieces: [Piece]) -> List<Coat> { merged(by_layer(pieces)) }

fn by_layer(pieces: [Piece]) -> List<Coat> {
  var coats =
    pieces.group_by(piece => piece.layer).map((layer, own) => Coat { layer, tile: Tile.of(own) })
  coats.sort_by(coat => coat.layer)
  coats
}

// Identical outlines are laid once, in the place of the first, and face up if any has lettering.
fn merged(coats: [Coat]) -> List<Coat> {
  var kept = List<Coat>(), positions = Map<Outline, Size>()
  for coat in coats {
    if positions.get(coat.tile.outline) is some(at) {
      if coat.tile.is_one_way { kept[at].tile.is_one_way = true }
    } else {
      positions[coat.tile.outline] = kept.size
      kept.push(coat)
    }
  }

  kept
}
