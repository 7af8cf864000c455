// Finds which tiles are painted alike, and only set with another edge on top.
import ./coat { Coat }
import ./geometry { Pose, Turns }
import ./outline { Outline }
import ./wall { Positive }

// A tile is its kind's first tile, turned clockwise. `kind` is a position in the list of kinds.
pub data Placing { kind: Size, turns: Turns }

pub data Kinds {
  first_tiles: List<Size>,   // There's one for each kind.
  placings: List<Placing?>,  // There's one for each tile, in reading order. A blank tile's is none.
}

// A wall can have far more kinds than outlines, so a kind is looked up by its outlines' numbers.
type Numbering { numbers: Map<Outline, Size> }

fn Numbering.new(stacks: [List<Coat>]) -> Numbering {
  var numbers = Map<Outline, Size>()
  for coats in stacks {
    for coat in coats {
      if not numbers.has(coat.tile.outline) { numbers[coat.tile.outline] = numbers.size }
    }
  }

  Numbering { numbers }
}

// The set of a tile's outlines once it's turned, or none if one of them is nowhere on the wall.
fn Numbering.key(self, coats: [Coat], turns: Turns, side: Positive) -> List<Size>? {
  var key = List<Size>()
  for coat in coats {
    key.push(try @numbers.get(coat.tile.outline.posed(Pose { turns }, side)))
  }

  key.sort()
  key.dedup()
  key
}

// `stacks` has the coats of each tile, in reading order.
pub fn find(stacks: [List<Coat>], side: Positive) -> Kinds {
  numbering = Numbering(stacks)
  var first_tiles = List<Size>(), placings = List<Placing?>(), known = Map<List<Size>, Placing>()
  for at, coats in stacks {
    key = numbering.key(coats, 0, side) else panic("every outline on the wall has a number")
    if coats.is_empty() {
      placings.push(none)
    } else if known.get(key) is some(placing) {
      placings.push(placing)
    } else {
      kind = first_tiles.size
      first_tiles.push(at)
      placings.push(Placing { kind, turns: 0 })

      // A symmetric tile fits in several ways. The smallest turn is stored last, so that it's kept.
      for turns in reverse 0..4 {
        if numbering.key(coats, turns, side) is some(turned) {
          known[turned] = Placing { kind, turns }
        }
      }
    }
  }

  Kinds { first_tiles, placings }
}
