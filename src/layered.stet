// Plans a wall whose tiles are each painted through several stencils.
import ./coat { Coat }
import ./kinds { Placing }
import ./outline { Outline }
import ./plan { Batch, Plan, Setting }
import ./wall { Layer, Positive, Tile }

pub data LayeredPlan {
  stencils: List<Outline>,
  kinds: List<List<Setting>>,  // How to lay each kind's stencils, in layer order.
  placings: List<Placing?>,  // There's one for each tile, in reading order. A blank tile's is none.
}

// Whether the stencils can be clipped for printing.
pub spec fn LayeredPlan.fits(self, side: Int) -> Bool {
  every stencil in @stencils { stencil.fits(side) }
}

// `stacks` has the coats of each tile, in reading order.
pub fn make_plan(stacks: [List<Coat>], side: Positive) -> LayeredPlan {
  tiles = in_layer_order(stacks)
  shared = plan.make_plan(tiles, side)
  settings = settings_by_outline(tiles, shared)
  found = kinds.find(stacks, side)
  LayeredPlan {
    stencils: take shared.stencils,
    kinds: found.first_tiles.map(at => settings_for(stacks[at], settings)),
    placings: take found.placings,
  }
}

// The different coats, each as a tile of its own, by layer and then in reading order.
fn in_layer_order(stacks: [List<Coat>]) -> List<Tile> {
  var earliest = Map<Tile, (Layer, Int)>()
  for at, coats in stacks {
    for coat in coats {
      edit place = earliest.get_or_insert(coat.tile, (coat.layer, at))
      if coat.layer < place.0 { place = (coat.layer, at) }
    }
  }

  var entries = earliest.entry_list()
  entries.sort_by(entry => entry.value)
  entries.map(entry => entry.key)
}

fn settings_by_outline(tiles: [Tile], shared: Plan) -> Map<Outline, Setting> {
  var settings = Map<Outline, Setting>()
  for at, tile in tiles {
    settings[tile.outline] = shared.settings[at] else panic("no coat is blank")
  }

  settings
}

fn settings_for(coats: [Coat], settings: Map<Outline, Setting>) -> List<Setting> {
  coats.map(coat => settings.get(coat.tile.outline) else panic("every coat has a setting"))
}

// How many tiles to paint of each kind.
pub fn LayeredPlan.tile_counts(self) -> List<Int> {
  var counts = List.filled(@kinds.size, 0)
  for slot in @placings {
    if slot is some(placing) { counts[placing.kind] += 1 }
  }

  counts
}

// How many times each stencil is laid.
pub fn LayeredPlan.batches(self) -> List<Batch> {
  var batches = List.filled(@stencils.size, Batch {})
  for slot in @placings {
    placing = slot else continue
    for setting in @kinds[placing.kind] {
      edit batch = batches[setting.stencil]
      if setting.pose.is_flipped { batch.face_down += 1 } else { batch.face_up += 1 }
    }
  }

  batches
}
