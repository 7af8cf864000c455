// Finds which tiles can share a stencil, and how each one is set.
import ./geometry { Pose, Turns }
import ./outline { Outline }
import ./wall { Tile }

// `stencil` is a position in the plan's list of stencils.
pub data Setting { stencil: Size, pose: Pose }

// There's a setting for each tile, in reading order. A blank tile's is none.
pub data Plan { stencils: List<Outline>, settings: List<Setting?> }

// The stencils that have been pricked so far, and every outline that they can paint.
type Rack {
  side: Int,
  stencils: List<Outline> = [],
  face_up: Map<Outline, Setting> = Map(),
  face_down: Map<Outline, Setting> = Map(),
}

// Returns a way to paint the tile, and adds a stencil only if none in the rack will do.
fn Rack.setting_for(edit self, tile: Tile) -> Setting {
  if @face_up.get(tile.outline) is some(setting) { return setting }
  if not tile.is_one_way and @face_down.get(tile.outline) is some(setting) { return setting }

  stencil = @stencils.size
  @stencils.push(tile.outline)

  // A symmetric outline fits in several ways. The smallest turn is stored last, so that it's kept.
  for turns in reverse 0..4 {
    turned = Pose { turns }
    flipped = Pose { turns, is_flipped: true }
    @face_up[tile.outline.posed(turned, @side)] = Setting { stencil, pose: turned }
    @face_down[tile.outline.posed(flipped, @side)] = Setting { stencil, pose: flipped }
  }

  Setting { stencil, pose: geometry.upright }
}

pub fn make_plan(tiles: [Tile], side: Int) -> Plan {
  var rack = Rack { side }
  var settings: List<Setting?> = List.filled(tiles.size, none)

  // One-way tiles go first, so that they decide which face of a stencil is up. If another tile
  // took the wrong face before them, they'd need a second stencil.
  for at, tile in tiles {
    if tile.is_one_way and not tile.outline.is_blank() { settings[at] = rack.setting_for(tile) }
  }

  for at, tile in tiles {
    if not tile.is_one_way and not tile.outline.is_blank() { settings[at] = rack.setting_for(tile) }
  }

  Plan { stencils: take rack.stencils, settings }
}

// How many tiles to paint through each face of a stencil.
pub data Batch { face_up: Int = 0, face_down: Int = 0 }

// There's one for each stencil.
pub fn Plan.batches(self) -> List<Batch> {
  var batches = List.filled(@stencils.size, Batch {})
  for slot in @settings {
    setting = slot else continue
    edit batch = batches[setting.stencil]
    if setting.pose.is_flipped { batch.face_down += 1 } else { batch.face_up += 1 }
  }

  batches
}
