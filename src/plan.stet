// Finds which tiles can share a stencil, and how each one is set.
import ./geometry { Pose, Turns }
import ./outline { Outline }
import ./wall { Tile }

// `stencil` is a position in the plan's list of stencils.
pub data Setting { stencil: Size, pose: Pose }

// There's a setting for each tile, in reading order. A blank tile's is none.
pub data Plan { stencils: List<Outline>, settings: List<Setting?> }

// Whether the setting makes exactly this outline.
spec fn paints(stencils: [Outline], setting: Setting, outline: Outline, side: Int) -> Bool {
  setting.stencil < stencils.size and stencils[setting.stencil].posed(setting.pose, side) == outline
}

// Whether a tile comes out right: blank if it should be, and never flipped if it's one-way.
spec fn suits(stencils: [Outline], slot: Setting?, tile: Tile, side: Int) -> Bool {
  setting = slot else return tile.outline.is_blank()
  paints(stencils, setting, tile.outline, side)
    and not (tile.is_one_way and setting.pose.is_flipped)
}

// The stencils that have been pricked so far, and every outline that they can paint.
type Rack {
  side: Int,
  stencils: List<Outline> = [],
  face_up: Map<Outline, Setting> = Map(),
  face_down: Map<Outline, Setting> = Map(),
}
  claim every outline, setting in @face_up {
    paints(@stencils, setting, outline, @side) and not setting.pose.is_flipped
  }
  claim every outline, setting in @face_down { paints(@stencils, setting, outline, @side) }

// Returns a way to paint the tile, and adds a stencil only if none in the rack will do.
fn Rack.setting_for(edit self, tile: Tile) -> Setting {
  claim suits(@stencils, result, tile, @side)
  claim @side == old @side
  claim @stencils == old @stencils or @stencils == old @stencils + [tile.outline]

  if @face_up.get(tile.outline) is some(setting) { return setting }
  if not tile.is_one_way and @face_down.get(tile.outline) is some(setting) { return setting }

  stencil = @stencils.size
  @stencils.push(tile.outline)

  // A symmetric outline fits in several ways. The smallest turn is stored last, so that it's kept.
  for turns in reverse 0..4 {
    turned = Pose { turns }
    flipped = Pose { turns, is_flipped: true }
    @face_up[tile.outline.posed(turned, @side)] = Setting { stencil, pose: turned }
    @face_down[tile.outline.posed(flipped, @side)] = Setting { stencil, pose: flipped }
  }

  Setting { stencil, pose: geometry.upright }
}

pub fn make_plan(tiles: [Tile], side: Int) -> Plan {
  claim result.settings.size == tiles.size
  claim every at, tile in tiles { suits(result.stencils, result.settings[at], tile, side) }

  var rack = Rack { side }
  var settings: List<Setting?> = List.filled(tiles.size, none)

  // One-way tiles go first, so that they decide which face of a stencil is up. If another tile
  // took the wrong face before them, they'd need a second stencil.
  for at, tile in tiles {
    invariant rack.side == side and settings.size == tiles.size
    invariant every i in 0..tiles.size {
      if i < at and tiles[i].is_one_way {
        suits(rack.stencils, settings[i], tiles[i], side)
      } else {
        settings[i] is none
      }
    }

    if tile.is_one_way and not tile.outline.is_blank() { settings[at] = rack.setting_for(tile) }
  }

  for at, tile in tiles {
    invariant rack.side == side and settings.size == tiles.size
    invariant every i in 0..tiles.size {
      if i < at or tiles[i].is_one_way {
        suits(rack.stencils, settings[i], tiles[i], side)
      } else {
        settings[i] is none
      }
    }

    if not tile.is_one_way and not tile.outline.is_blank() { settings[at] = rack.setting_for(tile) }
  }

  Plan { stencils: take rack.stencils, settings }
}

// How many tiles to paint through each face of a stencil.
pub data Batch { face_up: Int = 0, face_down: Int = 0 }

spec fn use_count(settings: [Setting?], stencil: Int, is_flipped: Bool) -> Int {
  settings.count(
    slot => slot is some(s) and s.stencil == stencil and s.pose.is_flipped == is_flipped
  )
}

// There's one for each stencil.
pub fn Plan.batches(self) -> List<Batch> {
  claim result.size == @stencils.size
  claim every stencil, batch in result {
    batch.face_up == use_count(@settings, stencil, false)
      and batch.face_down == use_count(@settings, stencil, true)
  }

  var batches = List.filled(@stencils.size, Batch {})
  for slot in @settings {
    setting = slot else continue
    edit batch = batches[setting.stencil]
    if setting.pose.is_flipped { batch.face_down += 1 } else { batch.face_up += 1 }
  }

  batches
}
