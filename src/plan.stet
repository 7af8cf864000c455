// Finds which tiles can share a stencil, and how each one is set.
part proofs/plan

import ./drawer { Drawer }
import ./geometry { Pose, Turns }
import ./outline { Outline, lays_as_itself }
import ./picture
import ./wall { Positive, Tile }

// `stencil` is a position in the plan's list of stencils.
pub data Setting { stencil: Size, pose: Pose }

// There's a setting for each tile, in reading order. A blank tile's is none.
pub data Plan { stencils: List<Outline>, settings: List<Setting?> }

// Whether the setting makes exactly this outline.
pub spec fn paints(stencils: [Outline], setting: Setting, outline: Outline, side: Int) -> Bool {
  setting.stencil < stencils.size and stencils[setting.stencil].lays_as(setting.pose, side, outline)
}

// Whether a tile comes out right: with no stencil if it's blank, and never flipped if it's one-way.
pub spec fn suits(stencils: [Outline], slot: Setting?, tile: Tile, side: Int) -> Bool {
  setting = slot else return tile.outline.is_blank()
  not tile.outline.is_blank()
    and paints(stencils, setting, tile.outline, side)
    and not (tile.is_one_way and setting.pose.is_flipped)
}

// Whether every tile comes out right.
pub spec fn Plan.is_right_for(self, tiles: [Tile], side: Int) -> Bool {
  @settings.size == tiles.size
    and every at, tile in tiles { suits(@stencils, @settings[at], tile, side) }
}

// Whether the stencils can be clipped for printing.
pub spec fn Plan.fits(self, side: Int) -> Bool {
  every stencil in @stencils { stencil.fits(side) }
}

// Whether some turn of the stencil, with the given face up, makes this outline.
pub spec fn can_paint(stencil: Outline, is_flipped: Bool, outline: Outline, side: Int) -> Bool {
  any turns in 0..4 { stencil.lays_as(Pose { turns, is_flipped }, side, outline) }
}

spec fn is_one_way_outline(outline: Outline, tiles: [Tile]) -> Bool {
  any tile in tiles { tile.is_one_way and tile.outline == outline }
}

// No stencil is an earlier one turned. Nor is it one flipped, unless both are for one-way tiles.
spec fn has_no_spare(stencils: [Outline], tiles: [Tile], side: Int) -> Bool {
  every later in 0..stencils.size {
    every earlier in 0..later {
      not can_paint(stencils[earlier], false, stencils[later], side)
        and if can_paint(stencils[earlier], true, stencils[later], side) {
          is_one_way_outline(stencils[earlier], tiles)
            and is_one_way_outline(stencils[later], tiles)
        } else {
          true
        }
    }
  }
}

// Whether each of the first `count` stencils is laid face up on some tile.
spec fn are_all_used(count: Int, settings: [Setting?]) -> Bool {
  every stencil in 0..count {
    any at in 0..settings.size {
      settings[at] is some(setting) and setting.stencil == stencil and not setting.pose.is_flipped
    }
  }
}

pub spec fn are_tile_outlines(stencils: [Outline], tiles: [Tile]) -> Bool {
  every stencil in stencils {
    any tile in tiles { tile.outline == stencil }
  }
}

// A stencil is only laid face down if none would do face up.
pub spec fn flips_only_if_needed(
  stencils: [Outline],
  settings: [Setting?],
  tiles: [Tile],
  side: Int,
) -> Bool {
  settings.size == tiles.size and every at, tile in tiles {
    if settings[at] is some(setting) and setting.pose.is_flipped {
      every stencil in stencils { not can_paint(stencil, false, tile.outline, side) }
    }
  }
}

// Whether a tile looks like a one-way tile, after some turn.
spec fn looks_one_way(outline: Outline, tiles: [Tile], side: Int) -> Bool {
  any tile in tiles {
    tile.is_one_way and can_paint(tile.outline, false, outline, side)
  }
}

// Tiles that match after turning share a stencil. So do tiles that match after flipping, unless
// both look like one-way tiles, as b and d do.
pub spec fn Plan.shares_stencils(self, tiles: [Tile], side: Int) -> Bool {
  @settings.size == tiles.size and every i, a in tiles {
    every j, b in tiles {
      if should_share(a.outline, b.outline, tiles, side) {
        @settings[i]?.stencil == @settings[j]?.stencil
      }
    }
  }
}

spec fn should_share(a: Outline, b: Outline, tiles: [Tile], side: Int) -> Bool {
  can_paint(a, false, b, side)
    or (can_paint(a, true, b, side)
      and not (looks_one_way(a, tiles, side) and looks_one_way(b, tiles, side)))
}

// The stencils that have been chosen so far, and every outline that they can paint.
type Rack {
  side: Positive,
  stencils: List<Outline> = [],
  face_up: Map<Outline, Setting> = Map(),
  face_down: Map<Outline, Setting> = Map(),
}
  claim every outline, setting in @face_up {
    paints(@stencils, setting, outline, @side) and not setting.pose.is_flipped
  }
  claim every outline, setting in @face_down { paints(@stencils, setting, outline, @side) }
  claim every stencil in @stencils {
    every outline: Outline {
      if can_paint(stencil, false, outline, @side) { @face_up.has(outline) }
    }
  }
  claim every stencil in @stencils {
    every outline: Outline {
      if can_paint(stencil, true, outline, @side) { @face_down.has(outline) }
    }
  }

// Returns a way to paint the tile, and adds a stencil only if none in the rack will do. That one
// comes from the drawer if it can.
fn Rack.setting_for(edit self, tile: Tile, drawer: Drawer) -> Setting {
  proved require not tile.outline.is_blank()
  claim suits(@stencils, result, tile, @side)
  claim @side == old @side
  claim if result.pose.is_flipped {
    every stencil in @stencils { not can_paint(stencil, false, tile.outline, @side) }
  }

  claim @stencils == old @stencils or @stencils == old @stencils + [tile.outline]
  claim if @stencils != old @stencils {
    result.stencil == old @stencils.size and not result.pose.is_flipped
  }

  claim if @stencils != old @stencils {
    every stencil in old @stencils {
      not can_paint(stencil, false, tile.outline, @side)
        and (tile.is_one_way or not can_paint(stencil, true, tile.outline, @side))
    }
  }

  if @find(tile) is some(setting) { return setting }
  @add(drawer.stencil_for(tile, @side) else tile.outline)
  @find(tile) else panic("the stencil that was added for a tile paints it")
}

fn Rack.find(self, tile: Tile) -> Setting? {
  if @face_up.get(tile.outline) is some(setting) { return setting }
  if tile.is_one_way { none } else { @face_down.get(tile.outline) }
}

fn Rack.add(edit self, added: Outline) {
  stencil = @stencils.size
  @stencils.push(added)

  // A symmetric outline fits in several ways. The smallest turn is stored last, so that it's kept.
  for turns in reverse 0..4 {
    invariant every outline, _ in old @face_up { @face_up.has(outline) }
    invariant every outline, _ in old @face_down { @face_down.has(outline) }
    invariant every done in turns..4 {
      every outline: Outline {
        if added.lays_as(Pose { turns: done }, @side, outline) { @face_up.has(outline) }
      }
    }

    invariant every done in turns..4 {
      every outline: Outline {
        if added.lays_as(Pose { turns: done, is_flipped: true }, @side, outline) {
          @face_down.has(outline)
        }
      }
    }

    turned = Pose { turns }
    flipped = Pose { turns, is_flipped: true }
    @face_up[added.posed(turned, @side)] = Setting { stencil, pose: turned }
    @face_down[added.posed(flipped, @side)] = Setting { stencil, pose: flipped }
  }
}

pub fn make_plan(tiles: [Tile], side: Positive, drawer: Drawer = Drawer()) -> Plan {
  claim result.is_right_for(tiles, side)
  claim has_no_spare(result.stencils, tiles, side)
  claim are_all_used(result.stencils.size, result.settings)
  claim are_tile_outlines(result.stencils, tiles)
  claim flips_only_if_needed(result.stencils, result.settings, tiles, side)
  claim result.shares_stencils(tiles, side)

  // No plan that paints the same tiles has fewer stencils.
  claim every other: Plan {
    if other.is_right_for(tiles, side) { result.stencils.size <= other.stencils.size }
  }

  var rack = Rack { side }
  var settings: List<Setting?> = List.filled(tiles.size, none)

  // One-way tiles go first, so that they decide which face of a stencil is up. If another tile
  // took the wrong face before them, they'd need a second stencil.
  for at, tile in tiles {
    invariant has_no_spare(rack.stencils, tiles, side)
    invariant are_all_used(rack.stencils.size, settings)
    invariant are_tile_outlines(rack.stencils, tiles)
    invariant every stencil in rack.stencils { is_one_way_outline(stencil, tiles) }
    invariant every i in 0..tiles.size {
      if i < at and tiles[i].is_one_way {
        suits(rack.stencils, settings[i], tiles[i], side)
      } else {
        settings[i] is none
      }
    }

    if tile.is_one_way and not tile.outline.is_blank() {
      settings[at] = rack.setting_for(tile, drawer)
    }
  }

  for at, tile in tiles {
    // From here on, a stencil is only added if no face of an earlier one will do.
    invariant flips_only_if_needed(rack.stencils, settings, tiles, side)
    invariant has_no_spare(rack.stencils, tiles, side)
    invariant are_all_used(rack.stencils.size, settings)
    invariant are_tile_outlines(rack.stencils, tiles)
    invariant every i in 0..tiles.size {
      if i < at or tiles[i].is_one_way {
        suits(rack.stencils, settings[i], tiles[i], side)
      } else {
        settings[i] is none
      }
    }

    proof rack_stays_apart(rack.stencils, settings, tiles, tile.outline, side)
    if not tile.is_one_way and not tile.outline.is_blank() {
      settings[at] = rack.setting_for(tile, drawer)
    }
  }

  plan = Plan { stencils: take rack.stencils, settings }
  proof matching_tiles_share(plan, tiles, side)
  prove every other: Plan {
    if other.is_right_for(tiles, side) { plan.stencils.size <= other.stencils.size }
  } by {
    none_has_fewer(plan, other, tiles, side)
  }

  plan
}

// How many tiles to paint through each face of a stencil.
pub data Batch { face_up: Int = 0, face_down: Int = 0 }

spec fn use_count(settings: [Setting?], stencil: Int, is_flipped: Bool) -> Int {
  settings.count(
    slot => slot is some(s) and s.stencil == stencil and s.pose.is_flipped == is_flipped
  )
}

// There's one for each stencil.
pub fn Plan.batches(self) -> List<Batch> {
  claim result.size == @stencils.size
  claim every stencil, batch in result {
    batch.face_up == use_count(@settings, stencil, false)
      and batch.face_down == use_count(@settings, stencil, true)
  }

  var batches = List.filled(@stencils.size, Batch {})
  for slot in @settings {
    setting = slot else continue
    edit batch = batches[setting.stencil]
    if setting.pose.is_flipped { batch.face_down += 1 } else { batch.face_up += 1 }
  }

  batches
}
