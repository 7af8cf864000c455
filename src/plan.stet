// Finds which tiles can share a stencil, and how each one is set.
part proofs/plan

import ./drawer { Drawer }
import ./geometry { Pose, Turns }
import ./numbers { Positive }
import ./outline { Outline }
import ./picture
import ./wall { Tile }

// `stencil` is a position in the plan's list of stencils.
pub data Setting { stencil: Size, pose: Pose }

// There's a setting for each tile, in reading order. A blank tile's is none.
pub data Plan { stencils: List<Outline>, settings: List<Setting?> }

// Whether the setting makes exactly this outline.
pub spec fn paints(stencils: [Outline], setting: Setting, outline: Outline, side: Int) -> Bool {
  setting.stencil < stencils.size and stencils[setting.stencil].lays_as(setting.pose, side, outline)
}

// Whether a tile comes out right: with no stencil if it's blank, and never flipped if it's one-way.
pub spec fn suits(stencils: [Outline], slot: Setting?, tile: Tile, side: Int) -> Bool {
  setting = slot else return tile.outline.is_blank()
  not tile.outline.is_blank()
    and paints(stencils, setting, tile.outline, side)
    and not (tile.is_one_way and setting.pose.is_flipped)
}

// Whether every tile comes out right.
pub spec fn Plan.is_right_for(self, tiles: [Tile], side: Int) -> Bool {
  @settings.size == tiles.size
    and every at, tile in tiles { suits(@stencils, @settings[at], tile, side) }
}

// Whether the stencils can be clipped for printing.
pub spec fn Plan.fits(self, side: Int) -> Bool {
  every stencil in @stencils { stencil.fits(side) }
}

// Whether some turn of the stencil, with the given face up, makes this outline.
pub spec fn can_paint(stencil: Outline, is_flipped: Bool, outline: Outline, side: Int) -> Bool {
  any turns in 0..4 { stencil.lays_as(Pose { turns, is_flipped }, side, outline) }
}

// Whether the stencil could paint the tile, without flipping any lettering.
pub spec fn serves(stencil: Outline, tile: Tile, side: Int) -> Bool {
  can_paint(stencil, false, tile.outline, side)
    or (not tile.is_one_way and can_paint(stencil, true, tile.outline, side))
}

// Whether the stencil is one from the drawer that serves the tile, or else is the tile's own
// outline, and nothing in the drawer would do.
spec fn is_chosen_for(stencil: Outline, tile: Tile, drawer: Drawer, side: Int) -> Bool {
  not tile.outline.is_blank()
    and serves(stencil, tile, side)
    and (drawer.has(stencil) or (stencil == tile.outline and not drawer.can_serve(tile, side)))
}

spec fn is_for_one_way(stencil: Outline, tiles: [Tile], drawer: Drawer, side: Int) -> Bool {
  any tile in tiles {
    tile.is_one_way and is_chosen_for(stencil, tile, drawer, side)
  }
}

// No stencil is an earlier one turned. Nor is it one flipped, unless both are for one-way tiles.
spec fn has_no_spare(stencils: [Outline], tiles: [Tile], drawer: Drawer, side: Int) -> Bool {
  every later in 0..stencils.size {
    every earlier in 0..later {
      not can_paint(stencils[earlier], false, stencils[later], side)
        and if can_paint(stencils[earlier], true, stencils[later], side) {
          is_for_one_way(stencils[earlier], tiles, drawer, side)
            and is_for_one_way(stencils[later], tiles, drawer, side)
        } else {
          true
        }
    }
  }
}

// Whether each stencil is laid on some tile, and face up unless it's from the drawer.
spec fn are_all_used(stencils: [Outline], settings: [Setting?], drawer: Drawer) -> Bool {
  every stencil in 0..stencils.size {
    any at in 0..settings.size {
      settings[at] is some(setting)
        and setting.stencil == stencil
        and (not setting.pose.is_flipped or drawer.has(stencils[stencil]))
    }
  }
}

pub spec fn are_chosen(stencils: [Outline], tiles: [Tile], drawer: Drawer, side: Int) -> Bool {
  every stencil in stencils {
    any tile in tiles { is_chosen_for(stencil, tile, drawer, side) }
  }
}

// A stencil is only laid face down if none would do face up.
pub spec fn flips_only_if_needed(
  stencils: [Outline],
  settings: [Setting?],
  tiles: [Tile],
  side: Int,
) -> Bool {
  settings.size == tiles.size and every at, tile in tiles {
    if settings[at] is some(setting) and setting.pose.is_flipped {
      every stencil in stencils { not can_paint(stencil, false, tile.outline, side) }
    }
  }
}

// Whether a tile looks like a one-way tile, after some turn.
spec fn looks_one_way(outline: Outline, tiles: [Tile], side: Int) -> Bool {
  any tile in tiles {
    tile.is_one_way and can_paint(tile.outline, false, outline, side)
  }
}

// Tiles that match after turning share a stencil. So do tiles that match after flipping, unless
// both look like one-way tiles, as b and d do.
pub spec fn Plan.shares_stencils(self, tiles: [Tile], side: Int) -> Bool {
  @settings.size == tiles.size and every i, a in tiles {
    every j, b in tiles {
      if should_share(a.outline, b.outline, tiles, side) {
        @settings[i]?.stencil == @settings[j]?.stencil
      }
    }
  }
}

spec fn should_share(a: Outline, b: Outline, tiles: [Tile], side: Int) -> Bool {
  can_paint(a, false, b, side)
    or (can_paint(a, true, b, side)
      and not (looks_one_way(a, tiles, side) and looks_one_way(b, tiles, side)))
}

// The stencils that have been chosen so far, and every outline that they can paint.
type Rack {
  side: Positive,
  stencils: List<Outline> = [],
  face_up: Map<Outline, Setting> = Map(),
  face_down: Map<Outline, Setting> = Map(),
}
  claim every outline, setting in @face_up {
    paints(@stencils, setting, outline, @side) and not setting.pose.is_flipped
  }
  claim every outline, setting in @face_down { paints(@stencils, setting, outline, @side) }
  claim every stencil in @stencils {
    every outline: Outline {
      if can_paint(stencil, false, outline, @side) { @face_up.has(outline) }
    }
  }
  claim every stencil in @stencils {
    every outline: Outline {
      if can_paint(stencil, true, outline, @side) { @face_down.has(outline) }
    }
  }

// Returns a way to paint the tile, and adds a stencil only if none in the rack will do. That one
// comes from the drawer if it can.
fn Rack.setting_for(edit self, tile: Tile, drawer: Drawer) -> Setting {
  proved require not tile.outline.is_blank()
  claim suits(@stencils, result, tile, @side)
  claim @side == old @side
  claim if result.pose.is_flipped {
    every stencil in @stencils { not can_paint(stencil, false, tile.outline, @side) }
  }

  claim @stencils == old @stencils or @stencils == old @stencils + [@stencils[result.stencil]]
  claim if @stencils != old @stencils {
    result.stencil == old @stencils.size
      and is_chosen_for(@stencils[result.stencil], tile, drawer, @side)
      and (not result.pose.is_flipped or drawer.has(@stencils[result.stencil]))
  }

  claim if @stencils != old @stencils {
    every stencil in old @stencils {
      not can_paint(stencil, false, @stencils[result.stencil], @side)
        and (tile.is_one_way or not can_paint(stencil, true, @stencils[result.stencil], @side))
    }
  }

  if @find(tile) is some(setting) { return setting }
  added = drawer.stencil_for(tile, @side) else tile.outline
  proof outline.lays_as_itself(tile.outline, @side)
  proof is_unlike_rack(@stencils, added, tile, @side)
  @add(added)
  @find(tile) else panic("the stencil that was added for a tile paints it")
}

fn Rack.find(self, tile: Tile) -> Setting? {
  claim (result is not none) == any stencil in @stencils { serves(stencil, tile, @side) }
  claim if result is some(setting) {
    paints(@stencils, setting, tile.outline, @side)
      and not (tile.is_one_way and setting.pose.is_flipped)
  }

  claim if result is some(setting) and setting.pose.is_flipped {
    every stencil in @stencils { not can_paint(stencil, false, tile.outline, @side) }
  }

  if @face_up.get(tile.outline) is some(setting) { return setting }
  if tile.is_one_way { none } else { @face_down.get(tile.outline) }
}

fn Rack.add(edit self, added: Outline) {
  claim @stencils == old @stencils + [added], @side == old @side

  stencil = @stencils.size
  @stencils.push(added)

  // A symmetric outline fits in several ways. The smallest turn is stored last, so that it's kept.
  for turns in reverse 0..4 {
    invariant every outline, _ in old @face_up { @face_up.has(outline) }
    invariant every outline, _ in old @face_down { @face_down.has(outline) }
    invariant every done in turns..4 {
      every outline: Outline {
        if added.lays_as(Pose { turns: done }, @side, outline) { @face_up.has(outline) }
      }
    }

    invariant every done in turns..4 {
      every outline: Outline {
        if added.lays_as(Pose { turns: done, is_flipped: true }, @side, outline) {
          @face_down.has(outline)
        }
      }
    }

    turned = Pose { turns }
    flipped = Pose { turns, is_flipped: true }
    @face_up[added.posed(turned, @side)] = Setting { stencil, pose: turned }
    @face_down[added.posed(flipped, @side)] = Setting { stencil, pose: flipped }
  }
}

pub fn make_plan(tiles: [Tile], side: Positive, drawer: Drawer) -> Plan {
  claim result.is_right_for(tiles, side)
  claim has_no_spare(result.stencils, tiles, drawer, side)
  claim are_all_used(result.stencils, result.settings, drawer)
  claim are_chosen(result.stencils, tiles, drawer, side)
  claim flips_only_if_needed(result.stencils, result.settings, tiles, side)
  claim result.shares_stencils(tiles, side)

  // No plan that paints the same tiles has fewer stencils.
  claim every other: Plan {
    if other.is_right_for(tiles, side) { result.stencils.size <= other.stencils.size }
  }

  // Nor has any fewer to prick.
  claim every other: Plan {
    if other.is_right_for(tiles, side) {
      drawer.missing_count(result.stencils) <= drawer.missing_count(other.stencils)
    }
  }

  var rack = Rack { side }
  var settings: List<Setting?> = List.filled(tiles.size, none)

  // One-way tiles go first, so that they decide which face of a stencil is up. If another tile
  // took the wrong face before them, they'd need a second stencil.
  for at, tile in tiles {
    invariant has_no_spare(rack.stencils, tiles, drawer, side)
    invariant are_all_used(rack.stencils, settings, drawer)
    invariant are_chosen(rack.stencils, tiles, drawer, side)
    invariant every stencil in rack.stencils { is_for_one_way(stencil, tiles, drawer, side) }
    invariant every i in 0..tiles.size {
      if i < at and tiles[i].is_one_way {
        suits(rack.stencils, settings[i], tiles[i], side)
      } else {
        settings[i] is none
      }
    }

    if tile.is_one_way and not tile.outline.is_blank() {
      settings[at] = rack.setting_for(tile, drawer)
    }
  }

  for at, tile in tiles {
    // From here on, a stencil is only added if no face of an earlier one will do.
    invariant flips_only_if_needed(rack.stencils, settings, tiles, side)
    invariant has_no_spare(rack.stencils, tiles, drawer, side)
    invariant are_all_used(rack.stencils, settings, drawer)
    invariant are_chosen(rack.stencils, tiles, drawer, side)
    invariant every i in 0..tiles.size {
      if i < at or tiles[i].is_one_way {
        suits(rack.stencils, settings[i], tiles[i], side)
      } else {
        settings[i] is none
      }
    }

    proof rack_stays_apart(rack.stencils, settings, tiles, side)
    if not tile.is_one_way and not tile.outline.is_blank() {
      settings[at] = rack.setting_for(tile, drawer)
    }
  }

  plan = Plan { stencils: take rack.stencils, settings }
  proof matching_tiles_share(plan, tiles, drawer, side)
  prove every other: Plan {
    if other.is_right_for(tiles, side) {
      plan.stencils.size <= other.stencils.size
        and drawer.missing_count(plan.stencils) <= drawer.missing_count(other.stencils)
    }
  } by {
    none_has_fewer(plan, other, tiles, drawer, side)
  }

  plan
}

// How many tiles to paint through each face of a stencil.
pub data Batch { face_up: Int = 0, face_down: Int = 0 }

spec fn use_count(settings: [Setting?], stencil: Int, is_flipped: Bool) -> Int {
  settings.count(
    slot => slot is some(s) and s.stencil == stencil and s.pose.is_flipped == is_flipped
  )
}

// There's one for each stencil.
pub fn Plan.batches(self) -> List<Batch> {
  claim result.size == @stencils.size
  claim every stencil, batch in result {
    batch.face_up == use_count(@settings, stencil, false)
      and batch.face_down == use_count(@settings, stencil, true)
  }

  var batches = List.filled(@stencils.size, Batch {})
  for slot in @settings {
    setting = slot else continue
    edit batch = batches[setting.stencil]
    if setting.pose.is_flipped { batch.face_down += 1 } else { batch.face_up += 1 }
  }

  batches
}
