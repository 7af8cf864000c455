// Why a plan with no spare stencil is as small as any, and has matching tiles share.
part of plan

proof fn can_paint_by(stencil: Outline, pose: Pose, tile: Outline, side: Int) {
  require stencil.lays_as(pose, side, tile)
  claim can_paint(stencil, pose.is_flipped, tile, side)
}

pub proof fn paints_back(a: Outline, is_flipped: Bool, b: Outline, side: Int) {
  require can_paint(a, is_flipped, b, side)
  claim can_paint(b, is_flipped, a, side)
}

pub proof fn paints_twice(
  a: Outline,
  first: Bool,
  b: Outline,
  second: Bool,
  c: Outline,
  side: Int,
) {
  require can_paint(a, first, b, side), can_paint(b, second, c, side)
  claim can_paint(a, first != second, c, side)

  prove every i in 0..4 {
    if a.lays_as(Pose { turns: i, is_flipped: first }, side, b) {
      can_paint(a, first != second, c, side)
    }
  } by {
    prove every j in 0..4 {
      if b.lays_as(Pose { turns: j, is_flipped: second }, side, c) {
        can_paint(a, first != second, c, side)
      }
    } by {
      (p, q) = (Pose { turns: i, is_flipped: first }, Pose { turns: j, is_flipped: second })
      outline.lays_twice(a, p, b, q, c, side)
    }
  }
}

// A stencil that serves a tile which none of the others does is no turn of theirs. It's only a flip
// of one if the tile is one-way.
proof fn is_unlike_rack(stencils: [Outline], added: Outline, tile: Tile, side: Int) {
  require serves(added, tile, side), every stencil in stencils { not serves(stencil, tile, side) }
  claim every stencil in stencils {
    not can_paint(stencil, false, added, side)
      and (tile.is_one_way or not can_paint(stencil, true, added, side))
  } by {
    face = not can_paint(added, false, tile.outline, side)
    if can_paint(stencil, false, added, side) {
      paints_twice(stencil, false, added, face, tile.outline, side)
    }

    if can_paint(stencil, true, added, side) {
      paints_twice(stencil, true, added, face, tile.outline, side)
    }
  }
}

// An outline that no stencil paints face down can't help a tile that's painted face down.
proof fn rack_stays_apart(stencils: [Outline], settings: [Setting?], tiles: [Tile], side: Int) {
  require settings.size == tiles.size
  require every at, tile in tiles {
    settings[at] is none or suits(stencils, settings[at], tile, side)
  }

  claim every added: Outline {
    every at, tile in tiles {
      if settings[at] is some(setting)
          and setting.pose.is_flipped
          and can_paint(added, false, tile.outline, side) {
        can_paint(stencils[setting.stencil], true, added, side)
      }
    }
  } by {
    if settings[at] is some(slot) {
      paints_twice(stencils[slot.stencil], true, tile.outline, false, added, side)
    }
  }
}

// A stencil is on its tile if what it paints is.
pub proof fn chosen_stencils_fit(stencils: [Outline], tiles: [Tile], drawer: Drawer, side: Int) {
  require are_chosen(stencils, tiles, drawer, side), every tile in tiles { tile.outline.fits(side) }
  claim every stencil in stencils { stencil.fits(side) }

  prove every stencil: Outline, pose: Pose, painted: Outline {
    if stencil.lays_as(pose, side, painted) and painted.fits(side) { stencil.fits(side) }
  } by {
    outline.fits_as_laid(stencil, pose, side, painted)
  }
}

proof fn matching_tiles_share(plan: Plan, tiles: [Tile], drawer: Drawer, side: Int) {
  require plan.is_right_for(tiles, side), has_no_spare(plan.stencils, tiles, drawer, side)
  require flips_only_if_needed(plan.stencils, plan.settings, tiles, side)
  claim plan.shares_stencils(tiles, side)

  prove every i, a in tiles {
    every j, b in tiles {
      if should_share(a.outline, b.outline, tiles, side) {
        plan.settings[i]?.stencil == plan.settings[j]?.stencil
      }
    }
  } by {
    pair_shares(plan, tiles, drawer, side, i, j)
  }
}

proof fn paints_like_one_way(
  stencil: Outline,
  painted: Outline,
  tiles: [Tile],
  drawer: Drawer,
  side: Int,
) {
  claim if is_for_one_way(stencil, tiles, drawer, side)
      and can_paint(stencil, false, painted, side) {
    looks_one_way(painted, tiles, side)
  }

  if not can_paint(stencil, false, painted, side) { return }
  tile = tiles.first_where(each => each.is_one_way and is_chosen_for(stencil, each, drawer, side))
    else return
  paints_back(stencil, false, tile.outline, side)
  paints_twice(tile.outline, false, stencil, false, painted, side)
}

proof fn pair_shares(plan: Plan, tiles: [Tile], drawer: Drawer, side: Int, i: Int, j: Int) {
  require plan.is_right_for(tiles, side), has_no_spare(plan.stencils, tiles, drawer, side)
  require flips_only_if_needed(plan.stencils, plan.settings, tiles, side)
  require 0 <= i < tiles.size, 0 <= j < tiles.size
  require should_share(tiles[i].outline, tiles[j].outline, tiles, side)
  claim plan.settings[i]?.stencil == plan.settings[j]?.stencil

  (a, b) = (tiles[i].outline, tiles[j].outline)
  is_mirrored = not can_paint(a, false, b, side)
  paints_back(a, is_mirrored, b, side)
  first = plan.settings[i] else return
  second = plan.settings[j] else return

  // Each tile's stencil could paint the other tile, and so the other stencil.
  (s, t) = (plan.stencils[first.stencil], plan.stencils[second.stencil])
  (f, g) = (first.pose.is_flipped, second.pose.is_flipped)
  paints_twice(s, f, a, is_mirrored, b, side)
  paints_twice(t, g, b, is_mirrored, a, side)
  paints_twice(s, f != is_mirrored, b, g, t, side)

  // Two such stencils are both for one-way tiles, and then both of these tiles would look one-way.
  paints_like_one_way(s, a, tiles, drawer, side)
  paints_like_one_way(t, b, tiles, drawer, side)
}

// Whether the tile needs this stencil's outline the right way round, as far as any tile does.
spec fn stands_for(tile: Tile, stencil: Outline, tiles: [Tile], drawer: Drawer, side: Int) -> Bool {
  is_chosen_for(stencil, tile, drawer, side)
    and (tile.is_one_way or not is_for_one_way(stencil, tiles, drawer, side))
}

// The stencil that another plan uses in place of this one.
spec fn counterpart(
  stencil: Outline,
  other: Plan,
  tiles: [Tile],
  drawer: Drawer,
  side: Int,
) -> Outline {
  opaque
  at = tiles.find_where(tile => stands_for(tile, stencil, tiles, drawer, side)) else return stencil
  some(some(setting)) = other.settings.get(at) else return stencil
  other.stencils.get(setting.stencil) else stencil
}

proof fn has_counterpart(own: Outline, other: Plan, tiles: [Tile], drawer: Drawer, side: Int) {
  require other.is_right_for(tiles, side),
    any tile in tiles { is_chosen_for(own, tile, drawer, side) }

  spec twin = counterpart(own, other, tiles, drawer, side)
  claim other.stencils.has(twin), drawer.has(own) or not drawer.has(twin)
  claim can_paint(own, false, twin, side)
    or (can_paint(own, true, twin, side) and not is_for_one_way(own, tiles, drawer, side))

  at = tiles.find_where(tile => stands_for(tile, own, tiles, drawer, side)) else return
  theirs = other.settings[at] else return
  (wanted, face) = (tiles[at].outline, theirs.pose.is_flipped)
  can_paint_by(twin, theirs.pose, wanted, side)
  paints_twice(own, not can_paint(own, false, wanted, side), wanted, face, twin, side)
}

proof fn counterparts_differ(plan: Plan, other: Plan, tiles: [Tile], drawer: Drawer, side: Int) {
  require other.is_right_for(tiles, side)
  require has_no_spare(plan.stencils, tiles, drawer, side),
    are_chosen(plan.stencils, tiles, drawer, side)
  claim plan.stencils.all_distinct(own => counterpart(own, other, tiles, drawer, side))

  prove every j in 0..plan.stencils.size {
    every i in 0..j {
      counterpart(plan.stencils[i], other, tiles, drawer, side)
        != counterpart(plan.stencils[j], other, tiles, drawer, side)
    }
  } by {
    (a, b) = (plan.stencils[i], plan.stencils[j])
    has_counterpart(a, other, tiles, drawer, side)
    has_counterpart(b, other, tiles, drawer, side)
    twin = counterpart(a, other, tiles, drawer, side)
    if twin == counterpart(b, other, tiles, drawer, side) {
      (f, g) = (not can_paint(a, false, twin, side), not can_paint(b, false, twin, side))

      // One stencil would paint both of these, so one of them would be spare.
      paints_back(b, g, twin, side)
      paints_twice(a, f, twin, g, b, side)
    }
  }
}

// Each stencil has a different counterpart in the other plan. If it has to be pricked, so has that.
proof fn none_has_fewer(plan: Plan, other: Plan, tiles: [Tile], drawer: Drawer, side: Int) {
  require other.is_right_for(tiles, side)
  require has_no_spare(plan.stencils, tiles, drawer, side),
    are_chosen(plan.stencils, tiles, drawer, side)
  claim plan.stencils.size <= other.stencils.size
  claim drawer.missing_count(plan.stencils) <= drawer.missing_count(other.stencils)

  prove every own in plan.stencils {
    twin = counterpart(own, other, tiles, drawer, side)
    other.stencils.has(twin) and (drawer.has(own) or not drawer.has(twin))
  } by {
    has_counterpart(own, other, tiles, drawer, side)
  }

  counterparts_differ(plan, other, tiles, drawer, side)
  pigeonhole(plan.stencils, own => counterpart(own, other, tiles, drawer, side), other.stencils)
  pigeonhole(
    plan.stencils.filter(own => not drawer.has(own)),
    own => counterpart(own, other, tiles, drawer, side),
    other.stencils.filter(twin => not drawer.has(twin)),
  )
}
