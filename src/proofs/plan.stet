// Why a plan with no spare stencil is as small as any, and has matching tiles share.
part of plan

proof fn can_paint_by(stencil: Outline, pose: Pose, tile: Outline, side: Int) {
  require stencil.lays_as(pose, side, tile)
  claim can_paint(stencil, pose.is_flipped, tile, side)
}

pub proof fn paints_back(a: Outline, is_flipped: Bool, b: Outline, side: Int) {
  require can_paint(a, is_flipped, b, side)
  claim can_paint(b, is_flipped, a, side)
}

pub proof fn paints_twice(
  a: Outline,
  first: Bool,
  b: Outline,
  second: Bool,
  c: Outline,
  side: Int,
) {
  require can_paint(a, first, b, side), can_paint(b, second, c, side)
  claim can_paint(a, first != second, c, side)

  prove every i in 0..4 {
    if a.lays_as(Pose { turns: i, is_flipped: first }, side, b) {
      can_paint(a, first != second, c, side)
    }
  } by {
    prove every j in 0..4 {
      if b.lays_as(Pose { turns: j, is_flipped: second }, side, c) {
        can_paint(a, first != second, c, side)
      }
    } by {
      (p, q) = (Pose { turns: i, is_flipped: first }, Pose { turns: j, is_flipped: second })
      outline.lays_twice(a, p, b, q, c, side)
    }
  }
}

// An outline that no stencil paints face down can't help a tile that's painted face down.
proof fn rack_stays_apart(
  stencils: [Outline],
  settings: [Setting?],
  tiles: [Tile],
  added: Outline,
  side: Int,
) {
  require settings.size == tiles.size
  require every at, tile in tiles {
    settings[at] is none or suits(stencils, settings[at], tile, side)
  }

  claim if every stencil in stencils { not can_paint(stencil, true, added, side) } {
    every at, tile in tiles {
      if settings[at] is some(setting) and setting.pose.is_flipped {
        not can_paint(added, false, tile.outline, side)
      }
    }
  }

  prove every at, tile in tiles {
    if settings[at] is some(setting)
        and setting.pose.is_flipped
        and can_paint(added, false, tile.outline, side) {
      can_paint(stencils[setting.stencil], true, added, side)
    }
  } by {
    if settings[at] is some(slot) {
      paints_twice(stencils[slot.stencil], true, tile.outline, false, added, side)
    }
  }
}

proof fn matching_tiles_share(plan: Plan, tiles: [Tile], side: Int) {
  require plan.is_right_for(tiles, side), has_no_spare(plan.stencils, tiles, side)
  require flips_only_if_needed(plan.stencils, plan.settings, tiles, side)
  claim plan.shares_stencils(tiles, side)

  prove every i, a in tiles {
    every j, b in tiles {
      if should_share(a.outline, b.outline, tiles, side) {
        plan.settings[i]?.stencil == plan.settings[j]?.stencil
      }
    }
  } by {
    pair_shares(plan, tiles, side, i, j)
  }
}

proof fn pair_shares(plan: Plan, tiles: [Tile], side: Int, i: Int, j: Int) {
  require plan.is_right_for(tiles, side), has_no_spare(plan.stencils, tiles, side)
  require flips_only_if_needed(plan.stencils, plan.settings, tiles, side)
  require 0 <= i < tiles.size, 0 <= j < tiles.size
  require should_share(tiles[i].outline, tiles[j].outline, tiles, side)
  claim plan.settings[i]?.stencil == plan.settings[j]?.stencil

  (a, b) = (tiles[i].outline, tiles[j].outline)
  is_mirrored = not can_paint(a, false, b, side)
  paints_back(a, is_mirrored, b, side)
  first = plan.settings[i] else return
  second = plan.settings[j] else return

  // Each tile's stencil could paint the other tile, and so the other stencil.
  (s, t) = (plan.stencils[first.stencil], plan.stencils[second.stencil])
  (f, g) = (first.pose.is_flipped, second.pose.is_flipped)
  paints_twice(s, f, a, is_mirrored, b, side)
  paints_twice(t, g, b, is_mirrored, a, side)
  paints_twice(s, f != is_mirrored, b, g, t, side)
}

// Whether the tile needs this stencil's outline the right way round, as far as any tile does.
spec fn stands_for(tile: Tile, stencil: Outline, tiles: [Tile], side: Int) -> Bool {
  not tile.outline.is_blank()
    and can_paint(stencil, false, tile.outline, side)
    and (tile.is_one_way or not is_one_way_outline(stencil, tiles))
}

// The stencil that another plan uses in place of this one, or -1.
spec fn counterpart(stencil: Outline, other: Plan, tiles: [Tile], side: Int) -> Int {
  opaque
  at = tiles.find_where(tile => stands_for(tile, stencil, tiles, side)) else return -1
  if other.settings.get(at) is some(some(setting)) { setting.stencil } else { -1 }
}

proof fn has_counterpart(plan: Plan, other: Plan, tiles: [Tile], side: Int, stencil: Int) {
  require plan.is_right_for(tiles, side), other.is_right_for(tiles, side)
  require are_all_used(plan.stencils.size, plan.settings), 0 <= stencil < plan.stencils.size

  spec own = plan.stencils[stencil]
  spec twin = counterpart(own, other, tiles, side)
  claim 0 <= twin < other.stencils.size
  claim can_paint(own, false, other.stencils[twin], side)
    or (can_paint(own, true, other.stencils[twin], side) and not is_one_way_outline(own, tiles))

  used = plan.settings.find_where(
    slot => slot is some(s) and s.stencil == stencil and not s.pose.is_flipped
  ) else return
  paints_back(own, false, tiles[used].outline, side)
  can_paint_by(own, geometry.upright, own, side)
  prove any tile in tiles { stands_for(tile, own, tiles, side) }

  at = tiles.find_where(tile => stands_for(tile, own, tiles, side)) else return
  theirs = other.settings[at] else return
  paints_twice(own, false, tiles[at].outline, theirs.pose.is_flipped, other.stencils[twin], side)
}

proof fn counterparts_differ(plan: Plan, other: Plan, tiles: [Tile], side: Int, i: Int, j: Int) {
  require plan.is_right_for(tiles, side), other.is_right_for(tiles, side)
  require has_no_spare(plan.stencils, tiles, side), are_all_used(plan.stencils.size, plan.settings)
  require 0 <= i < j < plan.stencils.size

  spec (a, b) = (plan.stencils[i], plan.stencils[j])
  claim counterpart(a, other, tiles, side) != counterpart(b, other, tiles, side)

  has_counterpart(plan, other, tiles, side, i)
  has_counterpart(plan, other, tiles, side, j)
  if counterpart(a, other, tiles, side) == counterpart(b, other, tiles, side) {
    twin = other.stencils[counterpart(a, other, tiles, side)]
    (f, g) = (not can_paint(a, false, twin, side), not can_paint(b, false, twin, side))

    // One stencil would paint both of these, so one of them would be spare.
    paints_back(b, g, twin, side)
    paints_twice(a, f, twin, g, b, side)
  }
}

// Each stencil has a different counterpart in the other plan.
proof fn none_has_fewer(plan: Plan, other: Plan, tiles: [Tile], side: Int) {
  require plan.is_right_for(tiles, side), other.is_right_for(tiles, side)
  require has_no_spare(plan.stencils, tiles, side), are_all_used(plan.stencils.size, plan.settings)
  claim plan.stencils.size <= other.stencils.size

  twins = plan.stencils.map(stencil => counterpart(stencil, other, tiles, side))
  prove every i in 0..twins.size { 0 <= twins[i] < other.stencils.size } by {
    has_counterpart(plan, other, tiles, side, i)
  }

  prove every j in 0..twins.size {
    every i in 0..j { twins[i] != twins[j] }
  } by {
    counterparts_differ(plan, other, tiles, side, i, j)
  }

  pigeonhole_in_range(twins, twin => twin, 0, other.stencils.size)
}
