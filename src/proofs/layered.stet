// Joins what's proved of the stencils to what's proved of the kinds.
part of layered

spec fn is_coat_in(tile: Tile, stacks: [List<Coat>]) -> Bool {
  any coats in stacks {
    any coat in coats { coat.tile == tile }
  }
}

spec fn are_coats_in(tiles: [Tile], stacks: [List<Coat>]) -> Bool {
  (every tile in tiles { is_coat_in(tile, stacks) }) and every coats in stacks {
    every coat in coats { tiles.has(coat.tile) }
  }
}

spec fn are_settings_in(settings: Map<Outline, Setting>, shared: Plan, tiles: [Tile]) -> Bool {
  tiles.size <= shared.settings.size
    and (every at, tile in tiles {
      settings.has(tile.outline) and shared.settings[at] is not none
    })
    and every own, setting in settings {
      any at, tile in tiles { tile.outline == own and shared.settings[at] == setting }
    }
}

spec fn are_looked_up(kind: [Setting], coats: [Coat], settings: Map<Outline, Setting>) -> Bool {
  kind.size == coats.size and every i, coat in coats { settings.get(coat.tile.outline) == kind[i] }
}

// Whether the setting paints the outline, and is only face down if no stencil would do face up.
spec fn is_best(stencils: [Outline], setting: Setting, own: Outline, side: Int) -> Bool {
  paints(stencils, setting, own, side)
    and (not setting.pose.is_flipped
      or every stencil in stencils { not can_paint(stencil, false, own, side) })
}

proof fn lays_each_coat(
  settings: Map<Outline, Setting>,
  shared: Plan,
  tiles: [Tile],
  stacks: [List<Coat>],
  drawer: Drawer,
  side: Int,
) {
  require shared.is_right_for(tiles, side),
    plan.flips_only_if_needed(shared.stencils, shared.settings, tiles, side)
  require plan.are_chosen(shared.stencils, tiles, drawer, side)
  require are_coats_in(tiles, stacks), are_settings_in(settings, shared, tiles)
  claim every own, setting in settings { is_best(shared.stencils, setting, own, side) }
  claim are_enough(shared.stencils, stacks, side)
  claim if are_printable(stacks, side) {
    every stencil in shared.stencils { stencil.fits(side) }
  } by {
    plan.chosen_stencils_fit(shared.stencils, tiles, drawer, side)
  }
}

// A way to paint the tile through one of these stencils, if there is one.
spec fn setting_among(stencils: [Outline], tile: Tile, side: Int) -> Setting? {
  opaque

  // A proof's lists can be of any length, but the position in a Setting has to fit in a Size. This
  // is the most that a real list can hold, so it leaves out no real stencils.
  require stencils.size <= 1 << 48
  claim if result is some(setting) {
    paints(stencils, setting, tile.outline, side)
      and not (tile.is_one_way and setting.pose.is_flipped)
  }

  claim if any stencil in stencils { serves(stencil, tile, side) } { result is not none }

  at = try stencils.find_where(stencil => serves(stencil, tile, side))
  is_flipped = not can_paint(stencils[at], false, tile.outline, side)
  turns = if stencils[at].lays_as(Pose { turns: 0, is_flipped }, side, tile.outline) {
    0
  } else if stencils[at].lays_as(Pose { turns: 1, is_flipped }, side, tile.outline) {
    1
  } else if stencils[at].lays_as(Pose { turns: 2, is_flipped }, side, tile.outline) {
    2
  } else {
    3
  }

  Setting { stencil: at, pose: Pose { turns, is_flipped } }
}

// Stencils that are enough for the coats make a plan for the same tiles.
proof fn none_has_fewer(
  shared: Plan,
  other: List<Outline>,
  tiles: List<Tile>,
  stacks: [List<Coat>],
  drawer: Drawer,
  side: Int,
) {
  require shared.is_right_for(tiles, side),
    are_coats_in(tiles, stacks),
    are_enough(other, stacks, side)
  require every at in 0..tiles.size { shared.settings[at] is not none }
  require every rival: Plan {
    if rival.is_right_for(tiles, side) {
      shared.stencils.size <= rival.stencils.size
        and drawer.missing_count(shared.stencils) <= drawer.missing_count(rival.stencils)
    }
  }

  claim shared.stencils.size <= other.size
  claim drawer.missing_count(shared.stencils) <= drawer.missing_count(other)

  made = Plan { stencils: other, settings: tiles.map(tile => setting_among(other, tile, side)) }
  prove every tile in tiles {
    any stencil in other { serves(stencil, tile, side) }
  }

  prove made.is_right_for(tiles, side)
}

// A stencil is face down on a kind's first tile only if none paints that outline face up. Then none
// paints it turned either, so it isn't lettering on any tile of the kind.
proof fn turns_coat(
  stencils: [Outline],
  setting: Setting,
  first: Outline,
  turns: Turns,
  tile: Tile,
  side: Int,
) {
  require is_best(stencils, setting, first, side),
    any stencil in stencils { serves(stencil, tile, side) }
  claim gives(stencils, setting, turns, tile.outline, side)
    == first.lays_as(Pose { turns }, side, tile.outline)
  claim if tile.is_one_way and gives(stencils, setting, turns, tile.outline, side) {
    not setting.pose.is_flipped
  }

  (own, turn) = (stencils[setting.stencil], Pose { turns })
  if first.lays_as(turn, side, tile.outline) {
    outline.lays_twice(own, setting.pose, first, turn, tile.outline, side)
    prove every stencil in stencils {
      if can_paint(stencil, false, tile.outline, side) { can_paint(stencil, false, first, side) }
    } by {
      plan.paints_twice(stencil, false, tile.outline, false, first, side)
    }
  }

  if gives(stencils, setting, turns, tile.outline, side) {
    outline.lays_twice(
      first,
      picture.undoing(setting.pose),
      own,
      picture.combined(setting.pose, turn),
      tile.outline,
      side,
    )
  }
}

proof fn turns_kind(
  stencils: [Outline],
  kind: [Setting],
  first: [Coat],
  turns: Turns,
  coats: [Coat],
  side: Int,
) {
  require kind.size == first.size,
    every i, coat in first { is_best(stencils, kind[i], coat.tile.outline, side) }
  require every coat in coats {
    any stencil in stencils { serves(stencil, coat.tile, side) }
  }

  require kinds.turns_into(first, turns, coats, side)
  claim suits(stencils, kind, turns, coats, side)

  prove every i, setting in kind {
    every coat in coats {
      is_given = gives(stencils, setting, turns, coat.tile.outline, side)
      is_given == first[i].tile.outline.lays_as(Pose { turns }, side, coat.tile.outline)
        and not (is_given and coat.tile.is_one_way and setting.pose.is_flipped)
    }
  } by {
    turns_coat(stencils, setting, first[i].tile.outline, turns, coat.tile, side)
  }
}

proof fn sets_each_tile(
  made: LayeredPlan,
  first_tiles: [Size],
  settings: Map<Outline, Setting>,
  stacks: [List<Coat>],
  side: Int,
) {
  require made.placings.size == stacks.size, kinds.are_upright(first_tiles, made.placings)
  require every at, coats in stacks {
    kinds.is_placed(made.placings[at], coats, first_tiles, stacks, side)
  }

  require made.kinds.size == first_tiles.size
  require every kind, at in first_tiles { are_looked_up(made.kinds[kind], stacks[at], settings) }
  require every own, setting in settings { is_best(made.stencils, setting, own, side) }
  require are_enough(made.stencils, stacks, side)
  claim made.is_right_for(stacks, side), made.has_no_spare_kind(stacks, side)

  prove every at, coats in stacks { made.sets(made.placings[at], coats, side) } by {
    if made.placings[at] is some(placing) {
      first = stacks[first_tiles[placing.kind]]
      turns_kind(made.stencils, made.kinds[placing.kind], first, placing.turns, coats, side)
    }
  }
}

proof fn gives_steps(
  stencils: [Outline],
  setting: Setting,
  turns: Turns,
  given: Outline,
  step: Span,
  side: Int,
) {
  require gives(stencils, setting, turns, given, side)
  claim lays_step(stencils, setting, turns, step, side) == given.has(step)

  (stencil, pose) = (stencils[setting.stencil], picture.combined(setting.pose, Pose { turns }))
  prove every own: Span {
    own.laid(setting.pose, side).laid(Pose { turns }, side) == own.laid(pose, side)
  }

  source = step.laid(picture.undoing(pose), side)
  prove source.laid(pose, side) == step
}

// A tile that comes out right has the steps of its coats, and no others.
pub proof fn shows_coats(made: LayeredPlan, at: Int, coats: [Coat], step: Span, side: Int) {
  require 0 <= at < made.placings.size, made.sets(made.placings[at], coats, side)
  claim made.shows(at, step, side) == any coat in coats { coat.tile.outline.has(step) }

  placing = made.placings[at] else return
  kind = made.kinds[placing.kind]
  prove every setting in kind {
    every coat in coats {
      if gives(made.stencils, setting, placing.turns, coat.tile.outline, side) {
        lays_step(made.stencils, setting, placing.turns, step, side) == coat.tile.outline.has(step)
      }
    }
  } by {
    gives_steps(made.stencils, setting, placing.turns, coat.tile.outline, step, side)
  }
}
