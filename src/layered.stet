// Plans a wall whose tiles are each painted through several stencils.
part proofs/layered

import ./coat { Coat }
import ./drawer { Drawer }
import ./geometry { Pose, Turns }
import ./kinds { Kinds, Placing }
import ./layer { Layer }
import ./numbers { Positive }
import ./outline { Outline }
import ./picture { Span }
import ./plan { Batch, Plan, Setting, can_paint, paints, serves }
import ./wall { Tile }

pub data LayeredPlan {
  stencils: List<Outline>,
  kinds: List<List<Setting>>,  // How to lay each kind's stencils, in layer order.
  placings: List<Placing?>,  // There's one for each tile, in reading order. A blank tile's is none.
}

// Whether the stencils can be clipped for printing.
pub spec fn LayeredPlan.fits(self, side: Int) -> Bool {
  every stencil in @stencils { stencil.fits(side) }
}

// Whether this step is on a tile that has been painted as its kind is listed, and set as planned.
pub spec fn LayeredPlan.shows(self, at: Int, step: Span, side: Int) -> Bool {
  some(some(placing)) = @placings.get(at) else return false
  kind = @kinds.get(placing.kind) else return false
  any setting in kind { lays_step(@stencils, setting, placing.turns, step, side) }
}

spec fn lays_step(
  stencils: [Outline],
  setting: Setting,
  turns: Turns,
  step: Span,
  side: Int,
) -> Bool {
  opaque
  setting.stencil < stencils.size and any own: Span {
    stencils[setting.stencil].has(own)
      and own.laid(setting.pose, side).laid(Pose { turns }, side) == step
  }
}

// Whether the setting makes exactly this outline, once its tile has been turned.
pub spec fn gives(
  stencils: [Outline],
  setting: Setting,
  turns: Turns,
  outline: Outline,
  side: Int,
) -> Bool {
  paints(
    stencils,
    Setting { ..setting, pose: picture.combined(setting.pose, Pose { turns }) },
    outline,
    side,
  )
}

// Whether a kind's stencils give each of a tile's coats and nothing else, with no lettering
// flipped.
pub spec fn suits(
  stencils: [Outline],
  kind: [Setting],
  turns: Turns,
  coats: [Coat],
  side: Int,
) -> Bool {
  opaque
  (every coat in coats {
    any setting in kind { gives(stencils, setting, turns, coat.tile.outline, side) }
  })
    and (every setting in kind {
      any coat in coats { gives(stencils, setting, turns, coat.tile.outline, side) }
    })
    and every setting in kind {
      every coat in coats {
        if coat.tile.is_one_way and gives(stencils, setting, turns, coat.tile.outline, side) {
          not setting.pose.is_flipped
        }
      }
    }
}

pub spec fn LayeredPlan.sets(self, slot: Placing?, coats: [Coat], side: Int) -> Bool {
  placing = slot else return coats.is_empty()
  not coats.is_empty()
    and placing.kind < @kinds.size
    and suits(@stencils, @kinds[placing.kind], placing.turns, coats, side)
}

// Whether every tile comes out right.
pub spec fn LayeredPlan.is_right_for(self, stacks: [List<Coat>], side: Int) -> Bool {
  @placings.size == stacks.size and every at, coats in stacks { @sets(@placings[at], coats, side) }
}

// Whether there's one setting for each coat, in the same order.
spec fn lists(stencils: [Outline], kind: [Setting], coats: [Coat], side: Int) -> Bool {
  kind.size == coats.size
    and every i, coat in coats { paints(stencils, kind[i], coat.tile.outline, side) }
}

// Whether each kind is used, and lists its stencils as they're laid on one of its tiles.
pub spec fn LayeredPlan.has_no_spare_kind(self, stacks: [List<Coat>], side: Int) -> Bool {
  @placings.size == stacks.size and every kind, settings in @kinds {
    any at, coats in stacks {
      @placings[at] is some(placing)
        and placing.kind == kind
        and lists(@stencils, settings, coats, side)
    }
  }
}

// Whether each coat could be painted through one of these stencils.
pub spec fn are_enough(stencils: [Outline], stacks: [List<Coat>], side: Int) -> Bool {
  every coats in stacks {
    every coat in coats {
      any stencil in stencils { serves(stencil, coat.tile, side) }
    }
  }
}

pub spec fn are_printable(stacks: [List<Coat>], side: Int) -> Bool {
  every coats in stacks {
    every coat in coats {
      not coat.tile.outline.is_blank() and coat.tile.outline.fits(side)
    }
  }
}

// `stacks` has the coats of each tile, in reading order.
pub fn make_plan(stacks: [List<Coat>], side: Positive, drawer: Drawer) -> LayeredPlan {
  claim result.is_right_for(stacks, side)
  claim result.has_no_spare_kind(stacks, side)
  claim kinds.share_kinds(result.placings, stacks, side)
  claim if are_printable(stacks, side) { result.fits(side) }

  // No fewer stencils would do.
  claim are_enough(result.stencils, stacks, side)
  claim every other: List<Outline> {
    if are_enough(other, stacks, side) { result.stencils.size <= other.size }
  }

  // Nor would any leave fewer to prick.
  claim every other: List<Outline> {
    if are_enough(other, stacks, side) {
      drawer.missing_count(result.stencils) <= drawer.missing_count(other)
    }
  }

  tiles = in_layer_order(stacks)
  shared = plan.make_plan(tiles, side, drawer)
  settings = settings_by_outline(tiles, shared)
  proof lays_each_coat(settings, shared, tiles, stacks, drawer, side)
  prove every other: List<Outline> {
    if are_enough(other, stacks, side) {
      shared.stencils.size <= other.size
        and drawer.missing_count(shared.stencils) <= drawer.missing_count(other)
    }
  } by {
    none_has_fewer(shared, other, tiles, stacks, drawer, side)
  }

  Kinds { first_tiles, placings } = kinds.find(stacks, side)
  made = LayeredPlan {
    stencils: take shared.stencils,
    kinds: first_tiles.map(at => settings_for(stacks[at], settings)),
    placings,
  }

  proof sets_each_tile(made, first_tiles, settings, stacks, side)
  made
}

// The different coats, each as a tile of its own, by layer and then in reading order.
fn in_layer_order(stacks: [List<Coat>]) -> List<Tile> {
  claim are_coats_in(result, stacks)

  var earliest = Map<Tile, (Layer, Int)>()
  for at, coats in stacks {
    invariant every tile, _ in earliest { is_coat_in(tile, stacks) }
    invariant every i in 0..at {
      every coat in stacks[i] { earliest.has(coat.tile) }
    }

    for done, coat in coats {
      invariant every tile, _ in earliest { is_coat_in(tile, stacks) }
      invariant every i in 0..at {
        every each in stacks[i] { earliest.has(each.tile) }
      }

      invariant every i in 0..done { earliest.has(coats[i].tile) }

      edit place = earliest.get_or_insert(coat.tile, (coat.layer, at))
      if coat.layer < place.0 { place = (coat.layer, at) }
    }
  }

  var entries = earliest.entry_list()
  entries.sort_by(entry => entry.value)
  entries.map(entry => entry.key)
}

fn settings_by_outline(tiles: [Tile], shared: Plan) -> Map<Outline, Setting> {
  claim are_settings_in(result, shared, tiles)

  var settings = Map<Outline, Setting>()
  for at, tile in tiles {
    settings[tile.outline] = shared.settings[at] else panic("no coat is blank")
  }

  settings
}

fn settings_for(coats: [Coat], settings: Map<Outline, Setting>) -> List<Setting> {
  claim are_looked_up(result, coats, settings)

  coats.map(coat => settings.get(coat.tile.outline) else panic("every coat has a setting"))
}

// How many tiles to paint of each kind.
pub fn LayeredPlan.tile_counts(self) -> List<Int> {
  claim result.size == @kinds.size
  claim every kind, count in result {
    count == @placings.count(slot => slot is some(placing) and placing.kind == kind)
  }

  var counts = List.filled(@kinds.size, 0)
  for slot in @placings {
    if slot is some(placing) { counts[placing.kind] += 1 }
  }

  counts
}

// How many times a tile is painted through this face of the stencil.
spec fn LayeredPlan.uses_on(self, slot: Placing?, stencil: Int, is_flipped: Bool) -> Int {
  placing = slot else return 0
  settings = @kinds.get(placing.kind) else return 0
  use_count(settings, stencil, is_flipped)
}

spec fn use_count(settings: [Setting], stencil: Int, is_flipped: Bool) -> Int {
  settings.count(setting => setting.stencil == stencil and setting.pose.is_flipped == is_flipped)
}

spec fn LayeredPlan.uses_in(self, slots: [Placing?], stencil: Int, is_flipped: Bool) -> Int {
  slots.sum(slot => @uses_on(slot, stencil, is_flipped))
}

// How many times each stencil is laid.
pub fn LayeredPlan.batches(self) -> List<Batch> {
  claim result.size == @stencils.size
  claim every stencil, batch in result {
    batch.face_up == @uses_in(@placings, stencil, false)
      and batch.face_down == @uses_in(@placings, stencil, true)
  }

  var batches = List.filled(@stencils.size, Batch {})
  for at, slot in @placings {
    invariant every stencil, batch in batches {
      batch.face_up == @uses_in(@placings[..at], stencil, false)
        and batch.face_down == @uses_in(@placings[..at], stencil, true)
    }

    if slot is some(placing) { count_uses(edit batches, @kinds[placing.kind]) }
  }

  batches
}

fn count_uses(edit batches: List<Batch>, settings: [Setting]) {
  claim batches.size == old batches.size
  claim every stencil, batch in batches {
    batch.face_up == (old batches)[stencil].face_up + use_count(settings, stencil, false)
      and batch.face_down == (old batches)[stencil].face_down + use_count(settings, stencil, true)
  }

  for setting in settings {
    edit batch = batches[setting.stencil]
    if setting.pose.is_flipped { batch.face_down += 1 } else { batch.face_up += 1 }
  }
}
