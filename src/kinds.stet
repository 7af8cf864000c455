// Finds which tiles are painted alike, and only set with another edge on top.
part proofs/kinds

import ./coat { Coat }
import ./geometry { Pose, Turns }
import ./numbers { Positive }
import ./outline { Outline }

// A tile is its kind's first tile, turned clockwise. `kind` is a position in the list of kinds.
pub data Placing { kind: Size, turns: Turns }

pub data Kinds {
  first_tiles: List<Size>,   // There's one for each kind.
  placings: List<Placing?>,  // There's one for each tile, in reading order. A blank tile's is none.
}

// Whether this one turn takes all the outlines of `a` to those of `b`.
pub spec fn turns_into(a: [Coat], turns: Turns, b: [Coat], side: Int) -> Bool {
  opaque
  (every from in a {
    any to in b {
      from.tile.outline.lays_as(Pose { turns }, side, to.tile.outline)
    }
  })
    and every to in b {
      any from in a {
        from.tile.outline.lays_as(Pose { turns }, side, to.tile.outline)
      }
    }
}

// Whether a tile is its kind's first tile, turned as the slot says, or is blank and has no kind.
pub spec fn is_placed(
  slot: Placing?,
  coats: [Coat],
  first_tiles: [Size],
  stacks: [List<Coat>],
  side: Int,
) -> Bool {
  placing = slot else return coats.is_empty()
  not coats.is_empty()
    and placing.kind < first_tiles.size
    and first_tiles[placing.kind] < stacks.size
    and turns_into(stacks[first_tiles[placing.kind]], placing.turns, coats, side)
}

// Whether each kind's first tile is of that kind, and isn't turned.
pub spec fn are_upright(first_tiles: [Size], placings: [Placing?]) -> Bool {
  every kind, at in first_tiles {
    at < placings.size
      and placings[at] is some(placing)
      and placing.kind == kind
      and placing.turns == 0
  }
}

// Whether any two tiles that match after a turn are of one kind.
pub spec fn share_kinds(placings: [Placing?], stacks: [List<Coat>], side: Int) -> Bool {
  placings.size == stacks.size and every i, a in stacks {
    every j, b in stacks {
      every turns: Turns {
        if turns_into(a, turns, b, side) { placings[i]?.kind == placings[j]?.kind }
      }
    }
  }
}

// A wall can have far more kinds than outlines, so a kind is looked up by its outlines' numbers.
type Numbering { numbers: Map<Outline, Size> }
  claim every _, number in @numbers { number < @numbers.size }
  claim every a, m in @numbers {
    every b, n in @numbers { m != n or a == b }
  }

fn Numbering.new(stacks: [List<Coat>]) -> Numbering {
  var numbers = Map<Outline, Size>()
  for coats in stacks {
    for coat in coats {
      if not numbers.has(coat.tile.outline) { numbers[coat.tile.outline] = numbers.size }
    }
  }

  Numbering { numbers }
}

// The set of a tile's outlines once it's turned, or none if one of them is nowhere on the wall.
fn Numbering.key(self, coats: [Coat], turns: Turns, side: Positive) -> List<Size>? {
  claim every key: List<Size> { @is_key(key, coats, turns, side) == (result == key) }

  var key = List<Size>()
  for at, coat in coats {
    invariant @has_numbers(key, coats[..at], turns, side)

    key.push(try @numbers.get(coat.tile.outline.posed(Pose { turns }, side)))
  }

  key.sort()
  key.dedup()
  prove @is_key(key, coats, turns, side)
  prove every other: List<Size> {
    if @is_key(other, coats, turns, side) { other == key }
  } by {
    has_one_key(self, other, key, coats, turns, side)
  }

  key
}

// Stores the key of each turn of a kind's first tile.
fn Numbering.remember(
  self,
  edit known: Map<List<Size>, Placing>,
  kind: Size,
  coats: [Coat],
  side: Positive,
) {
  claim @adds_turns(old known, known, kind, coats, 0, side)

  // A symmetric tile fits in several ways. The smallest turn is stored last, so that it's kept.
  for turns in reverse 0..4 {
    invariant @adds_turns(old known, known, kind, coats, turns, side)

    if @key(coats, turns, side) is some(key) { known[key] = Placing { kind, turns } }
  }
}

// `stacks` has the coats of each tile, in reading order.
pub fn find(stacks: [List<Coat>], side: Positive) -> Kinds {
  claim result.placings.size == stacks.size
  claim every at, coats in stacks {
    is_placed(result.placings[at], coats, result.first_tiles, stacks, side)
  }

  claim are_upright(result.first_tiles, result.placings)
  claim share_kinds(result.placings, stacks, side)

  numbering = Numbering(stacks)
  var first_tiles = List<Size>(), placings = List<Placing?>(), known = Map<List<Size>, Placing>()
  for at, coats in stacks {
    invariant placings.size == at, are_upright(first_tiles, placings)
    invariant every i in 0..at { is_placed(placings[i], stacks[i], first_tiles, stacks, side) }

    // A kind is only added if its key isn't known, so it's no earlier one turned.
    invariant are_apart(first_tiles, stacks, side)
    invariant numbering.knows_kinds(known, first_tiles, stacks, side)

    key = numbering.key(coats, 0, side) else panic("every outline on the wall has a number")
    prove every first in first_tiles {
      every turns: Turns {
        numbering.is_key(key, stacks[first], turns, side)
          == turns_into(stacks[first], turns, coats, side)
      }
    } by {
      key_tells_turn(numbering, key, stacks[first], turns, coats, side)
    }

    proof key_tells_turn(numbering, key, coats, 0, coats, side)
    if coats.is_empty() {
      placings.push(none)
    } else if known.get(key) is some(placing) {
      placings.push(placing)
    } else {
      kind = first_tiles.size
      first_tiles.push(at)
      placings.push(Placing { kind, turns: 0 })
      numbering.remember(edit known, kind, coats, side)
    }
  }

  proof matching_tiles_share(first_tiles, placings, stacks, side)
  Kinds { first_tiles, placings }
}
