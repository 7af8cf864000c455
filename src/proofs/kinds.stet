// Why two tiles have the same key just when they have the same outlines.
part of kinds

spec fn Numbering.is_number(self, number: Size, coat: Coat, turns: Turns, side: Int) -> Bool {
  any turned, own in @numbers {
    own == number and coat.tile.outline.lays_as(Pose { turns }, side, turned)
  }
}

spec fn Numbering.has_numbers(self, key: [Size], coats: [Coat], turns: Turns, side: Int) -> Bool {
  (every number in key {
    any coat in coats { @is_number(number, coat, turns, side) }
  })
    and every coat in coats {
      any number in key { @is_number(number, coat, turns, side) }
    }
}

spec fn Numbering.is_key(self, key: [Size], coats: [Coat], turns: Turns, side: Int) -> Bool {
  opaque
  key.strictly_sorted((a, b) => a < b) and @has_numbers(key, coats, turns, side)
}

// Whether `after` has gained the keys of this kind's turns from `least` up, and nothing else.
spec fn Numbering.adds_turns(
  self,
  before: Map<List<Size>, Placing>,
  after: Map<List<Size>, Placing>,
  kind: Size,
  coats: [Coat],
  least: Int,
  side: Int,
) -> Bool {
  (every key, _ in before { after.has(key) })
    and (every key, placing in after {
      before.get(key) == placing
        or (placing.kind == kind and @is_key(key, coats, placing.turns, side))
    })
    and every key: List<Size>, turns: Turns {
      if turns >= least and @is_key(key, coats, turns, side) { after.has(key) }
    }
}

// Whether `known` has just the keys of every turn of every kind.
spec fn Numbering.knows_kinds(
  self,
  known: Map<List<Size>, Placing>,
  first_tiles: [Size],
  stacks: [List<Coat>],
  side: Int,
) -> Bool {
  (every first in first_tiles {
    first < stacks.size and every key: List<Size>, turns: Turns {
      if @is_key(key, stacks[first], turns, side) { known.has(key) }
    }
  })
    and every key, placing in known {
      placing.kind < first_tiles.size
        and @is_key(key, stacks[first_tiles[placing.kind]], placing.turns, side)
    }
}

// No kind is an earlier one turned.
spec fn are_apart(first_tiles: [Size], stacks: [List<Coat>], side: Int) -> Bool {
  (every first in first_tiles { first < stacks.size }) and every later in 0..first_tiles.size {
    every earlier in 0..later {
      every turns: Turns {
        not turns_into(stacks[first_tiles[earlier]], turns, stacks[first_tiles[later]], side)
      }
    }
  }
}

proof fn has_one_number(
  numbering: Numbering,
  m: Size,
  n: Size,
  coat: Coat,
  turns: Turns,
  side: Int,
) {
  require numbering.is_number(m, coat, turns, side), numbering.is_number(n, coat, turns, side)
  claim m == n

  prove every a, _ in numbering.numbers {
    every b, _ in numbering.numbers {
      if coat.tile.outline.lays_as(Pose { turns }, side, a)
          and coat.tile.outline.lays_as(Pose { turns }, side, b) {
        a == b
      }
    }
  } by {
    outline.lays_as_only_one(coat.tile.outline, Pose { turns }, side, a, b)
  }
}

proof fn has_one_key(
  numbering: Numbering,
  a: [Size],
  b: [Size],
  coats: [Coat],
  turns: Turns,
  side: Int,
) {
  require numbering.is_key(a, coats, turns, side), numbering.is_key(b, coats, turns, side)
  claim a == b

  prove every coat in coats {
    every m: Size, n: Size {
      if numbering.is_number(m, coat, turns, side) and numbering.is_number(n, coat, turns, side) {
        m == n
      }
    }
  } by {
    has_one_number(numbering, m, n, coat, turns, side)
  }

  prove every number in b { a.has(number) }
}

proof fn number_tells_turn(
  numbering: Numbering,
  number: Size,
  from: Coat,
  turns: Turns,
  to: Coat,
  side: Int,
) {
  require numbering.is_number(number, to, 0, side)
  claim numbering.is_number(number, from, turns, side)
    == from.tile.outline.lays_as(Pose { turns }, side, to.tile.outline)
}

proof fn key_tells_turn(
  numbering: Numbering,
  key: [Size],
  a: [Coat],
  turns: Turns,
  b: [Coat],
  side: Int,
) {
  require numbering.is_key(key, b, 0, side)
  claim numbering.is_key(key, a, turns, side) == turns_into(a, turns, b, side)

  prove every from in a {
    every to in b {
      every number in key {
        if numbering.is_number(number, to, 0, side) {
          numbering.is_number(number, from, turns, side)
            == from.tile.outline.lays_as(Pose { turns }, side, to.tile.outline)
        }
      }
    }
  } by {
    number_tells_turn(numbering, number, from, turns, to, side)
  }
}

proof fn turns_back(a: [Coat], turns: Turns, b: [Coat], side: Int) {
  require turns_into(a, turns, b, side)
  claim turns_into(b, (4 - turns) % 4, a, side)
}

proof fn turns_twice(a: [Coat], first: Turns, b: [Coat], second: Turns, c: [Coat], side: Int) {
  require turns_into(a, first, b, side), turns_into(b, second, c, side)
  claim turns_into(a, (first + second) % 4, c, side)

  (p, q, both) =
    (Pose { turns: first }, Pose { turns: second }, Pose { turns: (first + second) % 4 })
  prove every x: Outline, y: Outline, z: Outline {
    if x.lays_as(p, side, y) and y.lays_as(q, side, z) { x.lays_as(both, side, z) }
  }
}

proof fn matching_tiles_share(
  first_tiles: [Size],
  placings: [Placing?],
  stacks: [List<Coat>],
  side: Int,
) {
  require placings.size == stacks.size, are_apart(first_tiles, stacks, side)
  require every at, coats in stacks { is_placed(placings[at], coats, first_tiles, stacks, side) }
  claim share_kinds(placings, stacks, side)

  prove every i, a in stacks {
    every j, b in stacks {
      every turns: Turns {
        if turns_into(a, turns, b, side) { placings[i]?.kind == placings[j]?.kind }
      }
    }
  } by {
    pair_shares(first_tiles, stacks, side, (placings[i], placings[j]), a, turns, b)
  }
}

proof fn pair_shares(
  first_tiles: [Size],
  stacks: [List<Coat>],
  side: Int,
  slots: (Placing?, Placing?),
  a: [Coat],
  turns: Turns,
  b: [Coat],
) {
  require are_apart(first_tiles, stacks, side), turns_into(a, turns, b, side)
  require is_placed(slots.0, a, first_tiles, stacks, side),
    is_placed(slots.1, b, first_tiles, stacks, side)
  claim slots.0?.kind == slots.1?.kind

  (some(p), some(q)) = slots else return

  // The one kind's first tile turns into a, then into b, and then back into the other's.
  (x, y) = (stacks[first_tiles[p.kind]], stacks[first_tiles[q.kind]])
  (there, back) = ((p.turns + turns) % 4, (4 - q.turns) % 4)
  turns_twice(x, p.turns, a, turns, b, side)
  turns_back(y, q.turns, b, side)
  turns_twice(x, there, b, back, y, side)
  turns_back(x, (there + back) % 4, y, side)
}
