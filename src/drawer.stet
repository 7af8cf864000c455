// The stencils that the painter already owns.
import ./geometry { Pose }
import ./numbers { Positive }
import ./outline { Outline }
import ./plan { can_paint, serves }
import ./wall { Tile }

// `position` is its place among the design's "have" statements, leaving out those that repeat one.
data Have { position: Size, name: Text }

// Each stencil is kept as it's drawn.
pub type Drawer { haves: Map<Outline, Have> }

pub spec fn Drawer.has(self, stencil: Outline) -> Bool { @haves.has(stencil) }

// Whether one of its stencils could paint the tile, without flipping any lettering.
pub spec fn Drawer.can_serve(self, tile: Tile, side: Int) -> Bool {
  any stencil: Outline { @has(stencil) and serves(stencil, tile, side) }
}

pub spec fn Drawer.missing_count(self, stencils: [Outline]) -> Int {
  stencils.count(stencil => not @has(stencil))
}

pub fn Drawer.new() -> Drawer { Drawer { haves: Map() } }

pub fn Drawer.is_empty(self) -> Bool { @haves.size == 0 }

// A stencil that's already there keeps its first name.
pub fn Drawer.add(edit self, name: Str, stencil: Outline) {
  claim every other: Outline { @has(other) == ((old self).has(other) or other == stencil) }

  if not @haves.has(stencil) { @haves[stencil] = Have { position: @haves.size, name } }
}

// This is none for a stencil that has to be pricked.
pub fn Drawer.name_of(self, stencil: Outline) -> Text? {
  claim (result is not none) == @has(stencil)

  @haves.get(stencil)?.name
}

pub fn Drawer.count_to_prick(self, stencils: [Outline]) -> Int {
  claim result == @missing_count(stencils)

  stencils.count(stencil => not @haves.has(stencil))
}

// The first stencil that can paint the tile. It has to do so face up if the tile is one-way.
pub fn Drawer.stencil_for(self, tile: Tile, side: Positive) -> Outline? {
  claim (result is not none) == @can_serve(tile, side)
  claim if result is some(stencil) { @has(stencil) and serves(stencil, tile, side) }

  if @is_empty() { return none }

  var found = @stencils_for(tile.outline, false, side)
  if not tile.is_one_way { found.append(@stencils_for(tile.outline, true, side)) }
  found.min_by(stencil => @haves[stencil].position)
}

// The stencils that can paint the outline with the given face up.
fn Drawer.stencils_for(self, wanted: Outline, is_flipped: Bool, side: Positive) -> List<Outline> {
  claim every stencil: Outline {
    result.has(stencil) == (@has(stencil) and can_paint(stencil, is_flipped, wanted, side))
  }

  // A stencil gives the outline just when the outline, laid with that face up, gives the stencil.
  prove every stencil: Outline {
    can_paint(stencil, is_flipped, wanted, side) == can_paint(wanted, is_flipped, stencil, side)
  }

  var found = List<Outline>()
  for turns in 0..4 {
    invariant every stencil: Outline {
      found.has(stencil)
        == (@has(stencil) and any done in 0..turns {
          wanted.lays_as(Pose { turns: done, is_flipped }, side, stencil)
        })
    }

    posed = wanted.posed(Pose { turns, is_flipped }, side)
    if @haves.has(posed) { found.push(posed) }
  }

  found
}
