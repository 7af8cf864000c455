// The stencils that the painter already owns.
import ./geometry { Pose }
import ./outline { Outline }
import ./wall { Positive, Tile }

// `position` is its place among the design's "have" statements, leaving out those that repeat one.
data Have { position: Size, name: Text }

// Each stencil is kept as it's drawn.
pub type Drawer { haves: Map<Outline, Have> }

pub fn Drawer.new() -> Drawer { Drawer { haves: Map() } }

pub fn Drawer.is_empty(self) -> Bool { @haves.size == 0 }

// A stencil that's already there keeps its first name.
pub fn Drawer.add(edit self, name: Str, stencil: Outline) {
  if not @haves.has(stencil) { @haves[stencil] = Have { position: @haves.size, name } }
}

// This is none for a stencil that has to be pricked.
pub fn Drawer.name_of(self, stencil: Outline) -> Text? { @haves.get(stencil)?.name }

pub fn Drawer.count_to_prick(self, stencils: [Outline]) -> Int {
  stencils.count(stencil => not @haves.has(stencil))
}

// The first stencil that can paint the tile. It has to do so face up if the tile is one-way.
pub fn Drawer.stencil_for(self, tile: Tile, side: Positive) -> Outline? {
  if @is_empty() { return none }

  // A stencil gives the tile's outline just when the outline, laid some way, gives the stencil.
  var first: Outline? = none, first_position = @haves.size
  for turns in 0..4 {
    for is_flipped in [false, true] {
      if is_flipped and tile.is_one_way { continue }
      posed = tile.outline.posed(Pose { turns, is_flipped }, side)
      if @haves.get(posed) is some(have) and have.position < first_position {
        first_position = have.position
        first = posed
      }
    }
  }

  first
}
