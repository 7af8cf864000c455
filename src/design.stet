// A design once it has been read, and what it puts on each tile. The compiler's claims rest on
// these spec functions.
import ./drawer { Drawer }
import ./figure { Figure, Surroundings }
import ./layer { Layer }
import ./outline { Outline }
import ./picture { Mark, Span }
import ./wall { Wall }

// Something that's drawn on the wall, and the line of the design where it starts.
pub data Drawing { line_number: Int, figure: Figure }

pub data Design {
  wall: Wall,
  is_trimmed: Bool,  // Whether lines may run off the wall.
  drawings: List<Drawing> = [],
  has_layers: Bool = false,  // Whether it has a "layer" statement, even one that's never drawn.
  drawer: Drawer = Drawer(),
}

pub spec fn Design.draws(self, mark: Mark) -> Bool {
  any drawing in @drawings { drawing.figure.draws(Surroundings {}, mark) }
}

// Whether a line of the design puts this step on the tile at this position.
pub spec fn Design.wants(self, at: Int, step: Span) -> Bool {
  opaque
  any mark: Mark { @draws(mark) and @wall.puts(mark.line, at, step) }
}

pub spec fn Design.has_one_way_on(self, at: Int) -> Bool {
  opaque
  any mark: Mark {
    @draws(mark) and mark.is_one_way and @wall.touches(mark.line, at)
  }
}

// The same, for the lines of one layer.
pub spec fn Design.wants_in(self, layer: Layer, at: Int, step: Span) -> Bool {
  opaque
  any mark: Mark {
    @draws(mark) and mark.layer == layer and @wall.puts(mark.line, at, step)
  }
}

pub spec fn Design.has_one_way_in(self, layer: Layer, at: Int) -> Bool {
  opaque
  any mark: Mark {
    @draws(mark) and mark.layer == layer and mark.is_one_way and @wall.touches(mark.line, at)
  }
}

// Whether this is all that the layer has on the tile, and no more.
pub spec fn Design.has_outline(self, layer: Layer, at: Int, outline: Outline) -> Bool {
  opaque
  every step: Span { outline.has(step) == @wants_in(layer, at, step) }
}
