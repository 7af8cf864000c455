// The stencils that the painter already owns.
import ./outline { Outline }

// Each is kept as it's drawn, with the name that its "have" gives.
pub type Drawer { names: Map<Outline, Text> }

pub fn Drawer.new() -> Drawer { Drawer { names: Map() } }

pub fn Drawer.is_empty(self) -> Bool { @names.size == 0 }

// A stencil that's already there keeps its first name.
pub fn Drawer.add(edit self, name: Str, stencil: Outline) {
  if not @names.has(stencil) { @names[stencil] = name }
}

// This is none for a stencil that has to be pricked.
pub fn Drawer.name_of(self, stencil: Outline) -> Text? { @names.get(stencil) }
