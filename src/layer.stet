// Layers are numbered in the order in which they're painted.
pub type Layer = u32

pub const unnamed_layer: Layer = 0
