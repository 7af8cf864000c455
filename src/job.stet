// What the painter is given to do. The report and the sheets are both written from this.
import ./compiler
import ./design { Design }
import ./drawer { Drawer }
import ./layered { LayeredPlan }
import ./outline { Outline }
import ./plan { Batch, Plan, Setting }
import ./wall { Wall }

// How the tiles are painted. `flat` has the stencils that the design takes without its layers.
pub type Method = flat(Plan) | layered(LayeredPlan, flat: List<Outline>)

spec fn Method.fits(self, side: Int) -> Bool {
  match self {
    :flat(plan) => plan.fits(side)
    :layered(plan, _) => plan.fits(side)
  }
}

pub type Job { pub readonly wall: Wall, pub readonly drawer: Drawer, pub readonly method: Method }
  claim @method.fits(@wall.side)

// Paints in layers if the design has any, unless `is_flat` says to ignore them.
pub fn Job.of(design: Design, is_flat: Bool) -> Job {
  flat = compiler.compile(design)
  method: Method = if design.has_layers and not is_flat {
    :layered(compiler.compile_layers(design), take flat.stencils)
  } else {
    :flat(flat)
  }

  Job { wall: design.wall, drawer: design.drawer, method }
}

pub fn Job.stencils(self) -> [Outline] {
  claim every stencil in result { stencil.fits(@wall.side) }

  match @method {
    :flat(plan) => plan.stencils
    :layered(plan, _) => plan.stencils
  }
}

// There's one for each stencil.
pub fn Job.batches(self) -> List<Batch> {
  match @method {
    :flat(plan) => plan.batches()
    :layered(plan, _) => plan.batches()
  }
}

pub fn Job.blank_count(self) -> Int {
  match @method {
    :flat(plan) => plan.settings.count(slot => slot is none)
    :layered(plan, _) => plan.placings.count(slot => slot is none)
  }
}

// Gives `visit` each kind's position, its number of tiles and its stencils. A flat job has no
// kinds.
pub fn Job.each_kind(self, visit: fn(Size, Int, [Setting])) {
  :layered(plan, _) = @method else return
  for kind, count in plan.tile_counts() { visit(kind, count, plan.kinds[kind]) }
}
