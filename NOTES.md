# Notes

## Open questions about the spec
- **What should a mirror do to a one-way motif?** It can't flip it. It moves the motif to where its mirror image would be, and leaves it facing as it did. Asking outright for `place NAME flip` is refused.
- **May a one-way motif be turned?** Yes. The spec only forbids flipping, so a border of lettering is upside down along the bottom.
- **Which tile gets a line that runs along a joint?** Both do, each on its own edge. Choosing one side would make mirrored tiles differ, and cost stencils.
- **What about lines that leave the wall?** They can't be reproduced, so the design is refused, unless it says `trim`.

## Rules that must always hold
1. When I place the stencils as planned, I get every line of my design, exactly, and no other line.
2. Tiles with matching outlines share a stencil, however I wrote their lines: in any order, from either end, in pieces or twice over.
3. My lettering is never flipped, either by a mirror in the design or by a stencil laid face down.
4. I never prick a stencil that I could have done without.
5. The numbers of tiles to paint are the numbers that the plan uses.
6. If my design has a mistake, I'm told on which line, and I get no plan.
