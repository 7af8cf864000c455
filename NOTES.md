# Notes

## Open questions about the spec
- **What should a mirror do to a one-way motif?** It can't flip it. It moves the rectangle around the motif's lines to where its mirror image would be, and leaves the motif facing as it did. Asking outright for `place NAME flip` is refused. Three results may surprise the painter, and none gets a warning:
  - A letter that's off-centre on its tile lands off-centre the other way, and can cost a second stencil. Moving it by its frame would save that stencil.
  - Letters that are marked one by one come out in the opposite order, so THEE reads EEHT. Refusing one-way motifs in a mirror would prevent it.
  - A word that straddles the mirror's line off-centre is painted twice, on top of itself.
- **May a one-way motif be turned?** Yes. The spec only forbids flipping, so a border of lettering is upside down along the bottom.
- **May a tile be painted face down if its letter is symmetric?** No, though a flipped T would look the same. So a T with an ornament beside it needs a second stencil for its mirror image.
- **Which tile gets a line that runs along a joint?** Both do, each on its own edge. Choosing one side would make mirrored tiles differ, and cost stencils. But this way can cost too: a square around one tile takes two stencils and five tiles, where one of each would show it.
- **What about lines that leave the wall?** They can't be reproduced, so the design is refused, unless it says `trim`. Then even a whole word that misses the wall is dropped without a warning.
- **Is there a largest wall?** None is set, so `wall 1000000 by 1000000` runs out of memory, and no line is blamed. A limit on the number of tiles would make that an ordinary mistake.
- **What paper are the sheets printed on?** Each stencil is one picture, 24 mm wider than its tile, and is never split across pages. So one for a 200 mm tile is wider than A4, and nothing says so.
- **What ends a line of a design?** Only LF or CR LF. Some editors also show a lone CR or U+2028 as a new line. After a comment, a statement on such a line is part of the comment, and isn't drawn.

## Rules that must always hold
1. When I place the stencils as planned, I get every line of my design, exactly, and no other line.
2. Tiles with matching outlines share a stencil, however I wrote their lines: in any order, from either end, in pieces or twice over.
3. My lettering is never flipped, either by a mirror in the design or by a stencil laid face down.
4. I never prick a stencil that I could have done without.
5. The numbers of tiles to paint are the numbers that the plan uses.
6. If my design has a mistake, I'm told on which line, and I get no plan.
7. Saving the sheets never destroys a design of mine.

## Other rules
- Stencils are numbered in reading order of their first tile, with those for one-way tiles first. A stencil is drawn as that tile appears on the wall.
- A stencil is laid face up whenever that will do, with the smallest turn.
- One-way tiles that mirror each other, such as b and d, get a stencil each. A tile with no one-way motif may use a lettering stencil face down, if that's what its outline is.
- A line that only touches a tile at one point leaves nothing on it.
- A mirror moves a one-way motif by the rectangle around its lines, and not by its frame. Inside a one-way motif, `mirror` and `flip` still reflect its own plain lines, since that's how it's drawn.
- With `trim`, a repeat may have far more copies than the wall needs. Those that are off the wall take no time.
- A border with no `corner` leaves its corners empty.
- These are refused as likely slips: an empty block, a line from a point to itself, a repeat whose copies coincide, and two motifs with one name.
- `--sheets` takes a file for a design if its first statement starts with `tile`, and then stops with exit code 2.
- Only one mistake is reported. It's the first that's found on reading down the design, or if there's none, the first line that leaves the wall. That line is blamed on the outermost statement that draws it. A missing `end` is only found at the bottom, and is blamed on the innermost block that's still open.
- Numbers and coordinates stay within 1,000,000,000 of 0, so that the arithmetic is exact, and motifs nest up to about 1,500 deep. Only memory limits the number of tiles: a million, with twelve lines each, take about 1 GB. Running out ends the program with exit code 102.
