# Notes

## Open questions about the spec
None.

## Rules that must always hold
1. When I place the stencils as planned, I get every line of my design, exactly, and no other line. Neither layers nor `have` ever change my picture, or which tiles I paint.
2. Tiles with matching outlines share a stencil, however I wrote their lines: in any order, from either end, in pieces or twice over. With layers, that goes for each layer's outline on a tile.
3. My lettering is never flipped, either by a mirror in the design or by a stencil laid face down, even in a layer or through a stencil that I have. A mirror never shifts it within the frame that I gave it.
4. I never prick a stencil that I could have done without, or when one that I have would do. For lettering, it has to do face up. For the layers as I wrote them, no plan that keeps rule 3 has fewer.
5. The numbers of tiles to paint, and the counts of kinds and stencils, are just those that the plan uses. No two kinds are one turned.
6. If my design has a mistake, I'm told on which line, and I get no plan.
7. Saving the sheets never destroys a file of mine, other than earlier sheets, even if it appears or changes during the run. README.md gives the last instant that can't be covered.
8. My design gives the same plan, or blames the same line, whether its lines end in LF, CR LF, a lone CR, U+2028 or U+2029.
9. A name never silently hides the rest of its line.

## Other rules
- Stencils are numbered in reading order of their first tile, with those for one-way tiles first. A stencil to prick is drawn as that tile appears on the wall.
- With layers, stencils for lettering come first, then they go by layer, then in reading order. A stencil to prick is drawn as the first outline in that order that needs it.
- If several of my own stencils would do, and no lettering stencil matches, the first `have` wins, even if it has to go face down and a later one wouldn't.
- If identical outlines on a tile are laid once and any of them has lettering, the one that's laid counts as lettering, in the earliest of their layers.
- A layer is first mentioned where its first `layer` line stands in the text, even if that's in a motif that's placed later, or never.
- A stencil is laid with the smallest turn that will do.
- A symmetric letter still keeps its tile face up, so a T with an ornament beside it needs a second stencil for its mirror image.
- Inside a one-way motif, `mirror` and `flip` still reflect its own plain lines, since that's how it's drawn.
- With `trim`, even a whole word that misses the wall is dropped silently.
- A border with no `corner` leaves its corners empty.
- These are refused as likely slips: an empty block, a line from a point to itself, a repeat whose copies coincide, and two motifs with one name.
- A tab or a form feed ends a name, as a plain space does. Invisible characters include all of Unicode's format characters, joiners and variation selectors, even inside an emoji, and blanks such as the empty Braille pattern. If a name holds one and also touches a `#`, it's the character that's reported.
- A name is printed as it's spelled on the line in question, which for a stencil that I have is its `have`. Accents above and below one letter may come in either order. The ohm sign and omega are different names, and so are a Korean syllable and its letters, though Unicode treats each pair as equal.
- A file counts as earlier sheets if it matches them byte for byte through the line with the heading `Setting plan`, whatever follows. So sheets that a browser or an editor has saved again may be spared.
- If another run saves sheets to the same file meanwhile, those count as earlier sheets, so the last to finish wins.
- `--sheets` judges a link by what it leads to, so `--sheets /dev/stdout > out.html` is refused too. A file that can't be read is left alone, with the reason and exit code 3. A design that can't be read is reported before either.
- The warning that a sheet needs paper larger than A4 is only given once stencils have been saved, so a blank wall gets none. It's given for stencils that I have, too.
- Only one mistake is reported. It's the first that's found on reading down the design, or if there's none, the first line that leaves the wall. That line is blamed on the outermost statement, other than a `layer`, that draws it. A `have` that leaves nothing on its tile is found on reading down. A missing `end` is only found at the bottom, and is blamed on the innermost block that's still open.
- Numbers and coordinates stay within 1,000,000,000 of 0, so that the arithmetic is exact. A wall that has too many tiles and is also too long is refused for its tiles.
- Motifs nest up to about 1,500 deep, and one-way motifs up to about 1,000. Repeats and mirrors count toward that depth, but layers don't.
- Only memory limits the number of lines: a million tiles, with twelve lines each, take about 1 GB, and a million kinds of ten stencils each take about 4 GB with `--sheets`. Running out ends the program with exit code 102.
