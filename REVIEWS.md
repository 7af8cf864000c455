# Reviews

## 2027-01-08, at 267c248

**No bug found.**

### What I tried
- About 7,600 generated designs, against a separate model that clips in exact fractions. They had every statement, lettering inside lettering, half-unit mirrors, tiles of millions of units, four kinds of line end, and `--flat`. Each stencil, count, kind and turn matched, as did the wall on the sheets, and the refusal of stray lines. The 24 given cases pass too.
- Odd text: an empty design, one given twice, the report fed back in, keywords and markup as names, and no-break spaces.
- `--sheets` onto the design, a hard link to it, a symbolic link, a folder, a pipe and a missing folder, and a full disk for the report.
- The limits: coordinates of 1,000,000,000, the deepest motifs, 200,000 nested layers, 100,000 layers on one tile, and a million tiles with `have` and `--sheets` (3.5 s, 850 MB). The slowest was a trimmed hatching of 83,000,000 diagonals, each 1,000,000,000 units wide, at 8 s.

### For the owner to decide
These follow NOTES.md or README.md, so I don't count them as bugs, but each could cost you something.

1. **`--sheets` replaces a design that it doesn't recognize,** with no warning and exit code 0. `stencils a.wall --sheets old.wall` destroyed old.wall when it began with `Tile 4`, with a title that had no `#`, or with `wall` above `tile`. It did the same to a file of motifs alone, and to a correct design saved as UTF-16. None of those would compile as it stood, but each is your work. Should the sheets only replace earlier sheets?
2. **You prick a letter whose mirror image you have.** This is the open question in NOTES.md. The design below gives `1 stencil (1 to prick)`, though d laid face down would paint the b exactly. Even the two d tiles are painted through the new stencil, and yours isn't listed.

       tile 4
       wall 3 by 1
       motif b one-way
         line 1,0 1,3 3,2
       end
       motif d
         line 3,0 3,3 1,2
       end
       have d
       place b
       place d at 4,0
       place d at 8,0

3. **The first `have` doesn't always win.** Add `have b` below `have d` in that design. The d tiles are then painted through b face down, though `have d` comes first and would do face up. That takes one stencil out of the drawer and not two, and NOTES.md allows it, but the ticket and README.md give no such exception.
4. **Layer names that look alike can be two layers,** with no warning. `layer a`, and the same with a no-break space after it, gave a tile two stencils where one was meant. So did `ë` written as one character and as two. The picture is still right.
5. **A comment runs on past a form feed or U+0085.** A `line` after one is silently left out. Neither is among your line ends, so this only matters if your editor shows them as such.
6. **Nobody has printed the sheets,** and I had no browser either. A sheet for a 166 mm tile is exactly 190 mm wide, gets no warning, and sits inside the browser's own margin. Measure the square on a first print before you prick it.
