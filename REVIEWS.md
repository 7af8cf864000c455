# Reviews

## 2027-01-08, at 267c248

**No bug found.**

### What I tried
- About 7,600 generated designs, against a separate model that clips in exact fractions. They had every statement, lettering inside lettering, half-unit mirrors, tiles of millions of units, four kinds of line end, and `--flat`. Each stencil, count, kind and turn matched, as did the wall on the sheets, and the refusal of stray lines. The 24 given cases pass too.
- Odd text: an empty design, one given twice, the report fed back in, keywords and markup as names, and no-break spaces.
- `--sheets` onto the design, a hard link to it, a symbolic link, a folder, a pipe and a missing folder, and a full disk for the report.
- The limits: coordinates of 1,000,000,000, the deepest motifs, 200,000 nested layers, 100,000 layers on one tile, and a million tiles with `have` and `--sheets` (3.5 s, 850 MB). The slowest was a trimmed hatching of 83,000,000 diagonals, each 1,000,000,000 units wide, at 8 s.

### For the owner to decide
These follow NOTES.md or README.md, so I don't count them as bugs, but each could cost you something.

1. **`--sheets` replaces a design that it doesn't recognize,** with no warning and exit code 0. `stencils a.wall --sheets old.wall` destroyed old.wall when it began with `Tile 4`, with a title that had no `#`, or with `wall` above `tile`. It did the same to a file of motifs alone, and to a correct design saved as UTF-16. None of those would compile as it stood, but each is your work. Should the sheets only replace earlier sheets?
2. **You prick a letter whose mirror image you have.** This is the open question in NOTES.md. The design below gives `1 stencil (1 to prick)`, though d laid face down would paint the b exactly. Even the two d tiles are painted through the new stencil, and yours isn't listed.

       tile 4
       wall 3 by 1
       motif b one-way
         line 1,0 1,3 3,2
       end
       motif d
         line 3,0 3,3 1,2
       end
       have d
       place b
       place d at 4,0
       place d at 8,0

3. **The first `have` doesn't always win.** Add `have b` below `have d` in that design. The d tiles are then painted through b face down, though `have d` comes first and would do face up. That takes one stencil out of the drawer and not two, and NOTES.md allows it, but the ticket and README.md give no such exception.
4. **Layer names that look alike can be two layers,** with no warning. `layer a`, and the same with a no-break space after it, gave a tile two stencils where one was meant. So did `ë` written as one character and as two. The picture is still right.
5. **A comment runs on past a form feed or U+0085.** A `line` after one is silently left out. Neither is among your line ends, so this only matters if your editor shows them as such.
6. **Nobody has printed the sheets,** and I had no browser either. A sheet for a 166 mm tile is exactly 190 mm wide, gets no warning, and sits inside the browser's own margin. Measure the square on a first print before you prick it.

## 2027-01-08, second review, at 8e927e2

**No bug found.** I looked where the review above didn't. Its six cases are still open.

### What I tried
- 12,000 generated designs against the program as it was before `have`, and the half with no layers against the one before layers. Every report, sheet and message was the same, and a large plain wall is no slower. About 5,700 of them compiled. For those, drawing everything twice changed nothing, turning the whole wall kept its totals, and owning each tile's stencil left none to prick with `--flat`.
- 5,000 single lines with ends near 1,000,000,000 from 0, on the largest tiles, against exact fractions.
- 10,000 copies of the examples with a word or two changed, and the kitchen cut short at every byte. None crashed, and each changed copy gave a plan or blamed a line.
- Wrong and repeated options, closed input and output, byte-order marks, Latin-1, and control characters in names. `--sheets` onto a dangling link, a loop of links and a private file, and 60 runs saving one file at once.
- Brick and diamond patterns from trimmed repeats of up to 50,000,000 copies (1.3 s), a `line` of a million points (2 s), and a million different stencils with `--sheets` (6 s, 2.8 GB).

### For the owner to decide
These follow README.md or NOTES.md too, so I don't count them as bugs.

1. **A `#` in a name hides the rest of its line, and can flip your lettering.** This design gives `1^  1f^`, so the second b is painted backwards, with no warning. The motif is taken to be `b`, and `#1 one-way` to be a comment. Named `b1`, it gives `1^  1^`. In the same way, `place a#2 at 4,0` places `a` at 0,0, and `layer blue#1` and `layer blue#2` are one layer. Should a `#` that touches a name be a mistake?

       tile 4
       wall 2 by 1
       motif b#1 one-way
         line 1,0 1,3 3,2
       end
       mirror x 4
         place b#1
       end

2. **You prick the layers of a motif that you already have whole.** This design gives `2 stencils (2 to prick)`, though your tulip alone paints both tiles. The only hint is the second line, `Without layers it takes 1 stencil (0 to prick).` Your tickets ask for this, but it costs two hours. If other tiles need the layers, `--flat` may not help either.

       tile 8
       wall 2 by 1
       motif tulip
         line 2,7 3,4 6,2
         layer leaf
           line 2,7 1,4
         end
       end
       have tulip
       repeat 2
         place tulip
       end

3. **A design that's saved during a run can be lost.** I started `stencils slow.wall --sheets new.wall` on a wall of 300,000 tiles, and copied a design to new.wall 0.4 s later. The sheets replaced it, with exit code 0. README.md says that the file is only checked once, and on a real wall the gap is a moment.
4. **`--sheets out.html > out.html` loses the report,** with exit code 0. The file ends up with the sheets alone.
5. **`trim` only saves time on repeats.** Mirrors and placed motifs are worked out in full, even off the wall. I nested 15 motifs, each mirroring the one before in x and y to double its size. A wall of 10 by 8 took 41 s, and four motifs give the same report. Each further motif takes three or four times as long.
6. **The setting plan on the sheets may be too small to read.** The wall is shrunk to one page, and a label is a fifth of a tile high. For a wall of 30 by 20 on A4, that's about 1.3 mm. I worked this out from the page's text, since I had no browser either. The report has the same plan as text.
