#!/bin/sh
# Runs walls that are far larger than any real one through the built program, $PROGRAM.
set -eu

# A quarter of a million tiles and three million lines, which all come from one stencil.
cat > repeating.wall <<'END'
tile 12
wall 500 by 500
repeat 500 by 500
  mirror x 6 y 6
    line 0,3 3,0 5,5 0,3
  end
end
END
"$PROGRAM" repeating.wall --sheets repeating.html > out
grep -qxF 'Wall of 500 by 500: 1 stencil, 250,000 tiles to paint, 0 left blank' out
[ "$(grep -c '<use ' repeating.html)" = 250000 ]

# The largest wall there can be.
cat > largest.wall <<'END'
tile 4
wall 1000 by 1000
repeat 1000 by 1000
  line 1,1 2,3
end
END
"$PROGRAM" largest.wall > out
grep -qxF 'Wall of 1000 by 1000: 1 stencil, 1,000,000 tiles to paint, 0 left blank' out

# One long line crosses each of 100,000 tiles at a different height. The second half of the wall is
# the first half upside down.
cat > slope.wall <<'END'
tile 7
wall 100000 by 1
line 0,0 700000,7
END
"$PROGRAM" slope.wall > out
grep -qxF 'Wall of 100000 by 1: 50,000 stencils, 100,000 tiles to paint, 0 left blank' out
grep -qxF '  0,7/100000 to 7,7/50000' out

# The largest repeat there can be, trimmed to a wall of six tiles.
cat > trimmed.wall <<'END'
tile 1
wall 3 by 2 trim
repeat 1000000000 by 1000000000
  line -500000000,-500000000 -499999999,-499999999
end
END
"$PROGRAM" trimmed.wall > out
grep -qxF 'Wall of 3 by 2: 1 stencil, 6 tiles to paint, 0 left blank' out
