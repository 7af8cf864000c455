#!/bin/sh
# Runs walls that are far larger than any real one through the built program, $PROGRAM.
set -eu

# A quarter of a million tiles and three million lines, which all come from one stencil.
cat > repeating.wall <<'END'
tile 12
wall 500 by 500
repeat 500 by 500
  mirror x 6 y 6
    line 0,3 3,0 5,5 0,3
  end
end
END
"$PROGRAM" repeating.wall --sheets repeating.html > out
grep -qxF 'Wall of 500 by 500: 1 stencil, 250,000 tiles to paint, 0 left blank' out
[ "$(grep -c '<use ' repeating.html)" = 250000 ]

# The largest wall there can be.
cat > largest.wall <<'END'
tile 4
wall 1000 by 1000
repeat 1000 by 1000
  line 1,1 2,3
end
END
"$PROGRAM" largest.wall > out
grep -qxF 'Wall of 1000 by 1000: 1 stencil, 1,000,000 tiles to paint, 0 left blank' out

# That wall and its sheets take seconds to work out, and a design is saved in their place meanwhile.
"$PROGRAM" largest.wall --sheets new.wall > out 2> err &
sleep 0.3
cp repeating.wall new.wall
code=0
wait $! || code=$?
cmp repeating.wall new.wall
[ "$code" = 2 ]
[ ! -s out ]
grep -qxF 'stencils: --sheets only replaces earlier sheets' err

# One long line crosses each of 100,000 tiles at a different height. The second half of the wall is
# the first half upside down.
cat > slope.wall <<'END'
tile 7
wall 100000 by 1
line 0,0 700000,7
END
"$PROGRAM" slope.wall > out
grep -qxF 'Wall of 100000 by 1: 50,000 stencils, 100,000 tiles to paint, 0 left blank' out
grep -qxF '  0,7/100000 to 7,7/50000' out

# The largest repeat there can be, trimmed to a wall of six tiles.
cat > trimmed.wall <<'END'
tile 1
wall 3 by 2 trim
repeat 1000000000 by 1000000000
  line -500000000,-500000000 -499999999,-499999999
end
END
"$PROGRAM" trimmed.wall > out
grep -qxF 'Wall of 3 by 2: 1 stencil, 6 tiles to paint, 0 left blank' out

# The largest wall, with a layer over all of it and 20,000 layers that are each on one tile.
{
  printf 'tile 4\nwall 1000 by 1000\nlayer ground\nrepeat 1000 by 1000\nline 1,1 2,3\nend\nend\n'
  awk 'BEGIN {
    for (n = 0; n < 20000; n++) {
      x = n % 1000 * 4
      y = int(n / 1000) * 4
      print "layer dash" n "\nline " x + 1 "," y + 1 " " x + 3 "," y + 1 "\nend"
    }
  }'
} > layers.wall
"$PROGRAM" layers.wall --sheets layers.html > out
grep -qxF 'Stencil 1: lay 1,000,000 times' out
grep -qxF 'Kind A: paint 20,000 tiles through 1^ + 2^' out
grep -qxF 'Kind B: paint 980,000 tiles through 1^' out
[ "$(grep -c '<use ' layers.html)" = 1020003 ]

# Each of 250,000 tiles is a kind of its own: its column gives it one outline, and its row another.
{
  printf 'tile 2000\nwall 500 by 500\n'
  awk 'BEGIN {
    for (n = 0; n < 500; n++) {
      at = n * 2000
      print "repeat 500 step 0,2000\nline " at + 1 ",1 " at + n + 2 ",1\nend"
      print "layer rows\nrepeat 500\nline 1," at + 2 " " n + 2 "," at + 2 "\nend\nend"
    }
  }'
} > kinds.wall
"$PROGRAM" kinds.wall > out
grep -qxF 'Wall of 500 by 500: 1,000 stencils, 250,000 tiles to paint, 0 left blank' out
grep -qxF 'Without layers it takes 250,000 stencils.' out
grep -qxF 'Kind NEUJ: paint 1 tile through 500^ + 1000^' out

# The sloping line again, with 100,000 stencils in the drawer. The first is the whole slope, cut off
# at its first tile. Each of the others is the slope slid along by one more tile.
{
  printf 'tile 7\nwall 100000 by 1\nmotif slope\nline 0,0 700000,7\nend\nplace slope\n'
  awk 'BEGIN {
    for (n = 0; n < 100000; n++) print "motif s" n "\nplace slope at " (-7 * n) ",0\nend\nhave s" n
  }'
} > drawer.wall
"$PROGRAM" drawer.wall --sheets drawer.html > out
grep -qxF 'Wall of 100000 by 1: 50,000 stencils (0 to prick), 100,000 tiles to paint, 0 left blank' out
grep -qxF 'Stencil 50000 (have s49999): paint 2 tiles' out
[ "$(grep -c 'You have this one' drawer.html)" = 50000 ]
