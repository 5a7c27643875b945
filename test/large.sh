#!/bin/sh
# Runs the built program, $PROGRAM, on a large station and on the largest coordinates.
set -eu

# 200 points, 40 forbidden areas and 20 trays, with hardly a coordinate in common. The points are in
# the southern half of each 20 m band, and the areas in the northern half, so all can be reached.
awk 'function random(n) { seed = seed * 16807 % 2147483647; return seed % n }
BEGIN {
  seed = 1
  print "floor 0 0 20000 20000"
  print "panel 0 0"
  for (i = 0; i < 200; i++) print "point", random(20000), random(10) * 2000 + random(1000), "p" i
  for (i = 0; i < 40; i++) {
    x = random(19000); y = i % 10 * 2000 + 1001 + random(400)
    print "forbid", x, y, x + random(1000), y + random(500), "area" i
  }
  for (i = 0; i < 20; i++) {
    x = random(15000); y = random(15000); size = 1 + random(5000)
    print "tray", x, y, x + i % 2 * size, y + (1 - i % 2) * size
  }
}' > station
"$PROGRAM" station > out
test "$(grep -c '^  p[0-9]* at .* cm$' out)" = 200
grep -q '^Replacing branches saved' out

# The only way around the wall is along the very edge of the floor.
cat > widest <<'PLAN'
floor -1000000000 -1000000000 1000000000 1000000000
panel -1000000000 -1000000000
forbid 0 -1000000000 0 999999999 wall
point 1000000000 -1000000000 far corner
PLAN
"$PROGRAM" widest > out
grep -q 'new tray in all  *6,000,000,000 cm' out
grep -q 'cable in all  *6,000,000,000 cm' out
