#!/bin/sh
# Grows a grammar past the 67,108,864 cells that 32 bits allow, reads it back and asks about it. This
# needs about 4 GB of memory.
set -e
stet build bench/checks/huge.stet -o tmp/widest
answer=$(tmp/widest noise 70)
expected="noise: 68901462 entries at the top, checks [true, true, true, true]"
[ "$answer" = "$expected" ] || { echo "$answer, but expected $expected"; exit 1; }
