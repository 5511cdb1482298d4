#!/bin/sh
# Feeds long steady loops of uneven waits to the built package, which has to settle each within ten
# passes. The program prints the number of symbols in a pass.
set -e
stet build bench/checks/loops.stet -o tmp/loops
[ "$(timeout 120 tmp/loops 1000 1000 1000)" = 502009 ]
[ "$(timeout 120 tmp/loops 10000 1000000 100)" = 4965124125 ]
