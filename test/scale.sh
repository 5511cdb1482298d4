#!/bin/sh
# Runs two million symbols of each shape through the built package. That takes a few seconds, and
# would take hours if the time were quadratic.
set -e
stet build bench/main.stet -o tmp/bench
timeout 120 tmp/bench 2000000
