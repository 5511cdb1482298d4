#!/bin/sh
# Runs two million symbols of each shape through the built package. That takes a few seconds, and
# would take hours if the time were quadratic.
set -e
stet build bench/timing/shapes.stet -o tmp/shapes
timeout 120 tmp/shapes 2000000
