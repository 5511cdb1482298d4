#!/bin/sh
# Feeds logs of 100,000 long runs to the built package. That takes a few seconds in all, and would
# take many minutes if a run took a step for each earlier run that it outgrows.
set -e
stet build bench/checks/runs.stet -o tmp/runs
timeout 120 tmp/runs 100000
