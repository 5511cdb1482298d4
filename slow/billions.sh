#!/bin/sh
# Feeds in 4.4 billion symbols, which is more than 32 bits can count, and reads them back. Run it
# from the project's top. It takes about four minutes, so the gate doesn't run it.
set -e
stet build bench/checks/huge.stet -o tmp/billions
tmp/billions run 4400
tmp/billions loop_of_eight 4400
