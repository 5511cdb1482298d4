#!/bin/sh
# Runs the three loads through the built package. The digests cover every phrase and entry in order,
# and were recorded from the linked version of the algorithm.
set -e
stet build bench/timing/loads.stet -o tmp/loads
check() {
  answer=$(timeout 120 tmp/loads "$1")
  [ "$answer" = "$1: $2" ] || { echo "$answer, but expected $2"; exit 1; }
}

check trace "147012 phrases, 1079167 entries, digest 69ef965698dcfa59"
check words "429210 phrases, 7527900 entries, digest dad6ec57dc6aad34"
check melodies "1644383 phrases, 9415148 entries, digest 1c366af338a2db46"
