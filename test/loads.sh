#!/bin/sh
# Runs the three loads through the built package. The digests cover every phrase and entry in order,
# and were recorded from the linked version of the algorithm.
set -e
stet build bench/loads/main.stet -o tmp/loads
check() {
  answer=$(timeout 120 tmp/loads "$1")
  [ "$answer" = "$1: $2" ] || { echo "$answer, but expected $2"; exit 1; }
}

check trace "173538 phrases, 1194424 entries, digest ce12bd4a1b86a624"
check words "427287 phrases, 7521108 entries, digest fda7b3d8b96c0537"
check melodies "1690590 phrases, 9462708 entries, digest 4b658c87bfc67f01"
