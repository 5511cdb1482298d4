#!/bin/sh
# Asks the built package about long streams. That takes a few seconds, and would take many minutes
# if a question expanded the input or walked the entries before a position.
set -e
stet build bench/checks/asking.stet -o tmp/asking
timeout 120 tmp/asking
