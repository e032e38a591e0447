#!/bin/sh
# Runs test/largest.py with a year of readings at every station. Start it in an empty folder, with
# the built server in PROGRAM and a free port in PORT.
set -e
"$(dirname "$0")/../test/largest.py" 360
