#!/bin/sh
# Runs test/run.py with 30,000 frames in its year, which take about a minute to upload. Start it in
# an empty folder, with PROGRAM and a free PORT.
YEAR_FRAMES=30000 exec python3 "$(dirname "$0")/../test/run.py"
