#!/bin/sh
# Runs test/run.py with a supplier's whole quota of components, and 10,000 levels of nesting.
# Start it in an empty folder, with the built server's path in PROGRAM and a free port in PORT.
set -e
DEPTH=10000 WIDTH=10000 "$(dirname "$0")/../test/run.py"
