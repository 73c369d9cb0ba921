#!/bin/sh
# Runs test/largest.py with every recheck done, which is too slow for the gate. Start it in an empty
# folder, with the built program's path in PROGRAM and a free port in PORT.
RECHECKED=1999 exec "$(dirname "$0")/../test/largest.py"
