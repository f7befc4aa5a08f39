#!/bin/sh
# Runs test/large.sh with the default step on its scenes of dozens of spans, which takes over a
# minute and writes 300 MB. Run it in an empty folder, with the built program's path in $PROGRAM.
STEP='' exec sh "$(dirname "$0")/../test/large.sh"
