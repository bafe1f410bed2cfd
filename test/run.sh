#!/bin/sh
# Runs the built program, $PROGRAM, on real files, in an empty folder.
set -e

# The script would leave a file behind if it were run.
cat > census.py <<'END'
open("ran", "w")
T = {"ag lab": "Farm Hand"}
END
test "$("$PROGRAM" census.py)" = "T: 1 key, no problems"
test ! -e ran
