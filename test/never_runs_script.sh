#!/bin/sh
# Checks that the built program, $PROGRAM, audits a script without running it.
set -e

# The script would leave a file behind if it were run.
cat > census.py <<'END'
open("ran", "w")
T = {"ag lab": "Farm Hand"}
END
test "$("$PROGRAM" census.py)" = "T: 1 key, no problems"
test ! -e ran
