#!/bin/sh
# Runs the built program, $PROGRAM, on a real file. It starts in an empty folder.
set -eu

echo '2020-01-01 publish /physics "Physics"' > history
test "$("$PROGRAM" history)" = '1 operation'
