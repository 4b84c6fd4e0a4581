#!/bin/sh
# Runs the built program, $PROGRAM, on a real file. It starts in an empty folder.
set -eu

cat > history <<'END'
2020-01-01 publish /physics "Physics"
2021-01-01 move /physics /phys
END
test "$("$PROGRAM" rules history)" = '/physics -> /phys'
