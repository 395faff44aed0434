#!/bin/sh
# Runs the built program, $PROGRAM, in an empty folder.
set -eu

"$PROGRAM" setup van --low 2 --high 8 --budget 1M
grep -q '"budget_bytes":1048576' van/rules.json
