#!/bin/sh
# Runs the built program, $PROGRAM, on a few readings, and on a named pipe.
set -eu

"$PROGRAM" setup van --low 2 --high 8 --budget 16M
"$PROGRAM" log van > out <<END
2027-01-07T08:00:00Z 4.5
2027-01-07T08:01:00Z 7.5
2027-01-07T08:02:00Z 9.25
2027-01-07T08:03:00Z 6
END
echo '4 saved, 0 already recorded, 0 refused' | diff - out

"$PROGRAM" report van --to 2027-01-07 > out
diff - out <<END
Period:        2027-01-07T08:00:00Z to 2027-01-08T00:00:00Z
Range:         2 to 8
In range:      1m0s
Out of range:  2m0s
Unrecorded:    15h57m0s
Readings:      4 (min 4.5, max 9.25, mean 6.8125)
Kept raw:      4

Excursions:
  2027-01-07T08:01:00Z to 2027-01-07T08:03:00Z, 2m0s, up to 9.25

Nothing recorded:
  2027-01-07T08:03:00Z to 2027-01-08T00:00:00Z, 15h57m0s
END

# A reading is saved while the pipe is still open, and a second logger is kept out meanwhile.
mkfifo sensor
"$PROGRAM" log van < sensor > out &
logger=$!
exec 3> sensor
echo '2027-01-07T08:04:00Z 5' >&3
tries=0
until "$PROGRAM" report van | grep -q '^Readings: *5 '; do
  tries=$((tries + 1))
  [ "$tries" -lt 300 ] || { echo "the reading wasn't saved"; exit 1; }
  sleep 0.1
done

code=0
"$PROGRAM" log van < /dev/null 2> err || code=$?
[ "$code" = 3 ]
grep -q 'already using' err
exec 3>&-
wait "$logger"

# A logger stops if its folder is renamed, even when it knows that folder as ".".
code=0
(cd van && exec "$PROGRAM" log .) < sensor > out 2> err &
logger=$!
exec 3> sensor
echo '2027-01-08T00:00:00Z 5' >&3
tries=0
until [ -s van/2027-01-08.day ]; do
  tries=$((tries + 1))
  [ "$tries" -lt 300 ] || { echo "the reading wasn't saved"; exit 1; }
  sleep 0.1
done

mv van trial
echo '2027-01-09T00:00:00Z 5' >&3
exec 3>&-
wait "$logger" || code=$?
[ "$code" = 3 ]
[ ! -e trial/2027-01-09.day ]
grep -q 'was renamed' err
