#!/bin/sh
# Stops the program at awkward moments.
set -eu
. "$(dirname "$0")/helpers"

run=
trap 'kill -9 $run 2> /dev/null || true' EXIT

# A stop finishes a line of 5,000 bytes whose rest comes late, and leaves the next line in the pipe.
mkfifo pipe
exec 3<> pipe
"$PROGRAM" run spool false < pipe 3>&- &
run=$!
printf 'a\n0' >&3
wait_for test -s spool/parcels/0000000001.marks
kill $run
sleep 1.2
printf '%04998d\nnext\n' 0 >&3
wait $run || test $? = 143
printf 'a\n%04999d\n' 0 | cmp - spool/parcels/0000000001.records
run=
