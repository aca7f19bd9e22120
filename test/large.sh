#!/bin/sh
# Runs a long stream, a very long record and a long backlog through the built program.
set -eu
. "$(dirname "$0")/helpers"

stream() { yes 'a typical line from the log of some service' | head -n 5000000; }
test "$(stream | "$PROGRAM" run long --jobs 1 cat | cksum)" = "$(stream | cksum)"
manifest_has long 'complete through record 5000000 of 5000000'

test "$(head -c 100000000 /dev/zero | "$PROGRAM" run wide -- wc -c)" = 100000000

seq 500 | "$PROGRAM" run backlog --size 1 false 2> log &
run=$!
trap 'kill -9 $run 2> /dev/null || true' EXIT
wait_for manifest_has backlog 'complete through record 0 of 500,'
kill $run
wait $run || test $? = 143
trap - EXIT
test "$("$PROGRAM" run backlog --jobs 64 cat < /dev/null | sort -n)" = "$(seq 500)"
manifest_has backlog 'complete through record 500 of 500, with 0 parcels waiting'
