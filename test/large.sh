#!/bin/sh
# Runs a long stream, a very long record and a long backlog through the built program.
set -eu
. "$(dirname "$0")/helpers.sh"

stream() { yes 'a typical line from the log of some service' | head -n 5000000; }
test "$(stream | "$PROGRAM" run long --jobs 1 cat | cksum)" = "$(stream | cksum)"
manifest_has long 'complete through record 5000000 of 5000000'

test "$(head -c 100000000 /dev/zero | "$PROGRAM" run wide -- wc -c)" = 100000000

seq 500 | "$PROGRAM" run backlog --size 1 false 2> log &
run=$!
wait_for manifest_has backlog 'complete through record 0 of 500,'
stop_run
test "$("$PROGRAM" run backlog --jobs 64 cat < /dev/null | sort -n)" = "$(seq 500)"
manifest_has backlog 'complete through record 500 of 500, with 0 parcels waiting'

# A parcel of several pieces is shown whole, or not at all if its last byte has changed.
stream | exits_with 3 "$PROGRAM" run refused --size 1G --max-tries 1 false 2> log
test "$("$PROGRAM" show refused 1 | cksum)" = "$(stream | cksum)"
printf X | dd of=refused/parcels/0000000001.records bs=1 seek=219999999 conv=notrunc status=none
exits_with 1 "$PROGRAM" show refused 1 > shown 2> log
test ! -s shown

# A backlog that's set aside is put back at once, in more than one of a run's batches.
seq 1100 | exits_with 3 "$PROGRAM" run aside --size 1 --jobs 16 --max-tries 1 false 2> log
manifest_has aside 'with 1100 set aside and 0 written off'
"$PROGRAM" retry aside --all
test "$("$PROGRAM" run aside --jobs 16 cat < /dev/null | sort -n)" = "$(seq 1100)"
