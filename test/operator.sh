#!/bin/sh
# Deals with refused parcels, beside real runs and real commands.
set -eu
. "$(dirname "$0")/helpers"

run= helper=
trap 'kill -9 $run $helper 2> /dev/null || true' EXIT

# exits_with CODE COMMAND...
exits_with() {
  expected=$1 code=0
  shift
  "$@" || code=$?
  test $code = "$expected" || { echo "$*: exited with $code"; exit 1; }
}

# A command that has timed out didn't exit by itself, whatever its code.
echo a | "$PROGRAM" run late --set-aside-on 65 --timeout 1s --pause 10ms -- sh -c \
  'cat > /dev/null; if mkdir tried 2> /dev/null; then trap "exit 65" TERM; sleep 30 & wait; fi' 2> log
grep -qF 'parcel 1 failed: the command took too long' log

# A worker that outlives its run, and the process that should have killed it, still has the parcel.
echo a | "$PROGRAM" run orphaned -- sh -c 'sleep 60 & echo $PPID $! > pids; wait' &
run=$!
wait_for test -s pids
read keeper helper < pids
kill -STOP $run
kill -9 "$keeper" $run
wait $run || true
echo b | "$PROGRAM" run orphaned --jobs 1 cat > received &
run=$!
wait_for manifest_has orphaned 'of 2, with 1 parcel waiting'
sleep 0.5
echo b | cmp - received
kill -9 "$helper"
wait $run
printf 'b\na\n' | cmp - received
run= helper=
