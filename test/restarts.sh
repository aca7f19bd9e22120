#!/bin/sh
# Stops and kills the program while a stream keeps coming.
set -eu
. "$(dirname "$0")/helpers.sh"

# Runs that take turns at one named pipe lose nothing, though its writes end partway through lines.
seq 300000 > input
mkdir out
mkfifo pipe
exec 3<> pipe
python3 -c '
import os, sys, time
while piece := sys.stdin.buffer.read(4001):
    os.write(3, piece)
    time.sleep(0.01)' < input &
helper=$!
store='cat > "part.$PARCEL_NUMBER" && mv "part.$PARCEL_NUMBER" "out/$(printf %06d "$PARCEL_NUMBER")"'
has_grown() { test "$(ls out | wc -l)" -gt $((count + 2)); }
for _ in 1 2; do
  count=$(ls out | wc -l)
  "$PROGRAM" run spool --size 50K -- sh -c "$store" < pipe 3>&- &
  run=$!
  wait_for has_grown
  stop_run
done
exec 4< pipe 3>&-
"$PROGRAM" run spool --size 50K -- sh -c "$store" <&4
cat out/* | cmp - input
manifest_has spool 'complete through record 300000 of 300000'

# The manifest never takes a busy run's files for damage.
seq 1500 | "$PROGRAM" run busy --size 1 --pause 1m -- sh -c 'cat > /dev/null; exit $((PARCEL_NUMBER % 2))' 2> log &
run=$!
wait_for test -e busy/journal
while :; do
  "$PROGRAM" manifest busy > manifest
  if grep -qF ' of 1500,' manifest; then break; fi
  kill -0 $run
done
kill -9 $run
wait $run || true

# A kill takes the child with it, and the next run delivers both its parcel and the open one.
rm out/*
exec 3<> pipe
"$PROGRAM" run killed --size 4 -- sh -c 'echo $$ > child; exec sleep 60' < pipe 3>&- &
run=$!
printf 'a\nb\nc\n' >&3
wait_for test -s child
wait_for test -s killed/parcels/0000000002.marks
kill -9 $run
wait $run || true
is_gone() { ! kill -0 "$1" 2> /dev/null; }
wait_for is_gone "$(cat child)"
"$PROGRAM" run killed -- sh -c "$store" < /dev/null
printf 'a\nb\n' | cmp - out/000001
printf 'c\n' | cmp - out/000002
run= helper=
