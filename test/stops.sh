#!/bin/sh
# Stops the program at awkward moments.
set -eu
. "$(dirname "$0")/helpers.sh"

# A stop finishes a line of 5,000 bytes whose rest comes late, and leaves the next line in the pipe.
mkfifo pipe
exec 3<> pipe
"$PROGRAM" run spool false < pipe 3>&- &
run=$!
printf 'a\n0' >&3
wait_for test -s spool/parcels/0000000001.marks
kill $run
sleep 1.2
printf '%04998d\nnext\n' 0 >&3
exits_with 143 wait $run
printf 'a\n%04999d\n' 0 | cmp - spool/parcels/0000000001.records
run=

# A stop that has to kill a command says only that its parcel failed.
echo a | "$PROGRAM" run hung -- sh -c 'cat > started; sleep 60' 2> log &
run=$!
wait_for test -s started
stop_run
echo 'parcels: parcel 1 failed: the try was interrupted; trying again in the next run' | diff - log

# So does one whose commands ignore SIGTERM, have helpers, or haven't read their parcels.
for _ in 1 2 3 4; do printf '%099999d\n' 0; done > input
"$PROGRAM" run stubborn --size 1 -- sh -c '
  case $PARCEL_NUMBER in 1 | 2) trap "" TERM ;; *) setsid sleep 60 & ;; esac
  case $PARCEL_NUMBER in 1 | 3) cat > /dev/null ;; esac
  touch "ready.$PARCEL_NUMBER"; sleep 60' < input 2> log &
run=$!
for number in 1 2 3 4; do wait_for test -e ready.$number; done
stop_run
seq -f 'parcels: parcel %g failed: the try was interrupted; trying again in the next run' 4 > expected
sort log | diff expected -

# A service manager signals the run and then its commands. The run is held up, so that it finds both
# at once.
seq 4 | "$PROGRAM" run managed --size 1 --max-tries 1 -- sh -c 'echo $$ >> pids; exec sleep 60' 2> log &
run=$!
have_started() { test -e pids && test "$(wc -l < pids)" = 4; }
wait_for have_started
kill -STOP $run
kill $run $(cat pids)
sleep 0.1
kill -CONT $run
exits_with 143 wait $run
run=
test "$("$PROGRAM" run managed cat < /dev/null | sort)" = "$(seq 4)"

# A command that's killed by the same signal, with no stop, has failed.
echo a | exits_with 3 "$PROGRAM" run unmanaged --max-tries 1 -- sh -c 'cat; kill $$' > received 2> log
echo a | cmp - received
echo 'parcels: parcel 1 set aside: the command was killed by signal 15' | diff - log
