#!/bin/sh
# Deals with refused parcels, beside real runs and real commands.
set -eu
. "$(dirname "$0")/helpers.sh"

# A spool from before parcels could be set aside.
mkdir -p old/parcels
cp "$(dirname "$0")/one-refused.journal" old/journal
printf 'a\n' > old/parcels/0000000001.records
printf 'BAD\nb\n' > old/parcels/0000000002.records
printf 'c\n' > old/parcels/0000000003.records
exits_with 3 "$PROGRAM" run old --set-aside-on 65,66 --jobs 1 -- \
  sh -c 'x=$(cat); case $x in BAD*) exit 66;; esac; echo "$x"' < /dev/null > received 2> log
printf 'a\nc\n' | cmp - received
echo 'parcels: parcel 2 set aside: the command exited with 66' | diff - log

# manifest_is STATE SETTLED WAITING
manifest_is() {
  "$PROGRAM" manifest old > manifest
  printf '%b\n' 'parcel\tfirst\tlast\tbytes\tcrc32\tclosed_at\tclosed_by\tstate' \
    '1\t1\t1\t2\tddeaa107\t2027-01-06T06:41:00.125Z\tage\tdelivered' \
    "2\t2\t3\t6\t383ed1ba\t2027-01-06T06:42:00.125Z\tage\t$1" \
    '3\t4\t4\t2\tefdcc385\t2027-01-06T06:43:00.125Z\tage\tdelivered' \
    "settled through record $2" "complete through record 1 of 4, with $3 waiting" | diff - manifest
}

manifest_is 'set aside: the command exited with 66' '1, with 1 set aside and 0 written off' '1 parcel'
"$PROGRAM" show old 2 > received
printf 'BAD\nb\n' | cmp - received
"$PROGRAM" write-off old 2 --reason 'not JSON, sent by hand'
manifest_is 'written off: not JSON, sent by hand' '4, with 0 set aside and 1 written off' '0 parcels'
test -z "$(ls -A old/parcels)"

# A parcel that has had its tries is put back, and goes first in the next run.
echo a | exits_with 3 "$PROGRAM" run tries --max-tries 3 --set-aside-on 65 --pause 10ms -- \
  sh -c 'cat; exit 7' > received 2> log
printf 'a\na\na\n' | cmp - received
grep -qF 'parcel 1 set aside: the command exited with 7' log
"$PROGRAM" retry tries --all
echo b | "$PROGRAM" run tries --jobs 1 -- sh -c 'echo $PARCEL_NUMBER $PARCEL_FIRST_RECORD; cat' > received
printf '1 1\na\n2 2\nb\n' | cmp - received

# With the input open: a retry, a write-off during its try, and one just after it's set aside. A
# `show` whose output nobody reads holds nothing up. Any bytes of a reason come back as they are.
mkfifo pipe unread
exec 3<> pipe 4<> unread
"$PROGRAM" run live --size 1 --pause 1m --set-aside-on 65 -- sh -c '
  cat > /dev/null
  if test $PARCEL_NUMBER = 2; then exit 0; fi
  if mkdir failed 2> /dev/null; then exit 1; fi
  touch retried; until test -e go; do sleep 0.05; done; exit 65' < pipe 3>&- 4>&- 2> log &
run=$!
printf '%0999999d\n' 0 >&3
wait_for manifest_has live 'waiting, failed'
"$PROGRAM" show live 1 > unread 3>&- 4>&- &
helper=$!
"$PROGRAM" retry live 1
wait_for test -e retried
exits_with 1 "$PROGRAM" write-off live 1 --reason x 2> log
grep -qF 'a try of parcel 1 is running' log
touch go
wait_for manifest_has live 'set aside: '
reason=$(printf -- '-caf\351 \\ "\303\251"')
"$PROGRAM" write-off live 1 --reason "$reason"
test "$("$PROGRAM" manifest live | LC_ALL=C sed -n 's/.*written off: //p')" = "$reason"
echo b >&3
exec 3>&-
wait $run
manifest_has live 'settled through record 2, with 0 set aside and 1 written off'
exec 4>&-
wait $helper || true

# A command that has timed out didn't exit by itself, whatever its code.
echo a | "$PROGRAM" run late --set-aside-on 65 --timeout 1s --pause 10ms -- sh -c \
  'cat > /dev/null; if mkdir tried 2> /dev/null; then trap "exit 65" TERM; sleep 30 & wait; fi' 2> log
grep -qF 'parcel 1 failed: the command took too long' log

# A worker that outlives its run, and the process that should have killed it, still has the parcel.
echo a | "$PROGRAM" run orphaned -- sh -c 'sleep 60 & echo $PPID $! > pids; wait' &
run=$!
wait_for test -s pids
read keeper helper < pids
kill -STOP $run
kill -9 "$keeper" $run
wait $run || true
echo b | "$PROGRAM" run orphaned --jobs 1 cat > received &
run=$!
wait_for manifest_has orphaned 'of 2, with 1 parcel waiting'
sleep 0.5
echo b | cmp - received
exits_with 1 "$PROGRAM" write-off orphaned 1 --reason x 2> log
kill -9 "$helper"
wait $run
printf 'b\na\n' | cmp - received
run= helper=
