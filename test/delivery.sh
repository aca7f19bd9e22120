#!/bin/sh
# Delivers to real commands, through real pipes.
set -eu
. "$(dirname "$0")/helpers.sh"

# Any bytes arrive unchanged and in their ranges, with many children running at once.
head -c 3000000 /dev/urandom > input
mkdir out
"$PROGRAM" run all --size 20K --jobs 16 -- \
  sh -c 'cat > "out/$(printf %06d "$PARCEL_FIRST_RECORD")"' < input 2> log
cat out/* | cmp - input
test ! -s log
test -z "$(ls all/parcels)"
manifest_has all 'with 0 parcels waiting'

# A child needn't wait for the end of its input, if it has read every byte.
seq 100000 | "$PROGRAM" run exact --size 100K -- sh -c 'head -c "$PARCEL_BYTES" > /dev/null' 2> log
test ! -s log

# fails_once RECORDS COMMAND MESSAGE [OPTION]: runs COMMAND for the first try, and then one that works.
fails_once() {
  rm -rf spool tried received
  seq "$1" > input
  "$PROGRAM" run spool --pause 10ms --timeout 3s ${4-} -- \
    sh -c "if mkdir tried 2> /dev/null; then $2; else cat > received; fi" < input 2> log
  cmp input received
  grep -qF "parcel 1 failed: $3" log || { echo "$2: expected '$3', but got: $(cat log)"; exit 1; }
}

# each_failure START [OPTION]: fails in each way, with commands that begin with START.
each_failure() {
  unwritten='the command exited before the whole parcel was written'
  fails_once 100000 "$1 exit 0" "$unwritten" ${2-}
  fails_once 100000 "$1 exec <&-; sleep 0.2" "$unwritten" ${2-}
  fails_once 3 "$1 read line" 'the command exited without reading the whole parcel' ${2-}
  fails_once 3 "$1 cat > /dev/null; exit 7" 'the command exited with 7' ${2-}
  fails_once 3 "$1 cat > /dev/null; kill -9 \$\$" 'the command was killed by signal 9' ${2-}
}

each_failure ''

# Allowing leftovers excuses nothing else, even if the helper has the pipe open too.
for start in '' 'sleep 60 &' 'exec 4<&0; sleep 60 <&4 &'; do
  each_failure "$start" --allow-leftovers
done
fails_once 3 'sleep 60 & cat > /dev/null; wait' 'the command took too long' --allow-leftovers

# A command that starts a helper every time can deliver, if that's allowed. The helper is killed.
fails_once 3 'cat > /dev/null; sleep 60 & exit 0' 'the command left processes running, which were killed (see --allow-leftovers)'
printf 'a\nb\n' | "$PROGRAM" run helped --allow-leftovers -- \
  sh -c 'cat; setsid sleep 60 & echo $! > helper; exit 0' > received 2> log
printf 'a\nb\n' | cmp - received
test -z "$(grep -v '^Exec: a child started with group' log)"  # Only a development build says that.
if kill -0 "$(cat helper)" 2> /dev/null; then echo 'the helper is still running'; exit 1; fi
manifest_has helped 'complete through record 2 of 2, with 0 parcels waiting'

# A child that has timed out has time to tidy up.
fails_once 3 'trap "sleep 0.5; touch tidied; exit 1" TERM; cat > /dev/null; sleep 30 & wait' \
  'the command took too long'
test -e tidied || { echo 'the command had no time to tidy up'; exit 1; }

# A child that's stopped partway never sees its input end, even if it ignores SIGTERM.
fails_once 100000 'trap "" TERM; sleep 4; cat > /dev/null; touch ended' 'the command took too long'
sleep 2
test ! -e ended

# Nor does one whose parcel's file changes under it. Once that's put right, the retry is whole.
rm -rf spool tried received
seq 100000 > input
file=spool/parcels/0000000001.records
spoil="printf X | dd of=$file bs=1 seek=500000 conv=notrunc status=none"
"$PROGRAM" run spool --pause 100ms -- sh -c \
  "if mkdir tried 2> /dev/null; then $spoil; cat > /dev/null; touch ended; else cat > received; fi" \
  < input 2> log &
run=$!
wait_for grep -qF 'parcel 1 failed: its file no longer has the bytes' log
cp input $file
wait $run
run=
cmp input received
test ! -e ended

exits_with 2 "$PROGRAM" run spool no-such-command < input 2> log
