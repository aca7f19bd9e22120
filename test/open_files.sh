#!/bin/sh
# Runs more slow commands than the limit on open files has room for.
set -eu
. "$(dirname "$0")/helpers.sh"

# limited LIMIT INHERITED COMMAND...: becomes COMMAND, with a limit on open files, and some in use.
limited() {
  exec python3 -c '
import os, resource, sys
limit, inherited = int(sys.argv[1]), int(sys.argv[2])
resource.setrlimit(resource.RLIMIT_NOFILE, (limit, limit))
for _ in range(inherited):
    os.set_inheritable(os.open("/dev/null", os.O_RDONLY), True)
os.execv(sys.argv[3], sys.argv[3:])' "$@"
}

# The same, in a process of its own.
limited_child() (limited "$@")

# Each line is more than a pipe holds, and that's when a try has the most files open.
line=$(printf %099999d 0)
lines() { for _ in $(seq 200); do echo "$line"; sleep 0.01; done; }

# The runtime adds a line of its own, which says to raise the limit.
said() { grep '^parcels: ' log; }

trap 'touch go; kill_background' EXIT

# All the input is taken while every command hangs, and no try fails for want of a file.
for inherited in 0 900; do
  rm -rf spool go
  lines | limited 1024 $inherited "$PROGRAM" run spool --size 100000 --jobs 128 -- \
    sh -c 'until test -e go; do sleep 1; done; cat > /dev/null' 2> log &
  run=$!
  wait_for manifest_has spool 'complete through record 0 of 200,'
  touch go
  wait $run
  manifest_has spool 'complete through record 200 of 200,'
  test "$(said | sed 's/only [0-9]* of/only N of/')" = \
    'parcels: the limit on open files leaves room for only N of the 128 jobs'
done

# Retries that hang leave one of the jobs that there's room for, so a fresh parcel still goes.
mkfifo pipe
exec 3<> pipe
limited 100 0 "$PROGRAM" run retries --size 1 --jobs 128 --pause 500ms -- sh -c '
  read line
  if test $line = fresh; then exit 0; fi
  if mkdir tried.$line 2> /dev/null; then exit 1; fi
  echo >> hung; exec sleep 600' < pipe 3>&- 2> log &
run=$!
seq 10 >&3
wait_for grep -qF 'parcel 10 failed' log
jobs=$(said | sed -n 's/.*only \([0-9]*\) of the 128 jobs/\1/p')
test "$jobs" -ge 2 -a "$jobs" -le 10
have_hung() { test -e hung && test "$(wc -l < hung)" -ge $((jobs - 1)); }
wait_for have_hung
sleep 1  # All ten are due by now.
echo fresh >&3
wait_for manifest_has retries 'of 11, with 10 parcels waiting'
test "$(wc -l < hung)" = $((jobs - 1))
kill -9 $run
exec 3>&-

# With no room for even one job, no input is taken.
echo a | exits_with 1 limited_child 30 0 "$PROGRAM" run cramped cat 2> log
test "$(said)" = 'parcels: the limit on open files is too low to deliver a parcel'
manifest_has cramped 'complete through record 0 of 0,'
run=
