# What the shell scripts share. Each tests the built program, $PROGRAM, and runs in an empty folder.

# A script keeps the ids of what it has in the background here, so that a failure leaves none running.
run= helper=
kill_background() { kill -9 $run $helper 2> /dev/null || true; }
trap kill_background EXIT

# exits_with CODE COMMAND...: fails unless the command ends with exactly that code.
exits_with() {
  wanted_code=$1 code=0
  shift
  "$@" || code=$?
  test $code = "$wanted_code" || { echo "$*: exited with $code"; exit 1; }
}

# stop_run: sends $run SIGTERM, and checks that it ends by that.
stop_run() {
  kill $run
  exits_with 143 wait $run
  run=
}

# wait_for TEST...: waits up to 30 seconds for the test to pass.
wait_for() {
  for _ in $(seq 300); do
    if "$@"; then return; fi
    sleep 0.1
  done
  echo "still not true: $*"
  exit 1
}

# manifest_has SPOOL TEXT
manifest_has() { "$PROGRAM" manifest "$1" 2> /dev/null | grep -F -- "$2" > /dev/null; }
