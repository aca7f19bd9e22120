# What the scripts share. Each tests the built program, $PROGRAM, and runs in an empty folder.

# wait_for TEST...: waits up to 30 seconds for the test to pass.
wait_for() {
  for _ in $(seq 300); do
    if "$@"; then return; fi
    sleep 0.1
  done
  echo "still not true: $*"
  exit 1
}

# manifest_has SPOOL TEXT
manifest_has() { "$PROGRAM" manifest "$1" 2> /dev/null | grep -F -- "$2" > /dev/null; }
