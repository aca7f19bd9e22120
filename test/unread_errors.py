#!/usr/bin/env python3
# Runs with a standard error that nobody reads for a while.
import os, re, select, signal, subprocess, sys, time

PROGRAM = os.environ["PROGRAM"]
signal.signal(signal.SIGTERM, lambda *_: sys.exit(1))  # So no child inherits that it's ignored.


def wait_for(what, test):
    deadline = time.monotonic() + 30
    while not test():
        assert time.monotonic() < deadline, f"still not true: {what}"
        time.sleep(0.05)


def is_full(sink):
    return not select.select([], [sink], [], 0)[1]


def read(name):
    return open(name).read() if os.path.exists(name) else ""


def check_failing_parcels():
    """Messages fill the pipe. A later line is still delivered, and each failure is accounted for."""
    source, sink = os.pipe()
    command = """read line; test $line = fresh && echo $line > got || test -e mended ||
        { echo >> failures; exit 1; }"""
    options = ["--size", "1", "--pause", "10ms", "--max-pause", "10ms"]
    run = subprocess.Popen([PROGRAM, "run", "failing", *options, "--", "sh", "-c", command],
                           stdin=subprocess.PIPE, stderr=sink, bufsize=0)
    try:
        run.stdin.write(b"bad\n" * 20)
        wait_for("the pipe is full", lambda: is_full(sink))
        enough = len(read("failures")) + 100
        wait_for("retries go on", lambda: len(read("failures")) > enough)
        run.stdin.write(b"fresh\n")
        wait_for("the line is delivered", lambda: read("got") == "fresh\n")

        # The count comes as soon as there's room, though there's nothing else to say.
        open("mended", "w").close()
        wait_for("all is delivered", lambda: b"with 0 parcels waiting" in
                 subprocess.check_output([PROGRAM, "manifest", "failing"]))
        said = bytearray()

        def has_count():
            said.extend(os.read(source, 1 << 20) if select.select([source], [], [], 0)[0] else b"")
            return b"dropped" in said

        wait_for("the dropped messages are counted", has_count)
        run.stdin.close()
        assert run.wait(30) == 0
    finally:
        run.kill()
    os.close(sink)
    *failures, last = (said + os.fdopen(source, "rb").read()).decode().splitlines()
    failure = r"parcels: parcel \d+ failed: the command exited with 1; trying again in 10ms"
    assert all(re.fullmatch(failure, line) for line in failures), failures
    dropped = len(read("failures")) - len(failures)
    assert last == f"parcels: dropped {dropped} messages while standard error was full", last


check_failing_parcels()
