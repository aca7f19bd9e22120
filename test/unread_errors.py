#!/usr/bin/env python3
# Runs with a standard error that nobody reads for a while.
import itertools, os, pty, re, select, signal, subprocess, time
from helpers import PROGRAM, check_each, open_stream, read_manifest, wait_for


def is_full(sink):
    return not select.select([], [sink], [], 0)[1]


def read(name):
    return open(name).read() if os.path.exists(name) else ""


def check_failing_parcels():
    """Messages fill the pipe. A later line is still delivered, and each failure is accounted for."""
    source, sink = os.pipe()
    command = """read line; test $line = fresh && echo $line > got || test -e mended ||
        { echo >> failures; exit 1; }"""
    options = ["--size", "1", "--pause", "10ms", "--max-pause", "10ms"]
    run = subprocess.Popen([PROGRAM, "run", "failing", *options, "--", "sh", "-c", command],
                           stdin=subprocess.PIPE, stderr=sink, bufsize=0)
    try:
        run.stdin.write(b"bad\n" * 20)
        wait_for("the pipe is full", lambda: is_full(sink))
        enough = len(read("failures")) + 100
        wait_for("retries go on", lambda: len(read("failures")) > enough)
        run.stdin.write(b"fresh\n")
        wait_for("the line is delivered", lambda: read("got") == "fresh\n")

        # The count comes as soon as there's room, though there's nothing else to say.
        open("mended", "w").close()
        wait_for("all is delivered", lambda: "with 0 parcels waiting" in read_manifest("failing"))
        said = bytearray()

        def has_count():
            said.extend(os.read(source, 1 << 20) if select.select([source], [], [], 0)[0] else b"")
            return b"dropped" in said

        wait_for("the dropped messages are counted", has_count)
        run.stdin.close()
        assert run.wait(30) == 0
    finally:
        run.kill()
    os.close(sink)
    *failures, last = (said + os.fdopen(source, "rb").read()).decode().splitlines()
    failure = r"parcels: parcel \d+ failed: the command exited with 1; trying again in 10ms"
    assert all(re.fullmatch(failure, line) for line in failures), failures
    dropped = len(read("failures")) - len(failures)
    assert last == f"parcels: dropped {dropped} messages while standard error was full", last


def full_stream(kind):
    """Returns both ends of a stream that has no room, and on which a write would wait."""
    source, sink = pty.openpty() if kind == "terminal" else open_stream(kind)
    os.set_blocking(sink, False)
    for _ in range(3):  # A terminal makes more room a moment after it has filled.
        try:
            while True:
                os.write(sink, b".")
        except BlockingIOError:
            time.sleep(0.1)
    os.set_blocking(sink, True)
    return source, sink


# Each gives a run something to say. They're shell lines, with the exit code and the output.
RUN = 'exec "$PROGRAM" run s --pause 10ms'
occasions = {
    "failure": (f"{RUN} -- sh -c 'mkdir tried 2> /dev/null || cat'", 0, b"a\n"),
    "open-files": (f"ulimit -n 100; {RUN} --jobs 128 cat", 0, b"a\n"),
    "damage": (f"mkdir s; seq 1000 > s/journal; {RUN} cat", 1, b""),
    "no-command": (f"{RUN} no-such-command", 2, b""),
    "stop": ('exec timeout --preserve-status 1 "$PROGRAM" run s false', 143, b""),
}


def check_occasion(kind, name):
    """Whatever a run has to say, and to whatever kind of full stream, it does its work and ends."""
    line, code, output = occasions[name]
    os.mkdir(f"{kind}-{name}")
    source, sink = full_stream(kind)
    run = subprocess.Popen(line, shell=True, cwd=f"{kind}-{name}", stdin=subprocess.PIPE,
                           stdout=subprocess.PIPE, stderr=sink, start_new_session=True)
    try:
        assert (run.communicate(b"a\n", 20)[0], run.returncode) == (output, code), (kind, name)
    finally:
        if run.poll() is None:
            os.killpg(run.pid, signal.SIGKILL)
    assert os.get_blocking(sink), "a command's writes there would fail"


def check_new_reader():
    """A run outlives the reader of a named pipe, and writes to the next one."""
    os.mkfifo("errors")
    source = os.open("errors", os.O_RDONLY | os.O_NONBLOCK)
    command = ["--max-pause", "10ms", "--pause", "10ms", "--", "sh", "-c", "echo >> tries; exit 1"]
    run = subprocess.Popen([PROGRAM, "run", "orphan", *command], stdin=subprocess.PIPE,
                           stderr=os.open("errors", os.O_WRONLY))
    try:
        run.stdin.write(b"a\n")
        run.stdin.close()
        wait_for("a try has failed", lambda: read("tries"))
        os.close(source)
        enough = len(read("tries")) + 5
        wait_for("retries go on", lambda: len(read("tries")) > enough)
        source = os.open("errors", os.O_RDONLY | os.O_NONBLOCK)
        wait_for("messages go on", lambda: select.select([source], [], [], 0)[0]
                 and b"parcel 1 failed" in os.read(source, 1 << 20))
    finally:
        run.kill()


check_failing_parcels()
check_new_reader()
check_each(check_occasion, itertools.product(["pipe", "socket", "terminal"], occasions), 15)
