# What the Python scripts share. Each tests the built program, PROGRAM, and runs in an empty folder.
import concurrent.futures, os, signal, socket, subprocess, sys, time

PROGRAM = os.environ["PROGRAM"]
STOP_SIGNALS = [signal.SIGTERM, signal.SIGINT, signal.SIGHUP]

# A script may have been started with these ignored, and a run would inherit that.
for number in STOP_SIGNALS:
    signal.signal(number, lambda *_: sys.exit(1))


def wait_for(what, test, seconds=30, interval=0.05):
    deadline = time.monotonic() + seconds
    while not test():
        assert time.monotonic() < deadline, f"still not true: {what}"
        time.sleep(interval)


def open_stream(kind):
    """Returns the descriptors of both ends of a new "pipe" or "socket", the one to read first."""
    return os.pipe() if kind == "pipe" else [end.detach() for end in socket.socketpair()]


def read_manifest(spool):
    return subprocess.check_output([PROGRAM, "manifest", spool], text=True)


def states(spool):
    """Returns each parcel's state in the manifest."""
    return [line.split("\t")[-1] for line in read_manifest(spool).splitlines()[1:] if "\t" in line]


def check_each(check, cases, at_once):
    """Calls `check` with each case's values, and then fails with all of the cases that failed."""
    with concurrent.futures.ThreadPoolExecutor(at_once) as pool:
        jobs = [(case, pool.submit(check, *case)) for case in cases]
    problems = [f"{case}: {job.exception()!r}" for case, job in jobs if job.exception()]
    if problems:
        sys.exit("\n".join(problems))
