#!/usr/bin/env python3
# Stops a run as a service manager does, by signalling it and then every process below it.
import contextlib, glob, itertools, os, signal, subprocess, time
from helpers import PROGRAM, STOP_SIGNALS, check_each, read_manifest, wait_for

# None of these fails by itself. The quick ones are caught as they start, read and end.
COMMANDS = {"slow": ["sleep", "60"], "quick": ["cat"]}


def below(pid):
    children = []
    for path in glob.glob(f"/proc/{pid}/task/*/children"):
        with contextlib.suppress(OSError), open(path) as listing:
            children += map(int, listing.read().split())
    return children + [other for child in children for other in below(child)]


def check_stop(number, jobs, pace, is_held_up, repeat):
    spool = f"{number.name}-{jobs}-{pace}-{is_held_up}-{repeat}"
    options = ["--size", "1", "--jobs", str(jobs), "--max-tries", "1"]
    run = subprocess.Popen([PROGRAM, "run", spool, *options, "--", *COMMANDS[pace]], bufsize=0,
                           stdin=subprocess.PIPE, stdout=subprocess.DEVNULL, stderr=subprocess.PIPE)
    others = []

    def have_started():
        # Each try has a process of the run's own, with the command below that.
        others[:] = below(run.pid)
        if pace == "quick" and not others:
            run.stdin.write(b"a\n")
        return len(others) >= (2 * jobs if pace == "slow" else 1)

    try:
        run.stdin.write(b"a\n" * jobs)
        wait_for("the commands have started", have_started, seconds=60, interval=0.005)
        if is_held_up:
            run.send_signal(signal.SIGSTOP)
        run.send_signal(number)
        for pid in others + below(run.pid):
            with contextlib.suppress(ProcessLookupError):
                os.kill(pid, number)
        if is_held_up:
            time.sleep(0.1)
            run.send_signal(signal.SIGCONT)
        said = run.communicate(timeout=60)[1]
    finally:
        run.kill()

    assert run.returncode == -number and "set aside" not in read_manifest(spool), \
        f"exited with {run.returncode}, and said {said[:200]}"


check_each(check_stop, itertools.product(STOP_SIGNALS, [1, 4, 16], COMMANDS, [False, True], range(2)), 4)
