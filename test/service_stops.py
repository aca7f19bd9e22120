#!/usr/bin/env python3
# Stops a run as a service manager does, by signalling it and then every process below it.
import concurrent.futures, contextlib, glob, itertools, os, signal, subprocess, sys, time

PROGRAM = os.environ["PROGRAM"]
SIGNALS = [signal.SIGTERM, signal.SIGINT, signal.SIGHUP]
for number in SIGNALS:
    signal.signal(number, lambda *_: sys.exit(1))  # So no child inherits that it's ignored.

# None of these fails by itself. The quick ones are caught as they start, read and end.
COMMANDS = {"slow": ["sleep", "60"], "quick": ["cat"]}


def below(pid):
    children = []
    for path in glob.glob(f"/proc/{pid}/task/*/children"):
        with contextlib.suppress(OSError), open(path) as listing:
            children += map(int, listing.read().split())
    return children + [other for child in children for other in below(child)]


def stop(name, number, jobs, pace, is_held_up):
    """Returns what's wrong after one stop, or None."""
    options = ["--size", "1", "--jobs", str(jobs), "--max-tries", "1"]
    run = subprocess.Popen([PROGRAM, "run", name, *options, "--", *COMMANDS[pace]], bufsize=0,
                           stdin=subprocess.PIPE, stdout=subprocess.DEVNULL, stderr=subprocess.PIPE)
    try:
        # Each try has a process of the run's own, with the command below that.
        enough, deadline = 2 * jobs if pace == "slow" else 1, time.monotonic() + 60
        run.stdin.write(b"a\n" * jobs)
        while len(others := below(run.pid)) < enough:
            assert time.monotonic() < deadline, f"{name}: the commands didn't start"
            if pace == "quick":
                run.stdin.write(b"a\n")
            time.sleep(0.005)

        if is_held_up:
            run.send_signal(signal.SIGSTOP)
        run.send_signal(number)
        for pid in others + below(run.pid):
            with contextlib.suppress(ProcessLookupError):
                os.kill(pid, number)
        if is_held_up:
            time.sleep(0.1)
            run.send_signal(signal.SIGCONT)
        said = run.communicate(timeout=60)[1]
    finally:
        run.kill()

    manifest = subprocess.check_output([PROGRAM, "manifest", name])
    if run.returncode != -number or b"set aside" in manifest:
        return f"{name}: exited with {run.returncode}, and said {said[:200]}"


cases = [(f"{number.name}-{jobs}-{pace}-{is_held_up}-{repeat}", number, jobs, pace, is_held_up)
         for number, jobs, pace, is_held_up, repeat
         in itertools.product(SIGNALS, [1, 4, 16], COMMANDS, [False, True], range(2))]
with concurrent.futures.ThreadPoolExecutor(4) as pool:
    problems = list(filter(None, pool.map(lambda case: stop(*case), cases)))
sys.exit("\n".join(problems) or 0)
