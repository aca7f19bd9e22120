#!/usr/bin/env python3
# Whatever the signal, the kind of input and the length of its lines, a stop takes whole lines from
# a busy stream, and leaves the others.
import glob, itertools, os, subprocess, time
from helpers import PROGRAM, STOP_SIGNALS, check_each, open_stream


def stop_busy(number, kind, length):
    spool = f"{number.name}-{kind}-{length}"
    source, sink = open_stream(kind)
    run = subprocess.Popen([PROGRAM, "run", spool, "false"], stdin=source)
    os.set_blocking(sink, False)
    line, unsent, sent, is_stopping = b"x" * (length - 1) + b"\n", b"", 0, False
    while run.poll() is None:
        unsent += line * (4001 // length + 1) if len(unsent) < 4001 else b""
        try:
            size = os.write(sink, unsent[:4001])
            unsent, sent = unsent[size:], sent + size
        except BlockingIOError:
            pass
        if not is_stopping and glob.glob(f"{spool}/parcels/*.marks"):
            run.send_signal(number)
            is_stopping = True
        time.sleep(0.005)
    os.close(sink)
    taken = sum(map(os.path.getsize, glob.glob(f"{spool}/parcels/*.records")))
    left = len(os.fdopen(source, "rb").read())
    outcome = (run.returncode, taken % length, taken + left)
    assert outcome == (-number, 0, sent), f"{outcome} after {sent} bytes"


check_each(stop_busy, itertools.product(STOP_SIGNALS, ["pipe", "socket"], [90, 3000, 20000]), 6)
