#!/usr/bin/env python3
# Stops a run partway through a line, and gives the next run the same input or another.
import fcntl, os, signal, subprocess, termios, time
from helpers import PROGRAM, check_each, open_stream, read_manifest, wait_for


def connect(kind, spool):
    """Returns both ends of a new input. A named pipe replaces the last, and may get its inode."""
    if kind != "named":
        return open_stream(kind)
    name = f"{spool}/input"
    if os.path.exists(name):
        os.remove(name)
    os.mkfifo(name)
    source = os.open(name, os.O_RDONLY | os.O_NONBLOCK)
    os.set_blocking(source, True)
    return source, os.open(name, os.O_WRONLY)


def start(spool, source):
    store = f'cat > "{spool}/$PARCEL_NUMBER"'
    return subprocess.Popen([PROGRAM, "run", f"{spool}/s", "--", "sh", "-c", store], stdin=source)


def stop_after(spool, source, sink, text):
    run = start(spool, source)
    os.write(sink, text)
    wait_for("the run has read it all", interval=0.01, test=lambda:
             run.poll() is not None or not any(fcntl.ioctl(source, termios.FIONREAD, bytes(4))))
    run.terminate()
    time.sleep(0.3)
    run.terminate()  # A second one doesn't cut the stop short.
    assert run.wait() == -signal.SIGTERM


def check(kind, pieces, is_same, expected):
    spool = f"{kind}-{len(pieces)}-{is_same}"
    os.mkdir(spool)
    source, sink = connect(kind, spool)
    for text in pieces[:-1]:
        stop_after(spool, source, sink, text)
        manifest = read_manifest(f"{spool}/s")
        assert " of 1, with " in manifest, (spool, manifest)
    if not is_same:
        os.close(source)
        os.close(sink)
        source, sink = connect(kind, spool)
    run = start(spool, source)
    os.write(sink, pieces[-1])
    os.close(sink)
    assert run.wait() == 0
    names = sorted(filter(str.isdigit, os.listdir(spool)))
    parcels = [open(f"{spool}/{name}", "rb").read() for name in names]
    assert parcels == expected, (spool, parcels)
    assert os.listdir(f"{spool}/s/parcels") == []


cases = [
    ([b"alpha\nbra", b"vo\ncharlie\n"], True, [b"alpha\n", b"bravo\ncharlie\n"]),
    ([b"alpha\nbra", b"v", b"o\n"], True, [b"alpha\n", b"bravo\n"]),
    ([b"alpha\nbra", b"new\n"], False, [b"alpha\n", b"bra", b"new\n"]),
]
check_each(check, [(kind, *case) for kind in ["pipe", "named", "socket"] for case in cases], 9)
