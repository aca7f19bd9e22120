#!/usr/bin/env python3
# Runs on a disk that has room for only 40 files. No disk can be mounted here, so a seccomp filter
# passes each open to this script, which refuses a new file once the folder has that many.
import concurrent.futures, ctypes, errno, fcntl, os, platform, struct, subprocess, threading
from helpers import PROGRAM, states, wait_for

DISK, MOST_FILES = os.path.realpath("disk"), 40
SECCOMP, OPENAT = {"x86_64": (317, 257), "aarch64": (277, 56)}[platform.machine()]
OPENAT2, RECEIVE, SEND, CONTINUE, AT_FDCWD = 437, 0xC0502100, 0xC0182101, 1, -100


def install_filter():
    """Filters this thread and all that it starts, and returns the descriptor to listen on."""
    libc = ctypes.CDLL(None, use_errno=True)
    steps = [(0x20, 0, 0, 0), (0x15, 2, 0, OPENAT), (0x15, 1, 0, OPENAT2),  # If it's an open,
             (0x06, 0, 0, 0x7FFF0000), (0x06, 0, 0, 0x7FC00000)]            # ask, or else allow it.
    code = ctypes.create_string_buffer(b"".join(struct.pack("HBBI", *step) for step in steps))
    libc.prctl(38, 1, 0, 0, 0)  # PR_SET_NO_NEW_PRIVS
    listener = libc.syscall(SECCOMP, 1, 8, struct.pack("HP", len(steps), ctypes.addressof(code)))
    assert listener >= 0, os.strerror(ctypes.get_errno())
    return listener


def has_no_room(pid, call, folder, name, flags):
    with open(f"/proc/{pid}/mem", "rb", buffering=0) as memory:
        if call == OPENAT2:
            flags = struct.unpack("Q", os.pread(memory.fileno(), 8, flags))[0]
        if not flags & os.O_CREAT:
            return False
        name = os.fsdecode(os.pread(memory.fileno(), 256, name).split(b"\0")[0])
    start = os.readlink(f"/proc/{pid}/" + ("cwd" if folder == AT_FDCWD else f"fd/{folder}"))
    path = os.path.join(start, name)
    used = sum(len(folders + files) for _, folders, files in os.walk(DISK))
    return path.startswith(DISK) and not os.path.exists(path) and used >= MOST_FILES


def answer_opens(listener):
    while True:
        try:
            request = fcntl.ioctl(listener, RECEIVE, bytes(80))
            token, pid, call, folder, name, flags = struct.unpack("QI4xi12xi4xQQ24x", request)
            answer = (-errno.ENOSPC, 0) if has_no_room(pid, call, folder, name, flags) else (0, CONTINUE)
            fcntl.ioctl(listener, SEND, struct.pack("QqiI", token, 0, *answer))
        except OSError:
            pass  # The caller has gone.


launcher = concurrent.futures.ThreadPoolExecutor(1)
listener = launcher.submit(install_filter).result()
threading.Thread(target=answer_opens, args=[listener], daemon=True).start()
started = []


def start(*arguments, records=0):
    process = launcher.submit(subprocess.Popen, [PROGRAM, *arguments], stdin=subprocess.PIPE,
                              stdout=subprocess.DEVNULL, stderr=open("log", "w")).result()
    started.append(process)
    process.stdin.write(b"a\n" * records)
    process.stdin.close()
    return process


REFUSED = "set aside: the command exited with 65"
os.mkdir(DISK)
try:
    # The refusals come once the input has filled the disk.
    command = """until grep -q 'waiting for room' log; do sleep 0.1; done
        cat; [ $PARCEL_NUMBER -gt 5 ] || exit 65"""
    options = ["--size", "1", "--set-aside-on", "65", "--", "sh", "-c"]
    assert start("run", "disk/s", *options, command, records=60).wait(60) == 3
    assert states("disk/s") == [REFUSED] * 5 + ["delivered"] * 55
    os.rename("disk/s", "done")

    # Parcels that are set aside fill it. Each can be put back or written off, with or without a run.
    run = start("run", "disk/s", *options, "exit 65", records=60)
    wait_for("the disk is full, and every parcel is set aside", seconds=60, interval=0.1, test=lambda:
             "waiting for room" in open("log").read() and set(states("disk/s")) == {REFUSED})
    assert start("write-off", "disk/s", "1", "--reason", "x").wait(30) == 0
    assert start("retry", "disk/s", "2").wait(30) == 0
    run.kill()
    run.wait()
    assert start("retry", "disk/s", "--all").wait(30) == 0
    count = len(states("disk/s"))
    for number in range(2, count + 1):
        assert start("write-off", "disk/s", str(number), "--reason", "x").wait(30) == 0
    assert states("disk/s") == ["written off: x"] * count
finally:
    for process in started:
        process.kill()
