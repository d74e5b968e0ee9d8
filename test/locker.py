"""Takes the steps that its arguments give, such as `flock a` or `await go`, and then sleeps."""
import fcntl
import os
import signal
import struct
import sys
import time

files = {}


def lock(command, mode, file, start=0, length=0):
    fcntl.fcntl(file, command, struct.pack("hhqqi", mode, os.SEEK_SET, int(start), int(length), 0))


def opened(name):
    if name not in files:
        files[name] = os.open(name, os.O_RDWR | os.O_CREAT)
    return files[name]


signal.signal(signal.SIGIO, signal.SIG_IGN)
for step in sys.argv[1:]:
    action, name, *extent = step.split()
    if action == "flock":
        fcntl.flock(opened(name), fcntl.LOCK_EX)
    elif action == "shared":
        fcntl.flock(opened(name), fcntl.LOCK_SH)
    elif action == "posix":
        lock(fcntl.F_SETLKW, fcntl.F_WRLCK, opened(name), *extent)
    elif action == "ofd":
        lock(fcntl.F_OFD_SETLKW, fcntl.F_WRLCK, opened(name), *extent)
    elif action == "lease":
        fcntl.fcntl(opened(name), fcntl.F_SETLEASE, fcntl.F_WRLCK)
    elif action in ("open", "touch"):
        opened(name)
    elif action == "release":
        os.close(files.pop(name))
    elif action == "await":
        while not os.path.exists(name):
            time.sleep(0.01)
    else:
        sys.exit(f"unknown step: {step}")
time.sleep(600)
