"""Takes the steps that its arguments give, such as `flock a` or `await go`, and then sleeps.

A name that ends in a quote, as in `flock a'`, is the same file through a second descriptor.
After the step `thread`, a second thread takes the rest, and the first has ended.
After `fork`, a child takes the rest, and its parent has exited.
"""
import ctypes
import fcntl
import os
import signal
import socket
import struct
import sys
import threading
import time

files = {}


def opened(name, flags=os.O_RDWR):
    if name not in files:
        files[name] = os.open(name.rstrip("'"), flags | os.O_CREAT)
    return files[name]


def lock(command, mode, file, start=0, length=0):
    fcntl.fcntl(file, command, struct.pack("hhqqi", mode, os.SEEK_SET, int(start), int(length), 0))


def take(step, waits=True):
    """Without `waits`, a step that would have to wait raises BlockingIOError."""
    action, name, *extent = step.split()
    mode = fcntl.F_RDLCK if action.endswith("-read") else fcntl.F_WRLCK
    access = os.O_RDONLY if action.endswith("-read") else os.O_RDWR
    if action in ("flock", "shared"):
        how = fcntl.LOCK_EX if action == "flock" else fcntl.LOCK_SH
        fcntl.flock(opened(name), how if waits else how | fcntl.LOCK_NB)
    elif action in ("posix", "posix-read"):
        lock(fcntl.F_SETLKW if waits else fcntl.F_SETLK, mode, opened(name), *extent)
    elif action in ("ofd", "ofd-read"):
        lock(fcntl.F_OFD_SETLKW if waits else fcntl.F_OFD_SETLK, mode, opened(name), *extent)
    elif action in ("lease", "lease-read"):
        fcntl.fcntl(opened(name, access if waits else access | os.O_NONBLOCK), fcntl.F_SETLEASE, mode)
    elif action in ("open", "open-read", "touch"):
        opened(name, access if waits else access | os.O_NONBLOCK)
    elif action == "release":
        os.close(files.pop(name))
    elif action == "move":
        moved = os.dup2(files[name], int(extent[0]))
        os.close(files[name])
        files[name] = moved
    elif action == "close":
        os.close(int(name))
    elif action == "unlock-ofd":
        lock(fcntl.F_OFD_SETLK, fcntl.F_UNLCK, files[name])
    elif action == "hoard":
        for number in range(int(name)):
            opened(f"hoard{number}", os.O_RDONLY)
    elif action == "send":
        with socket.socket(socket.AF_UNIX, socket.SOCK_DGRAM) as sender:
            rights = (socket.SOL_SOCKET, socket.SCM_RIGHTS, struct.pack("i", files[name]))
            sender.sendmsg([b"!"], [rights], 0, f"{name}.socket")
    elif action == "receive":
        with socket.socket(socket.AF_UNIX, socket.SOCK_DGRAM) as receiver:
            receiver.bind(f"{name}.socket")
            [files[name]] = socket.recv_fds(receiver, 1, 1)[1]
            receiver.detach()  # Closing it would be a sign that something has changed.
    elif action == "await":
        while not os.path.exists(name):
            time.sleep(0.01)
    else:
        sys.exit(f"unknown step: {step}")


def take_all(steps):
    for at, step in enumerate(steps):
        if step == "thread":
            threading.Thread(target=take_all, args=[steps[at + 1 :]]).start()
            ctypes.CDLL(None).pthread_exit(0)
        if step != "fork":
            take(step)
        elif os.fork():
            os._exit(0)
    time.sleep(600)


# This is how a lease's holder is asked to give it up.
signal.signal(signal.SIGIO, signal.SIG_IGN)
if __name__ == "__main__":
    take_all(sys.argv[1:])
