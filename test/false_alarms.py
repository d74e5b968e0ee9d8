#!/usr/bin/env python3
"""Busy jobs that can't deadlock, since they take their locks in order. No outsider has any."""
import fcntl
import random
import signal
import sys
import time

import locker
from harness import Scene, read


def let_go(kind, name):
    if kind == "flock":
        fcntl.flock(locker.opened(name), fcntl.LOCK_UN)
    else:
        locker.lock(fcntl.F_SETLK if kind == "posix" else fcntl.F_OFD_SETLK, fcntl.F_UNLCK, locker.opened(name))


def work(kind, seconds, seed):
    draw = random.Random(seed)
    while True:
        names = draw.choice(["a", "a", "b", "b", "ab"])
        for name in names:
            locker.take(f"{kind} {name}")
        time.sleep(float(seconds))
        for name in names:
            let_go(kind, name)
        time.sleep(float(seconds) / 10)


def check(scene, kind, seconds):
    daemon = scene.serve("--pause", "100ms")
    for seed, priority in enumerate(["fg", "bg"] * 3):
        scene.launch(priority, sys.executable, "-S", __file__, kind, str(seconds), str(seed))
    shown, end = "", time.monotonic() + 1.5
    while time.monotonic() < end:
        shown += scene.status()
        time.sleep(0.02)
    daemon.send_signal(signal.SIGTERM)
    daemon.wait(20)

    assert "waits for" in shown or "may be waiting for" in shown, "nobody had to wait"
    lines = (shown + read("daemon.log")).splitlines()
    alarms = [line for line in lines if line.startswith(("deadlock", "outside holder"))]
    assert not alarms, (kind, seconds, len(alarms), alarms[:5])


if sys.argv[1:]:
    work(*sys.argv[1:])
for kind in "flock", "posix", "ofd":
    for seconds in 0.0001, 0.002, 0.02:
        with Scene() as scene:
            check(scene, kind, seconds)
