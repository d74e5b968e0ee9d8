"""Helpers for the scripts that hold jobs."""
import os
import re
import time

from harness import stat, throttle


def busy(scene):
    return scene.launch("bg", "sh", "-c", "while :; do :; done")


def answer(*arguments):
    result = throttle(*map(str, arguments))
    return result.returncode, result.stdout, result.stderr


def hold(job):
    assert answer("hold", job.id) == (0, f"job {job.id} is held\n", "")


def release(job):
    assert answer("release", job.id) == (0, f"job {job.id} is released\n", "")


def states(scene):
    rows = [re.split("  +", line) for line in scene.status().splitlines() if line[:1].isdigit()]
    return {int(row[0]): row[3] for row in rows}


def cpu_over(seconds, *jobs):
    def ticks():
        return [sum(map(int, stat(job.pid)[11:13])) for job in jobs]

    time.sleep(0.5)
    before = ticks()
    time.sleep(seconds)
    return [(end - start) / os.sysconf("SC_CLK_TCK") for start, end in zip(before, ticks())]
