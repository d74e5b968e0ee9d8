"""Helpers for the scripts that hold jobs."""
from harness import throttle


def busy(scene):
    return scene.launch("bg", "sh", "-c", "while :; do :; done")


def answer(*arguments):
    result = throttle(*map(str, arguments))
    return result.returncode, result.stdout, result.stderr


def hold(job):
    assert answer("hold", job.id) == (0, f"job {job.id} is held\n", "")


def release(job):
    assert answer("release", job.id) == (0, f"job {job.id} is released\n", "")
