#!/usr/bin/env python3
"""Stopping and continuing real processes. With a pause of an hour, a throttled job stays stopped."""
import os
import signal
import sys
import time

from harness import eventually, read, run_tests, steadily


def test_jobs_are_only_stopped_while_foreground_work_runs(scene):
    scene.serve("--pause", "1h")
    job = scene.launch("bg", "sleep", "600")
    steadily(job.is_free, "it runs with no foreground work")

    urgent = [scene.launch("fg", "sleep", "600") for _ in range(2)]
    eventually(job.is_frozen, "it's stopped")
    assert "throttled" in scene.status()
    os.kill(urgent[0].pid, signal.SIGKILL)
    steadily(lambda: job.is_frozen() and urgent[1].is_free(), "one foreground job is enough")
    os.kill(urgent[1].pid, signal.SIGKILL)
    eventually(job.is_free, "it's continued")


def test_a_throttled_job_runs_for_about_a_fifth_of_the_time(scene):
    scene.serve()
    job = scene.launch("bg", "sleep", "600")
    scene.launch("fg", "sleep", "600")
    samples = []
    for _ in range(500):
        samples.append(") T " not in read(f"/proc/{job.pid}/stat"))
        time.sleep(0.01)
    assert 0.1 < sum(samples) / len(samples) < 0.35, sum(samples)


def test_threads_that_outlive_the_first_are_throttled(scene):
    scene.serve("--pause", "1h")
    code = "import ctypes, threading, time; threading.Thread(target=time.sleep, args=[600]).start(); "
    job = scene.launch("bg", sys.executable, "-c", code + "ctypes.CDLL(None).pthread_exit(0)")
    eventually(lambda: ") Z " in read(f"/proc/{job.pid}/stat"), "the first thread ends")
    [thread] = set(os.listdir(f"/proc/{job.pid}/task")) - {str(job.pid)}
    is_stopped = lambda: ") T " in read(f"/proc/{job.pid}/task/{thread}/stat")
    try:
        urgent = scene.launch("fg", "sleep", "600")
        eventually(is_stopped, "the other thread is stopped")
        os.kill(urgent.pid, signal.SIGKILL)
        eventually(lambda: not is_stopped(), "it's continued")
    finally:
        os.kill(job.pid, signal.SIGKILL)


run_tests(globals())
