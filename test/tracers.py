#!/usr/bin/env python3
"""Throttles every way of tracing a process. No tracer may see a signal, and no parent a stop."""
import ctypes
import itertools
import os
import sys
import threading
import time

from harness import eventually, read, run_tests, stat

TRACEME, CONT, ATTACH, SEIZE, ALL_THREADS = 0, 7, 16, 0x4206, 0x40000000


def ptrace(request, id):
    assert ctypes.CDLL(None).ptrace(request, id, None, None) == 0


def sleeper():
    return os.fork() or time.sleep(600)


def be_traced(how, thread, has_child, pipe):
    def wait():
        child = has_child and sleeper()
        if how == "traceme":
            ptrace(TRACEME, 0)
        os.write(pipe, b"%d" % threading.get_native_id())
        if child:
            os.waitpid(child, os.WUNTRACED)
            print("a traced parent saw its child stop", flush=True)
        time.sleep(600)

    if thread == "second":
        threading.Thread(target=wait).start()
        time.sleep(600)
    wait()


def trace(how, thread, has_child):
    """Prints the pid of a child that it doesn't trace, and then whatever it sees of the other."""
    bystander = sleeper()
    reader, writer = os.pipe()
    os.fork() or be_traced(how, thread, has_child == "True", writer)
    traced = int(os.read(reader, 99))
    if how != "traceme":
        ptrace(ATTACH if how == "attach" else SEIZE, traced)
    if how == "attach":
        os.waitpid(traced, ALL_THREADS)
        ptrace(CONT, traced)
    print(bystander, flush=True)
    print("the tracer saw signal", os.WSTOPSIG(os.waitpid(traced, ALL_THREADS)[1]), flush=True)


def test_no_tracer_notices_and_the_rest_of_its_job_is_still_throttled(scene):
    scene.serve("--pause", "100ms", "--run", "20ms")
    ways = list(itertools.product(["traceme", "attach", "seize"], ["first", "second"], ["False", "True"]))
    jobs = [scene.launch("bg", sys.executable, "-S", __file__, *way) for way in ways]
    eventually(lambda: all(read(job.log).endswith("\n") for job in jobs), "they're tracing")
    logs = [read(job.log) for job in jobs]
    scene.launch("fg", "sleep", "600")
    time.sleep(1.5)
    assert not (seen := [(way, read(job.log)) for way, job, log in zip(ways, jobs, logs) if read(job.log) != log]), seen
    for job, log in zip(jobs, logs):
        eventually(lambda: stat(job.pid)[0] == stat(int(log))[0] == "T", "the others are stopped")


if sys.argv[1:]:
    trace(*sys.argv[1:])
    time.sleep(600)
run_tests(globals())
