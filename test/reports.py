#!/usr/bin/env python3
"""Deadlocks and outside holders, with real locks."""
import os
import re
import signal
import sys
import time

from harness import eventually, locker, processes, read, run_tests, steadily, touch


def expect_report(scene, text):
    eventually(lambda: text in scene.status(), f"the status has: {text}")
    eventually(lambda: text in read("daemon.log"), f"the log has: {text}")


def test_a_deadlock_stays_reported_while_its_jobs_are_throttled(scene):
    scene.serve()
    scene.holder("flock", "a", "await go", "ofd b")
    scene.holder("ofd", "b", "flock a")
    assert "deadlock" not in scene.status()
    touch("go")
    report = "deadlock: job 1, job 2 are waiting for each other"
    expect_report(scene, report)

    scene.launch("fg", "sleep", "600")
    steadily(lambda: report in scene.status(), "the deadlock is reported", seconds=1.5)
    assert read("daemon.log").count("deadlock") == 1

    scene.launch("fg", "flock", "a", "true")
    eventually(lambda: scene.status().count("favored for job 4") == 2, "both jobs are favored")


def test_a_deadlock_that_a_timeout_ends_is_no_longer_reported(scene):
    scene.serve()
    scene.launch("fg", "sleep", "600")
    scene.holder("flock", "b", "await go", "flock a")
    code = """
import fcntl, signal, time
a, b = open("a", "w"), open("b", "w")
fcntl.flock(a, fcntl.LOCK_EX)
signal.signal(signal.SIGALRM, signal.default_int_handler)
open("go", "w")
try:
    fcntl.flock(b, fcntl.LOCK_EX)
except KeyboardInterrupt:
    time.sleep(600)
"""
    job = scene.launch("bg", sys.executable, "-c", code)
    eventually(lambda: "deadlock" in scene.status(), "the deadlock is reported")
    os.kill(job.pid, signal.SIGALRM)
    eventually(lambda: "deadlock" not in scene.status(), "it's over")


def test_a_job_that_waits_for_its_own_lock(scene):
    scene.serve()
    scene.launch("bg", "flock", "a", "flock", "a", "true")
    expect_report(scene, "deadlock: job 1 is waiting for itself")


def test_a_wait_for_a_parents_lock_is_shown_and_isnt_a_deadlock(scene):
    scene.serve()
    scene.launch("bg", "flock", "-o", "a", "flock", "a", "true")
    scene.launch("fg", "sleep", "99")
    time.sleep(2.5)
    assert scene.states()[1] == "throttled"
    assert re.search(r"^job 1 \(.*\) waits for job 1 ", status := scene.status(), re.MULTILINE), status
    assert "deadlock" not in status + read("daemon.log")


def test_an_outside_holder_is_reported_and_never_signaled(scene):
    scene.serve("--pause", "20ms", "--run", "20ms")
    outsider = scene.spawn(*locker("flock a", "ofd b", "touch ready"))
    eventually(lambda: os.path.exists("ready"), "the outsider has the locks")
    state = lambda: next(state for pid, state, _ in processes() if pid == outsider.pid)
    scene.launch("bg", "sleep", "600")
    scene.launch("fg", *locker("ofd b"))
    expect_report(scene, "waits for an unknown process: OFD lock")
    scene.launch("fg", "flock", "a", "true")
    expect_report(scene, f"waits for an outside process (pid {outsider.pid}, ")
    assert f"flock on inode {os.stat('a').st_ino} " in scene.status()
    steadily(lambda: state() != "T", "it isn't stopped")

    outsider.send_signal(signal.SIGSTOP)
    eventually(lambda: state() == "T", "its owner stops it")
    time.sleep(0.3)
    assert state() == "T" and "favored" not in scene.status()


def test_jobs_whose_other_workers_will_let_go_arent_said_to_be_stuck(scene):
    scene.serve()
    script = "flock $0 sh -c ': > has-$0; until [ -e go ]; do sleep 0.1; done' $0 & "
    script += "until [ -e has-$1 ]; do sleep 0.1; done; flock $1 true; wait"
    jobs = [scene.launch("bg", "sh", "-c", script, *files) for files in ["ab", "ba"]]
    eventually(lambda: "deadlock" in read("daemon.log"), "the circle is noticed")
    assert "job 1, job 2 may be waiting for each other" in scene.status()
    touch("go")
    eventually(lambda: not any(job.states() for job in jobs), "both finish by themselves")
    assert "are waiting" not in read("daemon.log")


run_tests(globals())
