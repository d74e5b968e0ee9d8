#!/usr/bin/env python3
"""Many jobs at once, and processes that come and go while the daemon reads them."""
import os
import sys
import time

from harness import eventually, processes, read, run_tests, steadily, throttle, touch


def stopped_sessions():
    return {session for _, state, session in processes() if state == "T"}


def test_a_chain_of_200_jobs_is_favored_and_a_queue_of_100_is_not(scene):
    daemon = scene.serve("--pause", "1h")
    chain = []
    for n in range(200):
        then = f"exec flock {n - 1} true" if n else "until [ -e go ]; do sleep 0.1; done"
        chain.append(scene.launch("bg", "flock", str(n), "sh", "-c", f": > ready{n}; {then}"))
        eventually(lambda: os.path.exists(f"ready{n}"), "the link has its lock")
    queue = {scene.launch("bg", "flock", "unrelated", "sleep", "600").pid for _ in range(100)}
    ours = queue | {job.pid for job in chain}
    scene.launch("fg", "sleep", "600")
    eventually(lambda: stopped_sessions() & ours == ours, "everyone is stopped")

    scene.launch("fg", "flock", "199", "touch", "done")
    eventually(lambda: stopped_sessions() & ours == queue, "just the chain runs")
    assert scene.status().count("favored for job 302") == 200
    touch("go")
    eventually(lambda: os.path.exists("done"), "the chain unwinds", seconds=60)

    daemon.terminate()
    assert daemon.wait(20) == 0 and not stopped_sessions() & ours


def test_short_lived_processes_fight_over_a_lock(scene):
    scene.serve("--pause", "1h")
    for _ in range(3):
        scene.launch("bg", "sh", "-c", "while :; do flock a sleep 0.01; (flock 9; ls) 9> b; done")
    time.sleep(0.2)

    # Without relief this would wait for an hour, behind a job that was stopped with the lock.
    for _ in range(15):
        assert throttle("fg", "--wait", "sh", "-c", "sleep 0.05; flock a flock b true").returncode == 0
    assert "suspended" not in read("daemon.log") and "deadlock" not in read("daemon.log")


def test_a_wait_survives_a_listing_that_misses_its_lock(scene):
    """/proc/locks is read a page at a time, so it skips lines when others are removed meanwhile."""
    scene.serve("--pause", "1h")
    scene.holder("posix", "a", "await go", "flock b")
    scene.holder("flock", "b", "posix a")
    touch("go")
    eventually(lambda: "deadlock" in scene.status(), "the jobs are in a deadlock")
    scene.launch("fg", "sleep", "600")
    scene.spawn(sys.executable, "-c", """
import fcntl, os
files = [os.open(f"churn{n}", os.O_CREAT) for n in range(500)]
while True:
    for mode in fcntl.LOCK_EX, fcntl.LOCK_UN:
        for file in files:
            fcntl.flock(file, mode)
""")
    steadily(lambda: "deadlock" in scene.status(), "the stopped jobs' waits are kept", seconds=2)


run_tests(globals())
