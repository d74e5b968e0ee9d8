#!/usr/bin/env python3
"""Jobs whose processes each start the next and exit."""
import os
import random
import subprocess
import sys
import threading
import time

from harness import PROGRAM, eventually, promptly, read, run_tests, steadily, throttle

AGAIN = """#!/bin/sh
echo >> count
if [ $1 -gt 1 ]; then ./again $(($1 - 1)) & fi
"""


def steps_taken():
    return os.path.getsize("count") if os.path.exists("count") else 0


def follow(scene, steps, *command):
    """Runs a job that adds a byte to `count` at each step. It has to be listed until its last."""
    caller, job = scene.launch_waiting("bg", *command)
    while caller.poll() is None:
        is_listed = job.id in scene.states()
        assert is_listed or steps_taken() == steps, f"it wasn't listed at step {steps_taken()} of {steps}"
    assert (caller.returncode, steps_taken(), read(job.log)) == (0, steps, ""), steps_taken()
    os.remove("count")


def write_again(work=""):
    with open("again", "w") as script:
        script.write(AGAIN.replace("echo", f"{work}echo"))
    os.chmod("again", 0o755)


def test_a_script_that_starts_its_next_step_and_exits_lasts_until_the_last(scene):
    write_again()
    scene.serve()
    for _ in range(5):
        follow(scene, 3000, "./again", "3000")
    scene.launch("fg", "sleep", "99")
    for _ in range(5):
        follow(scene, 1000, "./again", "1000")


def relay(draw, steps):
    """Each step may linger, start a group or a thread, and wait for a go-between, as is drawn."""
    file = os.open("count", os.O_WRONLY | os.O_CREAT | os.O_APPEND)
    lingers, regroups, threads, reaps = (draw.choice([0, 0, 0.02, 0.5]) for _ in range(4))
    for _ in range(steps - 1):
        os.write(file, b".")
        if draw.random() < lingers:
            time.sleep(draw.random() / 500)
        if draw.random() < threads:
            threading.Thread(target=int).start()
        is_reaped, is_regrouped = draw.random() < reaps, draw.random() < regroups
        if child := os.fork():
            if is_reaped:
                os.waitpid(child, 0)
            os._exit(0)
        if is_reaped and os.fork():
            os._exit(0)
        if is_regrouped:
            os.setpgid(0, 0)
    os.write(file, b".")
    os._exit(0)


def start_churn(scene):
    return scene.spawn("sh", "-c", "while :; do (:); done")


def test_a_drawn_relay_lasts_until_its_last_step_whatever_else_is_forking(scene):
    scene.serve("--pause", "20ms", "--run", "40ms")
    for seed in range(12):
        if seed == 4:
            start_churn(scene)
        if seed == 8:
            scene.launch("fg", "sleep", "600")
        follow(scene, 400, sys.executable, "-S", __file__, str(seed))


def test_a_job_still_ends_promptly_while_others_fork(scene):
    write_again()
    scene.serve()
    start_churn(scene)
    scene.launch("fg", "./again", "20000")
    for _ in range(10):
        caller = scene.spawn(PROGRAM, "fg", "--wait", "true", stdout=subprocess.DEVNULL)
        promptly(lambda: caller.poll() == 0, "its caller exits")
    os.remove("again")
    eventually(lambda: "No jobs" in scene.status(), "the relay ends")


def test_a_relay_whose_steps_last_a_few_ms_is_throttled_and_can_be_held(scene):
    write_again("sleep 0.003; ")
    scene.serve()
    job = scene.launch("bg", "./again", "20000")
    scene.launch("fg", "sleep", "600")
    moved = []
    for _ in range(300):
        before = steps_taken()
        time.sleep(0.01)
        moved.append(steps_taken() > before)
    assert 0.05 < (share := sum(moved) / len(moved)) < 0.5, f"it ran for {share:.0%} of the time"

    assert throttle("hold", str(job.id)).returncode == 0
    time.sleep(0.5)
    before = steps_taken()
    steadily(lambda: steps_taken() == before and job.is_frozen(), "it's held", seconds=1)


if sys.argv[1:]:
    relay(random.Random(sys.argv[1]), 400)
run_tests(globals(), alone=True)
