#!/usr/bin/env python3
"""Jobs whose processes each start the next and exit."""
import os
import subprocess

from harness import PROGRAM, Job, read, run_tests

AGAIN = """#!/bin/sh
echo >> count
if [ $1 -gt 1 ]; then ./again $(($1 - 1)) & fi
"""


def steps_taken():
    return os.path.getsize("count") if os.path.exists("count") else 0


def follow(scene, steps, *command):
    """Runs a job that adds a byte to `count` at each step. It has to be listed until its last."""
    caller = scene.spawn(PROGRAM, "bg", "--wait", *command, stdout=subprocess.PIPE, text=True)
    scene.jobs.append(job := Job(caller.stdout.readline()))
    while caller.poll() is None:
        is_listed = f"\n{job.id} " in scene.status()
        assert is_listed or steps_taken() == steps, f"it wasn't listed at step {steps_taken()} of {steps}"
    assert (caller.returncode, steps_taken(), read(job.log)) == (0, steps, ""), steps_taken()
    os.remove("count")


def write_again():
    with open("again", "w") as script:
        script.write(AGAIN)
    os.chmod("again", 0o755)


def test_a_script_that_starts_its_next_step_and_exits_lasts_until_the_last(scene):
    write_again()
    scene.serve()
    for _ in range(5):
        follow(scene, 3000, "./again", "3000")
    scene.launch("fg", "sleep", "99")
    for _ in range(5):
        follow(scene, 1000, "./again", "1000")


run_tests(globals(), alone=True)
