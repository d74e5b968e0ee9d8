#!/usr/bin/env python3
"""A throttled job has to finish all the work that it does unthrottled."""
import os
import random
import shutil
import sys
import time

from harness import eventually, processes, read, run_tests, touch


def test_detached_workers_outlive_the_pipeline_that_started_them(scene):
    with open("start", "w") as script:
        script.write("for i in $(seq 20); do (sh -c 'sleep 2; echo >> done' &); done\nsleep 0.7\n")
    scene.serve()
    scene.launch("fg", "sleep", "99")
    for _ in range(5):
        scene.launch("bg", "--wait", "bash", "-c", "set -m; echo go | sh start; sleep 3")
        assert (count := len(read("done"))) == 20, f"{count} workers finished"
        os.remove("done")


def test_a_worker_survives_an_exit_that_a_pause_begins_in(scene):
    """Linux hangs up on a group with a stopped process, when its last tie to the session exits."""
    scene.serve("--pause", "10ms", "--run", "10ms")
    scene.launch("fg", "sleep", "600")
    code = """
import mmap, os, subprocess, sys
work = "until [ -e go ]; do sleep 0.05; done; echo done"
if sys.argv[1] == "its child":
    subprocess.Popen(["timeout", "600", "sh", "-c", work])
else:
    os.setpgid(0, 0)
    os.system(f"({work}) &")
# Freeing this makes the exit slow.
memory = mmap.mmap(-1, 100 << 20, mmap.MAP_SHARED | mmap.MAP_POPULATE)
os._exit(0)
"""
    jobs = []
    for worker in ["its child", "an orphan in its group"] * 4:
        jobs.append(scene.launch("bg", "sh", "-c", '"$@"; :', "sh", sys.executable, "-c", code, worker))
        eventually(lambda: jobs[-1].pid not in [pid for pid, _, _ in processes()], "the command ends")
    touch("go")
    eventually(lambda: not any(job.states() for job in jobs), "the workers end")
    assert [read(job.log) for job in jobs] == ["done\n"] * len(jobs), [read(job.log) for job in jobs]


def test_a_program_finishes_under_a_debugger(scene):
    if not shutil.which("gdb"):
        return print("skipped, since there's no gdb")
    scene.serve()
    scene.launch("fg", "sleep", "99")
    scene.launch("bg", "sh", "-c", "while :; do :; done")
    command = ["gdb", "-batch", "-ex", "run", "--args", "sh", "-c", "sleep 2; echo done > out"]
    caller, job = scene.launch_waiting("bg", *command)
    while caller.poll() is None:
        assert scene.states()[2] == "throttled"
        time.sleep(0.05)
    assert "SIGSTOP" not in read(job.log), read(job.log)
    assert caller.returncode == 0 and read("out") == "done\n"


def test_a_loop_of_commands_that_leave_a_child_in_its_group_isnt_hung_up_on(scene):
    scene.serve("--pause", "50ms", "--run", "20ms")
    loops = [f"while :; do timeout 5 sleep 0.02 {tie}; done" for tie in ("> >(cat)", "< <(echo)")]
    jobs = [scene.launch("bg", "bash", "-c", loop) for loop in loops * 3]
    # Each status is a look. A job's first such command may come just as it's stopped: see README.md.
    for _ in range(10):
        scene.status()
        time.sleep(0.01)
    scene.launch("fg", "sleep", "600")
    time.sleep(5)
    assert all(job.states() for job in jobs), [job.states() for job in jobs]


def live(draw, size):
    """Makes this process the root of `size`, in drawn groups. Each ends a drawn time after `go`."""
    leaves = None if os.getpid() == os.getsid(0) else draw.choice(["first", "first", "last", None, None, None])
    if leaves == "first":
        os.setpgid(0, 0)
    left = size - 1
    while left:
        branch, seed = draw.choice([1, 1, draw.randint(1, left)]), draw.random()
        left -= branch
        os.fork() or live(random.Random(seed), branch)
    if leaves == "last":
        os.setpgid(0, 0)
    os.write(1, b"+")
    while not os.path.exists("go"):
        time.sleep(0.02)
    time.sleep(draw.choice([0, draw.random(), 1]))
    os.write(1, b"-")
    os._exit(0)


def test_every_process_finishes_whatever_its_group_and_whenever_the_others_exit(scene):
    scene.serve("--pause", "100ms", "--run", "10ms")
    jobs = [scene.launch("bg", sys.executable, "-S", __file__, str(seed)) for seed in range(12)]
    eventually(lambda: all(read(job.log) == "+" * 20 for job in jobs), "the families are grown")
    scene.launch("fg", "sleep", "600")
    touch("go")
    eventually(lambda: not any(job.states() for job in jobs), "they end")
    assert (finished := [read(job.log).count("-") for job in jobs]) == [20] * len(jobs), finished


if sys.argv[1:]:
    live(random.Random(sys.argv[1]), 20)
run_tests(globals())
