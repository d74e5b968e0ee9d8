#!/usr/bin/env python3
"""Holding and releasing real jobs."""
import os
import signal
import sys
import time
from concurrent.futures import ThreadPoolExecutor

from harness import cpu_over, eventually, locker, promptly, run_tests, steadily, throttle, touch
from holding import answer, busy, hold, release


def test_a_held_job_gets_no_turns_until_its_released(scene):
    scene.serve()
    first, second = busy(scene), busy(scene)
    scene.launch("fg", "sleep", "30")
    hold(first)
    assert scene.states() == {1: "held", 2: "throttled", 3: "running"}
    used = cpu_over(3, first, second)
    assert used[0] == 0 and 0.2 <= used[1] <= 1, used

    release(first)
    assert scene.states() == {1: "throttled", 2: "throttled", 3: "running"}
    used = cpu_over(3, first, second)
    assert all(0.2 <= each <= 1 for each in used), used


def test_a_hold_lasts_while_foreground_work_comes_and_goes(scene):
    scene.serve()
    job = busy(scene)
    hold(job)
    assert scene.states() == {1: "running (held)"}
    steadily(job.is_free, "it runs with no foreground work")

    urgent = scene.launch("fg", "sleep", "30")
    promptly(job.is_frozen, "it's stopped")
    assert scene.states()[1] == "held"
    os.kill(urgent.pid, signal.SIGKILL)
    promptly(job.is_free, "it's continued")
    assert scene.states() == {1: "running (held)"}

    scene.launch("fg", "sleep", "30")
    assert scene.states()[1] == "held" and cpu_over(2, job) == [0]


def test_a_hold_and_a_release_take_effect_in_the_middle_of_a_turn(scene):
    scene.serve("--pause", "100ms", "--run", "1h")
    first, second = busy(scene), busy(scene)
    scene.launch("fg", "sleep", "30")
    time.sleep(1)
    assert first.is_free() and second.is_free()
    hold(first)
    promptly(first.is_frozen, "it's stopped")
    steadily(lambda: first.is_frozen() and second.is_free(), "the other keeps its turn")
    release(first)
    promptly(lambda: first.is_free() and second.is_free(), "both run")


def test_repeating_a_hold_or_a_release_changes_nothing(scene):
    scene.serve()
    job = busy(scene)
    scene.launch("fg", "sleep", "30")
    for command, state in (release, "throttled"), (hold, "held"), (hold, "held"), (release, "throttled"):
        command(job)
        assert scene.states()[1] == state


def test_refusals_change_nothing(scene):
    scene.serve()
    assert throttle("bg", "--wait", "true").returncode == 0
    busy(scene)
    scene.launch("fg", "sleep", "30")
    assert answer("hold", 1) == (1, "", "throttle: there's no job 1\n")
    assert answer("release", 9) == (1, "", "throttle: there's no job 9\n")
    for command in "hold", "release":
        assert answer(command, 3) == (1, "", "throttle: job 3 is in the foreground\n")
    for line in "hold", "hold two", "release 2.5":
        assert answer(*line.split())[:2] == (2, "")
    assert scene.states() == {2: "throttled", 3: "running"}


def test_a_hold_ends_with_its_job(scene):
    scene.serve()
    caller, job = scene.launch_waiting("bg", "sleep", "30")
    scene.launch("fg", "sleep", "30")
    hold(job)
    promptly(job.is_frozen, "it's stopped")
    os.kill(job.pid, signal.SIGKILL)
    promptly(lambda: caller.poll() == 137, "its caller exits")
    scene.launch("bg", "sleep", "30")
    assert scene.states() == {2: "running", 3: "throttled"}


def test_a_job_is_refused_even_if_it_ended_while_the_daemon_slept(scene):
    scene.serve()
    # The end of an orphan sends the daemon no signal.
    job = scene.launch("bg", "sh", "-c", "sleep 0.2 &")
    eventually(lambda: not job.states(), "it ends")
    time.sleep(0.5)
    assert answer("hold", 1) == (1, "", "throttle: there's no job 1\n")


def test_a_held_job_is_favored_until_it_lets_go(scene):
    scene.serve()
    for name, command in ("a", locker("flock a")), ("b", ["--needs", "b", "sleep", "600"]):
        job = scene.holder("flock", name, f"await go-{name}", f"release {name}")
        hold(job)
        scene.launch("fg", "sleep", "600")
        promptly(job.is_frozen, "it's stopped")
        urgent = scene.launch("fg", *command)
        promptly(job.is_free, "it's favored")
        steadily(job.is_free, "it runs through a pause", seconds=0.6)
        assert scene.states()[job.id] == f"favored for job {urgent.id}"
        touch(f"go-{name}")
        promptly(job.is_frozen, "it's held again")
        steadily(job.is_frozen, "it gets no turn", seconds=0.6)
        assert scene.states()[job.id] == "held"


def test_a_held_job_runs_while_its_tangled_and_is_stopped_afterwards(scene):
    scene.serve()
    start = time.monotonic()
    tangled = scene.launch("bg", "bash", "-c", "timeout 60 sleep 4 > >(cat); sleep 60")
    piped = scene.launch("bg", "bash", "-c", "timeout 60 sleep 60 | cat")
    hold(tangled)
    hold(piped)
    time.sleep(0.5)
    scene.launch("fg", "sleep", "99")
    assert scene.states() == {1: "held", 2: "held", 3: "running"}
    promptly(lambda: piped.states() == ["T"] * 4, "the pipeline is stopped")
    steadily(tangled.is_free, "the tangled job runs", seconds=2)
    time.sleep(start + 7 - time.monotonic())
    assert scene.states()[1] == "held" and tangled.is_frozen()


def test_an_orphan_that_joins_its_childs_group_is_held_and_thawed(scene):
    scene.serve()
    job = scene.launch("bg", sys.executable, "-S", "-c", """
import os, time
if not os.fork():
    if child := os.fork():
        os.setpgid(child, child)
        os.setpgid(0, child)
    time.sleep(600)
""")
    hold(job)
    time.sleep(0.5)
    urgent = scene.launch("fg", "sleep", "99")
    promptly(lambda: job.states() == ["T"] * 2, "both are stopped")
    steadily(lambda: job.states() == ["T"] * 2, "both are stopped", seconds=2)
    os.kill(urgent.pid, signal.SIGKILL)
    promptly(lambda: job.states() == ["S"] * 2, "both are alive and continued")


def test_a_held_job_is_thawed_by_an_exit_or_a_restart(scene):
    for ending in signal.SIGTERM, signal.SIGKILL:
        daemon = scene.serve("--pause", "10ms", "--run", "1h")
        hold(job := scene.launch("bg", "sleep", "600"))
        scene.launch("fg", "sleep", "600")
        promptly(job.is_frozen, "it's stopped")
        steadily(job.is_frozen, "the pause ends without it")
        daemon.send_signal(ending)
        daemon.wait(20)
        if ending == signal.SIGKILL:
            scene.serve()
        assert job.is_free()


def test_a_hold_can_be_given_while_throttling_is_suspended(scene):
    scene.serve("--pause", "1h")
    os.mkdir("home/stopped.json")
    job = scene.launch("bg", "sleep", "600")
    scene.launch("fg", "sleep", "600")
    hold(job)
    assert "throttling is suspended" in throttle("status").stderr and job.is_free()
    os.rmdir("home/stopped.json")
    promptly(job.is_frozen, "throttling resumes")
    assert scene.states()[1] == "held"


def test_callers_who_act_at_once_each_get_their_own_way(scene):
    scene.serve("--pause", "10ms", "--run", "1h")
    jobs = [scene.launch("bg", "sleep", "600") for _ in range(16)]
    scene.launch("fg", "sleep", "600")

    def act(job):
        for command in ([release, hold] if job.id % 2 else [hold, release]) * 3:
            command(job)
            assert scene.states()[job.id] == ("held" if command is hold else "throttled")

    with ThreadPoolExecutor(len(jobs)) as pool:
        list(pool.map(act, jobs))
    promptly(lambda: all(job.is_frozen() if job.id % 2 else job.is_free() for job in jobs), "half are stopped")


run_tests(globals(), alone=True)
