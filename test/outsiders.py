#!/usr/bin/env python3
"""The foreground waits for an outsider, which may be waiting for a held job in a way that's hidden."""
import os
import re
import signal
import time

from harness import Scene, cpu_over, eventually, locker, processes, promptly, read, run_tests, steadily, touch
from holding import busy, hold


def is_requested(name):
    return re.search(rf"-> .*:{os.stat(name).st_ino} ", read("/proc/locks"))


def start_outsider(scene):
    """It has A, and its child is waiting for B."""
    outsider = scene.spawn("flock", "-o", "A", "flock", "B", "true")
    eventually(lambda: is_requested("B"), "its child waits")
    return outsider


def expect_turns(job, seconds):
    seen, end = set(), time.monotonic() + seconds
    while time.monotonic() < end:
        seen.add(job.is_frozen())
        time.sleep(0.01)
    assert seen == {False, True}, seen


def test_a_held_job_doesnt_hang_the_foreground_through_an_outsider(scene):
    scene.serve()
    holder, bystander = scene.launch("bg", "flock", "B", "sleep", "3"), busy(scene)
    eventually(lambda: len(holder.states()) == 2, "it has the lock")
    hold(holder)
    hold(bystander)
    outsider = start_outsider(scene)
    start = time.monotonic()
    caller, _ = scene.launch_waiting("fg", "flock", "A", "true")
    promptly(lambda: scene.states() == {1: "throttled (held)", 2: "held", 3: "running"}, "job 1 has turns")
    assert f"waits for an outside process (pid {outsider.pid}, flock)" in scene.status().partition("outside holder: job 3")[2]
    assert cpu_over(1, bystander) == [0]
    steadily(lambda: all(state != "T" for _, state, session in processes() if session == outsider.pid), "it runs", 0.6)
    assert caller.wait(20) == 0 and time.monotonic() - start < 5 and outsider.wait(20) == 0


def test_a_held_jobs_turns_last_just_as_long_as_the_foreground_waits(scene):
    scene.serve()
    job = scene.launch("bg", "flock", "B", "sleep", "99")
    eventually(lambda: len(job.states()) == 2, "it has the lock")
    hold(job)
    scene.launch("fg", "sleep", "99")
    start_outsider(scene)
    is_held = lambda: scene.states()[1] == "held" and job.is_frozen()
    promptly(is_held, "it's held")
    steadily(is_held, "it's held", seconds=2)

    urgent = scene.launch("fg", "flock", "A", "true")
    promptly(lambda: scene.states()[1] == "throttled (held)", "it has turns")
    expect_turns(job, seconds=2)

    os.kill(urgent.pid, signal.SIGKILL)
    promptly(is_held, "it's held again")
    steadily(is_held, "it's held again", seconds=2)


def check_mix(scene, outer, held, wanted, waiter):
    """An outsider has A by `outer`, and job 1 has B by `held`, which `waiter` asks for by `wanted`."""
    scene.serve("--pause", "100ms", "--run", "100ms")
    job, bystander = scene.holder(held, "B"), scene.holder(held, "C")
    hold(job)
    hold(bystander)
    scene.spawn(*locker(f"{outer} A", "touch has-A"))
    eventually(lambda: os.path.exists("has-A"), "the outsider has its lock")
    scene.launch("fg", *(["--needs", "A", "sleep", "600"] if waiter == "need" else locker(f"{outer} A")))
    promptly(lambda: job.is_frozen() and scene.states()[1] == "held", "it's held while nobody waits for it")

    if waiter == "outsider":
        asker = scene.spawn(*locker("touch asks", f"{wanted} B"))
    elif waiter == "job":
        asker = scene.launch("bg", *locker("touch asks", f"{wanted} B"))
    else:
        asker = scene.launch("bg", "--needs", "B", "sleep", "600")
        touch("asks")
    eventually(lambda: os.path.exists("asks"), "it's about to ask")
    promptly(lambda: scene.states()[1] == "throttled (held)", "it has turns")
    expect_turns(job, seconds=0.5)
    assert scene.states()[2] == "held" and bystander.is_frozen()

    os.kill(asker.pid, signal.SIGKILL)
    promptly(lambda: job.is_frozen() and scene.states()[1] == "held", "it's held again")


run_tests(globals(), alone=True)
# An outsider's OFD lock has an unknown holder, and its OFD request an unknown waiter.
PAIRS = [("flock", "flock"), ("posix", "posix"), ("ofd", "ofd"), ("posix", "ofd"), ("ofd", "posix"), ("lease", "open")]
MIXES = [(*pair, waiter) for pair in PAIRS for waiter in ("outsider", "job")] + [("flock", None, "need")] * 2
for at, mix in enumerate(MIXES):
    outer = ["flock", "ofd", "posix"][at % 3]
    print(outer, *mix, flush=True)
    with Scene(alone=True) as scene:
        check_mix(scene, outer, *mix)
