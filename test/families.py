#!/usr/bin/env python3
"""Throttles drawn trees of processes. Every one has to be stopped, and none may see a child stop."""
import os
import random
import sys
import threading
import time

from harness import Scene, eventually, processes, promptly, read, run_tests, stat, steadily, throttle


def watch(child):
    while os.WIFSTOPPED(os.waitpid(child, os.WUNTRACED)[1]):
        print(f"{os.getpid()} saw {child} stop", flush=True)


def grow(draw, size):
    """Makes this process the root of a tree that has `size` processes."""
    if draw.random() < 0.3 and os.getpid() != os.getsid(0):
        os.setpgid(0, 0)
    if size == 1:
        is_busy = draw.random() < 0.3
        while True:
            time.sleep(0 if is_busy else 600)

    first = draw.choice([size - 1, size - 1, draw.randint(1, size - 1)])
    children = []
    for branch in filter(None, [first, size - 1 - first]):
        seed = draw.random()
        children.append(os.fork() or grow(random.Random(seed), branch))
    # One child is watched by the first thread, and any other by a second.
    for child in children[1:]:
        threading.Thread(target=watch, args=[child]).start()
    watch(children[0])


def plant(scene, seed, size, trunk=0):
    """The tree is at the end of a chain of `trunk` more processes."""
    job = scene.launch("bg", sys.executable, "-S", __file__, str(seed), str(size), str(trunk))
    eventually(lambda: len(job.states()) == trunk + size, "the tree is grown")
    return job


def test_no_parent_sees_its_child_stop(scene):
    scene.serve("--pause", "30ms", "--run", "10ms")
    jobs = [plant(scene, seed, size=2 + seed) for seed in range(10)]
    scene.launch("fg", "sleep", "600")
    time.sleep(3)
    assert not (seen := "".join(read(job.log) for job in jobs)), seen


def test_a_deep_tree_is_stopped_and_thawed_unnoticed_even_across_a_kill(scene):
    daemon = scene.serve("--pause", "1h")
    job = plant(scene, seed=1, size=120)
    scene.launch("fg", "sleep", "600")
    eventually(job.is_frozen, "all of it is stopped")
    daemon.kill()
    daemon.wait()
    scene.serve()
    assert job.is_free()
    time.sleep(0.3)
    assert not read(job.log), read(job.log)


def test_a_script_with_job_control_doesnt_abandon_its_steps(scene):
    scene.serve("--pause", "20ms", "--run", "20ms")
    scene.launch("fg", "sleep", "600")
    assert throttle("bg", "--wait", "bash", "-c", "set -m; sleep 1; exit $?").returncode == 0


def test_a_wrapper_that_stops_along_with_its_child_isnt_left_frozen(scene):
    """This is what su and sudo do, so that Ctrl-Z works through them."""
    daemon = scene.serve("--pause", "20ms", "--run", "20ms")
    job = scene.launch("bg", sys.executable, "-c", """
import os, signal
child = os.fork()
while not child:
    pass
while os.WIFSTOPPED(os.waitpid(child, os.WUNTRACED)[1]):
    os.kill(os.getpid(), signal.SIGSTOP)
    os.kill(child, signal.SIGCONT)
""")
    assert throttle("fg", "--wait", "sleep", "1.5").returncode == 0
    daemon.terminate()
    daemon.wait(20)
    steadily(job.is_free, "it's thawed")


def check_shares(scene, seed):
    """At the default rhythm, each process of each job is stopped for most of the time, but not all."""
    draw = random.Random(f"forest {seed}")
    scene.serve()
    sizes = [draw.randint(1, 12) for _ in range(1 + seed % 3)]
    depths = [100] + [draw.randint(20, 100) for _ in sizes[1:]]
    jobs = [plant(scene, draw.random(), size, depth - size) for size, depth in zip(sizes, depths)]
    pids = [pid for pid, _, session in processes() if session in {job.pid for job in jobs}]

    # In every other forest, the foreground keeps all the cores busy.
    for _ in range(len(os.sched_getaffinity(0)) if seed % 2 else 1):
        scene.launch("fg", "sh", "-c", "while :; do :; done" if seed % 2 else "sleep 600")
    samples, end = [], time.monotonic() + 5
    while time.monotonic() < end:
        samples.append([stat(pid)[0] != "T" for pid in pids])
        time.sleep(0.013)
    shares = [sum(column) / len(samples) for column in zip(*samples)]
    assert 0.05 < min(shares) and max(shares) < 0.5, (seed, min(shares), max(shares))
    assert not (seen := "".join(read(job.log) for job in jobs)), seen


def check_holds(scene):
    """A job that's 100 deep is held and released in the middle of another's turn."""
    scene.serve("--pause", "10ms", "--run", "1h")
    job, other = plant(scene, seed=1, size=10, trunk=90), plant(scene, seed=2, size=10)
    scene.launch("fg", "sleep", "600")
    time.sleep(1)
    for command, condition in [("hold", job.is_frozen), ("release", job.is_free)] * 3:
        assert throttle(command, str(job.id)).returncode == 0
        promptly(condition, f"the {command} reaches all of it")
        assert other.is_free()
    assert not (seen := read(job.log) + read(other.log)), seen


if sys.argv[1:]:
    for _ in range(int(sys.argv[3])):
        if child := os.fork():
            watch(child)
    grow(random.Random(sys.argv[1]), int(sys.argv[2]))
run_tests(globals())
for seed in range(4):
    with Scene(alone=True) as scene:
        check_shares(scene, seed)
with Scene(alone=True) as scene:
    check_holds(scene)
