#!/usr/bin/env python3
"""Throttles drawn trees of processes. Every one has to be stopped, and none may see a child stop."""
import os
import random
import sys
import threading
import time

from harness import eventually, read, run_tests


def watch(child):
    while os.WIFSTOPPED(os.waitpid(child, os.WUNTRACED)[1]):
        print(f"{os.getpid()} saw {child} stop", flush=True)


def grow(draw, size):
    """Makes this process the root of a tree that has `size` processes."""
    if draw.random() < 0.3 and os.getpid() != os.getsid(0):
        os.setpgid(0, 0)
    if size == 1:
        is_busy = draw.random() < 0.3
        while True:
            time.sleep(0 if is_busy else 600)

    first = draw.choice([size - 1, size - 1, draw.randint(1, size - 1)])
    children = []
    for branch in filter(None, [first, size - 1 - first]):
        seed = draw.random()
        children.append(os.fork() or grow(random.Random(seed), branch))
    # One child is watched by the first thread, and any other by a second.
    for child in children[1:]:
        threading.Thread(target=watch, args=[child]).start()
    watch(children[0])


def plant(scene, seed, size):
    job = scene.launch("bg", sys.executable, "-S", __file__, str(seed), str(size))
    eventually(lambda: len(job.states()) == size, "the tree is grown")
    return job


def test_no_parent_sees_its_child_stop(scene):
    scene.serve("--pause", "30ms", "--run", "10ms")
    jobs = [plant(scene, seed, size=2 + seed) for seed in range(10)]
    scene.launch("fg", "sleep", "600")
    time.sleep(3)
    assert not (seen := "".join(read(job.log) for job in jobs)), seen


def test_a_deep_tree_is_stopped_and_thawed_unnoticed_even_across_a_kill(scene):
    daemon = scene.serve("--pause", "1h")
    job = plant(scene, seed=1, size=120)
    scene.launch("fg", "sleep", "600")
    eventually(job.is_frozen, "all of it is stopped")
    daemon.kill()
    daemon.wait()
    scene.serve()
    assert job.is_free()
    time.sleep(0.3)
    assert not read(job.log), read(job.log)


if sys.argv[1:]:
    grow(random.Random(sys.argv[1]), int(sys.argv[2]))
run_tests(globals())
