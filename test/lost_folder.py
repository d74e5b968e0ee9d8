#!/usr/bin/env python3
"""Daemons whose folder is removed, as it is at a logout."""
import itertools
import os
import shutil
import signal
import time

from harness import Scene, eventually, promptly, read, run_tests, steadily, throttle


def start_work(scene, is_held):
    """Returns a background job, which is throttled for a foreground one."""
    job = scene.launch("bg", "sleep", "99")
    scene.launch("fg", "sleep", "99")
    if is_held:
        assert throttle("hold", str(job.id)).returncode == 0
        promptly(job.is_frozen, "it's stopped")
    return job


def kill_and_restart(scene, daemon):
    daemon.kill()
    daemon.wait()
    scene.serve()


def test_a_restart_thaws_a_second_daemons_job(scene):
    scene.serve()
    first = start_work(scene, is_held=False)
    shutil.rmtree("home")
    time.sleep(2)
    daemon = scene.serve()
    second = start_work(scene, is_held=True)
    time.sleep(2)
    kill_and_restart(scene, daemon)
    steadily(lambda: first.is_free() and second.is_free(), "neither is stopped", seconds=2)


def test_the_first_daemons_held_job_isnt_left_frozen(scene):
    daemon = scene.serve()
    job = start_work(scene, is_held=True)
    shutil.rmtree("home")
    time.sleep(2)
    kill_and_restart(scene, daemon)
    assert job.is_free()


def test_a_daemon_says_why_it_exits_even_if_its_folder_was_reached_by_a_link(scene):
    os.mkdir("real", 0o700)
    os.symlink("real", "home")
    daemon = scene.serve()
    job = start_work(scene, is_held=True)
    shutil.rmtree("real")
    promptly(lambda: daemon.poll() == 1, "it exits")
    assert job.is_free() and "has been removed" in read("daemon.log") and not os.path.exists("real")


def check_succession(scene, lose, ending):
    """The first daemon sleeps through the loss, until a second has a job on record."""
    old = scene.serve()
    start_work(scene, is_held=True)
    throttled = start_work(scene, is_held=False)
    # Just after a pause has begun, it isn't in the middle of a save.
    eventually(throttled.is_free, "a turn begins")
    eventually(throttled.is_frozen, "a pause begins")
    old.send_signal(signal.SIGSTOP)
    lose()
    new = scene.serve()
    job = start_work(scene, is_held=True)
    if ending:
        old.send_signal(ending)
    old.send_signal(signal.SIGCONT)
    steadily(job.is_frozen, "the second daemon's job stays held", seconds=1)
    old.kill()
    kill_and_restart(scene, new)
    assert all(each.is_free() for each in scene.jobs)


def check_lone_daemon(scene, lose):
    daemon = scene.serve()
    job = start_work(scene, is_held=True)
    lose()
    time.sleep(1)
    kill_and_restart(scene, daemon)
    assert job.is_free()


def remove(*names):
    return lambda: [os.remove(f"home/{name}") for name in names]


LOSSES = {
    "removed": lambda: shutil.rmtree("home"),
    "renamed": lambda: os.rename("home", "elsewhere"),
    "emptied": remove("lock", "socket", "stopped.json"),
}

run_tests(globals())
for name, ending in itertools.product(LOSSES, [None, signal.SIGTERM]):
    print("succession:", name, ending, flush=True)
    with Scene() as scene:
        check_succession(scene, LOSSES[name], ending)
for name, lose in {**LOSSES, "without its record": remove("stopped.json")}.items():
    print("alone:", name, flush=True)
    with Scene() as scene:
        check_lone_daemon(scene, lose)
