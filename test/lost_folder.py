#!/usr/bin/env python3
"""Daemons whose folder is removed, as it is at a logout."""
import shutil
import time

from harness import promptly, run_tests, steadily, throttle


def start_work(scene, is_held):
    """Returns a background job, which is throttled for a foreground one."""
    job = scene.launch("bg", "sleep", "99")
    scene.launch("fg", "sleep", "99")
    if is_held:
        assert throttle("hold", str(job.id)).returncode == 0
        promptly(job.is_frozen, "it's stopped")
    return job


def kill_and_restart(scene, daemon):
    daemon.kill()
    daemon.wait()
    scene.serve()


def test_a_restart_thaws_a_second_daemons_job(scene):
    scene.serve()
    first = start_work(scene, is_held=False)
    shutil.rmtree("home")
    time.sleep(2)
    daemon = scene.serve()
    second = start_work(scene, is_held=True)
    time.sleep(2)
    kill_and_restart(scene, daemon)
    steadily(lambda: first.is_free() and second.is_free(), "neither is stopped", seconds=2)


def test_the_first_daemons_held_job_isnt_left_frozen(scene):
    daemon = scene.serve()
    job = start_work(scene, is_held=True)
    shutil.rmtree("home")
    time.sleep(2)
    kill_and_restart(scene, daemon)
    assert job.is_free()


run_tests(globals())
