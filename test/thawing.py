#!/usr/bin/env python3
"""No job is left frozen, however the daemon ends and whatever becomes of its record or its log."""
import os
import shutil
import signal
import subprocess
import time

from harness import eventually, run_tests, steadily, throttle


def frozen_job(scene):
    """Starts foreground work, and returns a job of four processes in two groups once it's stopped."""
    job = scene.launch("bg", "sh", "-c", "sleep 600 & timeout 600 sleep 600 & wait")
    eventually(lambda: len(job.states()) == 4, "the job starts its children")
    scene.launch("fg", "sleep", "600")
    eventually(job.is_frozen, "the job is stopped")
    return job


def test_no_way_of_exiting_leaves_a_job_frozen(scene):
    for name in ["TERM", "INT", "HUP", "QUIT", "USR1", "ALRM", "XCPU"]:
        daemon = scene.serve("--pause", "1h")
        job = frozen_job(scene)
        daemon.send_signal(getattr(signal, f"SIG{name}"))
        assert daemon.wait(20) == 0
        assert job.is_free() and len(job.states()) == 4, name


def test_an_exit_thaws_even_if_the_folder_was_removed(scene):
    daemon = scene.serve("--pause", "1h")
    job = frozen_job(scene)
    shutil.rmtree("home")
    daemon.terminate()
    daemon.wait(20)
    assert job.is_free()


def test_a_restart_thaws_what_a_killed_daemon_had_stopped_and_nothing_else(scene):
    daemon = scene.serve("--pause", "1h")
    by_hand = scene.launch("bg", "sleep", "600")
    os.kill(by_hand.pid, signal.SIGSTOP)
    eventually(by_hand.is_frozen, "the operator stops a job")
    headless = scene.launch("bg", "sh", "-c", "sleep 600 & wait")
    eventually(lambda: len(headless.states()) == 2, "the job starts its child")
    job = frozen_job(scene)
    daemon.kill()
    daemon.wait()
    steadily(lambda: job.is_frozen() and headless.is_frozen(), "they stay stopped")

    # This job has one group. Linux would hang up on a second, stopped one that lost its parent.
    os.kill(headless.pid, signal.SIGKILL)
    scene.serve()
    assert job.is_free() and len(job.states()) == 4 and by_hand.is_frozen()
    eventually(lambda: headless.states() == ["S"], "a job that has lost its command is thawed too")


def test_a_kill_at_any_moment_is_recovered_from(scene):
    for round in range(20):
        daemon = scene.serve("--pause", "10ms", "--run", "10ms")
        assert all(job.is_free() for job in scene.jobs)
        scene.launch("bg", "sh", "-c", "for n in $(seq 50); do sleep 0.01 & sleep 0.003; done; sleep 600")
        scene.launch("fg", "sleep", "600")
        time.sleep(0.003 * round)
        daemon.kill()
        daemon.wait()
    scene.serve()
    assert all(job.is_free() for job in scene.jobs)


def test_ctrl_z_and_an_unread_log_dont_hold_the_daemon_up(scene):
    daemon = scene.serve("--pause", "1h", stderr=subprocess.PIPE)
    daemon.send_signal(signal.SIGTSTP)
    with open(f"/proc/{daemon.pid}/fd/2", "wb", buffering=0) as log:
        os.set_blocking(log.fileno(), False)
        while log.write(b"x"):
            pass
    job = frozen_job(scene)
    daemon.terminate()
    eventually(job.is_free, "the job is thawed")


def test_a_closed_log_doesnt_end_the_daemon(scene):
    daemon = scene.serve("--pause", "1h", stderr=subprocess.PIPE)
    job = frozen_job(scene)
    daemon.stderr.close()
    scene.launch("bg", "true")
    steadily(lambda: "throttled" in scene.status(), "the daemon carries on")
    daemon.terminate()
    daemon.wait(20)
    assert job.is_free()


def test_a_daemon_that_cant_go_on_recording_thaws_its_jobs(scene):
    scene.serve("--pause", "1h")
    job = frozen_job(scene)
    os.remove("home/stopped.json")
    # The daemon would clear an empty folder away along with its record.
    os.makedirs("home/stopped.json/in-the-way")
    scene.launch("bg", "sleep", "600")
    eventually(job.is_free, "it's thawed")
    steadily(job.is_free, "it isn't stopped again")


def test_nothing_is_stopped_while_the_record_cant_be_kept(scene):
    scene.serve("--pause", "1h")
    os.mkdir("home/stopped.json")
    job = scene.launch("bg", "sleep", "600")
    scene.launch("fg", "sleep", "600")
    steadily(job.is_free, "it isn't stopped")
    assert "throttling is suspended" in throttle("status").stderr
    os.rmdir("home/stopped.json")
    eventually(job.is_frozen, "throttling resumes")


run_tests(globals())
